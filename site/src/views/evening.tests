import test_tabs { css }
import ../rules/box { Choice }
import ../visitor { open_game, two_days }

with test_tabs

test "her call follows the day's results, her favorite theory and her mood" {
  tab = open_game(two_days[..3])
  tab.click("Visit Ines")
  tab.click("End the day")
  expect tab.texts(css(".call span")) == [
    "So? How is the mouse?",
    "One out of four. I think he gets bored.",
    "He lives in a box, Ines.",
    "I’m fine. I’m only a bit tired.",
    "That’s your worried voice. I’m sending soup.",
  ]
  tab.click("Sleep until Tuesday")
  expect tab.is_visible("Trial 5 of 28. Her prediction is sealed.")
}

test "a theory that lasts gets its next episode" {
  tab = open_game(two_days, stage: :evening)
  expect tab.is_visible("Three out of four! He needs variety. I made him bunting.")
}

test "she takes back a theory that has been overtaken" {
  tab = open_game(two_days[..4] + [:visit, :visit, :visit, :visit], stage: :evening)
  expect tab.has_text(
    css(".call"),
    "Forget the Boredom idea. I think he just does the same thing again.",
  )
}

test "she mentions an inquiry on its own night, and on no other" {
  (naps, said) = each(
    (8, ""),
    (12, "Professor Vetch held an inquiry today. He says that I’m right too often."),
    (16, ""),
    (20, "There was a second inquiry. He went through my sandwich."),
    (28, "We had another inquiry. I have my own mug there now."),
  )
  tab = open_game(List.filled(naps, Choice.nap), stage: :evening)
  expect tab.texts(css(".from-ines span")).filter(line => line.contains("inquiry")).join("") == said
}
