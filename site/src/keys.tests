import test_tabs { css, role }
import ./rules/game { Stage }
import ./visitor { open_game, two_days }

with test_tabs

test "the number keys choose, once for each trial, and Enter moves on" {
  tab = open_game([])
  tab.press("2")
  tab.press("3")
  expect tab.is_visible("She wrote “Bell”. You chose “Lever”.")
  tab.press("enter")
  tab.press("enter")
  expect tab.is_visible("Trial 2 of 28. Her prediction is sealed.")
  tab.press("4")
  expect tab.count(css(".at-visit")) == 1
}

test "the keys 1 to 4 are the bell, the lever, a nap and a visit" {
  tab = open_game([])
  for i, place in ["bell", "lever", "nap", "visit"] {
    tab.press("{i + 1}")
    expect tab.count(css(".at-{place}")) == 1
    tab.press("enter")
  }
}

test "Enter still moves on after a click on her notebook" {
  tab = open_game([:nap], stage: :revealed)
  tab.click(css(".margin-note"))
  tab.press("enter")
  expect tab.is_visible("Trial 2 of 28. Her prediction is sealed.")
}

test "wherever the last click was, Enter moves on by just one step" {
  set_time_limit(180s)
  (played, stage, next) = each(
    (1, Stage.revealed, "Trial 2 of 28."),
    (4, Stage.revealed, "Monday night."),
    (4, Stage.evening, "Trial 5 of 28."),
  )
  tab = open_game(two_days[..played], stage: stage)
  tab.click(each(css("h1"), css(".bench h2"), css(".scheme"), role(:switch, "Hints")))
  tab.press("enter")
  expect tab.has_text(css(".bench h2"), next)
}

test "Enter on another control presses that one, and doesn't move on" {
  tab = open_game([:nap; 28], stage: :evening)
  tab.press_in("How to play", "enter")
  tab.press_in("Back to the box", "enter")
  tab.press_in("Read her paper", "enter")
  tab.press_in("Appendix: every trial", "enter")
  expect tab.count(css("details[open]")) == 1
}

test "holding Enter doesn't skip her call" {
  tab = open_game(two_days[..4], stage: :revealed)
  tab.key_down("enter")
  tab.key_repeat("enter")
  tab.key_up("enter")
  tab.press("1")
  expect tab.is_visible("So? How is the mouse?")
}

test "no choice is made behind the help" {
  tab = open_game([])
  tab.click("How to play")
  expect tab.has_text(css("dialog"), "16 right out of 28 to pass, and 22 to be famous")
  expect tab.has_text(css("dialog"), "Visit her 8 times")
  tab.press("1")
  tab.click("Back to the box")
  expect tab.is_visible("Trial 1 of 28. Her prediction is sealed.")
}

test "the help explains the professor, and no keepsake is dropped behind it" {
  tab = open_game([:nap; 5])
  tab.click("How to play")
  for words in [
    "rises by 1, or by 2 if your treat comes to 5 nibbles or more",
    "At 8 he holds an inquiry",
    "her spirits fall to 3 of 10",
    "takes the raisin as evidence, so for the next 4 trials",
    "drop your oldest to take off 3",
    "a paper with 16 right or more is retracted",
  ] {
    expect tab.has_text(css("dialog"), words)
  }

  tab.press("5")
  tab.click("Back to the box")
  expect tab.texts(css(".nest li")) == ["a paper clip"]
}
