import test_tabs { css }
import ../visitor { open_game, open_script, two_days }

with test_tabs

// After the two worked days, Habit is right about every nap but the first, and so ends on 20.
const week: List<Choice> = two_days + List.filled(20, Choice.nap)

test "the first chart has each choice and each prediction in its row" {
  tab = open_game(week, stage: :published)
  (bell, lever, nap, visit) = (13, 39, 65, 91)
  for i, y in [bell, lever, lever, visit, nap, bell, lever, bell] {
    expect tab.attribute(css(".chosen[cx='{60 + 20 * i}']"), "cy") == "{y}"
  }

  for i, y in [bell, visit, nap, nap, nap, bell, lever, visit] {
    expect tab.attribute(css(".predicted[cx='{60 + 20 * i}']"), "cy") == "{y}"
  }

  expect tab.count(css(".chosen")) == 28 and tab.count(css(".chosen[cy='{nap}']")) == 21
}

test "the second chart has each theory's running score" {
  tab = open_game(week, stage: :published)
  expect tab.texts(css(".tick")) == ["0", "5", "10", "15", "20"]
  expect tab.texts(css(".legend b"))[1..3] == ["20", "5"]
  habit = tab.attribute(css("polyline.theory-habit"), "points") else ""
  expect habit.starts_with("50,178 70,178 90,178 110,170 130,170")
    and habit.ends_with("590,19 610,10")
  boredom = tab.attribute(css("polyline.theory-boredom"), "points") else ""
  expect boredom.starts_with("50,178 70,170 90,162 110,162") and boredom.ends_with("610,136")
}

test "the appendix lists the trials" {
  tab = open_game(week, stage: :published)
  tab.click("Appendix: every trial")
  cells = tab.texts(css("details tbody tr > *"))
  expect cells.size == 28 * 6
  expect cells[..6] == ["1", "Bell", "Bell", "", "Bell, amber, humming", "Stomach v. Habit"]
  expect cells[18..24] == ["4", "Nap", "Visit", "", "Bell, blue, humming", "Boredom v. Stomach"]
}

test "the appendix sorts its trials by number, down and then up again" {
  tab = open_game([:nap; 28], stage: :published)
  tab.click("Appendix: every trial")
  numbers = css("details tbody tr > :first-child")
  tab.click("Trial")
  tab.click("Trial")
  expect tab.texts(numbers) == List.filled_by(28, i => "{28 - i}")
  tab.click("Trial")
  expect tab.texts(numbers) == List.filled_by(28, i => "{i + 1}")
}

test "the paper counts the inquiries, and its appendix shows each inquiry and each drop" {
  tab = open_script("r".repeat(15) + "dd" + "r".repeat(7) + "x".repeat(6))
  expect tab.has_text(css(".results"), "Professor Vetch held 2 inquiries.")
  tab.click("Appendix: every trial")
  var events = List<Text>()
  for i, cell in tab.texts(css("details tbody tr > :nth-child(4)")) {
    if not cell.is_empty() { events.push("{i + 1}: {cell}") }
  }

  expect events == [
    "8: An inquiry followed.",
    "9: Vetch had the raisin.",
    "10: Vetch had the raisin.",
    "11: Vetch had the raisin.",
    "12: Vetch had the raisin.",
    "16: Dropped a paper clip first. Dropped the professor’s button first.",
    "22: An inquiry followed.",
    "23: Vetch had the raisin.",
    "24: Vetch had the raisin.",
    "25: Vetch had the raisin.",
    "26: Vetch had the raisin.",
  ]
}

test "the appendix marks the eleven trials in which he had a napper's raisin, and no others" {
  tab = open_game([:nap; 28], stage: :published, week_seed: each(1, 2027))
  tab.click("Appendix: every trial")
  cells = tab.texts(css("details tbody tr > :nth-child(4)"))
  expect List.filled_by(28, i => i + 1).filter(number => cells[number - 1].contains("raisin"))
    == [10, 11, 12, 13, 18, 19, 20, 21, 26, 27, 28]
}
