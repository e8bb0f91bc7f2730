import test_tabs { css, open_tab, wait }
import ./visitor { open_game, two_days }

with test_tabs

test "the envelope opens only once the rat has chosen" {
  tab = open_tab("/")
  expect tab.is_visible("Trial 1 of 28. Her prediction is sealed.") and tab.count(css(".slip")) == 0
  tab.click("Take a nap")
  expect tab.texts(css(".meal")) == ["You get nothing to eat."]
  expect tab.texts(css(".conversion .theory-tag")) == ["Habit"]
  expect tab.is_disabled("Ring the bell") and tab.is_disabled("Take a nap")

  tab.click("Next trial")
  expect tab.count(css(".slip")) == 0
  tab.click("Take a nap")
  expect tab.texts(css(".slip")) == ["Nap"] and tab.is_visible("She wrote “Nap”. She was right!")
}

test "the rat runs to what was chosen, and back for the next trial" {
  tab = open_tab("/")
  tab.click("Press the lever")
  expect tab.count(css(".at-lever")) == 1 and tab.count(css(".lever.pressed")) == 1
  tab.click("Next trial")
  expect tab.count(css(".at-start")) == 1 and tab.count(css(".lever.pressed")) == 0
}

test "her face, her words and her chalkboard follow the trials" {
  tab = open_tab("/")
  expect tab.texts(css(".chalk text")) == ["Stomach", "raisin ⇒ rat", "no data yet!"]
  expect tab.attribute(css(".ines"), "data-mood") == "hopeful"
  tab.click("Take a nap")
  expect tab.texts(css(".chalk text")) == ["Habit", "next = last", "Ines 0, Rat 1"]
  expect tab.attribute(css(".ines"), "data-mood") == "worried"
  expect tab.has_text(css(".remark"), "You have a routine!")

  // She rebuilds the box between trials.
  expect tab.count(css(".decor.theory-stomach")) == 1
  tab.click("Next trial")
  expect tab.count(css(".decor.theory-habit")) == 1
}

test "every screen fits a phone" {
  set_time_limit(120s)
  tab = open_game([:nap; 27])
  tab.resize(360, 740)
  expect not tab.overflows_horizontally(css("html"))
  for button in ["Ring the bell", "End the day", "Read her paper", "Appendix: every trial"] {
    tab.click(button)
    expect not tab.overflows_horizontally(css("html"))
    wait(1s)
  }
}

test "the page survives a rat on the keyboard" {
  set_time_limit(120s)
  open_game(two_days + two_days + two_days).run_random_steps(120)
}
