import test_tabs { css, open_tab }

with test_tabs

test "the envelope opens only once the rat has chosen" {
  tab = open_tab("/")
  expect tab.is_visible("Trial 1 of 28. Her prediction is sealed.") and tab.count(css(".slip")) == 0
  tab.click("Take a nap")
  expect tab.texts(css(".meal")) == ["You get nothing to eat."]
  expect tab.texts(css(".conversion .theory-tag")) == ["Habit"]
  expect tab.is_disabled("Ring the bell") and tab.is_disabled("Take a nap")

  tab.click("Next trial")
  expect tab.count(css(".slip")) == 0
  tab.click("Take a nap")
  expect tab.texts(css(".slip")) == ["Nap"] and tab.is_visible("She wrote “Nap”. She was right!")
}
