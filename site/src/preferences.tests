import test_tabs { css }
import ./visitor { open_game }

with test_tabs

test "hints that are turned off stay off" {
  tab = open_game([])
  expect tab.count(css(".hint .theory-tag")) == 5
  tab.click("Hints")
  tab.reload()
  expect tab.count(css(".hint > *")) == 0
}

test "sound is off until it's asked for, and a trial plays with it on" {
  tab = open_game([])
  expect not tab.is_checked("Sound")
  tab.click("Sound")
  tab.reload()
  tab.click("Ring the bell")
  expect tab.is_checked("Sound") and tab.is_visible("Ines 1, Rat 0")
}
