import test_tabs { css, open_tab }
import ./visitor { open_game }

with test_tabs

test "a reload neither reseals an envelope nor takes back a choice" {
  tab = open_tab("/")
  first = tab.stored(:local, "week")
  tab.reload()
  expect first is not none and tab.stored(:local, "week") == first

  tab.click("Take a nap")
  shown = tab.screen()
  tab.reload()
  expect tab.screen() == shown and tab.is_disabled("Take a nap")
}

test "two tabs play one week" {
  left = open_game([])
  right = open_tab("/")
  left.click("Take a nap")
  expect right.is_disabled("Ring the bell")
  right.click("Next trial")
  right.click("Take a nap")
  expect left.is_visible("Ines 1, Rat 1") and right.is_visible("Ines 1, Rat 1")
}

test "a damaged save gives a new week" {
  tab = open_game([:nap])
  tab.store(:local, "week", each("not json", `{"seed":1,"choices":[],"stage":"published"}`))
  tab.reload()
  expect tab.is_visible("Trial 1 of 28. Her prediction is sealed.")
  tab.click("Take a nap")
  expect tab.count(css(".slip")) == 1
}

test "starting over asks first" {
  tab = open_game([:nap, :nap])
  tab.click("New week")
  tab.click("Cancel")
  expect tab.is_visible("Trial 3 of 28. Her prediction is sealed.")
  tab.click("New week")
  tab.click("Start over")
  expect tab.is_visible("Trial 1 of 28. Her prediction is sealed.")
}

test "sound is off until it's asked for, and a trial plays with it on" {
  tab = open_game([])
  expect not tab.is_checked("Sound")
  tab.click("Sound")
  tab.reload()
  tab.click("Ring the bell")
  expect tab.is_checked("Sound") and tab.is_visible("Ines 1, Rat 0")
}
