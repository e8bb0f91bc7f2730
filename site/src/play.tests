import test_tabs
import ./visitor { open_game }

with test_tabs

test "starting over asks first" {
  tab = open_game([:nap, :nap])
  tab.click("New week")
  tab.click("Cancel")
  expect tab.is_visible("Trial 3 of 28. Her prediction is sealed.")
  tab.click("New week")
  tab.click("Start over")
  expect tab.is_visible("Trial 1 of 28. Her prediction is sealed.")
}

test "each new week draws a seed of its own" {
  tab = open_game([])
  var weeks = Set.of([tab.stored(:unsent, "week")])
  for _ in 0..2 {
    tab.click("New week")
    weeks.add(tab.stored(:unsent, "week"))
    tab.click("Take a nap")
    tab.click("New week")
    tab.click("Start over")
    weeks.add(tab.stored(:unsent, "week"))
  }

  expect weeks.size == 5
}
