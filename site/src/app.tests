import test_tabs { css }
import ./visitor { open_game, two_days }

with test_tabs

test "the first trial goes as README.md says, whatever the seed" {
  tab = open_game([], week_seed: each(0, 1, 2, 3, 4_294_967_295))
  expect tab.is_visible("Trial 1 of 28. Her prediction is sealed.")
  expect tab.texts(css(".contest .theory-tag"))[0] == "Stomach"
  tab.click(css(".choice", showing: "Stomach"))
  expect tab.has_text(css(".report h2"), "She was right!")
  expect tab.is_visible("You get 1 helping of dry pellet and the raisin: +2 nibbles.")
  tab.click("Next trial")
  expect tab.is_visible("Trial 2 of 28. Her prediction is sealed.")
}

test "the page survives a rat on the keyboard" {
  set_time_limit(120s)
  open_game(two_days + two_days + two_days).run_random_steps(120)
}
