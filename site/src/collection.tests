import test_tabs { BrowserTab, css }
import ./visitor { open_game, raisin_chase, thwart_her_all_week }

with test_tabs

// What the version from before he took raisins saves on seeing the raisin chaser's finished week.
const raisins_given_back = `{"findings":["retraction"],"most_nibbles":54}`

fn best_week(tab: BrowserTab) -> Text { tab.texts(css(".collection p"))[0] }

test "an earlier version that only sees the finished week adds no raisins to the best week" {
  tab = open_game(raisin_chase(), stage: :evening)
  tab.click("Read her paper")
  tab.store(:unsent, "papers", raisins_given_back, is_heard: each(true, false))
  for _ in 0..2 {
    expect tab.is_visible("After 42 nibbles, you are sleek.")
    expect best_week(tab) == "Your best week: 42 nibbles"
    tab.reload()
  }
}

test "a paper and a best week from before the upgrade both stay" {
  set_time_limit(120s)
  tab = open_game([])

  // This leaves only what the earlier version had saved.
  for key in tab.stored_keys(:unsent) {
    if key != "week" { tab.store(:unsent, key, none, is_heard: false) }
  }

  tab.store(:unsent, "papers", raisins_given_back, is_heard: false)
  tab.reload()
  thwart_her_all_week(tab)
  expect tab.is_visible("2 of 8 papers published")
  expect best_week(tab) == "Your best week: 54 nibbles"
}
