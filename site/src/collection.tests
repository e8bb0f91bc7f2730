import test_tabs { BrowserTab, TabStorageArea, css, open_blank_tab, wait }
import ./views/choices { label }
import ./visitor {
  move_on, open_game, open_upgraded, raisin_chase, raisin_place, saved_game, thwart_her_all_week,
  upgrade,
}

with test_tabs

// What the version from before he took raisins saves on seeing the raisin chaser's finished week.
const raisins_given_back = `{"findings":["retraction"],"most_nibbles":54}`

fn best_week(tab: BrowserTab) -> Text { tab.texts(css(".collection p"))[0] }

test "an earlier version that only sees the finished week adds no raisins to the best week" {
  tab = open_game(raisin_chase(), stage: :evening)
  tab.click("Read her paper")
  tab.store(:unsent, "papers", raisins_given_back, is_heard: each(true, false))
  for _ in 0..2 {
    expect tab.is_visible("After 42 nibbles, you are sleek.")
    expect best_week(tab) == "Your best week: 42 nibbles"
    tab.reload()
  }
}

test "a paper and a best week from before the upgrade both stay" {
  set_time_limit(120s)
  tab = open_upgraded([("papers", raisins_given_back)])
  thwart_her_all_week(tab)
  expect tab.is_visible("2 of 8 papers published")
  expect best_week(tab) == "Your best week: 54 nibbles"
}

test "of two earlier versions' collections, the newer is the one that's carried over" {
  set_time_limit(120s)
  tab = open_blank_tab()
  tab.store(:local, "shelf", `{"findings":[{"law":"habit"}],"most_nibbles":70}`)
  upgrade(tab, [("shelf", `{"findings":[{"law":"habit"},{"law":"lamp"}],"most_nibbles":99}`)])
  for _ in 0..28 {
    tab.click(label(raisin_place(tab)))
    move_on(tab)
  }

  expect tab.is_visible("3 of 8 papers published")
  expect best_week(tab) == "Your best week: 99 nibbles"
}

test "after the upgrade, nothing that an earlier version saves changes the best week" {
  set_time_limit(120s)
  (area, key) = each((TabStorageArea.unsent, "papers"), (:unsent, "shelf"), (:local, "shelf"))
  (at_upgrade, expected) = each((0, 42), (50, 50))
  var earlier: List<(Text, Text)> = [("week", saved_game(raisin_chase(), stage: :evening))]
  if at_upgrade > 0 { earlier.push(("shelf", "\{\"most_nibbles\":{at_upgrade}}")) }
  tab = open_upgraded(earlier)
  wait(2s)

  moment = each(0..3)
  for i in 0..3 {
    if i == moment { tab.store(area, key, `{"findings":[],"most_nibbles":99}`) }
    if i == 1 { tab.click("Read her paper") } else { tab.reload() }
    if i >= 1 {
      expect best_week(tab) == "Your best week: {expected} nibbles"
    }
  }
}

test "a best week that comes back from a crash, just after the upgrade, is kept" {
  tab = open_upgraded([("week", saved_game(raisin_chase(), stage: :evening))])
  wait(500ms)
  tab.store(:unsent, "papers", `{"findings":["nothing"],"most_nibbles":60}`)
  tab.click("Read her paper")
  expect best_week(tab) == "Your best week: 60 nibbles"
}

test "a paper that the previous version collects after the upgrade joins the collection" {
  tab = open_game(raisin_chase(), stage: :evening)
  tab.store(:unsent, "papers", `{"findings":["nothing"],"most_nibbles":30}`)
  tab.click("Read her paper")
  expect tab.is_visible("2 of 8 papers published")
}
