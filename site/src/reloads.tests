// What one tab saves, and what it opens on after a reload, even if the save is damaged or gone.
import json
import test_tabs { BrowserTab, TabStorageArea, css, open_tab }
import ./rules/game { Game }
import ./visitor { open_game, saved_game, thwart_her_all_week }

with test_tabs

test "a reload neither reseals an envelope nor takes back a choice" {
  tab = open_tab("/")
  first = tab.stored(:unsent, "week")
  tab.reload()
  expect first is not none and tab.stored(:unsent, "week") == first

  tab.click("Take a nap")
  shown = tab.screen()
  tab.reload()
  expect tab.screen() == shown and tab.is_disabled("Take a nap")
}

test "a damaged save gives a new week" {
  tab = open_game([:nap])
  tab.store(:unsent, "week", each("not json", `{"seed":1,"choices":[],"stage":"published"}`))
  tab.reload()
  expect tab.is_visible("Trial 1 of 28. Her prediction is sealed.")
  tab.click("Take a nap")
  expect tab.count(css(".slip")) == 1
}

test "the week that replaces a damaged save stays through reloads, and so does the collection" {
  set_time_limit(120s)
  tab = open_game([:nap; 28], stage: :published)
  tab.store(:unsent, "week", "null")
  tab.reload()
  trial = tab.texts(css(".report > *"))
  expect trial[0] == "Trial 1 of 28. Her prediction is sealed."
  for _ in 0..5 {
    tab.reload()
    expect tab.texts(css(".report > *")) == trial
  }

  thwart_her_all_week(tab)
  expect tab.is_visible("2 of 8 papers published")
}

test "however the saved week went, the envelope that's shown next is saved once there's room" {
  set_time_limit(120s)
  tab = open_game([:nap])
  (left, is_reloaded): (Text?, Bool) = each(
    (none, false),
    (none, true),
    (some(""), true),
    (some("null"), true),
    (some(`{"seed":1,"choices":[],"stage":"published"}`), true),
  )
  tab.store(:local, "week", each(none, some("null"), some(saved_game([], week_seed: 2))))
  is_full = each(false, true)
  tab.set_storage_full(is_full)
  tab.store(:unsent, "week", left)
  if is_reloaded { tab.reload() }
  shown = tab.texts(css("main"))
  expect tab.is_visible("Trial 1 of 28. Her prediction is sealed.")
  expect tab.count(css(".toast")) == if is_full { 1 } else { 0 }

  tab.set_storage_full(false)
  tab.reload()
  expect tab.texts(css("main")) == shown
  expect json.try_decode<Game>(tab.stored(:unsent, "week") else "") is not none
}

test "all that the page saves is in the area that outlasts a crash" {
  tab = open_game([:nap; 27])
  before = kept_elsewhere(tab)
  for control in [
    "Hints", "Take a nap", "End the day", "Read her paper", "Study her again", "New week", "Sound",
  ] {
    tab.click(control)
    expect (control, kept_elsewhere(tab)) == (control, before)
  }

  expect tab.stored_keys(:unsent).sorted() == ["best_week", "hints", "papers", "sound", "week"]
}

fn kept_elsewhere(tab: BrowserTab) -> List<Text?> {
  [TabStorageArea.local, :session, :device, :tab].flat_map(
    area => tab.stored_keys(area).map(key => tab.stored(area, key))
  )
}
