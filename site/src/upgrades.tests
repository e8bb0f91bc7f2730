// What today's page makes of the saves of earlier versions.
import test_tabs { BrowserTab, TabStorageArea, css, open_blank_tab, wait }
import ./rules/box { Choice }
import ./rules/game { Stage }
import ./rules/rats { scripted_game }
import ./views/choices { label }
import ./visitor {
  move_on, open_game, open_saved, raisin_chase, raisin_place, saved_game, seed, thwart_her_all_week,
}

with test_tabs

// Opens the page for the first time, in a browser where earlier versions saved these in :unsent.
fn open_upgraded(saved: [(Text, Text)]) -> BrowserTab {
  tab = open_blank_tab()
  upgrade(tab, saved)
  tab
}

fn upgrade(tab: BrowserTab, saved: [(Text, Text)]) {
  tab.visit("/")
  for key in tab.stored_keys(:unsent) { tab.store(:unsent, key, none, is_heard: false) }
  for (key, text) in saved { tab.store(:unsent, key, text, is_heard: false) }
  tab.reload()
}

type Version = before_professor | before_raisin_rule

// A week under `seed`, as an earlier version saved it.
fn older_week(version: Version, choices: [Choice], stage: Stage = :choosing) -> Text {
  names = choices.map(choice => "\"{choice.name}\"").join(",")
  drops = if version == :before_professor { "" } else { `,"drops":[]` }
  "\{\"seed\":{seed},\"choices\":[{names}],\"stage\":\"{stage.name}\"{drops}}"
}

// What the version from before he took raisins saves on seeing the raisin chaser's finished week.
const raisins_given_back = `{"findings":["retraction"],"most_nibbles":54}`

fn best_week(tab: BrowserTab) -> Text { tab.texts(css(".collection p"))[0] }

test "what an earlier version saved is carried over, and doesn't undo later play" {
  tab = open_blank_tab()
  tab.store(:local, "week", saved_game([:nap; 28], stage: :evening))
  tab.store(:local, "shelf", `{"findings":[{"law":"lamp"}],"most_nibbles":99}`)
  tab.store(:local, "hints", "false")
  tab.store(:local, "sound", "true")
  tab.visit("/")
  expect not tab.is_checked("Hints") and tab.is_checked("Sound")
  tab.click("Read her paper")
  expect tab.is_visible("2 of 8 papers published") and tab.is_visible("Your best week: 99 nibbles")

  tab.click("Study her again")
  tab.click("Hints")
  tab.reload()
  expect tab.is_visible("Trial 1 of 28. Her prediction is sealed.") and tab.is_checked("Hints")
}

test "a week from before the professor opens at the same envelope, and is judged by his rules" {
  tab = open_saved(older_week(:before_professor, [:nap; 10]))

  // This is the trial that the earlier version showed for that save, but for the raisin.
  expect tab.texts(css(".report > *")) == [
    "Trial 11 of 28. Her prediction is sealed.",
    "She’s betting on Habit against Friendship",
    "The raisin’s empty dish is by the bed, the lamp is blue, and she is humming.",
    "Professor Vetch has the raisin through trial 13.",
  ]
  expect tab.texts(css("#doubt dd")) == ["1 of 8", "1 inquiry so far"]
  expect tab.texts(css(".nest li")) == ["a paper clip"]
  tab.click("Take a nap")
  expect tab.texts(css(".slip")) == ["Nap"]
}

test "a week that ended before the professor is judged again, and its old paper is kept" {
  tab = open_upgraded([
    ("week", older_week(:before_professor, [:nap; 28], stage: :published)),
    ("shelf", `{"findings":[{"law":"habit"}],"most_nibbles":99}`),
  ])
  expect tab.texts(css(".found"))
    == ["Same Again: Inertia in a Small Commuter", "Retracted: A Rat Too Good to Be True"]
  expect tab.is_visible("Your best week: 99 nibbles")

  // The earlier version is still open in another tab, and saves over the shelf that it knows.
  tab.store(:unsent, "shelf", `{"findings":[],"most_nibbles":22}`)
  tab.reload()
  expect tab.count(css(".found")) == 2 and tab.is_visible("Your best week: 99 nibbles")
}

test "a week from before he took raisins keeps what it ate, and goes without from its next trial" {
  // The inquiry followed trial 8. That version paid 13 nibbles by then, and 3 for trial 9.
  tab = open_saved(older_week(:before_raisin_rule, raisin_chase()[..9], stage: :revealed))
  expect tab.texts(css(".meal")) == ["You get 2 helpings of dry pellet and the raisin: +3 nibbles."]
  expect tab.texts(css("#rat .figure")) == ["16 nibbles"]

  for (number, total) in [(10, 17), (11, 18), (12, 19), (13, 21)] {
    move_on(tab)
    expect tab.is_visible("Trial {number} of 28. Her prediction is sealed.")
    tab.click(label(raisin_chase()[number - 1]))
    tab.reload()
    expect tab.texts(css("#rat .figure")) == ["{total} nibbles"]
  }
}

test "a Friday that was won by a raisin, before he took raisins, stays won" {
  // This Friday came to 15 nibbles, and would now come to 14.
  choices = scripted_game(seed, "-----++-+-++--++++++").choices
  expect not open_game(choices).texts(css(".nest li")).has("a cheese flag")

  tab = open_saved(older_week(:before_raisin_rule, choices))
  tab.click("Take a nap")
  expect tab.texts(css(".nest li")).has("a cheese flag")
}

test "a week that ended before he took raisins keeps its paper's nibbles" {
  tab = open_saved(older_week(:before_raisin_rule, raisin_chase(), stage: :published))
  expect tab.has_text(css(".thanks"), "was paid 54 nibbles")
  expect tab.is_visible("Your best week: 54 nibbles")
  tab.click("Appendix: every trial")
  expect tab.has_text(css("details"), "An inquiry followed.")
  expect not tab.has_text(css("details"), "had the raisin")
}

test "an earlier version that only sees the finished week adds no raisins to the best week" {
  tab = open_game(raisin_chase(), stage: :evening)
  tab.click("Read her paper")
  tab.store(:unsent, "papers", raisins_given_back, is_heard: each(true, false))
  for _ in 0..2 {
    expect tab.is_visible("After 42 nibbles, you are sleek.")
    expect best_week(tab) == "Your best week: 42 nibbles"
    tab.reload()
  }
}

test "a paper and a best week from before the upgrade both stay" {
  set_time_limit(120s)
  tab = open_upgraded([("papers", raisins_given_back)])
  thwart_her_all_week(tab)
  expect tab.is_visible("2 of 8 papers published")
  expect best_week(tab) == "Your best week: 54 nibbles"
}

test "of two earlier versions' collections, the newer is the one that's carried over" {
  set_time_limit(120s)
  tab = open_blank_tab()
  tab.store(:local, "shelf", `{"findings":[{"law":"habit"}],"most_nibbles":70}`)
  upgrade(tab, [("shelf", `{"findings":[{"law":"habit"},{"law":"lamp"}],"most_nibbles":99}`)])
  for _ in 0..28 {
    tab.click(label(raisin_place(tab)))
    move_on(tab)
  }

  expect tab.is_visible("3 of 8 papers published")
  expect best_week(tab) == "Your best week: 99 nibbles"
}

test "after the upgrade, nothing that an earlier version saves changes the best week" {
  set_time_limit(120s)
  (area, key) = each((TabStorageArea.unsent, "papers"), (:unsent, "shelf"), (:local, "shelf"))
  (at_upgrade, expected) = each((0, 42), (50, 50))
  var earlier: List<(Text, Text)> = [("week", saved_game(raisin_chase(), stage: :evening))]
  if at_upgrade > 0 { earlier.push(("shelf", "\{\"most_nibbles\":{at_upgrade}}")) }
  tab = open_upgraded(earlier)
  wait(2s)

  moment = each(0..3)
  for i in 0..3 {
    if i == moment { tab.store(area, key, `{"findings":[],"most_nibbles":99}`) }
    if i == 1 { tab.click("Read her paper") } else { tab.reload() }
    if i >= 1 {
      expect best_week(tab) == "Your best week: {expected} nibbles"
    }
  }
}

test "a best week that comes back from a crash, just after the upgrade, is kept" {
  tab = open_upgraded([("week", saved_game(raisin_chase(), stage: :evening))])
  wait(500ms)
  tab.store(:unsent, "papers", `{"findings":["nothing"],"most_nibbles":60}`)
  tab.click("Read her paper")
  expect best_week(tab) == "Your best week: 60 nibbles"
}

test "a paper that the previous version collects after the upgrade joins the collection" {
  tab = open_game(raisin_chase(), stage: :evening)
  tab.store(:unsent, "papers", `{"findings":["nothing"],"most_nibbles":30}`)
  tab.click("Read her paper")
  expect tab.is_visible("2 of 8 papers published")
}
