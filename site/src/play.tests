import json
import test_tabs { BrowserTab, TabStorageArea, css, open_blank_tab, open_tab }
import ./rules/game { Stage }
import ./rules/rats { scripted_game }
import ./views/choices { label }
import ./visitor {
  fall_behind, older_week, open_game, open_saved, open_upgraded, raisin_chase, saved_game, seed,
  thwart_her_all_week,
}

with test_tabs

test "a reload neither reseals an envelope nor takes back a choice" {
  tab = open_tab("/")
  first = tab.stored(:unsent, "week")
  tab.reload()
  expect first is not none and tab.stored(:unsent, "week") == first

  tab.click("Take a nap")
  shown = tab.screen()
  tab.reload()
  expect tab.screen() == shown and tab.is_disabled("Take a nap")
}

test "two tabs play one week" {
  left = open_game([])
  right = open_tab("/")
  left.click("Take a nap")
  expect right.is_disabled("Ring the bell")
  right.click("Next trial")
  right.click("Take a nap")
  expect left.is_visible("Ines 1, Rat 1") and right.is_visible("Ines 1, Rat 1")
}

test "a damaged save gives a new week" {
  tab = open_game([:nap])
  tab.store(:unsent, "week", each("not json", `{"seed":1,"choices":[],"stage":"published"}`))
  tab.reload()
  expect tab.is_visible("Trial 1 of 28. Her prediction is sealed.")
  tab.click("Take a nap")
  expect tab.count(css(".slip")) == 1
}

test "the week that replaces a damaged save stays through reloads, and so does the collection" {
  set_time_limit(120s)
  tab = open_game([:nap; 28], stage: :published)
  tab.store(:unsent, "week", "null")
  tab.reload()
  trial = tab.texts(css(".report > *"))
  expect trial[0] == "Trial 1 of 28. Her prediction is sealed."
  for _ in 0..5 {
    tab.reload()
    expect tab.texts(css(".report > *")) == trial
  }

  thwart_her_all_week(tab)
  expect tab.is_visible("2 of 8 papers published")
}

test "however the saved week went, the envelope that's shown next is saved once there's room" {
  set_time_limit(120s)
  tab = open_game([:nap])
  (left, is_reloaded): (Text?, Bool) = each(
    (none, false),
    (none, true),
    (some(""), true),
    (some("null"), true),
    (some(`{"seed":1,"choices":[],"stage":"published"}`), true),
  )
  tab.store(:local, "week", each(none, some("null"), some(saved_game([], week_seed: 2))))
  is_full = each(false, true)
  tab.set_storage_full(is_full)
  tab.store(:unsent, "week", left)
  if is_reloaded { tab.reload() }
  shown = tab.texts(css("main"))
  expect tab.is_visible("Trial 1 of 28. Her prediction is sealed.")
  expect tab.count(css(".toast")) == if is_full { 1 } else { 0 }

  tab.set_storage_full(false)
  tab.reload()
  expect tab.texts(css("main")) == shown
  expect json.try_decode<Game>(tab.stored(:unsent, "week") else "") is not none
}

test "starting over asks first" {
  tab = open_game([:nap, :nap])
  tab.click("New week")
  tab.click("Cancel")
  expect tab.is_visible("Trial 3 of 28. Her prediction is sealed.")
  tab.click("New week")
  tab.click("Start over")
  expect tab.is_visible("Trial 1 of 28. Her prediction is sealed.")
}

test "sound is off until it's asked for, and a trial plays with it on" {
  tab = open_game([])
  expect not tab.is_checked("Sound")
  tab.click("Sound")
  tab.reload()
  tab.click("Ring the bell")
  expect tab.is_checked("Sound") and tab.is_visible("Ines 1, Rat 0")
}

test "a choice from a tab that's behind is dropped, and the tab catches up" {
  tab = open_game([:nap])
  newer = saved_game([:nap, :nap])
  fall_behind(tab, newer)
  expect tab.is_visible("Trial 2 of 28. Her prediction is sealed.")
  if each(true, false) { tab.click("Ring the bell") } else { tab.press("1") }
  expect tab.stored(:unsent, "week") == newer
  expect tab.is_visible("Trial 3 of 28. Her prediction is sealed.")
  tab.click("Press the lever")
  expect tab.stored(:unsent, "week") == saved_game([:nap, :nap, :lever], stage: :revealed)
}

test "a choice doesn't answer the same trial of another week" {
  tab = open_game([:nap])
  newer = saved_game([:nap], week_seed: 2)
  fall_behind(tab, newer)
  tab.click("Ring the bell")
  expect tab.stored(:unsent, "week") == newer
}

test "a tab that's behind doesn't skip a result that it hasn't shown" {
  tab = open_game([:nap], stage: :revealed)
  newer = saved_game([:nap, :bell], stage: :revealed)
  fall_behind(tab, newer)
  tab.click("Next trial")
  expect tab.stored(:unsent, "week") == newer
  expect tab.is_visible("She wrote “Nap”. You chose “Bell”.")
}

test "a tab that's behind doesn't erase a week without asking" {
  (is_finished, button) = each((true, "Study her again"), (true, "New week"), (false, "New week"))
  tab = if is_finished { open_game([:nap; 28], stage: :published) } else { open_game([]) }
  newer = saved_game([:bell, :lever], week_seed: 2)
  fall_behind(tab, newer)
  tab.click(button)
  expect tab.stored(:unsent, "week") == newer
  expect tab.is_visible("Trial 3 of 28. Her prediction is sealed.")
}

test "a yes to starting over doesn't erase a week that was begun after the question" {
  asking = open_game([:nap, :nap])
  asking.click("New week")

  playing = open_tab("/")
  playing.click("New week")
  playing.click("Start over")
  playing.click("Press the lever")

  asking.click("Start over")
  expect playing.count(css(".at-lever")) == 1 and asking.count(css(".at-lever")) == 1
}

test "a tab that's behind doesn't erase a paper that it hasn't shown" {
  tab = open_game([])
  fall_behind(tab, saved_game([:nap; 28], stage: :published))
  tab.click("New week")
  expect tab.texts(css(".journal h2")) == ["Retracted: A Rat Too Good to Be True"]
}

test "at any stage, a button in a tab that's behind only brings it up to date" {
  set_time_limit(180s)
  (played, stage, own_button) = each(
    (0, Stage.choosing, "Ring the bell"),
    (2, Stage.choosing, "Visit Ines"),
    (2, Stage.revealed, "Next trial"),
    (4, Stage.evening, "Sleep until Tuesday"),
    (28, Stage.published, "Study her again"),
  )
  tab = open_game(List.filled(played, Choice.nap), stage: stage)
  newer = each(
    saved_game([], week_seed: 2),
    saved_game([:nap; 5]),
    saved_game([:bell; 28], stage: :published, week_seed: 2),
  )
  fall_behind(tab, newer)
  tab.click(if each(true, false) { own_button } else { "New week" })
  if tab.count(css("dialog")) > 0 { tab.click("Start over") }
  expect tab.stored(:unsent, "week") == newer
  expect tab.texts(css("main h2")) == open_tab("/").texts(css("main h2"))
}

test "if storage is full, a choice still stands and the week goes on" {
  tab = open_game([:nap])
  tab.set_storage_full(true)
  tab.click("Ring the bell")
  expect tab.is_visible("She wrote “Nap”. You chose “Bell”.")
  tab.click("Next trial")
  expect tab.is_visible("Trial 3 of 28. Her prediction is sealed.")
}

test "whenever storage was full, the next move with room saves the week and the collection" {
  set_time_limit(180s)
  moves = ["End the day", "Read her paper", "Study her again", "Ring the bell", "Next trial"]
  first_refused = each(0..4)
  last_refused = each(first_refused..4)
  tab = open_game([:nap; 28], stage: :revealed)
  for i, move in moves[..=last_refused + 1] {
    tab.set_storage_full(first_refused <= i <= last_refused)
    tab.click(move)
  }

  shown = tab.texts(css("main"))
  tab.reload()
  expect tab.texts(css("main")) == shown
  expect tab.stored(:unsent, "papers") == `{"findings":["retraction"],"most_nibbles":59}`
}

test "all that the page saves is in the area that outlasts a crash" {
  tab = open_game([:nap; 27])
  before = kept_elsewhere(tab)
  for control in [
    "Hints", "Take a nap", "End the day", "Read her paper", "Study her again", "New week", "Sound",
  ] {
    tab.click(control)
    expect (control, kept_elsewhere(tab)) == (control, before)
  }

  expect tab.stored_keys(:unsent).sorted() == ["best_week", "hints", "papers", "sound", "week"]
}

fn kept_elsewhere(tab: BrowserTab) -> List<Text?> {
  [TabStorageArea.local, :session, :device, :tab].flat_map(
    area => tab.stored_keys(area).map(key => tab.stored(area, key))
  )
}

test "what an earlier version saved is carried over, and doesn't undo later play" {
  tab = open_blank_tab()
  tab.store(:local, "week", saved_game([:nap; 28], stage: :evening))
  tab.store(:local, "shelf", `{"findings":[{"law":"lamp"}],"most_nibbles":99}`)
  tab.store(:local, "hints", "false")
  tab.store(:local, "sound", "true")
  tab.visit("/")
  expect not tab.is_checked("Hints") and tab.is_checked("Sound")
  tab.click("Read her paper")
  expect tab.is_visible("2 of 8 papers published") and tab.is_visible("Your best week: 99 nibbles")

  tab.click("Study her again")
  tab.click("Hints")
  tab.reload()
  expect tab.is_visible("Trial 1 of 28. Her prediction is sealed.") and tab.is_checked("Hints")
}

test "a week from before the professor opens at the same envelope, and is judged by his rules" {
  tab = open_saved(older_week(:before_professor, [:nap; 10]))

  // This is the trial that the earlier version showed for that save, but for the raisin.
  expect tab.texts(css(".report > *")) == [
    "Trial 11 of 28. Her prediction is sealed.",
    "She’s betting on Habit against Friendship",
    "The raisin’s empty dish is by the bed, the lamp is blue, and she is humming.",
    "Professor Vetch has the raisin through trial 13.",
  ]
  expect tab.texts(css("#doubt dd")) == ["1 of 8", "1 inquiry so far"]
  expect tab.texts(css(".nest li")) == ["a paper clip"]
  tab.click("Take a nap")
  expect tab.texts(css(".slip")) == ["Nap"]
}

test "a week that ended before the professor is judged again, and its old paper is kept" {
  tab = open_upgraded([
    ("week", older_week(:before_professor, [:nap; 28], stage: :published)),
    ("shelf", `{"findings":[{"law":"habit"}],"most_nibbles":99}`),
  ])
  expect tab.texts(css(".found"))
    == ["Same Again: Inertia in a Small Commuter", "Retracted: A Rat Too Good to Be True"]
  expect tab.is_visible("Your best week: 99 nibbles")

  // The earlier version is still open in another tab, and saves over the shelf that it knows.
  tab.store(:unsent, "shelf", `{"findings":[],"most_nibbles":22}`)
  tab.reload()
  expect tab.count(css(".found")) == 2 and tab.is_visible("Your best week: 99 nibbles")
}

test "a week from before he took raisins keeps what it ate, and goes without from its next trial" {
  // The inquiry followed trial 8. That version paid 13 nibbles by then, and 3 for trial 9.
  tab = open_saved(older_week(:before_raisin_rule, raisin_chase()[..9], stage: :revealed))
  expect tab.texts(css(".meal")) == ["You get 2 helpings of dry pellet and the raisin: +3 nibbles."]
  expect tab.texts(css("#rat .figure")) == ["16 nibbles"]

  for (number, total) in [(10, 17), (11, 18), (12, 19), (13, 21)] {
    visitor.move_on(tab)
    expect tab.is_visible("Trial {number} of 28. Her prediction is sealed.")
    tab.click(label(raisin_chase()[number - 1]))
    tab.reload()
    expect tab.texts(css("#rat .figure")) == ["{total} nibbles"]
  }
}

test "a Friday that was won by a raisin, before he took raisins, stays won" {
  // This Friday came to 15 nibbles, and would now come to 14.
  choices = scripted_game(seed, "-----++-+-++--++++++").choices
  expect not open_game(choices).texts(css(".nest li")).has("a cheese flag")

  tab = open_saved(older_week(:before_raisin_rule, choices))
  tab.click("Take a nap")
  expect tab.texts(css(".nest li")).has("a cheese flag")
}

test "a week that ended before he took raisins keeps its paper's nibbles" {
  tab = open_saved(older_week(:before_raisin_rule, raisin_chase(), stage: :published))
  expect tab.has_text(css(".thanks"), "was paid 54 nibbles")
  expect tab.is_visible("Your best week: 54 nibbles")
  tab.click("Appendix: every trial")
  expect tab.has_text(css("details"), "An inquiry followed.")
  expect not tab.has_text(css("details"), "had the raisin")
}

test "if storage is full, a drop still stands, and the next move with room saves it" {
  tab = open_game([:nap; 5])
  tab.set_storage_full(true)
  tab.click("Drop a paper clip")
  tab.press("5")
  tab.set_storage_full(false)
  tab.click("Take a nap")
  tab.reload()
  expect tab.texts(css("#doubt .figure")) == ["2 of 8"] and tab.count(css(".nest li")) == 0
}

test "each new week draws a seed of its own" {
  tab = open_game([])
  var weeks = Set.of([tab.stored(:unsent, "week")])
  for _ in 0..2 {
    tab.click("New week")
    weeks.add(tab.stored(:unsent, "week"))
    tab.click("Take a nap")
    tab.click("New week")
    tab.click("Start over")
    weeks.add(tab.stored(:unsent, "week"))
  }

  expect weeks.size == 5
}
