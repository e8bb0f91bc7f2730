// What the page does when storage refuses a save. history.tests tries generated mixes of the same.
import test_tabs { css, open_blank_tab, open_tab, wait }
import ./rules/rats { mostly_low, road_to_fame }
import ./visitor {
  fall_behind, move_on, nap, open_game, open_script, saved_game, thwart_her_all_week, warns,
}

with test_tabs

test "if storage is full, a choice still stands and the week goes on" {
  tab = open_game([:nap])
  tab.set_storage_full(true)
  tab.click("Ring the bell")
  expect tab.is_visible("She wrote “Nap”. You chose “Bell”.")
  tab.click("Next trial")
  expect tab.is_visible("Trial 3 of 28. Her prediction is sealed.")
}

test "if storage is full, a drop still stands, and the next move with room saves it" {
  tab = open_game([:nap; 5])
  tab.set_storage_full(true)
  tab.click("Drop a paper clip")
  tab.press("5")
  tab.set_storage_full(false)
  tab.click("Take a nap")
  tab.reload()
  expect tab.texts(css("#doubt .figure")) == ["2 of 8"] and tab.count(css(".nest li")) == 0
}

test "whenever storage was full, the next move with room saves the week and the collection" {
  set_time_limit(180s)
  moves = ["End the day", "Read her paper", "Study her again", "Ring the bell", "Next trial"]
  first_refused = each(0..4)
  last_refused = each(first_refused..4)
  tab = open_game([:nap; 28], stage: :revealed)
  for i, move in moves[..=last_refused + 1] {
    tab.set_storage_full(first_refused <= i <= last_refused)
    tab.click(move)
  }

  shown = tab.texts(css("main"))
  tab.reload()
  expect tab.texts(css("main")) == shown
  expect tab.stored(:unsent, "papers") == `{"findings":["retraction"],"most_nibbles":59}`
}

test "a paper that's published while storage is full is saved once there's room" {
  tab = open_game([:nap; 28], stage: :evening)
  tab.set_storage_full(true)
  tab.click("Read her paper")
  expect tab.is_visible("1 of 8 papers published")
  tab.set_storage_full(false)
  tab.click("Study her again")
  tab.close()

  later = open_script(road_to_fame)
  expect later.is_visible("2 of 8 papers published")
}

test "a tab with an unsaved nap joins the week in which another rang the bell, and saves again" {
  set_time_limit(120s)
  first = open_game([:nap, :nap])
  first.set_storage_full(true)
  first.click("Take a nap")
  expect warns(first)
  first.set_storage_full(false)

  second = open_tab("/")
  expect second.is_visible("Trial 3 of 28. Her prediction is sealed.")
  second.click("Ring the bell")
  second.close()

  move_on(first)
  nap(first, 17)
  trial = first.texts(css(".report > *"))
  first.reload()
  expect first.texts(css(".report > *")) == trial
  expect trial[0] == "Trial 21 of 28. Her prediction is sealed."

  nap(first, 8)
  expect first.texts(css(".tallies tbody tr > :nth-child(2)")) == ["1", "0", "27", "0"]
}

test "a tab whose paper was refused still saves its later ones once another tab has been opened" {
  set_time_limit(120s)
  first = open_game([:nap; 28], stage: :evening)

  // There's room for the week's last move, though not for its paper.
  first.set_storage_full(true)
  first.store(:unsent, "week", saved_game([:nap; 28], stage: :published))
  expect warns(first)
  first.set_storage_full(false)
  open_tab("/").close()

  first.click("Study her again")
  thwart_her_all_week(first)
  first.click("Study her again")
  first.reload()
  nap(first, 28)
  expect first.is_visible("2 of 8 papers published")
  expect first.texts(css(".found"))
    == ["On Being Studied by a Rat", "Retracted: A Rat Too Good to Be True"]
}

test "a frozen tab's next move joins a saved week that disagrees, and keeps its own otherwise" {
  (elsewhere, expected) = each(
    (saved_game([:nap, :nap, :bell]), saved_game([:nap, :nap, :bell])),
    (saved_game([:nap; 5]), saved_game([:nap; 5])),
    (saved_game([], week_seed: 2), saved_game([], week_seed: 2)),
    (
      saved_game([:nap; 3], stage: :revealed),
      saved_game([:nap, :nap, :nap, :lever], stage: :revealed),
    ),
  )
  tab = open_game([:nap, :nap])
  tab.set_storage_full(true)
  nap(tab, 1)
  tab.set_storage_full(false)
  fall_behind(tab, elsewhere)
  tab.click("Press the lever")
  expect tab.stored(:unsent, "week") == expected
  expect tab.texts(css("main h2")) == open_tab("/").texts(css("main h2"))
}

test "a week that there was never room for outlasts a tab that's only opened, but not its move" {
  first = open_blank_tab()
  first.set_storage_full(true)
  first.visit("/")
  nap(first, 2)
  first.set_storage_full(false)

  second = open_tab("/")
  has_moved = each(false, true)
  if has_moved { nap(second, 1) }
  second.close()

  nap(first, 1)
  first.reload()
  expect first.is_visible("Trial {if has_moved { 3 } else { 4 }} of 28. Her prediction is sealed.")
}

test "a tab that goes while there's room saves its paper and its week first" {
  tab = open_game([:nap; 28], stage: :evening)
  tab.set_storage_full(true)
  tab.click("Read her paper")
  tab.click("Study her again")
  trial = tab.texts(css("main"))
  tab.set_storage_full(false)
  tab.reload()
  expect tab.texts(css("main")) == trial
  expect open_script(mostly_low).count(css(".found")) == 2
}

test "a dismissed warning comes back with the next unsaved move, and goes once that's saved" {
  tab = open_game([:nap, :nap])
  tab.set_storage_full(true)
  tab.click("Take a nap")
  tab.click("Dismiss")
  expect not warns(tab)

  tab.click("Next trial")
  tab.click("Take a nap")
  expect warns(tab)

  tab.set_storage_full(false)
  tab.click("End the day")
  expect not warns(tab)
  tab.reload()
  expect tab.has_text(css(".bench h2"), "Monday night.")
  expect tab.stored(:unsent, "week") == saved_game([:nap; 4], stage: :evening)
}

test "whatever was dismissed, each kind of change warns until the next one with room saves both" {
  set_time_limit(120s)
  tab = open_game([:nap; 5], stage: :revealed)
  tab.set_storage_full(true)
  tab.click("Next trial")
  tab.click("Dismiss")
  for control in each(
    ["Ring the bell"][..],
    ["Drop a paper clip"][..],
    ["New week", "Start over"][..],
    ["Hints"][..],
    ["Sound"][..],
  ) {
    tab.click(control)
  }

  expect warns(tab)
  tab.set_storage_full(false)
  tab.click(each("Hints", css(".onward, .choice:enabled:first-child")))
  expect not warns(tab)

  shown = tab.screen()
  tab.set_storage_full(true)
  tab.reload()
  expect tab.screen() == shown
}

test "a setting that was refused wins over the saved one, once a move finds room" {
  tab = open_tab("/")
  tab.click("Hints")
  tab.click("Hints")
  tab.set_storage_full(true)
  tab.click("Hints")
  expect warns(tab)

  tab.set_storage_full(false)
  tab.click("Take a nap")
  expect not warns(tab) and not tab.is_checked("Hints")
  tab.reload()
  expect not tab.is_checked("Hints")
}

test "on a phone, the game plays on under the warning" {
  set_time_limit(120s)
  tab = open_game([:nap; 27])
  tab.resize(360, 740)
  tab.set_storage_full(true)
  for move in ["Visit Ines", "End the day", "Read her paper"] {
    tab.click(move)
    wait(1s)
    expect warns(tab) and not tab.overflows_horizontally(css("html"))
  }

  // The last button on the page can be scrolled clear of it.
  tab.scroll_by(css(".journal h2"), 0.0, 10_000.0)
  wait(1s)
  (button, warning) = (tab.bounding_box("Study her again"), tab.bounding_box(css(".toast")))
  expect button.y + button.height < warning.y
  tab.click("Study her again")
  expect tab.is_visible("Trial 1 of 28. Her prediction is sealed.")
}
