import test_tabs { BrowserTab, css, open_tab }
import ./visitor { move_on, nap, open_game, saved_game, thwart_her_all_week }

with test_tabs

fn warns(tab: BrowserTab) -> Bool {
  tab.has_text(css("body"), "Your changes couldn't be saved on this device.")
}

test "a tab with an unsaved nap joins the week in which another rang the bell, and saves again" {
  set_time_limit(120s)
  first = open_game([:nap, :nap])
  first.set_storage_full(true)
  first.click("Take a nap")
  expect warns(first)
  first.set_storage_full(false)

  second = open_tab("/")
  expect second.is_visible("Trial 3 of 28. Her prediction is sealed.")
  second.click("Ring the bell")
  second.close()

  move_on(first)
  nap(first, 17)
  trial = first.texts(css(".report > *"))
  first.reload()
  expect first.texts(css(".report > *")) == trial
  expect trial[0] == "Trial 21 of 28. Her prediction is sealed."

  nap(first, 8)
  expect first.texts(css(".tallies tbody tr > :nth-child(2)")) == ["1", "0", "27", "0"]
}

test "a tab whose paper was refused still saves its later ones once another tab has been opened" {
  set_time_limit(120s)
  first = open_game([:nap; 28], stage: :evening)

  // There's room for the week's last move, though not for its paper.
  first.set_storage_full(true)
  first.store(:unsent, "week", saved_game([:nap; 28], stage: :published))
  expect warns(first)
  first.set_storage_full(false)
  open_tab("/").close()

  first.click("Study her again")
  thwart_her_all_week(first)
  first.click("Study her again")
  first.reload()
  nap(first, 28)
  expect first.is_visible("2 of 8 papers published")
  expect first.texts(css(".found"))
    == ["On Being Studied by a Rat", "Retracted: A Rat Too Good to Be True"]
}
