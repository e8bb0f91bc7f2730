// Several tabs that share one game, while storage has room.
import json
import test_tabs { css, open_tab }
import ./rules/box { Choice }
import ./rules/game { Stage }
import ./rules/rats { scripted_game }
import ./rules/shelf { Shelf }
import ./visitor { doubt_and_nest, fall_behind, open_game, open_script, saved_game, seed }

with test_tabs

test "two tabs play one week" {
  left = open_game([])
  right = open_tab("/")
  left.click("Take a nap")
  expect right.is_disabled("Ring the bell")
  right.click("Next trial")
  right.click("Take a nap")
  expect left.is_visible("Ines 1, Rat 1") and right.is_visible("Ines 1, Rat 1")
}

test "two tabs share one nest" {
  left = open_script("r".repeat(15))
  right = open_tab("/")
  left.click("Drop a paper clip")
  right.click("Drop the professor’s button")
  expect doubt_and_nest(left)[0] == "1 of 8" and doubt_and_nest(left) == doubt_and_nest(right)
}

test "a choice from a tab that's behind is dropped, and the tab catches up" {
  tab = open_game([:nap])
  newer = saved_game([:nap, :nap])
  fall_behind(tab, newer)
  expect tab.is_visible("Trial 2 of 28. Her prediction is sealed.")
  if each(true, false) { tab.click("Ring the bell") } else { tab.press("1") }
  expect tab.stored(:unsent, "week") == newer
  expect tab.is_visible("Trial 3 of 28. Her prediction is sealed.")
  tab.click("Press the lever")
  expect tab.stored(:unsent, "week") == saved_game([:nap, :nap, :lever], stage: :revealed)
}

test "a choice doesn't answer the same trial of another week" {
  tab = open_game([:nap])
  newer = saved_game([:nap], week_seed: 2)
  fall_behind(tab, newer)
  tab.click("Ring the bell")
  expect tab.stored(:unsent, "week") == newer
}

test "a tab that's behind doesn't skip a result that it hasn't shown" {
  tab = open_game([:nap], stage: :revealed)
  newer = saved_game([:nap, :bell], stage: :revealed)
  fall_behind(tab, newer)
  tab.click("Next trial")
  expect tab.stored(:unsent, "week") == newer
  expect tab.is_visible("She wrote “Nap”. You chose “Bell”.")
}

test "a tab that's behind doesn't erase a week without asking" {
  (is_finished, button) = each((true, "Study her again"), (true, "New week"), (false, "New week"))
  tab = if is_finished { open_game([:nap; 28], stage: :published) } else { open_game([]) }
  newer = saved_game([:bell, :lever], week_seed: 2)
  fall_behind(tab, newer)
  tab.click(button)
  expect tab.stored(:unsent, "week") == newer
  expect tab.is_visible("Trial 3 of 28. Her prediction is sealed.")
}

test "a yes to starting over doesn't erase a week that was begun after the question" {
  asking = open_game([:nap, :nap])
  asking.click("New week")

  playing = open_tab("/")
  playing.click("New week")
  playing.click("Start over")
  playing.click("Press the lever")

  asking.click("Start over")
  expect playing.count(css(".at-lever")) == 1 and asking.count(css(".at-lever")) == 1
}

test "a tab that's behind doesn't erase a paper that it hasn't shown" {
  tab = open_game([])
  fall_behind(tab, saved_game([:nap; 28], stage: :published))
  tab.click("New week")
  expect tab.texts(css(".journal h2")) == ["Retracted: A Rat Too Good to Be True"]
}

test "at any stage, a button in a tab that's behind only brings it up to date" {
  set_time_limit(180s)
  (played, stage, own_button) = each(
    (0, Stage.choosing, "Ring the bell"),
    (2, Stage.choosing, "Visit Ines"),
    (2, Stage.revealed, "Next trial"),
    (4, Stage.evening, "Sleep until Tuesday"),
    (28, Stage.published, "Study her again"),
  )
  tab = open_game(List.filled(played, Choice.nap), stage: stage)
  newer = each(
    saved_game([], week_seed: 2),
    saved_game([:nap; 5]),
    saved_game([:bell; 28], stage: :published, week_seed: 2),
  )
  fall_behind(tab, newer)
  tab.click(if each(true, false) { own_button } else { "New week" })
  if tab.count(css("dialog")) > 0 { tab.click("Start over") }
  expect tab.stored(:unsent, "week") == newer
  expect tab.texts(css("main h2")) == open_tab("/").texts(css("main h2"))
}

test "in a tab that's behind, a drop only catches up" {
  tab = open_script("r".repeat(11))
  expect doubt_and_nest(tab) == ["3 of 8", "a paper clip", "the professor’s button"]
  newer = json.encode(scripted_game(seed, "r".repeat(11) + "d"))
  fall_behind(tab, newer)
  for _ in 0..2 {
    tab.press("5")
    expect doubt_and_nest(tab) == ["0 of 8", "the professor’s button"]
    expect tab.stored(:unsent, "week") == newer
  }
}

test "a tab that missed a drop neither drops another nor chooses, though he still has doubt" {
  tab = open_script("r".repeat(15))
  newer = json.encode(scripted_game(seed, "r".repeat(15) + "d"))
  fall_behind(tab, newer)
  tab.click(each("Drop a paper clip", "Take a nap"))
  expect tab.stored(:unsent, "week") == newer and doubt_and_nest(tab)[0] == "4 of 8"
}

test "a paper that another tab collected isn't lost" {
  tab = open_game([:nap; 28], stage: :evening)
  other = json.encode(Shelf { findings: [:rat_studies_back], legacy_best: 99 })
  tab.store(:unsent, "papers", other, is_heard: false)
  tab.store(:unsent, "best_week", "99", is_heard: false)
  tab.click("Read her paper")
  expect tab.texts(css(".found"))
    == ["On Being Studied by a Rat", "Retracted: A Rat Too Good to Be True"]
  expect tab.is_visible("Your best week: 99 nibbles")
}
