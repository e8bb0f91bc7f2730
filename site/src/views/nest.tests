import test_tabs { css, wait }
import ../rules/rats { road_to_fame }
import ../visitor { doubt_and_nest, nap, open_game, open_script, raisin_chase }
import ./choices { label }

with test_tabs

test "the key 5 drops the clip only once it's won and an envelope is sealed, and for good" {
  tab = open_script("r")
  tab.press("5")
  expect doubt_and_nest(tab) == ["1 of 8"] and tab.is_disabled("Drop a keepsake")

  tab.click(label(raisin_chase()[1]))
  tab.press("5")
  expect doubt_and_nest(tab) == ["2 of 8", "a paper clip"] and tab.is_disabled("Drop a keepsake")

  tab.click("Next trial")
  trial = tab.texts(css(".report, .hint .theory-tag, .notebook"))
  if each(true, false) { tab.press("5") } else { tab.click("Drop a paper clip") }
  expect doubt_and_nest(tab) == ["0 of 8"]
    and tab.is_visible("Vetch stoops to look at a paper clip.")
  expect tab.texts(css(".report, .hint .theory-tag, .notebook")) == trial

  tab.reload()
  expect doubt_and_nest(tab) == ["0 of 8"] and tab.has_text(css(".week .won"), "Mon")
  tab.click(label(raisin_chase()[2]))
  expect tab.count(css(".hit")) == 1 and doubt_and_nest(tab) == ["1 of 8"]
}

test "the nest says when it's empty, and otherwise what a drop would do" {
  empty = "It’s empty. A day’s scheme wins a keepsake."
  tab = open_game([], week_seed: each(0, 1, 4_294_967_295))
  expect tab.texts(css(".distraction")) == [empty]
  nap(tab, 3)
  expect tab.texts(css(".distraction")) == ["Dropping one takes up to 3 off Vetch’s doubt."]

  tab.click("Drop a paper clip")
  nap(tab, 1)
  expect tab.is_visible("Trial 5 of 28. Her prediction is sealed.")
  expect tab.texts(css(".distraction")) == [empty]
}

test "keepsakes go oldest first, one for each press, and the hints follow" {
  tab = open_script("r".repeat(15))
  expect tab.count(css(".risk.warning")) == 1
  tab.key_down("5")
  tab.key_repeat("5")
  tab.key_up("5")
  expect doubt_and_nest(tab)[..2] == ["4 of 8", "the professor’s button"]
  expect tab.count(css(".risk.warning")) == 0

  tab.click("Drop the professor’s button")
  expect doubt_and_nest(tab)[0] == "1 of 8"
  expect tab.is_visible("Vetch stoops to look at a paper clip and the professor’s button.")
}

test "each press of 5 drops a keepsake however quick it is, as does Enter on the button" {
  tab = open_game([:nap; 15])
  key = each("5", "enter")
  if key == "enter" { tab.focus(css(".drop")) }
  tab.press(key)
  tab.press(key)
  expect doubt_and_nest(tab) == ["0 of 8"]
}

test "the keys still work once the button that was clicked has nothing more to drop" {
  set_time_limit(120s)
  tab = open_script("rr")
  tab.resize(360, 740)
  tab.click("Drop a paper clip")
  expect not tab.overflows_horizontally(css("html"))
  wait(1s)
  tab.press("3")
  tab.press("enter")
  expect tab.is_visible("Trial 4 of 28. Her prediction is sealed.")
}

test "what was dropped is gone from the nest at the ending, and a new week begins afresh" {
  tab = open_script(road_to_fame)
  expect tab.texts(css(".week .won .sr-only"))[..2]
    == [": won a paper clip", ": won the professor’s button"]
  kept = tab.texts(css(".nest li"))
  expect kept.size == tab.count(css(".week .won")) - 2
  expect not kept.has("a paper clip") and not kept.has("the professor’s button")

  tab.click("Study her again")
  expect doubt_and_nest(tab) == ["0 of 8"]
}
