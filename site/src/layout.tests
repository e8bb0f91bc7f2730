// What fits, and what is in view, in windows of several sizes.
import test_tabs { css, wait }
import ./views/choices { label }
import ./visitor { open_game, raisin_chase }

with test_tabs

test "every screen fits a phone" {
  set_time_limit(120s)
  tab = open_game([:nap; 27])
  tab.resize(360, 740)
  expect not tab.overflows_horizontally(css("html"))
  for button in ["Ring the bell", "End the day", "Read her paper", "Appendix: every trial"] {
    tab.click(button)
    expect not tab.overflows_horizontally(css("html"))
    wait(1s)
  }
}

test "at 360 pixels, the tools share a line, and the figures' labels can be read" {
  set_time_limit(120s)
  tab = open_game([:nap; 28], stage: :published)
  tab.resize(360, 740)
  wait(1s)
  (hints, last) = (tab.bounding_box("Hints"), tab.bounding_box("New week"))
  expect last.y < hints.y + hints.height and last.y == tab.bounding_box("How to play").y

  paper = tab.bounding_box(css(".journal"))
  for box in [
    tab.bounding_box(css(".choice-chart text", text: "Lever")),
    tab.bounding_box(css(".choice-chart text", text: "Sun")),
    tab.bounding_box(css(".tick", text: "28")),
  ] {
    expect box.height >= 13.0 and paper.x <= box.x and box.x + box.width <= paper.x + paper.width
  }
}

test "on a phone, a second week begins with its first trial in view" {
  set_time_limit(120s)
  tab = open_game([:nap; 28], stage: :published)
  tab.resize(375, 667)
  tab.click("Study her again")
  expect 0.0 <= tab.bounding_box(css(".report h2")).y < 667.0
}

test "in any window, each move leaves the heading of what comes next in view" {
  set_time_limit(180s)
  (width, height) = each((667, 375), (320, 568), (1366, 650))
  tab = open_game([:nap; 27], stage: :revealed)
  tab.resize(width, height)
  for move in ["Next trial", "Visit Ines", "End the day", "Read her paper", "Study her again"] {
    tab.click(move)
    wait(1s)
    heading = tab.bounding_box(css(".bench h2, .journal h2"))
    expect (move, 0.0 < heading.y + heading.height / 2.0 < F64(height)) == (move, true)
  }
}

test "in any window, an inquiry and her call about it begin in view" {
  set_time_limit(180s)
  (width, height) = each((667, 375), (320, 568), (1366, 650))
  tab = open_game(raisin_chase()[..7])
  tab.resize(width, height)
  for (move, is_call) in [(label(raisin_chase()[7]), false), ("End the day", true)] {
    tab.click(move)
    wait(1s)
    box = tab.bounding_box(if is_call { css(".evening h2") } else { css(".inquiry h3") })
    expect (move, 0.0 < box.y + box.height / 2.0 < F64(height)) == (move, true)
    expect not tab.overflows_horizontally(css("html"))
  }
}
