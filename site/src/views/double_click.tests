// A double click or tap makes one move.
import json
import test_tabs { BrowserTab, css, wait }
import ../rules/box { Choice }
import ../rules/game { Game, Stage }
import ../visitor { doubt_and_nest, open_game, open_saved, saved_game, two_days }

with test_tabs

test "a double click drops one keepsake, and a click a second later drops the next" {
  tab = open_game([:nap; 15])
  expect doubt_and_nest(tab) == ["6 of 8", "a paper clip", "the professor’s button"]
  tab.double_click(css(".drop"))
  expect doubt_and_nest(tab) == ["3 of 8", "the professor’s button"]
  wait(1s)
  tab.click(css(".drop"))
  expect doubt_and_nest(tab) == ["0 of 8"]
}

test "a click in the next trial drops another keepsake, however soon it comes" {
  tab = open_game([:nap; 14])
  tab.click(css(".drop"))
  tab.press("3")
  tab.press("enter")
  expect doubt_and_nest(tab) == ["3 of 8", "the professor’s button"]
  tab.click(css(".drop"))
  expect doubt_and_nest(tab) == ["0 of 8"]
}

test "a double click on the evening's button makes no choice in the morning" {
  tab = open_game(two_days, stage: :evening)
  tab.resize(1280, 800)
  button = tab.bounding_box("Sleep until Wednesday")
  tab.double_click("Sleep until Wednesday")
  expect tab.is_visible("Trial 9 of 28. Her prediction is sealed.")

  // The second click did land on a choice.
  choice = tab.bounding_box("Visit Ines")
  expect choice.x < button.x + button.width / 2.0 < choice.x + choice.width
  expect choice.y < button.y + button.height / 2.0 < choice.y + choice.height
}

test "a double click after the longer call about an inquiry drops no keepsake in the morning" {
  set_time_limit(120s)
  tab = open_game([:nap; 12], stage: :evening)
  tab.resize(1366, 768)
  wait(1s)
  button = tab.bounding_box("Sleep until Thursday")
  tab.double_click("Sleep until Thursday")
  expect tab.texts(css(".nest li")) == ["a paper clip", "the professor’s button"]

  // The second click did land on the button that drops one.
  drop = tab.bounding_box("Drop a paper clip")
  expect drop.x < button.x + button.width / 2.0 < drop.x + drop.width
  expect drop.y < button.y + button.height / 2.0 < drop.y + drop.height
}

fn saved_moves(tab: BrowserTab) -> (List<Choice>, Stage, Int) {
  week = json.decode<Game>(tab.stored(:unsent, "week") else "")
  (week.choices, week.stage, week.drops.size)
}

test "at any stage, a double click or tap on any of the game's buttons makes just one move" {
  set_time_limit(180s)
  (played, stage) = each(
    (15, Stage.choosing),
    (15, Stage.revealed),
    (16, Stage.revealed),
    (12, Stage.evening),
    (28, Stage.evening),
    (28, Stage.published),
  )
  is_phone = each(false, true)
  week = saved_game(List.filled(played, Choice.nap), stage: stage)
  tab = open_saved(week)
  if is_phone { tab.resize(360, 740) } else { tab.resize(1366, 768) }
  for name in tab.texts(css("main button:enabled")) {
    button = css("main button", text: name)
    var outcomes = List<(List<Choice>, Stage, Int)>()
    for is_double in [false, true] {
      tab.store(:unsent, "week", week)
      wait(1s)
      if not is_double {
        tab.click(button)
      } else if is_phone {
        tab.hover(button)  // This scrolls to it.
        box = tab.bounding_box(button)
        tab.tap(button)
        wait(150ms)
        tab.finger_down(
          css("html"),
          box.x + box.width / 2.0,
          box.y + box.height / 2.0 - tab.bounding_box(css("html")).y,
        )
        tab.finger_up()
      } else {
        tab.double_click(button)
      }

      outcomes.push(saved_moves(tab))
    }

    expect (name, outcomes[1]) == (name, outcomes[0])
    tab.store(:unsent, "week", week)
  }
}
