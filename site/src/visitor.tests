// Helpers for the page tests.
import json
import test_tabs { BrowserTab, open_blank_tab }
import ./rules/box { Choice }
import ./rules/game { Game, Stage }

pub const seed = 1

// Opens the page on a saved game with these choices, moved on from the last of them to `stage`.
pub fn open_game(choices: [Choice], stage: Stage = :choosing) -> BrowserTab {
  var saved = Game(seed)
  for choice in choices {
    while saved.stage != :choosing { saved.move_on() }
    saved.choose(choice)
  }

  while saved.stage != stage { saved.move_on() }

  tab = open_blank_tab()
  tab.store(:local, "week", json.encode(saved))
  tab.visit("/")
  tab
}
