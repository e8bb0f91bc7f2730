// Helpers for the page tests.
import json
import test_tabs { BrowserTab, css, open_tab, role }
import ./rules/box { Choice }
import ./rules/game { Game, Stage }
import ./rules/rats { choices_in, play_trial, scripted_game, study_of }
import ./views/choices { label }

pub const seed = 1

// A saved game with these choices, moved on from the last of them to `stage`.
pub fn saved_game(choices: [Choice], stage: Stage = :choosing, week_seed: u32 = seed) -> Text {
  var saved = Game(week_seed)
  for i, choice in choices {
    if i + 1 < choices.size { play_trial(edit saved, choice) } else { saved.choose(choice) }
  }

  while saved.stage != stage { saved.move_on() }

  json.encode(saved)
}

pub fn open_game(choices: [Choice], stage: Stage = :choosing, week_seed: u32 = seed) -> BrowserTab {
  open_saved(saved_game(choices, stage: stage, week_seed: week_seed))
}

// rules/rats.tests says how a script is written.
pub fn open_script(script: Str) -> BrowserTab {
  open_saved(json.encode(scripted_game(seed, script)))
}

pub fn open_saved(saved: Str) -> BrowserTab {
  // A test can reach :unsent only once the page is open.
  tab = open_tab("/")
  fall_behind(tab, saved)
  tab.reload()
  tab
}

// Another tab saves this game while this one is frozen, so this one doesn't hear of it.
pub fn fall_behind(tab: BrowserTab, newer: Str) {
  tab.store(:unsent, "week", newer, is_heard: false)
}

pub fn move_on(tab: BrowserTab) {
  while tab.count(css(".onward")) > 0 { tab.click(css(".onward")) }
}

// These two play on to the next sealed envelope, or to the paper.
pub fn nap(tab: BrowserTab, times: Int) {
  for _ in 0..times {
    tab.click("Take a nap")
    move_on(tab)
  }
}

pub fn thwart_her_all_week(tab: BrowserTab) {
  for _ in 0..28 {
    tab.click(label(if is_foreseen(tab, :bell) { :lever } else { :bell }))
    move_on(tab)
  }
}

// A player can work out the envelope: it names the choice whose hint has her favorite theory.
pub fn is_foreseen(tab: BrowserTab, choice: Choice) -> Bool {
  favorite = tab.texts(css(".contest .theory-tag"))[0]
  tab.texts(css("#hint-{choice.name} .theory-tag")).has(favorite)
}

// Where the raisin, or its empty dish, is drawn.
pub fn raisin_place(tab: BrowserTab) -> Choice {
  place = tab.attribute(css(".raisin"), "data-place") else ""
  Choice.from_name(place) else panic("the raisin's dish isn't in the box")
}

pub fn doubt_and_nest(tab: BrowserTab) -> List<Text> {
  tab.texts(css("#doubt .figure")) + tab.texts(css(".nest li"))
}

pub fn warns(tab: BrowserTab) -> Bool {
  tab.count(role(:alert), showing: "Your changes couldn't be saved on this device.") == 1
}

// The choices of a rat that follows the raisin all week.
pub fn raisin_chase() -> List<Choice> { choices_in(study_of(seed, plan => plan.setup.raisin)) }

// Two days whose figures the tests have worked out by hand, from these setups:
//
//   trial  raisin  lamp   humming  favorite  prediction  choice
//   1      bell    amber  yes      Stomach   bell        bell
//   2      visit   amber  no       Stomach   visit       lever
//   3      lever   amber  no       Boredom   nap         lever
//   4      bell    blue   yes      Boredom   nap         visit
//   5      bell    amber  yes      Boredom   nap         nap
//   6      lever   amber  no       Boredom   bell        bell
//   7      nap     blue   no       Boredom   lever       lever
//   8      nap     blue   no       Boredom   visit       bell
pub const two_days: List<Choice> = [:bell, :lever, :lever, :visit, :nap, :bell, :lever, :bell]
