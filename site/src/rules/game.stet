// Where the player is in the week. Only the moves are kept, and all else is worked out from them.
import json { Json }
import ./box { Choice }
import ./days { Day, day_of }
import ./diary { Entry, diary_of, doubt_after, inquiries_in }
import ./nest { Drop, nest_of }
import ./paper { Paper, write_up }
import ./study { Study, replay, trial_count, trials_a_day }

pub type Stage = choosing | revealed | evening | published

pub type Game {
  pub readonly seed: u32,
  pub readonly choices: List<Choice>,
  pub readonly stage: Stage,
  pub readonly drops: List<Drop> = [],
  // This is how `raisin_rule_start` is saved, and all other code asks for that. It counts the last
  // choices and not the first, so that a save from before he took raisins, which lacks it, has 0.
  choices_under_raisin_rule: Size = 0,
}
  claim @choices_under_raisin_rule <= @choices.size
  claim @choices.size <= trial_count
  claim match @stage {
    :choosing => @choices.size < trial_count
    :revealed => @choices.size > 0
    :evening => @choices.size > 0 and @choices.size % trials_a_day == 0
    :published => @choices.size == trial_count
  }
  // No keepsake is dropped twice, or before a trial that hasn't been set up.
  claim every day in Day.all { @drops.count(drop => drop.keepsake == day) <= 1 }
  claim every drop in @drops {
    1 <= drop.before_trial <= @choices.size + (if @stage == :choosing { 1 } else { 0 })
  }

pub Game is Json { choices_under_raisin_rule as "newer_choices" }

pub fn Game.new(seed: u32) -> Game { Game { seed, choices: [], stage: :choosing } }

// A choice counts only while the envelope is sealed.
pub fn Game.choose(edit self, choice: Choice) {
  claim @seed == old @seed and @drops == old @drops and @stage != :choosing
  claim @raisin_rule_start() == old @raisin_rule_start()
  claim if old @stage == :choosing {
    @choices == old @choices + [choice]
  } else {
    identical(self, old self)
  }

  if @stage != :choosing { return }
  @choices.push(choice)
  @choices_under_raisin_rule += 1
  @stage = :revealed
}

pub fn Game.move_on(edit self) {
  claim @seed == old @seed and @choices == old @choices and @drops == old @drops
  claim @raisin_rule_start() == old @raisin_rule_start()

  // Every fourth result leads to her call, and nothing leads back to one that has been read.
  claim if old @stage == :revealed and @choices.size % 4 == 0 {
    @stage == :evening
  } else if old @stage is :revealed | :evening {
    @stage is :choosing | :published
  }

  match @stage {
    :revealed => @stage = if @choices.size % trials_a_day == 0 { :evening } else { :choosing }
    :evening => @stage = if @choices.size == trial_count { :published } else { :choosing }
    :choosing | :published => {}
  }
}

// The page makes its moves through the next five. `self` is the saved game, which another tab may
// have moved on, and `seen` is the one that the player was looking at.

// Returns whether the choice counted.
pub fn Game.choose_from(edit self, seen: Game, choice: Choice) -> Bool {
  claim result == (old self == seen and seen.stage == :choosing)
  claim @drops == old @drops and @raisin_rule_start() == old @raisin_rule_start()

  // A choice answers the trial that the player saw, or none at all.
  claim if result {
    @seed == seen.seed and @choices == seen.choices + [choice] and @stage == :revealed
  } else {
    identical(self, old self)
  }

  if self != seen or @stage != :choosing { return false }
  @choose(choice)
  true
}

pub fn Game.move_on_from(edit self, seen: Game) {
  claim @seed == old @seed and @choices == old @choices and @drops == old @drops
  claim @raisin_rule_start() == old @raisin_rule_start()
  claim (@stage != old @stage) == (old self == seen and seen.stage is :revealed | :evening)

  if self == seen { @move_on() }
}

pub fn Game.drop_from(edit self, seen: Game) {
  // All that her plans depend on is left alone.
  claim @seed == old @seed and @choices == old @choices and @stage == old @stage
  claim @raisin_rule_start() == old @raisin_rule_start()

  claim if old self == seen and seen.keepsake_to_drop() is some(keepsake) {
    @drops == seen.drops + [Drop { keepsake, before_trial: seen.choices.size + 1 }]
  } else {
    identical(self, old self)
  }

  if self != seen { return }
  keepsake = @keepsake_to_drop() else return
  @drops.push(Drop { keepsake, before_trial: @trial_number() })
}

// This starts a new week only if nothing would be lost, so the player needn't be asked.
pub fn Game.renew_from(edit self, seen: Game, seed: u32) {
  claim if old self != seen or (old @choices.size > 0 and old @stage != :published) {
    identical(self, old self)
  } else {
    @seed == seed and @choices.is_empty() and @drops.is_empty()
  }

  if not @is_under_way() { @abandon_from(seen, seed) }
}

pub fn Game.abandon_from(edit self, seen: Game, seed: u32) {
  // Nothing is erased that the player hasn't seen.
  claim if old self != seen { identical(self, old self) }
  claim if old self == seen { @seed == seed and @choices.is_empty() and @drops.is_empty() }

  if self == seen { self = Game(seed) }
}

// What a tab whose saves are being refused remembers of how it got there.
pub data TabMemory {
  // Whether any week was saved at the time of the first refusal.
  had_saved_week: Bool,
  // That week, and each game that the tab has made a move from since.
  games: List<Game>,
}

// The game that a tab goes on with, if there was no room to save `self`.
pub fn Game.settle(self, saved: Game, memory: TabMemory) -> Game {
  claim result == self or result == saved

  // No saved trial is replaced unless this tab has shown it too.
  claim if result != saved { saved.choices.is_empty() or memory.games.has(saved) }

  // No unsaved move is lost unless the saved week disagrees with it or has gone further.
  claim if memory.games.has(saved) { result == self }

  // Once a week has been saved, starting another is a move like any other.
  claim if not memory.games.has(saved) and memory.had_saved_week { result == saved }

  // A tab that finds no week saves one as it opens, which isn't a move.
  is_only_opened =
    not memory.had_saved_week and saved.choices.is_empty() and not @choices.is_empty()
  if memory.games.has(saved) or is_only_opened { self } else { saved }
}

pub fn Game.is_under_way(self) -> Bool { @stage != :published and not @choices.is_empty() }

// The trial that's on show, whether or not it has been played.
pub fn Game.trial_number(self) -> Int {
  claim 1 <= result <= 28
  claim result - @choices.size == (if @stage == :choosing { 1 } else { 0 })

  if @stage == :choosing { @choices.size + 1 } else { @choices.size }
}

pub fn Game.day(self) -> Day {
  claim 4 * Int(result) < @trial_number() <= 4 * Int(result) + 4

  day_of(@trial_number())
}

pub fn Game.study(self) -> Study {
  // The stage has no say, so opening an envelope or moving on can't change what's in one.
  claim result.seed == @seed and result.trials.map(trial => trial.choice) == @choices

  replay(@seed, @choices)
}

// The index of the first trial that can go without the raisin. It's 0 unless the week began in a
// version where he never took it, whose trials keep what the rat was told that it ate.
pub fn Game.raisin_rule_start(self) -> Size { @choices.size - @choices_under_raisin_rule }

pub fn Game.diary(self) -> List<Entry> {
  diary_of(@study(), @drops, raisin_rule_start: @raisin_rule_start())
}

// The keepsake that would be dropped now, if one can be.
pub fn Game.keepsake_to_drop(self) -> Day? {
  spec nest = nest_of(@diary(), @drops)
  claim (result is not none)
    == (@stage == :choosing and doubt_after(@diary(), @drops) > 0 and not nest.is_empty())

  // It has been won and never dropped, and no older one is left.
  claim if result is some(keepsake) {
    keepsake.is_won(@diary())
      and (every drop in @drops { drop.keepsake != keepsake })
      and (every other in nest { Int(keepsake) <= Int(other) })
  }

  claim never panics

  entries = @diary()
  if @stage != :choosing or doubt_after(entries, @drops) == 0 { return none }
  nest_of(entries, @drops).first()
}

pub fn Game.paper(self) -> Paper {
  claim result == write_up(replay(@seed, @choices), result.inquiries)
  claim result.inquiries == @diary().count(entry => entry.has_inquiry)
  claim result.theory == replay(@seed, @choices).sealed.favorite
  claim every row in result.tallies { row.chosen == @choices.count(choice => choice == row.choice) }

  // However many she got right, no inquiry is forgiven.
  claim if result.verdict() == :famous {
    every entry in @diary() { not entry.has_inquiry }
  }

  claim never panics

  write_up(@study(), inquiries_in(@diary()))
}
