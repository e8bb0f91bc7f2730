// Rats with fixed policies or scripts, and what else the tests of the rules share.
import ./box { Choice }
import ./diary { Entry }
import ./game { Game }
import ./study { Study, replay, trial_count }
import ./trials { Plan }

pub fn choices_in(week: Study) -> List<Choice> { week.trials.map(trial => trial.choice) }

pub fn inquiry_trials(entries: [Entry]) -> List<Int> {
  entries.filter(entry => entry.has_inquiry).map(entry => entry.number)
}

// This plays on to the next sealed envelope, or to the paper.
pub fn play_trial(edit played: Game, choice: Choice) {
  played.choose(choice)
  while played.stage is :revealed | :evening { played.move_on() }
}

pub fn study_of(seed: u32, policy: fn(Plan) -> Choice) -> Study {
  var week = Study(seed)
  while not week.is_over() { week.choose(policy(week.sealed)) }

  week
}

// Generated lists are mostly short, so this repeats one to fill the week.
pub fn week_of(seed: u32, pattern: [Choice]) -> Study {
  if pattern.is_empty() { return Study(seed) }
  replay(seed, List.filled_by(trial_count, i => pattern[i % pattern.size]))
}

// A choice that proves her wrong, and is neither a visit nor the raisin.
pub fn spite(plan: Plan) -> Choice {
  [Choice.bell, :lever, :nap].first_where(
    choice => choice != plan.prediction and choice != plan.setup.raisin
  ) else panic("only two of the three are ruled out")
}

// Every script in the tests is written in these signs, one for each move:
//
//   +  choose what she predicted
//   -  spite her
//   r  go to the raisin, or to its empty dish
//   x  miss her prediction, by choosing what comes `astray` places after it in the box
//   d  drop a keepsake, if one can be dropped
//
// The game stops at a sealed envelope, or at the paper.
pub fn scripted_game(seed: u32, script: Str, astray: Int = 1) -> Game {
  var played = Game(seed)
  for sign in script.bytes {
    plan = copy played.study().sealed
    match sign {
      '+' => play_trial(edit played, plan.prediction)
      '-' => play_trial(edit played, spite(plan))
      'r' => play_trial(edit played, plan.setup.raisin)
      'x' => play_trial(edit played, Choice.all[(Int(plan.prediction) + astray) % 4])
      'd' => played.drop_from(copy played)
      else => panic("a script has an unknown sign")
    }
  }

  played
}

// She's right 18 times, and the last 14 trials leave her low.
pub const half_low = "+++-++-++-++----+++-++-++-++"

// She's right 16 times, and trials 13 to 27 leave her low.
pub const mostly_low = "+++-++-++-+---++-++-----++++"

// She's wrong in trials 8, 17, 20, 23 and 26, and he's distracted before trials 11 and 14.
pub const road_to_fame = "rrrrrrrxrrdrrrdrrrxrrxrrxrrxrr"

// This rat keeps to a policy, but heads off a second inquiry with a keepsake, or else with a miss.
pub fn wary_game(seed: u32, policy: fn(Plan) -> Choice) -> Game {
  var played = Game(seed)
  while played.stage != :published {
    plan = copy played.study().sealed
    var bold = played
    play_trial(edit bold, policy(plan))
    if bold.paper().inquiries < 2 {
      played = bold
    } else if played.keepsake_to_drop() is not none {
      played.drop_from(copy played)
    } else {
      play_trial(edit played, spite(plan))
    }
  }

  played
}
