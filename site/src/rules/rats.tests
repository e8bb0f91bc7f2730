// Rats with fixed policies, for the other tests to study.
import ./box { Choice }
import ./game { Game }
import ./study { Study, replay, trial_count }
import ./trials { Plan }

pub fn study_of(seed: u32, policy: fn(Plan) -> Choice) -> Study {
  var week = Study(seed)
  while not week.is_over() { week.choose(policy(week.sealed)) }

  week
}

// Generated lists are mostly short, so this repeats one to fill the week.
pub fn week_of(seed: u32, pattern: [Choice]) -> Study {
  if pattern.is_empty() { return Study(seed) }
  replay(seed, List.filled_by(trial_count, i => pattern[i % pattern.size]))
}

// A choice that proves her wrong, and is neither a visit nor the raisin.
pub fn spite(plan: Plan) -> Choice {
  [Choice.bell, :lever, :nap].first_where(
    choice => choice != plan.prediction and choice != plan.setup.raisin
  ) else panic("only two of the three are ruled out")
}

// This rat proves her right for each + in the script, and spites her for each -.
pub fn scripted_week(seed: u32, script: Str) -> Study {
  var week = Study(seed)
  for sign in script.bytes {
    week.choose(if sign == '+' { week.sealed.prediction } else { spite(week.sealed) })
  }

  week
}

// She's right 18 times, and the last 14 trials leave her low.
pub const half_low = "+++-++-++-++----+++-++-++-++"

// She's right 16 times, and trials 13 to 27 leave her low.
pub const mostly_low = "+++-++-++-+---++-++-----++++"

// This rat follows the raisin for each + in the script, and goes `astray` places on from her
// prediction for each -. At each 5 it presses that key. It stops at a sealed envelope or the paper.
pub fn raisin_game(seed: u32, script: Str, astray: Int = 1) -> Game {
  var played = Game(seed)
  for sign in script.bytes {
    if sign == '5' {
      played.drop_from(copy played)
      continue
    }

    plan = copy played.study().sealed
    played.choose(
      if sign == '+' { plan.setup.raisin } else { Choice.all[(Int(plan.prediction) + astray) % 4] }
    )
    while played.stage is :revealed | :evening { played.move_on() }
  }

  played
}

// She's wrong in trials 8, 17, 20, 23 and 26, and he's distracted before trials 11 and 14.
pub const road_to_fame = "+++++++-++5+++5+++-++-++-++-++"

// This rat keeps to a policy, but heads off a second inquiry with a keepsake, or else with a miss.
pub fn wary_game(seed: u32, policy: fn(Plan) -> Choice) -> Game {
  var played = Game(seed)
  while played.stage != :published {
    plan = copy played.study().sealed
    var bold = played
    bold.choose(policy(plan))
    if bold.paper().inquiries < 2 {
      played = bold
    } else if played.keepsake_to_drop() is not none {
      played.drop_from(copy played)
    } else {
      played.choose(spite(plan))
    }

    while played.stage is :revealed | :evening { played.move_on() }
  }

  played
}
