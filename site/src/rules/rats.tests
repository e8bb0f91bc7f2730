// Rats with fixed policies, for the other tests to study.
import ./box { Choice }
import ./study { Study, replay, trial_count }
import ./trials { Plan }

pub fn study_of(seed: u32, policy: fn(Plan) -> Choice) -> Study {
  var week = Study(seed)
  while not week.is_over() { week.choose(policy(week.sealed)) }

  week
}

// Generated lists are mostly short, so this repeats one to fill the week.
pub fn week_of(seed: u32, pattern: [Choice]) -> Study {
  if pattern.is_empty() { return Study(seed) }
  replay(seed, List.filled_by(trial_count, i => pattern[i % pattern.size]))
}

// A choice that proves her wrong, and is neither a visit nor the raisin.
pub fn spite(plan: Plan) -> Choice {
  [Choice.bell, :lever, :nap].first_where(
    choice => choice != plan.prediction and choice != plan.setup.raisin
  ) else panic("only two of the three are ruled out")
}

// This rat thwarts her and then obliges her. She's low from the first miss until the fourth hit.
pub fn thwarted_week(seed: u32, misses: Int) -> Study {
  var week = Study(seed)
  for i in 0..trial_count {
    week.choose(if i < misses { spite(week.sealed) } else { week.sealed.prediction })
  }

  week
}
