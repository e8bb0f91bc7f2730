// A week of trials. No other file can write a Study, so none can change a prediction or a result.
import ./box { Choice }
import ./student { plan_next }
import ./trials { Plan, Trial }

pub const trials_a_day = 4
pub const trial_count = 28

pub type Study {
  pub readonly seed: u32,
  pub readonly trials: List<Trial>,
  pub readonly sealed: Plan,
}
  claim @trials.size <= trial_count
  // Each plan, and so each prediction, follows from the trials before it and from nothing later.
  claim @sealed == plan_next(@trials, @seed)
  claim every i in 0..@trials.size { @trials[i].plan == plan_next(@trials[..i], @seed) }

pub fn Study.new(seed: u32) -> Study { Study { seed, trials: [], sealed: plan_next([], seed) } }

pub fn Study.is_over(self) -> Bool { @trials.size == trial_count }

pub fn Study.choose(edit self, choice: Choice) {
  require not @is_over()

  // Whatever the rat does, it's judged by the plan that was already sealed, and the past stands.
  claim @trials == old @trials + [Trial { plan: old @sealed, choice }]

  @trials.push(Trial { plan: @sealed, choice })
  @sealed = plan_next(@trials, @seed)
}

pub fn replay(seed: u32, choices: [Choice]) -> Study {
  require choices.size <= trial_count
  claim result.trials.map(trial => trial.choice) == choices
  claim result.seed == seed

  var study = Study(seed)
  for choice in choices { study.choose(choice) }

  study
}

// The page replays the week after every choice. This says that doing so can't swap the envelope:
// the plan that's revealed is the one that was sealed, whatever was chosen then or later.
pub proof fn envelope_is_never_swapped(seed: u32, choices: [Choice], played: Size) {
  require played < choices.size <= trial_count
  claim replay(seed, choices).trials[played].plan == replay(seed, choices[..played]).sealed

  same_start(replay(seed, choices), replay(seed, choices[..played]), played)
}

pub proof fn same_start(one: Study, other: Study, count: Size) {
  require one.seed == other.seed and count <= one.trials.size and count <= other.trials.size
  require every i in 0..count { one.trials[i].choice == other.trials[i].choice }
  claim one.trials[..count] == other.trials[..count]

  if count > 0 { same_start(one, other, count - 1) }
}
