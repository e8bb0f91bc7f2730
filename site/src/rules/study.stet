// A week of trials. No other file can write a Study, so none can change a prediction or a result.
import ./box { Choice }
import ./student { plan_next }
import ./trials { Plan, Trial }

pub const trials_a_day = 4
pub const trial_count = 28

pub type Study { seed: u32, pub readonly trials: List<Trial>, pub readonly sealed: Plan }
  claim @trials.size <= trial_count
  // Each plan, and so each prediction, follows from the trials before it and from nothing later.
  claim @sealed == plan_next(@trials, @seed)
  claim every i in 0..@trials.size { @trials[i].plan == plan_next(@trials[..i], @seed) }

pub fn Study.new(seed: u32) -> Study { Study { seed, trials: [], sealed: plan_next([], seed) } }

pub fn Study.is_over(self) -> Bool { @trials.size == trial_count }

pub fn Study.choose(edit self, choice: Choice) {
  require not @is_over()

  // Whatever the rat does, it's judged by the plan that was already sealed, and the past stands.
  claim @trials == old @trials + [Trial { plan: old @sealed, choice }]

  @trials.push(Trial { plan: @sealed, choice })
  @sealed = plan_next(@trials, @seed)
}

pub fn replay(seed: u32, choices: [Choice]) -> Study {
  require choices.size <= trial_count
  claim result.trials.map(trial => trial.choice) == choices

  var study = Study(seed)
  for choice in choices { study.choose(choice) }

  study
}
