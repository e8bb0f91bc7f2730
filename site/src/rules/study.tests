import ./rats { choices_in, study_of, week_of }
import ./theories { LampLaw, Theory }
import ./trials { score }

test "she begins with Stomach against Habit, and predicts the raisin" (seed: u32) {
  plan = Study(seed).sealed
  expect (plan.favorite, plan.rival) == (:stomach, :habit)
  expect plan.prediction == plan.setup.raisin and plan.setup.raisin != :nap
}

test "a rat that only naps converts her to Habit at once" (seed: u32) {
  week = replay(seed, [:nap, :nap, :nap])
  expect week.trials.map(trial => trial.is_hit()) == [false, true, true]
  expect score(:habit, week.trials) == 3
  expect week.sealed.favorite == :habit
}

test "Boredom expects whatever has gone longest undone" {
  week = replay(0, [:lever, :bell, :visit, :nap, :lever, :bell])
  expect week.trials.map(trial => trial.plan.forecast(:boredom))
    == [:bell, :bell, :nap, :nap, :lever, :bell]
  expect score(:boredom, week.trials) == 4
}

test "she can be led to any theory" (seed: u32, theory: Theory) {
  expect study_of(seed, plan => plan.forecast(theory)).sealed.favorite == theory
}

test "she can be taught any false law about the lamp" (seed: u32, law: LampLaw) {
  plan = study_of(seed, plan => law.under(plan.setup.lamp)).sealed
  expect (plan.favorite, plan.lessons.law) == (:lamp, law)
}

test "changing a choice changes no prediction up to it" (
  seed: u32,
  pattern: [Choice],
  other: Choice,
) {
  week = week_of(seed, pattern)
  (played, choices) = (week.trials, choices_in(week))
  for i in 0..played.size by 9 {
    changed = replay(seed, choices[..i] + [other]).trials
    expect changed.map(trial => trial.plan) == played[..=i].map(trial => trial.plan)
  }
}
