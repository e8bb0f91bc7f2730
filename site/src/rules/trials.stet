// What the student writes down about each trial.
import ./box { Choice, Setup }
import ./theories { Lessons, Theory }

// Everything that she settles before the rat is let in. The prediction goes in the envelope.
pub data Plan {
  lessons: Lessons,
  favorite: Theory,
  rival: Theory,
  setup: Setup,
  prediction: Choice,
}

pub fn Plan.forecast(self, theory: Theory) -> Choice { theory.expects(@lessons, @setup) }

// The theories that will score if the rat makes this choice.
pub fn Plan.backers(self, choice: Choice) -> List<Theory> {
  Theory.all.filter(theory => @forecast(theory) == choice)
}

pub data Trial { plan: Plan, choice: Choice }

pub fn Trial.is_hit(self) -> Bool { @plan.prediction == @choice }
pub fn Trial.backs_rival(self) -> Bool { @plan.forecast(@plan.rival) == @choice }

// A theory scores only for what it said beforehand, and never for what it could explain afterward.
pub fn score(theory: Theory, trials: [Trial]) -> Size {
  trials.count(trial => trial.plan.forecast(theory) == trial.choice)
}

// A record starts at nothing, and each trial adds a point for just the theories that expected it.
// So no point is ever taken away, or awarded in hindsight.
pub proof fn record_grows_by_forecasts(theory: Theory, trials: [Trial], played: Size) {
  require played < trials.size

  spec trial = trials[played]
  spec was_expected = theory.expects(trial.plan.lessons, trial.plan.setup) == trial.choice
  claim score(theory, trials[..0]) == 0
  claim score(theory, trials[..played + 1])
    == score(theory, trials[..played]) + (if was_expected { 1 } else { 0 })
}
