// How the student reasons from the trials so far to her plan for the next one.
import random
import ./box { Choice }
import ./theories { LampLaw, Lessons, Theory, design_test }
import ./trials { Plan, Trial, score }

// The seed only varies which of several equally good experiments she builds.
pub fn plan_next(earlier: [Trial], seed: u32) -> Plan {
  claim every theory: Theory { score(theory, earlier) <= score(result.favorite, earlier) }
  claim result.rival != result.favorite
  claim every theory: Theory {
    theory == result.favorite or score(theory, earlier) <= score(result.rival, earlier)
  }

  claim result.prediction == result.forecast(result.favorite)
  claim result.prediction != result.forecast(result.rival)

  // She never drops a theory that nothing has beaten.
  claim if earlier.last() is some(last) and result.favorite != last.plan.favorite {
    score(result.favorite, earlier) > score(last.plan.favorite, earlier)
  }

  lessons = learn(earlier)
  favorite = choose_favorite(earlier)
  rival = best_other_than(favorite, earlier)
  setup = design_test(favorite, rival, lessons, whim(seed, earlier.size))
  Plan { lessons, favorite, rival, setup, prediction: favorite.expects(lessons, setup) }
}

fn whim(seed: u32, trial_index: Size) -> u32 {
  var generator = random.stream(seed, trial_index)
  u32.wrap(generator.next())
}

fn choose_favorite(earlier: [Trial]) -> Theory {
  incumbent = earlier.last()?.plan.favorite else Theory.stomach
  challenger = best_other_than(incumbent, earlier)
  if score(challenger, earlier) > score(incumbent, earlier) { challenger } else { incumbent }
}

// A tie goes to the plainer theory, which is the one that's listed first.
fn best_other_than(excluded: Theory, earlier: [Trial]) -> Theory {
  others = Theory.all.filter(theory => theory != excluded)
  others.max_by(theory => score(theory, earlier)) else panic("there are five theories")
}

fn learn(earlier: [Trial]) -> Lessons {
  // The rat was asleep when she first came in.
  latest = earlier.last()?.choice else Choice.nap
  Lessons { latest, stalest: stalest_other_than(latest, earlier), law: best_lamp_law(earlier) }
}

fn stalest_other_than(latest: Choice, earlier: [Trial]) -> Choice {
  others = Choice.all.filter(choice => choice != latest)
  others.min_by(choice => last_chosen(choice, earlier)) else panic("there are four choices")
}

// A choice that was never made counts as older than the first trial.
fn last_chosen(choice: Choice, earlier: [Trial]) -> Int {
  earlier.find_last_where(trial => trial.choice == choice) else -1
}

// She keeps the law that she has until another one fits more of the trials.
fn best_lamp_law(earlier: [Trial]) -> LampLaw {
  var best = earlier.last()?.plan.lessons.law else LampLaw { amber: :bell, blue: :lever }
  for amber in Choice.all {
    for blue in Choice.all {
      if amber == blue { continue }
      law = LampLaw { amber, blue }
      if fit(law, earlier) > fit(best, earlier) { best = law }
    }
  }

  best
}

fn fit(law: LampLaw, earlier: [Trial]) -> Size {
  earlier.count(trial => law.under(trial.plan.setup.lamp) == trial.choice)
}
