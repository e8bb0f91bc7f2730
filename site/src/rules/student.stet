// How the student reasons from the trials so far to her plan for the next one.
import random
import ./box { Choice }
import ./theories { LampLaw, Lessons, Theory, design_test }
import ./trials { Plan, Trial, score }

// The seed only varies which of several equally good experiments she builds.
pub fn plan_next(earlier: [Trial], seed: u32) -> Plan {
  claim every theory: Theory { score(theory, earlier) <= score(result.favorite, earlier) }
  claim result.rival != result.favorite
  claim every theory: Theory {
    theory == result.favorite or score(theory, earlier) <= score(result.rival, earlier)
  }

  claim result.prediction == result.forecast(result.favorite)
  claim result.prediction != result.forecast(result.rival)

  // She never drops a theory that nothing has beaten.
  claim if earlier.last() is some(last) and result.favorite != last.plan.favorite {
    score(result.favorite, earlier) > score(last.plan.favorite, earlier)
  }

  claim if earlier.is_empty() { result.favorite == :stomach }

  // A tie for rival, or between theories that overtake her favorite, goes to the higher one.
  claim every theory: Theory {
    if theory != result.favorite and Int(theory) < Int(result.rival) {
      score(theory, earlier) < score(result.rival, earlier)
    }
  }

  claim if earlier.last() is some(last) and result.favorite != last.plan.favorite {
    every theory: Theory {
      if Int(theory) < Int(result.favorite) {
        score(theory, earlier) < score(result.favorite, earlier)
      }
    }
  }

  claim result.lessons == learn(earlier)

  lessons = learn(earlier)
  favorite = choose_favorite(earlier)
  rival = best_other_than(favorite, earlier)
  setup = design_test(favorite, rival, lessons, whim(seed, earlier.size))
  Plan { lessons, favorite, rival, setup, prediction: favorite.expects(lessons, setup) }
}

pub proof fn seed_only_picks_the_setup(earlier: [Trial], seed: u32, other_seed: u32) {
  spec one = plan_next(earlier, seed)
  spec other = plan_next(earlier, other_seed)
  claim one.lessons == other.lessons and one.favorite == other.favorite and one.rival == other.rival
  claim if one.setup == other.setup { one == other }
}

fn whim(seed: u32, trial_index: Size) -> u32 {
  var generator = random.stream(seed, trial_index)
  u32.wrap(generator.next())
}

fn choose_favorite(earlier: [Trial]) -> Theory {
  incumbent = earlier.last()?.plan.favorite else Theory.stomach
  challenger = best_other_than(incumbent, earlier)
  if score(challenger, earlier) > score(incumbent, earlier) { challenger } else { incumbent }
}

// A tie goes to the plainer theory, which is the one that's listed first.
fn best_other_than(excluded: Theory, earlier: [Trial]) -> Theory {
  others = Theory.all.filter(theory => theory != excluded)
  others.max_by(theory => score(theory, earlier)) else panic("there are five theories")
}

fn learn(earlier: [Trial]) -> Lessons {
  claim result.latest == (if earlier.is_empty() { :nap } else { earlier[earlier.size - 1].choice })

  // Whenever the stalest choice was made, each of the others has been made since.
  claim every i in 0..earlier.size {
    every other: Choice {
      if earlier[i].choice == result.stalest and other != result.stalest {
        any later in i + 1..earlier.size { earlier[later].choice == other }
      }
    }
  }

  // Of several choices that were never made, it's the first in the box.
  claim every other: Choice {
    if Int(other) < Int(result.stalest) { earlier.any(trial => trial.choice == other) }
  }

  claim result.law == best_lamp_law(earlier)

  // The rat was asleep when she first came in.
  latest = earlier.last()?.choice else Choice.nap
  Lessons { latest, stalest: stalest_other_than(latest, earlier), law: best_lamp_law(earlier) }
}

fn stalest_other_than(latest: Choice, earlier: [Trial]) -> Choice {
  others = Choice.all.filter(choice => choice != latest)
  others.min_by(choice => last_chosen(choice, earlier)) else panic("there are four choices")
}

// A choice that was never made counts as older than the first trial.
fn last_chosen(choice: Choice, earlier: [Trial]) -> Int {
  earlier.find_last_where(trial => trial.choice == choice) else -1
}

fn best_lamp_law(earlier: [Trial]) -> LampLaw {
  claim every law: LampLaw { obeyed(law, earlier) <= obeyed(result, earlier) }

  // She keeps the law that she has until another one fits more of the trials.
  spec held = earlier.last()?.plan.lessons.law else LampLaw { amber: :bell, blue: :lever }
  claim result == held or obeyed(result, earlier) > obeyed(held, earlier)

  var best = earlier.last()?.plan.lessons.law else LampLaw { amber: :bell, blue: :lever }
  for row, amber in Choice.all {
    invariant best == held or obeyed(best, earlier) > obeyed(held, earlier)

    for column, blue in Choice.all {
      // No pair that has been tried so far beats the best one.
      invariant every tried: LampLaw {
        if Int(tried.amber) < row or (tried.amber == amber and Int(tried.blue) < column) {
          obeyed(tried, earlier) <= obeyed(best, earlier)
        }
      }

      if amber == blue { continue }
      law = LampLaw { amber, blue }
      if fit(law, earlier) > fit(best, earlier) { best = law }
    }
  }

  best
}

fn fit(law: LampLaw, earlier: [Trial]) -> Size {
  claim result == obeyed(law, earlier)

  earlier.count(trial => law.under(trial.plan.setup.lamp) == trial.choice)
}

// The claims count with this and not with `fit`, so that they can't share a mistake with the code.
spec fn obeyed(law: LampLaw, earlier: [Trial]) -> Int {
  earlier.count(trial => match trial.plan.setup.lamp {
    :amber => trial.choice == law.amber
    :blue => trial.choice == law.blue
  })
}
