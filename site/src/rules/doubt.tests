import ./box { Choice }
import ./mood { Mood }
import ./study { Study }
import ./theories { Theory }
import ./treats { meal_for }
import ./trials { Plan }

// His doubt after she's right about a rat that goes to the raisin.
fn after_hit(before: Doubt, favorite: Theory, feeling: Mood) -> Int {
  first = Study(0).sealed
  trial = Trial { plan: Plan { ..first, favorite }, choice: first.setup.raisin }
  doubt_reached(before, trial, meal_for(trial, feeling, false))
}

test after_hit {
  0, :lamp, :hopeful       => 2
  0, :boredom, :worried    => 2
  0, :habit, :despairing   => 2
  0, :lamp, :smug          => 1
  0, :habit, :worried      => 1
  0, :stomach, :despairing => 1
  7, :lamp, :hopeful       => 9
}

test "a wrong prediction takes off 2, down to 0" {
  trial = Trial { plan: Study(0).sealed, choice: Choice.nap }
  meal = meal_for(trial, :hopeful, false)
  expect doubt_reached(7, trial, meal) == 5 and doubt_reached(1, trial, meal) == 0
}
