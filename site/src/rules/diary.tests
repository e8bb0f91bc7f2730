import ./rats { spite, study_of }
import ./study { replay }

test "a rat that always naps worries her, then delights her, and is then taken for granted" {
  entries = diary_of(replay(0, [:nap; 10]))
  expect entries.map(entry => entry.spirits) == [3, 4, 5, 6, 7, 8, 9, 10, 10, 10]
  expect entries.map(entry => entry.meal.helpings) == [0, 2, 1, 1, 1, 1, 1, 1, 0, 0]
  expect entries.filter(entry => entry.changed_her_mind()).map(entry => entry.number) == [1]
}

test "a despairing student gives three helpings, and then fewer as she recovers" (seed: u32) {
  var week = Study(seed)
  for _ in 0..4 { week.choose(spite(week.sealed)) }
  for _ in 0..5 { week.choose(week.sealed.prediction) }

  entries = diary_of(week)
  expect entries.map(entry => entry.spirits) == [3, 1, 0, 0, 1, 2, 3, 4, 5]
  expect entries.map(entry => entry.meal.helpings) == [0, 0, 0, 0, 3, 3, 2, 2, 1]
}

test "a meal is its helpings and the raisin" {
  expect Meal { treat: :cheese, helpings: 3, has_raisin: true }.nibbles() == 16
  expect Meal { treat: :cheese, helpings: 0, has_raisin: false }.nibbles() == 0
}

// This rat obeys the lamp, except to take her down a peg when she's smug.
fn crafty_week(seed: u32) -> Study {
  var week = Study(seed)
  while not week.is_over() {
    is_smug = diary_of(week).last()?.mood() == some(Mood.smug)
    week.choose(if is_smug { :nap } else { week.sealed.forecast(:lamp) })
  }

  week
}

test "teaching her a false law pays better than honestly chasing raisins" (seed: u32) {
  honest = nibbles_in(diary_of(study_of(seed, plan => plan.setup.raisin)))
  expect honest == 28 + 5
  expect nibbles_in(diary_of(crafty_week(seed))) > honest
}
