import ./rats { inquiry_trials, spite, study_of }
import ./study { replay }

test "a raisin chaser brings an inquiry on every eighth trial" (seed: u32) {
  entries = diary_of(study_of(seed, plan => plan.setup.raisin), [])
  expect entries[6].doubt == 7 and inquiry_trials(entries) == [8, 16, 24]
  for number in [8, 16, 24] {
    expect (entries[number - 1].doubt, entries[number - 1].spirits) == (0, 3)
  }

  expect entries[7].meal.nibbles() == 1 and entries[8].meal.nibbles() == 2
  expect hits_in(entries) == 28 and nibbles_in(entries) == 42
}

test "a napper's inquiries come one trial later" (seed: u32) {
  entries = diary_of(replay(seed, [:nap; 28]), [])
  expect not entries[0].trial.is_hit() and entries[0].doubt == 0
  expect inquiry_trials(entries) == [9, 17, 25] and hits_in(entries) == 27
}

test "a visit doesn't save her spirits from an inquiry" (seed: u32) {
  entries = diary_of(replay(seed, [:visit; 28]), [])
  expect inquiries_in(entries) > 0
  expect entries.all(entry => not entry.has_inquiry or entry.spirits == 3)
}

test "a rat that always naps worries her, delights her, and is taken for granted until the inquiry" {
  entries = diary_of(replay(0, [:nap; 10]), [])
  expect entries.map(entry => entry.spirits) == [3, 4, 5, 6, 7, 8, 9, 10, 3, 4]
  expect entries.map(entry => entry.meal.helpings) == [0, 2, 1, 1, 1, 1, 1, 1, 0, 2]
  expect entries.filter(entry => entry.changed_her_mind()).map(entry => entry.number) == [1]
}

test "a despairing student gives three helpings, and then fewer as she recovers" (seed: u32) {
  var week = Study(seed)
  for _ in 0..4 { week.choose(spite(week.sealed)) }
  for _ in 0..5 { week.choose(week.sealed.prediction) }

  entries = diary_of(week, [])
  (spirits, helpings) = (entries.map(it => it.spirits), entries.map(it => it.meal.helpings))
  if week.sealed.favorite is :stomach | :habit {
    expect spirits == [3, 1, 0, 0, 1, 2, 3, 4, 5] and helpings == [0, 0, 0, 0, 3, 3, 2, 2, 1]
  } else {
    // The grander theories' treats bring an inquiry on the fourth hit, which sets her back.
    expect spirits == [3, 1, 0, 0, 1, 2, 3, 3, 4] and helpings == [0, 0, 0, 0, 3, 3, 2, 2, 2]
  }
}

test "a meal is its helpings and the raisin" {
  expect Meal { treat: :cheese, helpings: 3, has_raisin: true }.nibbles() == 16
  expect Meal { treat: :cheese, helpings: 0, has_raisin: false }.nibbles() == 0
}

// This rat obeys the lamp, except to take her down a peg when she's smug.
fn crafty_week(seed: u32) -> Study {
  var week = Study(seed)
  while not week.is_over() {
    is_smug = diary_of(week, []).last()?.mood() == some(Mood.smug)
    week.choose(if is_smug { :nap } else { week.sealed.forecast(:lamp) })
  }

  week
}

test "teaching her a false law pays better than honestly chasing raisins" (seed: u32) {
  honest = nibbles_in(diary_of(study_of(seed, plan => plan.setup.raisin), []))
  expect honest == 42
  expect nibbles_in(diary_of(crafty_week(seed), [])) > honest
}
