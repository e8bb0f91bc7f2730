import ./box { Choice }
import ./diary { diary_of }
import ./rats { spite, study_of, week_of }
import ./study { Study }

fn progress_of(week: Study) -> List<Int> {
  all = diary_of(week, [])
  Day.all.map(day => day.progress(all))
}

test "nothing is won before the first trial" { expect progress_of(Study(0)) == [0; 7] }

test "a raisin chaser wins the days on which she needs to be right" (seed: u32) {
  progress = progress_of(study_of(seed, plan => plan.setup.raisin))

  // Thursday depends on where the raisins lie. On Friday Vetch has the raisin, which leaves five
  // pellets.
  expect progress[..3] == [2, 0, 3] and progress[4..] == [5, 0, 4]
}

test "a contrarian changes her mind and backs the rival" (seed: u32) {
  all = diary_of(study_of(seed, plan => plan.forecast(plan.rival)), [])
  expect Day.all.filter(day => day != :thursday and day.is_won(all)) == [Day.tuesday, Day.saturday]
}

test "only visits comfort her on Thursday" {
  expect Day.thursday.is_won(diary_of(week_of(0, [:visit, :nap]), []))
  expect Day.thursday.progress(diary_of(week_of(0, [:visit, :nap, :nap, :nap]), [])) == 1
}

// What a rat does next if it has set its heart on this day's keepsake.
fn scheming(day: Day, week: Study) -> Choice {
  (plan, played) = (week.sealed, week.trials.size)
  match day {
    :monday | :wednesday | :sunday => plan.prediction
    :tuesday | :saturday => plan.forecast(plan.rival)
    :thursday => :visit
    // It teaches her Habit, drives her to despair by Thursday night, and then cashes in.
    :friday => if played < 11 { :nap } else if played < 16 { spite(plan) } else { plan.prediction }
  }
}

test "each day's scheme can be won, whatever the seed" (seed: u32) {
  for day in Day.all {
    var week = Study(seed)
    while not week.is_over() { week.choose(scheming(day, week)) }

    expect (day, day.is_won(diary_of(week, []))) == (day, true)
  }
}
