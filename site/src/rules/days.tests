import ./diary { diary_of }
import ./rats { study_of, week_of }
import ./study { Study }

fn progress_of(week: Study) -> List<Int> {
  all = diary_of(week)
  Day.all.map(day => day.progress(all))
}

test "nothing is won before the first trial" { expect progress_of(Study(0)) == [0; 7] }

test "a raisin chaser wins the days on which she needs to be right" (seed: u32) {
  progress = progress_of(study_of(seed, plan => plan.setup.raisin))

  // Thursday depends on where the raisins lie. By Friday she's smug, so they're all that's eaten.
  expect progress[..3] == [2, 0, 3] and progress[4..] == [4, 0, 4]
}

test "a contrarian changes her mind and backs the rival" (seed: u32) {
  all = diary_of(study_of(seed, plan => plan.forecast(plan.rival)))
  expect Day.all.filter(day => day != :thursday and day.is_won(all)) == [Day.tuesday, Day.saturday]
}

test "only visits comfort her on Thursday" {
  expect Day.thursday.is_won(diary_of(week_of(0, [:visit, :nap])))
  expect Day.thursday.progress(diary_of(week_of(0, [:visit, :nap, :nap, :nap]))) == 1
}
