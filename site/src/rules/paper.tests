import ./diary { diary_of, inquiries_in }
import ./rats { half_low, mostly_low, road_to_fame, scripted_game, study_of, wary_game, week_of }
import ./study { replay }

fn paper_of(week: Study) -> Paper { write_up(week, inquiries_in(diary_of(week, []))) }

test "the tallies of a short study, worked out by hand" {
  // Habit leads from the first nap on, so it wrongly predicts a fifth nap and then a third bell.
  week = replay(0, [:nap, :nap, :nap, :nap, :bell, :bell, :lever])
  first = week.trials[0].plan.prediction
  paper = paper_of(week)
  expect paper.tallies.map(row => row.chosen) == [2, 1, 4, 0]
  expect paper.tallies.map(row => row.correct) == [1, 0, 3, 0]
  expect paper.tallies.map(row => row.predicted - (if row.choice == first { 1 } else { 0 }))
    == [2, 0, 4, 0]
  expect (paper.hits, paper.theory) == (4, :habit)
}

test "each verdict begins and ends where the page says" {
  (inquiries, upper_verdicts) = each(
    (0, "passed passed famous famous"),
    (1, "passed passed passed passed"),
    (2, "retracted retracted retracted retracted"),
    (3, "retracted retracted retracted retracted"),
  )
  expect [0, 3, 4, 15, 16, 21, 22, 28].map(hits => verdict_for(hits, inquiries).name).join(" ")
    == "outwitted outwitted inconclusive inconclusive {upper_verdicts}"
}

test "a rat that keeps to any one theory gets it retracted" (seed: u32, theory: Theory) {
  paper = paper_of(study_of(seed, plan => plan.forecast(theory)))
  expect (paper.theory, paper.finding()) == (theory, :retraction)
}

test "a rat that also minds the professor gets any theory published" (seed: u32, theory: Theory) {
  set_time_limit(120s)
  expect wary_game(seed, plan => plan.forecast(theory)).paper().finding() == :law(theory)
}

test "a raisin chaser's misses and drops decide her verdict, whatever the seed" (
  seed: u32,
  astray: u8,
) {
  for (script, hits, inquiries, verdict) in [
    ("r".repeat(28), 28, 3, Verdict.retracted),
    (road_to_fame, 23, 0, Verdict.famous),
    (road_to_fame[..27] + "rrr", 24, 1, Verdict.passed),
    ("r".repeat(15) + "x".repeat(13), 15, 1, Verdict.inconclusive),
    ("r".repeat(16) + "x".repeat(12), 16, 2, Verdict.retracted),
  ] {
    paper = scripted_game(seed, script, astray: Int(astray) % 3 + 1).paper()
    expect (paper.hits, paper.inquiries, paper.verdict()) == (hits, inquiries, verdict)
  }

  expect paper_of(replay(seed, [:nap; 28])).finding() == :retraction
}

test "a rat that always sides with the rival is found out, and wears her out" (seed: u32) {
  week = study_of(seed, plan => plan.forecast(plan.rival))
  expect paper_of(week).hits == 0 and paper_of(week).finding() == :rat_studies_back
  expect is_worn_out(
    diary_of(study_of(seed, plan => if plan.prediction == :bell { :lever } else { :bell }), [])
  )

  expect not is_worn_out(diary_of(week_of(seed, [:nap]), []))
}

test "the eighth visit earns a home" {
  expect not is_adopted(diary_of(replay(0, [:visit; 7]), []))
  expect is_adopted(diary_of(replay(0, [:visit; 8]), []))
}

test "14 low trials of 28 don't wear her out, and 15 do" {
  (half, more) = (scripted_game(0, half_low).diary(), scripted_game(0, mostly_low).diary())
  expect half.count(entry => entry.spirits <= 3) == 14 and not is_worn_out(half)
  expect more.count(entry => entry.spirits <= 3) == 15 and is_worn_out(more)
}
