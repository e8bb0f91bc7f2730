const lessons = Lessons {
  latest: :lever,
  stalest: :nap,
  law: LampLaw { amber: :nap, blue: :visit },
}

fn forecasts(setup: Setup) -> List<Choice> {
  Theory.all.map(theory => theory.expects(lessons, setup))
}

test "each theory reads its own cue" {
  expect forecasts(Setup { raisin: :bell, lamp: :amber, is_humming: true })
    == [:bell, :lever, :nap, :visit, :nap]
  expect forecasts(Setup { raisin: :visit, lamp: :blue, is_humming: false })
    == [:visit, :lever, :nap, :nap, :visit]
}

test "to test Stomach against Habit, the raisin goes anywhere but where the rat last went" {
  tests = Set.of(List.filled_by(40, whim => design_test(:stomach, :habit, lessons, whim)))
  expect tests.size == 12
  for setup in tests { expect setup.raisin != :lever }
}
