test "a week is seven days of four trials and an evening, and then the paper" {
  var week = Game(0)
  for day in Day.all {
    for _ in 0..4 {
      expect (week.day(), week.stage) == (day, :choosing)
      week.choose(:nap)
      expect (week.day(), week.stage) == (day, :revealed)
      week.move_on()
    }

    expect (week.day(), week.stage) == (day, :evening)
    week.move_on()
  }

  expect week.stage == :published and week.choices.size == 28
}

test "a trial can't be skipped or played twice" {
  var week = Game(0)
  week.move_on()
  week.choose(:bell)
  week.choose(:lever)
  expect week.choices == [Choice.bell] and week.trial_number() == 1
}

test "a saved game whose stage doesn't fit its choices is refused" {
  saved = json.encode(Game(7))
  expect json.try_decode<Game>(saved) == some(Game(7))
  expect json.try_decode<Game>(saved.replace("choosing", "revealed")) is none
}

test "a saved game that counts more choices under the raisin rule than it has is refused" {
  saved = `{"seed":7,"choices":["nap"],"stage":"revealed","newer_choices":1}`
  expect json.try_decode<Game>(saved)?.raisin_rule_start() == some(0)
  expect json.try_decode<Game>(saved.replace(":1", ":2")) is none
}

test "a game reads back as it was saved, at every stage" (seed: u32, pattern: [Choice]) {
  var week = Game(seed)
  while week.stage != :published {
    if week.stage == :choosing {
      week.choose(pattern.get(week.choices.size) else :nap)
    } else {
      week.move_on()
    }

    expect json.try_decode<Game>(json.encode(week)) == some(week)
  }
}
