import ../rules/box { Choice }
import ../rules/diary { diary_of }
import ../rules/rats { choices_in, study_of, week_of }
import ../rules/study { replay }
import ../rules/theories { Theory }
import ./sagas { saga }

test "each call has that day's hits, and a new episode about her favorite" (
  seed: u32,
  first: Choice,
  rest: [Choice],
) {
  choices = choices_in(week_of(seed, [first] + rest))
  var favorites = List<Theory>()
  for i, day in Day.all {
    week = replay(seed, choices[..4 * i + 4])
    favorite = week.sealed.favorite
    hits = week.trials[4 * i..].count(trial => trial.choice == trial.plan.prediction)
    entries = diary_of(week, [])
    call = call_home(day, entries)
    news = call[1].words
    expect news.starts_with("{["None", "One", "Two", "Three", "Four"][hits]} out of four")
    usual = saga(favorite)[favorites.count(earlier => earlier == favorite)].0
    is_ruled_out = usual.contains("Duarte’s Law") and entries.any(entry => entry.has_inquiry)
    expect news.ends_with(if is_ruled_out { "for questioning." } else { usual })
    expect call.any(line => line.words.contains("inquiry"))
      == entries[4 * i..].any(entry => entry.has_inquiry)

    last_night = favorites.last() else favorite
    expect news.contains("Forget the {last_night.title} idea.") == (last_night != favorite)
    favorites.push(favorite)
  }
}

test "she hopes to have a law named for her only until there's an inquiry" {
  entries = diary_of(study_of(1, plan => plan.forecast(:lamp)), [])
  news = Day.all.map(day => copy call_home(day, entries[..4 * Int(day) + 4])[1].words).join(" ")
  expect news.contains("taken the bulb away") and not news.contains("Duarte’s Law")
  expect episode(:lamp, 2, 0).0 == "They might call it Duarte’s Law."
}

test "each theory has its own story" {
  for i, word in ["food", "same thing", "bored", "hum", "lamp"] {
    expect saga(Theory.all[i])[0].0.contains(word)
  }
}
