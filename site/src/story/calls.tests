import ../rules/box { Choice }
import ../rules/diary { diary_of }
import ../rules/rats { week_of }
import ../rules/study { replay }
import ../rules/theories { Theory }

test "each call has that day's hits, and a new episode about her favorite" (
  seed: u32,
  first: Choice,
  rest: [Choice],
) {
  choices = week_of(seed, [first] + rest).trials.map(trial => trial.choice)
  var favorites = List<Theory>()
  for i, day in Day.all {
    week = replay(seed, choices[..4 * i + 4])
    favorite = week.sealed.favorite
    hits = week.trials[4 * i..].count(trial => trial.choice == trial.plan.prediction)
    news = call_home(day, diary_of(week, []))[1].words
    expect news.starts_with("{["None", "One", "Two", "Three", "Four"][hits]} out of four")
    expect news.ends_with(saga(favorite)[favorites.count(earlier => earlier == favorite)].0)

    last_night = favorites.last() else favorite
    expect news.contains("Forget the {last_night.title} idea.") == (last_night != favorite)
    favorites.push(favorite)
  }
}

test "each theory has its own story" {
  for i, word in ["food", "same thing", "bored", "hum", "lamp"] {
    expect saga(Theory.all[i])[0].0.contains(word)
  }
}
