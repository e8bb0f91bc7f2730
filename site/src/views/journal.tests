import json
import test_tabs { BrowserTab, css }
import ../rules/box { Choice }
import ../rules/rats { road_to_fame, wary_game }
import ../rules/theories { Theory }
import ../visitor { move_on, open_game, open_saved, open_script, seed, two_days }
import ./choices { label }

with test_tabs

fn column(tab: BrowserTab, number: Int) -> List<Text> {
  tab.texts(css(".tallies tbody tr > :nth-child({number})"))
}

test "the paper's counts are those of the buttons pressed and the envelopes opened" {
  set_time_limit(180s)
  tab = open_game([])
  var seen = List<(Text, Text)>()
  for i in 0..28 {
    choice = two_days[i % 8]
    tab.click(label(choice))
    seen.push((choice.noun, tab.texts(css(".slip"))[0]))
    tab.click(css(".onward"))
    if i % 4 == 3 { tab.click(css(".onward")) }
  }

  nouns: List<Text> = ["Bell", "Lever", "Nap", "Visit"]
  expect column(tab, 1) == nouns
  expect column(tab, 2) == ["10", "11", "3", "4"]
  expect column(tab, 3) == nouns.map(noun => "{seen.count(((_, slip)) => slip == noun)}")
  expect column(tab, 4)
    == nouns.map(noun => "{seen.count(((made, slip)) => made == noun and slip == noun)}")
  hits = seen.count(((made, slip)) => made == slip)
  expect tab.has_text(css(".abstract"), "correct in {hits} of them")
  expect tab.is_focused(css(".journal h2"))
}

test "a week of naps gets her paper on Habit retracted" {
  tab = open_game([:nap; 28], stage: :published)
  expect tab.is_visible("Register of Withdrawn Claims")
  expect tab.texts(css(".journal h2")) == ["Retracted: A Rat Too Good to Be True"]
  expect tab.has_text(css(".abstract"), "made 28 choices")
    and tab.has_text(css(".abstract"), "correct in 27 of")
  expect tab.has_text(css(".results"), "was Habit, with 28 right")
  expect tab.has_text(css(".results"), "changed her mind 1 time. Professor Vetch held 3 inquiries.")
  expect column(tab, 4) == ["0", "0", "27", "0"]
}

test "after one inquiry she passes at best, and after two she's retracted if she would have" {
  (script, name, title) = each(
    (
      road_to_fame[..27] + "rrr",
      "Journal of Respectable Rodent Studies",
      "The Raisin Is the Reason",
    ),
    (
      "r".repeat(15) + "x".repeat(13),
      "Bulletin of Null Results",
      "Five Things That Do Not Explain a Rat",
    ),
    (
      "r".repeat(16) + "x".repeat(12),
      "Register of Withdrawn Claims",
      "Retracted: A Rat Too Good to Be True",
    ),
  )
  expect open_script(script).texts(css(".journal-name, .journal h2")) == [name, title]
}

test "the paper states the false law that she was taught" {
  taught = wary_game(seed, plan => if plan.setup.lamp == :amber { :nap } else { :bell })
  tab = open_saved(json.encode(taught))
  expect tab.has_text(
    css(".abstract"),
    "he takes a nap under amber light, and rings the bell under blue",
  )

  // Lamp Law is last in the legend, and the best of the others is its rival.
  scores = tab.texts(css(".legend b")).filter_map(text => text.to_int())
  expect tab.has_text(
    css(".results"),
    "Lamp Law, with {scores[4]} right, against {scores[..4].max() else 0} for",
  )
}

test "the paper argues for the theory that the rat kept to" {
  (theory, title, conclusion) = each(
    (Theory.stomach, "The Raisin Is the Reason", "where the raisin is"),
    (Theory.habit, "Same Again", "what he did before"),
    (Theory.boredom, "Ennui in the Rat", "gone longest without"),
    (Theory.friendship, "He Comes When I Hum", "when she hums"),
    (Theory.lamp, "Color Controls Behavior", "under amber light"),
  )
  tab = open_saved(json.encode(wary_game(5, plan => plan.forecast(theory))))
  expect tab.has_text(css(".journal h2"), title) and tab.has_text(css(".abstract"), conclusion)
}

test "the paper says why a theory's record isn't the number of correct predictions, if it isn't" {
  expect open_game([:nap; 28], stage: :published).texts(css(".reconciliation")) == [
    "Habit has 28 right and the envelopes had 27, because a theory is scored on every trial, "
      + "but an envelope held only the guess of whichever was the favorite at the time.",
  ]
  expect open_script(road_to_fame).count(css(".reconciliation")) == 0
}

test "the paper ends on a favorite that took the lead in the last trial" {
  bored = List.filled_by(14, i => [Choice.bell, :visit, :nap, :lever][i % 4])
  tab = open_game(List.filled(13, Choice.nap) + [:lever] + bored[..13], week_seed: 1)
  expect tab.texts(css("#hint-visit .theory-tag")).has("Boredom")
  tab.click(label(bored[13]))
  expect tab.texts(css(".conversion")) == ["She has a new favorite: Boredom"]

  move_on(tab)
  expect tab.texts(css(".results")) == [
    "The favorite at the end was Boredom, with 14 right, against 13 for Habit. "
      + "The experimenter changed her mind 2 times. Professor Vetch held 1 inquiry.",
  ]
}
