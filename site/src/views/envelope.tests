import test_tabs { css, open_tab }
import ../rules/box { Choice }
import ../rules/rats { choices_in, scripted_game, study_of }
import ../visitor { is_foreseen, open_game, open_script, raisin_chase, raisin_place, seed }
import ./choices { label }

with test_tabs

test "the envelope opens only once the rat has chosen" {
  tab = open_tab("/")
  expect tab.is_visible("Trial 1 of 28. Her prediction is sealed.") and tab.count(css(".slip")) == 0
  tab.click("Take a nap")
  expect tab.texts(css(".meal")) == ["You get nothing to eat."]
  expect tab.texts(css(".conversion .theory-tag")) == ["Habit"]
  expect tab.is_disabled("Ring the bell") and tab.is_disabled("Take a nap")

  tab.click("Next trial")
  expect tab.count(css(".slip")) == 0
  tab.click("Take a nap")
  expect tab.texts(css(".slip")) == ["Nap"] and tab.is_visible("She wrote “Nap”. She was right!")
}

test "whatever the seed and the choice, the envelope holds what could be foreseen" {
  tab = open_game([], week_seed: each(0, 7, 4_294_967_295))
  for choice in [Choice.all[each(0..4)], :lever, :visit] {
    sealed = Choice.all.filter(other => is_foreseen(tab, other)).map(other => "{other.noun}")
    expect sealed.size == 1 and tab.count(css(".slip")) == 0
    tab.click(label(choice))
    expect tab.texts(css(".slip")) == sealed
    tab.click("Next trial")
  }
}

test "an inquiry is a scene in its trial's result, and takes no extra click" {
  tab = open_game([:nap; 8])
  expect tab.count(css(".inquiry")) == 0
  tab.click("Take a nap")
  expect tab.is_visible("She wrote “Nap”. She was right!")
  expect tab.texts(css(".report .inquiry > *")) == [
    "Professor Vetch holds an inquiry!",
    "“No honest rat is this obliging, Ms. Duarte. I shall need your notebook.”",
    "His doubt returns to 0, and she’s left worried.",
    "He’s taking the raisin as evidence, through trial 13.",
  ]
  expect tab.has_text(css(".remark"), "Professor, I swear")
  tab.click("Next trial")
  expect tab.is_visible("Trial 10 of 28. Her prediction is sealed.")
  tab.click("Take a nap")
  expect tab.count(css(".inquiry")) == 0
}

test "by the third inquiry, they both know the routine" {
  tab = open_game([:nap; 25], stage: :revealed, week_seed: each(0, 1, 4_294_967_295))
  expect tab.texts(css("#doubt dd")) == ["0 of 8", "3 inquiries so far"]
  expect tab.texts(css(".accusation"))
    == ["“I have kept the room booked. The committee knows the way by now.”"]
  expect tab.texts(css(".remark")) == ["Yes, Professor. I’ll bring my own chair."]
}

test "the page says how long he has the raisin, with hints on or off, overnight and after a reload" {
  set_time_limit(120s)
  tab = open_game([:nap; 9], stage: :revealed)
  if each(true, false) { tab.click("Hints") }
  expect tab.count(css(".custody")) == 0

  // These lead through trials 10 to 12, Wednesday night and trial 13.
  for move in [
    "Next trial",
    "Take a nap",
    "Next trial",
    "Take a nap",
    "Next trial",
    "Take a nap",
    "End the day",
    "Sleep until Thursday",
    "Take a nap",
  ] {
    tab.click(move)
    tab.reload()
    expect tab.texts(css(".custody")) == ["Professor Vetch has the raisin through trial 13."]
  }

  tab.click("Next trial")
  expect tab.count(css(".custody")) == 0 and tab.has_text(css(".setup"), "The raisin is by")
}

test "he has the raisin on the night of its inquiry, and not on the night after its last trial" {
  expect open_game(raisin_chase()[..8], stage: :evening).texts(css(".custody"))
    == ["Professor Vetch has the raisin through trial 12."]
  expect open_game(raisin_chase()[..12], stage: :evening).count(css(".custody")) == 0
}

test "he has the raisin no longer than the week, and the next week begins with it" {
  tab = open_game([:nap; 25])
  expect tab.texts(css(".custody")) == ["Professor Vetch has the raisin through trial 28."]
  for _ in 0..3 {
    tab.click("Take a nap")
    tab.click(css(".onward"))
  }

  expect tab.count(css(".custody")) == 0
  tab.click("Read her paper")
  tab.click("Study her again")
  expect tab.count(css(".custody")) == 0
  tab.click(label(raisin_place(tab)))
  expect tab.texts(css("#rat .figure")) == ["2 nibbles"]
}

test "an inquiry after the last trial takes no raisin" {
  choices = scripted_game(seed, "rxrx" + "r".repeat(24)).choices
  tab = open_game(choices, stage: :revealed)
  expect tab.count(css(".inquiry")) == 1 and not tab.has_text(css(".inquiry"), "raisin")
}

test "an inquiry while he has the raisin gives one date for its return" {
  choices = choices_in(study_of(seed, plan => plan.forecast(:lamp)))
  expect open_game(choices[..10], stage: :revealed).texts(css(".seizure, .custody")) == [
    "He’s taking the raisin as evidence all over again.",
    "Professor Vetch has the raisin through trial 14.",
  ]
}

test "a keepsake doesn't change how long he has the raisin" {
  tab = open_game([:nap; 11])
  tab.click("Drop a paper clip")
  expect tab.texts(css("#doubt .figure, .custody"))
    == ["Professor Vetch has the raisin through trial 13.", "0 of 8"]
}

test "while he has the raisin, she doesn't say that it's in the box" {
  tab = open_script("r".repeat(each(8..12)))
  expect tab.has_text(css(".setup"), "The raisin’s empty dish is by")
  expect not tab.has_text(css(".remark"), "raisin")
}
