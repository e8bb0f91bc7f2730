import test_tabs { css, open_tab }
import ../visitor { move_on, open_game, two_days }

with test_tabs

test "the hints say which theories expect each choice, and what it would earn" {
  tab = open_game(two_days[..4])
  expect tab.texts(css(".setup"))
    == ["The raisin is by the bell, the lamp is amber, and she is humming."]
  expect tab.attribute(css(".raisin"), "data-place") == "bell"
  expect tab.attribute(css(".lamp"), "data-color") == "amber" and tab.count(css(".humming")) == 1
  expect tab.texts(css("#hint-bell > *")) == ["Stomach", "+1 nibble", "Doubt stays 0"]
  expect tab.texts(css("#hint-lever > *")) == ["Lamp Law", "Doubt stays 0"]
  expect tab.texts(css("#hint-nap > *")) == ["Boredom", "+6 nibbles", "Doubt +2"]
  expect tab.texts(css("#hint-visit > *")) == ["Habit", "Friendship", "Doubt stays 0"]
  expect tab.is_visible("Nudge her knuckle.")
  tab.click("Take a nap")
  expect tab.texts(css(".meal")) == ["You get 2 helpings of banana: +6 nibbles."]
}

test "a hint says so if no theory expects its choice" {
  tab = open_game([], week_seed: 1)
  for choice in Choice.all {
    expect tab.has_text(css("#hint-{choice.name}"), "No theory expects this") == (choice == :lever)
  }
}

test "after eight visits, the kindnesses begin again" {
  set_time_limit(120s)
  tab = open_tab("/")
  var offers = List<Text>()
  for _ in 0..9 {
    offers.push(tab.texts(css(".temptation"))[Int(Choice.visit)])
    tab.click("Visit Ines")
    move_on(tab)
  }

  expect offers[0] == "Sniff her fingertip."
  expect offers[7..] == ["Climb up her sleeve.", "Sniff her fingertip."]
}

test "the hints say what each choice would do to his doubt, and warn of an inquiry" {
  (naps, at_nap, elsewhere) = each(
    (2, "Doubt +1", "Doubt −1"),
    (7, "Doubt +1", "Doubt −2"),
    (8, "Doubt +1: inquiry!", "Doubt −2"),
  )
  tab = open_game(List.filled(naps, Choice.nap))
  expect tab.texts(css(".risk")) == [elsewhere, elsewhere, at_nap, elsewhere]
  expect tab.count(css(".risk.warning")) == if naps == 8 { 1 } else { 0 }
  tab.click("Take a nap")
  expect tab.count(css(".risk")) == 0
}

test "with hints off, nothing says which choice would bring an inquiry" {
  tab = open_game([:nap; 8])
  expect tab.has_text(css(".bench"), "inquiry!")
  tab.click("Hints")
  expect tab.count(css(".hint > *")) == 0 and not tab.has_text(css(".bench"), "inquiry")
  expect tab.texts(css("#doubt .figure")) == ["7 of 8"]
}

test "while he has the raisin, no hint offers its nibble" {
  tab = open_game([:nap; 9], week_seed: each(0, 1, 2, 3, 4_294_967_295))
  expect tab.texts(css(".reward")) == ["+4 nibbles"] and tab.count(css("#hint-nap .reward")) == 1
  tab.click("Take a nap")
  expect tab.texts(css(".meal")) == ["You get 2 helpings of oatcake: +4 nibbles."]
}
