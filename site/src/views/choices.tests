import test_tabs { css }
import ../visitor { open_game, two_days }

with test_tabs

test "the hints say which theories expect each choice, and what it would earn" {
  tab = open_game(two_days[..4])
  expect tab.texts(css(".setup"))
    == ["The raisin is by the bell, the lamp is amber, and she is humming."]
  expect tab.attribute(css(".raisin"), "data-place") == "bell"
  expect tab.attribute(css(".lamp"), "data-color") == "amber" and tab.count(css(".humming")) == 1
  expect tab.texts(css("#hint-bell > *")) == ["Stomach", "+1 nibble"]
  expect tab.texts(css("#hint-lever > *")) == ["Lamp Law"]
  expect tab.texts(css("#hint-nap > *")) == ["Boredom", "+6 nibbles"]
  expect tab.texts(css("#hint-visit > *")) == ["Habit", "Friendship"]
  expect tab.is_visible("Nudge her knuckle.")
  tab.click("Take a nap")
  expect tab.texts(css(".meal")) == ["You get 2 helpings of banana: +6 nibbles."]
}

test "hints that are turned off stay off" {
  tab = open_game([])
  expect tab.count(css(".hint .theory-tag")) == 5
  tab.click("Hints")
  tab.reload()
  expect tab.count(css(".hint > *")) == 0
}
