import test_tabs { css }
import ../rules/box { Choice }
import ../visitor { open_game, two_days }

with test_tabs

test "a scheme is won as soon as its goal is reached" {
  tab = open_game([:nap, :nap])
  expect tab.texts(css(".scheme h2 span")) == ["Let her be right 2 times", "1/2"]
  expect tab.count(css(".week .won")) == 0
  tab.click("Take a nap")
  expect tab.texts(css(".progress")) == ["2/2"] and tab.is_visible("You’ve won a paper clip!")
  expect tab.count(css(".week .won")) == 1 and tab.has_text(css(".week .won"), "Mon")
}

test "yesterday's trials don't count for today's scheme" {
  tab = open_game(two_days)
  expect tab.texts(css(".scheme h2 span")) == ["Let her be right 3 times", "0/3"]
  expect tab.texts(css("[aria-current=step]")) == ["Wed"] and tab.count(css(".professor")) == 1
}

test "each day asks for what wins its keepsake" {
  asked = [
    "Let her be right 2 times",
    "Make her switch theories",
    "Let her be right 3 times",
    "Visit her 2 times",
    "Eat 15 nibbles",
    "Side with the rival theory 2 times",
    "Let her be right 4 times",
  ]
  goals = [2, 1, 3, 2, 15, 2, 4]
  day = each(0..7)
  tab = open_game(List.filled(4 * day, Choice.visit))
  expect tab.texts(css(".scheme h2 span")) == [asked[day], "0/{goals[day]}"]
}
