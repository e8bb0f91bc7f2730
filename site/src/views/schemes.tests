import test_tabs { css }
import ../visitor { open_game, two_days }

with test_tabs

test "a scheme is won as soon as its goal is reached" {
  tab = open_game([:nap, :nap])
  expect tab.texts(css(".scheme h2 span")) == ["Let her be right 2 times", "1/2"]
  expect tab.count(css(".week .won")) == 0
  tab.click("Take a nap")
  expect tab.texts(css(".progress")) == ["2/2"] and tab.is_visible("You’ve won a paper clip!")
  expect tab.count(css(".week .won")) == 1 and tab.has_text(css(".week .won"), "Mon")
}

test "yesterday's trials don't count for today's scheme" {
  tab = open_game(two_days)
  expect tab.texts(css(".scheme h2 span")) == ["Let her be right 3 times", "0/3"]
  expect tab.texts(css("[aria-current=step]")) == ["Wed"] and tab.count(css(".professor")) == 1
}
