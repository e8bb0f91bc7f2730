import test_tabs { css }
import ../visitor { open_game, two_days }

with test_tabs

test "the notebook has each theory's record, and marks the favorite and its rival" {
  tab = open_game(two_days)
  expect tab.texts(css(".score")) == ["2 right", "1 right", "5 right", "1 right", "1 right"]
  expect tab.texts(css(".favorite .theory-tag")) == ["Boredom"]
  expect tab.count(css(".stamp")) == 2 and tab.count(css(".theory-stomach .stamp")) == 1
  expect tab.texts(css(".margin-note")) == ["Boredom leads by 3! Would he enjoy a podcast?"]
  expect tab.texts(css(".contest .theory-tag")) == ["Boredom", "Stomach"]
  for number in 1..=28 {
    is_marked = tab.count(css(".theory-boredom .marks .right:nth-child({number})")) == 1
    expect is_marked == [1, 2, 5, 6, 7].has(number)
  }
}

test "the theories are rewritten as soon as a trial teaches them something" {
  tab = open_game(two_days[..3])
  tab.click("Visit Ines")
  expect tab.texts(css(".statement")) == [
    "He goes wherever the raisin is.",
    "He repeats what he did last: Visit.",
    "He picks what he’s left longest: Nap.",
    "If I hum, he visits. If I don’t, he naps.",
    "Amber: he presses the lever. Blue: he pays a visit.",
  ]
  expect tab.texts(css(".margin-note"))
    == ["Stomach is level with Boredom. I won’t switch for a tie."]
}

test "each theory shows the treat that it would pay" {
  expect open_game([]).texts(css(".pay"))
    == ["dry pellet +1", "oatcake +2", "banana +3", "blueberry +3", "Gruyère +5"]
}
