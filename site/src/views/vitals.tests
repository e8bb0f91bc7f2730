import test_tabs { css }
import ../rules/rats { road_to_fame }
import ../visitor { open_game, open_script, two_days }

test "the figures after two days" with test_tabs {
  tab = open_game(two_days)
  expect tab.texts(css("#mood dd")) == ["hopeful", "treats ×1"]
  expect tab.texts(css("#doubt dd")) == ["2 of 8", "0 inquiries so far"]
  expect tab.texts(css("#thesis dd")) == ["4 right", "12 more to pass"]

  // That's a pellet, two raisins and four helpings of banana.
  expect tab.texts(css("#rat dd")) == ["15 nibbles", "Visits to Ines 1 of 8 visits"]
  expect tab.count(css("#rat .labeled .gauge")) == 1
}

test "a meal is drawn, described and added up" with test_tabs {
  tab = open_game([])
  tab.click("Ring the bell")
  expect tab.texts(css(".meal")) == ["You get 1 helping of dry pellet and the raisin: +2 nibbles."]
  expect tab.attribute(css(".helping"), "data-treat") == "pellet" and tab.count(css(".eaten")) == 1
  expect tab.texts(css("#rat .figure")) == ["2 nibbles"]
}

test "a smug student forgets the treat" with test_tabs {
  tab = open_game([:nap; 8])
  expect tab.texts(css("#mood dd")) == ["smug", "forgets treats"]
  tab.click("Take a nap")
  expect tab.has_text(css(".meal"), "forgets your treat") and tab.count(css(".helping")) == 0
}

test "an inquiry clears his doubt, and leaves her worried" with test_tabs {
  tab = open_game([:nap; 8])
  expect tab.texts(css("#doubt dd")) == ["7 of 8", "0 inquiries so far"]
  tab.click("Take a nap")
  expect tab.texts(css("#doubt dd")) == ["0 of 8", "1 inquiry so far"]
  expect tab.texts(css("#mood dd")) == ["worried", "treats ×2"]
}

test "the outlook offers only what can still be reached" {
  expect outlook(10, 6, 0) == "6 more to pass" and outlook(10, 5, 0) == "past rescue"
  expect outlook(16, 6, 0) == "6 more for fame" and outlook(16, 5, 0) == "she’ll pass"
  expect outlook(22, 0, 0) == "fame awaits"
}

test "the outlook never offers what the inquiries have ruled out" {
  expect outlook(10, 6, 1) == "6 more to pass" and outlook(22, 2, 1) == "a pass at best"
  expect outlook(15, 1, 2) == "retracted at 16 right" and outlook(16, 0, 2) == "it’ll be retracted"
  expect outlook(10, 5, 2) == "past rescue"
  for hits in 0..=28 {
    for trials_left in 0..=28 - hits {
      for inquiries in 1..=7 {
        words = outlook(hits, trials_left, inquiries)
        expect not words.contains("fame") and (inquiries == 1 or not words.contains("pass"))
      }
    }
  }
}

test "an inquiry in trial 26 is warned of, and takes fame off her thesis panel" with test_tabs {
  tab = open_script(road_to_fame[..27])
  expect tab.texts(css("#thesis dd")) == ["21 right", "1 more for fame"]
  tab.click(css(".choice", showing: "inquiry!"))
  expect tab.count(css(".inquiry")) == 1
  expect tab.texts(css("#thesis dd")) == ["22 right", "a pass at best"]
}

test "the gauges show 6 of 10 spirits, 4 of 8 doubt, 4 of 22 hits and 1 of 8 visits"
    with test_tabs {
  tab = open_game(two_days[..7])
  for (id, width) in [("mood", "60%"), ("doubt", "50%"), ("thesis", "18%"), ("rat", "12%")] {
    expect (tab.attribute(css("#{id} .gauge span"), "style") else "").contains(width)
  }
}
