import test_tabs { BrowserTab, css }
import ../rules/box { Choice }
import ../visitor { open_game }
import ./choices { label }

with test_tabs

// A player can work out the envelope: it names the choice whose hint has her favorite theory.
fn foreseen(tab: BrowserTab) -> List<Text> {
  favorite = tab.texts(css(".contest .theory-tag"))[0]
  Choice.all
    .filter(choice => tab.texts(css("#hint-{choice.name} .theory-tag")).has(favorite))
    .map(choice => "{choice.noun}")
}

test "whatever the seed and the choice, the envelope holds what could be foreseen" {
  tab = open_game([], week_seed: each(0, 7, 4_294_967_295))
  for choice in [Choice.all[each(0..4)], :lever, :visit] {
    sealed = foreseen(tab)
    expect sealed.size == 1 and tab.count(css(".slip")) == 0
    tab.click(label(choice))
    expect tab.texts(css(".slip")) == sealed
    tab.click("Next trial")
  }
}

test "an inquiry is a scene in its trial's result, and takes no extra click" {
  tab = open_game([:nap; 8])
  expect tab.count(css(".inquiry")) == 0
  tab.click("Take a nap")
  expect tab.is_visible("She wrote “Nap”. She was right!")
  expect tab.texts(css(".report .inquiry > *")) == [
    "Professor Vetch holds an inquiry!",
    "“No honest rat is this obliging, Ms. Duarte. I shall need your notebook.”",
    "His doubt returns to 0, and she’s left worried.",
  ]
  expect tab.has_text(css(".remark"), "Professor, I swear")
  tab.click("Next trial")
  expect tab.is_visible("Trial 10 of 28. Her prediction is sealed.")
  tab.click("Take a nap")
  expect tab.count(css(".inquiry")) == 0
}
