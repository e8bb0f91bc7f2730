import test_tabs { BrowserTab, css }
import ../rules/box { Choice }
import ../visitor { open_game }
import ./choices { label }

with test_tabs

// A player can work out the envelope: it names the choice whose hint has her favorite theory.
fn foreseen(tab: BrowserTab) -> List<Text> {
  favorite = tab.texts(css(".contest .theory-tag"))[0]
  Choice.all
    .filter(choice => tab.texts(css("#hint-{choice.name} .theory-tag")).has(favorite))
    .map(choice => "{choice.noun}")
}

test "whatever the seed and the choice, the envelope holds what could be foreseen" {
  tab = open_game([], week_seed: each(0, 7, 4_294_967_295))
  for choice in [Choice.all[each(0..4)], :lever, :visit] {
    sealed = foreseen(tab)
    expect sealed.size == 1 and tab.count(css(".slip")) == 0
    tab.click(label(choice))
    expect tab.texts(css(".slip")) == sealed
    tab.click("Next trial")
  }
}
