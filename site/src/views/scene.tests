import test_tabs { BrowserTab, css }
import ../visitor { open_game, two_days }
import ./choices { label }

with test_tabs

// This gives where the raisin is, the lamp's color, and whether she's humming.
fn drawn_setup(tab: BrowserTab) -> Text {
  raisin = tab.attribute(css(".raisin"), "transform") else "nowhere"
  lamp = tab.attribute(css(".lamp"), "data-color") else "off"
  "{raisin} {lamp} {tab.count(css(".humming")) == 1}"
}

test "the box is drawn as she set it up, both before and after the choice" {
  tab = open_game([])
  setups = [
    "translate(88 378) amber true",
    "translate(612 378) amber false",
    "translate(226 378) amber false",
    "translate(88 378) blue true",
  ]
  for i, setup in setups {
    expect drawn_setup(tab) == setup
    tab.click(label(two_days[i]))
    expect drawn_setup(tab) == setup
    tab.click(css(".onward"))
  }
}
