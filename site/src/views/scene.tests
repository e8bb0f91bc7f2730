import test_tabs { BrowserTab, css }
import ../visitor { open_game, two_days }
import ./choices { label }

with test_tabs

// This gives where the raisin is, the lamp's color, and whether she's humming.
fn drawn_setup(tab: BrowserTab) -> Text {
  raisin = tab.attribute(css(".raisin"), "transform") else "nowhere"
  lamp = tab.attribute(css(".lamp"), "data-color") else "off"
  "{raisin} {lamp} {tab.count(css(".humming")) == 1}"
}

test "the box is drawn as she set it up, both before and after the choice" {
  tab = open_game([])
  setups = [
    "translate(88 378) amber true",
    "translate(612 378) amber false",
    "translate(226 378) amber false",
    "translate(88 378) blue true",
  ]
  for i, setup in setups {
    expect drawn_setup(tab) == setup
    tab.click(label(two_days[i]))
    expect drawn_setup(tab) == setup
    tab.click(css(".onward"))
  }
}

test "the professor looms as his doubt grows, and most of all at an inquiry" {
  tab = open_game([:nap])
  for doubt in 0..=8 {
    style = tab.attribute(css(".professor"), "style") else ""
    expect style.contains("110px {198 - 12 * doubt}px")
    expect tab.count(css(".magnifier")) == if doubt == 8 { 1 } else { 0 }
    while tab.count(css(".onward")) > 0 { tab.click(css(".onward")) }
    tab.click("Take a nap")
  }

  expect (tab.attribute(css(".professor"), "style") else "").contains("110px 186px")
}
