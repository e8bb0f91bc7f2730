import test_tabs { BrowserTab, css, open_tab }
import ../visitor { move_on, open_game, two_days }
import ./choices { label }

with test_tabs

test "the rat runs to what was chosen, and back for the next trial" {
  tab = open_tab("/")
  tab.click("Press the lever")
  expect tab.count(css(".at-lever")) == 1 and tab.count(css(".lever.pressed")) == 1
  tab.click("Next trial")
  expect tab.count(css(".at-start")) == 1 and tab.count(css(".lever.pressed")) == 0
}

test "her face, her words and her chalkboard follow the trials" {
  tab = open_tab("/")
  expect tab.texts(css(".chalk text")) == ["Stomach", "raisin ⇒ rat", "no data yet!"]
  expect tab.attribute(css(".ines"), "data-mood") == "hopeful"
  tab.click("Take a nap")
  expect tab.texts(css(".chalk text")) == ["Habit", "next = last", "Ines 0, Rat 1"]
  expect tab.attribute(css(".ines"), "data-mood") == "worried"
  expect tab.has_text(css(".remark"), "You have a routine!")

  // She rebuilds the box between trials.
  expect tab.count(css(".decor.theory-stomach")) == 1
  tab.click("Next trial")
  expect tab.count(css(".decor.theory-habit")) == 1
}

// This gives where the raisin is, the lamp's color, and whether she's humming.
fn drawn_setup(tab: BrowserTab) -> Text {
  raisin = tab.attribute(css(".raisin"), "transform") else "nowhere"
  lamp = tab.attribute(css(".lamp"), "data-color") else "off"
  "{raisin} {lamp} {tab.count(css(".humming")) == 1}"
}

test "the box is drawn as she set it up, both before and after the choice" {
  tab = open_game([])
  setups = [
    "translate(88 378) amber true",
    "translate(612 378) amber false",
    "translate(226 378) amber false",
    "translate(88 378) blue true",
  ]
  for i, setup in setups {
    expect drawn_setup(tab) == setup
    tab.click(label(two_days[i]))
    expect drawn_setup(tab) == setup
    tab.click(css(".onward"))
  }
}

test "the professor looms as his doubt grows, and most of all at an inquiry" {
  tab = open_game([:nap])
  for doubt in 0..=8 {
    style = tab.attribute(css(".professor"), "style") else ""
    expect style.contains("110px {198 - 12 * doubt}px")
    expect tab.count(css(".magnifier")) == if doubt == 8 { 1 } else { 0 }
    move_on(tab)
    tab.click("Take a nap")
  }

  expect (tab.attribute(css(".professor"), "style") else "").contains("110px 186px")
}

// This counts the raisins that are drawn in the box, and in his bag.
fn drawn_raisins(tab: BrowserTab) -> (Int, Int) {
  expect tab.count(css(".evidence")) == tab.count(css(".evidence .fruit"))
  (tab.count(css(".raisin .fruit")), tab.count(css(".evidence .fruit")))
}

test "the raisin is drawn in his bag and not in the box, from trial 10 through trial 13" {
  tab = open_game([:nap; 8])
  for number in 9..=14 {
    drawn = if 10 <= number <= 13 { (0, 1) } else { (1, 0) }
    expect (number, drawn_raisins(tab)) == (number, drawn)
    tab.click("Take a nap")
    expect (number, drawn_raisins(tab)) == (number, drawn)
    tab.click(css(".onward"))
    if number == 12 {
      tab.reload()
      expect drawn_raisins(tab) == (0, 1)
      tab.click("Sleep until Thursday")
    }
  }
}

test "a new week begins with the raisin in the box, though he had it when the last one was left" {
  tab = open_game([:nap; 10])
  expect (tab.attribute(css(".scene svg"), "aria-label") else "").ends_with("in an evidence bag")
  tab.click("New week")
  tab.click("Start over")
  expect drawn_raisins(tab) == (1, 0)
}
