import test_tabs { css }
import ../rules/box { Choice }
import ../rules/rats { choices_in, half_low, mostly_low, road_to_fame, study_of }
import ../visitor { open_game, open_script, raisin_chase, seed }

with test_tabs

test "a rat that keeps the professor away makes her career" {
  tab = open_script(road_to_fame)
  expect tab.has_text(css(".afterward"), "a lab of her own") and tab.count(css(".cap")) == 1
  expect tab.is_visible("Proceedings of the Very Royal Society")
  expect tab.texts(css(".found")) == ["The Raisin Is the Reason"]
  expect tab.is_visible("Let her be right so often that he holds two inquiries")
}

test "an honest raisin chaser gets her paper retracted, and doesn't collect her theory's" {
  tab = open_game(raisin_chase(), stage: :published)
  expect tab.has_text(css(".afterward"), "head of security") and tab.count(css(".cap")) == 0
  expect tab.is_visible("1 of 8 papers published")
  expect tab.texts(css(".found")) == ["Retracted: A Rat Too Good to Be True"]
  expect tab.is_visible("Let her pass, believing in Stomach")
  expect tab.is_visible("After 42 nibbles, you are sleek.")
  expect tab.has_text(css(".thanks"), "was paid 42 nibbles")
  expect tab.texts(css(".nest li"))[..2] == ["a paper clip", "the professor’s button"]
}

test "a rat that visits is taken home, and one that doesn't stays" {
  expect open_game([:visit; 28], stage: :published)
    .has_text(css(".afterward"), "Your name is Biscuit")
  expect open_game([:nap; 28], stage: :published)
    .has_text(css(".afterward"), "You stay on at the lab")
}

test "a rat that's never predicted becomes first author" {
  tab = open_game(choices_in(study_of(seed, plan => plan.forecast(plan.rival))), stage: :published)
  expect tab.is_visible("Subject 9 and Ines Duarte") and tab.count(css(".cap")) == 0
}

test "a rat that thwarts her and never visits drives her out of the field" {
  cruel = study_of(seed, plan => if plan.prediction == :bell { :lever } else { :bell })
  tab = open_game(choices_in(cruel), stage: :published)
  expect tab.has_text(css(".afterward"), "She switches to geology.")
  expect tab.attribute(css(".ines"), "data-mood") == "worried"
}

test "one more low trial wears her out, and one more miss costs her the thesis" {
  (script, fate, caps) = each(
    (half_low, "Her mother cheers", 1),
    (mostly_low, "She keeps bees.", 1),
    ("+++-++-++-+---++-++------+++", "opens a bakery", 0),
  )
  tab = open_script(script)
  expect tab.has_text(css(".afterward"), fate) and tab.count(css(".cap")) == caps
}

test "the gauge, her thanks and the photograph agree that the eighth visit earns a home" {
  visits = each(7, 8)
  is_kept = visits == 8
  choices = List.filled(visits, Choice.visit) + List.filled(28 - visits, Choice.nap)
  tab = open_game(choices, stage: :evening)
  expect tab.texts(css("#rat dd"))[1]
    == "Visits to Ines {if is_kept { "she’s keeping you" } else { "7 of 8 visits" }}"
  tab.click("Read her paper")
  expect tab.has_text(css(".thanks"), "came to see me") == is_kept
  expect tab.has_text(css(".afterward"), "Your name is Biscuit") == is_kept
  heart = css(".afterward path[fill='#e0527f']")
  expect (tab.count(heart) == 1) == is_kept
}
