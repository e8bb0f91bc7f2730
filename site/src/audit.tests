// Plays whole weeks, and compares the page with what a careful player would have worked out.
import test_tabs { BrowserTab, css }
import ./rules/box { Choice }
import ./views/choices { label }
import ./visitor { open_game }

with test_tabs

// A player's own tally of a week. It's kept from the screen alone, and calls none of the rules.
data Audit {
  records: List<Int> = [0, 0, 0, 0, 0],
  favorite: Int = 0,
  changes_of_mind: Int = 0,
  hits: Int = 0,
  spirits: Int = 5,
  doubt: Int = 0,
  inquiries: Int = 0,
  trials_without_raisin: Int = 0,
  nibbles: Int = 0,
  slips: List<Text> = [],
}

const theory_titles: List<Text> = ["Stomach", "Habit", "Boredom", "Friendship", "Lamp Law"]
const nibbles_by_theory = [1, 2, 3, 3, 5]
const helpings_by_spirits = [3, 3, 2, 2, 1, 1, 1, 1, 1, 1, 0]

fn Audit.rival(self) -> Int {
  var best = if @favorite == 0 { 1 } else { 0 }
  for theory, record in @records {
    if theory != @favorite and record > @records[best] { best = theory }
  }

  best
}

// What each theory expects, according to the hints.
fn hinted(tab: BrowserTab) -> List<Choice> {
  hints = Choice.all.map(choice => tab.texts(css("#hint-{choice.name} .theory-tag")))
  theory_titles.flat_map(title => Choice.all.filter(choice => hints[Int(choice)].has(title)))
}

// Plays a trial as the theory `followed` expects, and checks the page before and after.
fn Audit.play(edit self, tab: BrowserTab, followed: Int) {
  forecasts = hinted(tab)
  (prediction, choice) = (forecasts[@favorite], forecasts[followed])
  expect tab.texts(css(".contest .theory-tag"))
    == [theory_titles[@favorite], theory_titles[@rival()]]
  expect forecasts.size == 5 and prediction != forecasts[@rival()]
  expect tab.count(css(".slip")) == 0

  // The briefing and the notebook give the same forecasts, for a player with no hints.
  briefing = tab.texts(css(".setup"))[0]
  statements = tab.texts(css(".statement"))
  color = if briefing.contains("amber") { "Amber" } else { "Blue" }
  bait = if @trials_without_raisin == 0 { "The raisin" } else { "The raisin’s empty dish" }
  expect briefing.starts_with("{bait} is by {forecasts[0].place},")
  last_held = min(@slips.size + @trials_without_raisin, 28)
  expect tab.texts(css(".custody")).join("")
    == if @trials_without_raisin == 0 {
      ""
    } else {
      "Professor Vetch has the raisin through trial {last_held}."
    }

  expect statements[1].ends_with(": {forecasts[1].noun}.")
  expect statements[2].ends_with(": {forecasts[2].noun}.")
  expect forecasts[3] == if briefing.contains("humming") { :visit } else { :nap }
  expect statements[4].contains("{color}: he {forecasts[4].habit}.")

  helpings = if choice == prediction { helpings_by_spirits[@spirits] } else { 0 }
  treat = helpings * nibbles_by_theory[@favorite]
  meal = treat + (if choice == forecasts[0] and @trials_without_raisin == 0 { 1 } else { 0 })
  expect tab.texts(css("#hint-{choice.name} .reward")).join("")
    == if meal == 0 { "" } else { "+{meal.with_noun("nibble", "nibbles")}" }

  risk = tab.texts(css("#hint-{choice.name} .risk"))[0]
  (doubt_before, inquiries_before) = (@doubt, @inquiries)
  tab.click(label(choice))
  @record(forecasts, choice)
  @answer_to_professor(choice == prediction, treat)
  @nibbles += meal
  expect tab.texts(css(".slip")) == [prediction.noun]
  expect tab.texts(css(".meal"))[0].ends_with(
    if meal == 0 { "nothing to eat." } else { "+{meal.with_noun("nibble", "nibbles")}." }
  )
  expect tab.texts(css(".score")) == @records.map(record => "{record} right")
  expect tab.texts(css(".vitals .figure"))[1..]
    == ["{@doubt} of 8", "{@hits} right", @nibbles.with_noun("nibble", "nibbles")]
  expect tab.texts(css("#doubt dd"))[1] == "{@inquiries.with_noun("inquiry", "inquiries")} so far"

  // The hint came true.
  expect risk.ends_with(
    if @inquiries > inquiries_before {
      "inquiry!"
    } else if @doubt > doubt_before {
      "+{@doubt - doubt_before}"
    } else if @doubt < doubt_before {
      "−{doubt_before - @doubt}"
    } else {
      "stays 0"
    }
  )
}

fn Audit.record(edit self, forecasts: [Choice], choice: Choice) {
  prediction = forecasts[@favorite]
  @slips.push(prediction.noun)
  if choice == prediction { @hits += 1 }
  @spirits =
    (@spirits + (if choice == prediction or choice == :visit { 1 } else { -2 })).clamp(0, 10)
  for theory, forecast in forecasts {
    if forecast == choice { @records[theory] += 1 }
  }

  if @records[@rival()] > @records[@favorite] {
    @favorite = @rival()
    @changes_of_mind += 1
  }
}

fn Audit.answer_to_professor(edit self, was_right: Bool, treat: Int) {
  if @trials_without_raisin > 0 { @trials_without_raisin -= 1 }
  @doubt = if not was_right {
    max(@doubt - 2, 0)
  } else if treat < 5 {
    @doubt + 1
  } else {
    @doubt + 2
  }

  if @doubt >= 8 {
    @inquiries += 1
    @trials_without_raisin = 4
    @doubt = 0
    @spirits = min(@spirits, 3)
  }
}

test "all week, the page agrees with a tally that's kept from the screen" {
  set_time_limit(180s)

  // Each rat follows one theory a day, given by its place in the notebook.
  (week_seed, followed) =
    each((2027, [0, 3, 3, 4, 4, 4, 4]), (3_000_000_000, [2, 1, 1, 0, 0, 3, 2]))
  tab = open_game([], week_seed: u32(week_seed))
  var audit = Audit {}
  for theory in followed {
    hits_before = audit.hits
    for _ in 0..4 {
      audit.play(tab, theory)
      tab.click(css(".onward"))
    }

    today = ["None", "One", "Two", "Three", "Four"][audit.hits - hits_before]
    expect tab.texts(css(".call span"))[1].starts_with("{today} out of four")
    expect tab.texts(css(".chalk text"))[0] == theory_titles[audit.favorite]
    tab.click(css(".onward"))
  }

  (favorite, rival) = (audit.favorite, audit.rival())
  expect tab.texts(css(".results")) == [
    "The favorite at the end was {theory_titles[favorite]}, with {audit.records[favorite]} right, "
      + "against {audit.records[rival]} for {theory_titles[rival]}. "
      + "The experimenter changed her mind {audit.changes_of_mind} times. "
      + "Professor Vetch held {audit.inquiries.with_noun("inquiry", "inquiries")}.",
  ]
  expect tab.has_text(
    css(".abstract"),
    "correct in {audit.hits} of them, where guessing would manage about 7.",
  )
  expect tab.has_text(css(".thanks"), "paid {audit.nibbles} nibbles")
  expect tab.texts(css(".legend b")) == audit.records.map(record => "{record}")
  tab.click("Appendix: every trial")
  expect tab.texts(css("details tbody tr > :nth-child(2)")) == audit.slips
}
