// The sealed prediction, and what came of it.
import ../play
import ../rules/diary { Entry }
import ../rules/study { trial_count, trials_a_day }
import ../rules/trials { Plan }
import ../story/inquiries { accusation, aftermath, seizure, whereabouts }
import ./onward { Onward }
import ./symbols { ChoiceIcon, TheoryTag }

pub view Envelope() {
  live number = play.current.trial_number()

  <section class="trial" aria-label="The trial">
    <div class="envelope" class.open={play.outcome is not none} key={@number} aria-hidden="true">
      <div class="flap"></div>
      if play.outcome?.trial.plan.prediction is some(prediction) {
        <div class="slip"><ChoiceIcon choice={prediction}/>{prediction.noun}</div>
      }
      <div class="pocket"></div>
      <div class="seal">"{@number}"</div>
    </div>
    <div id="report" class="report" role="status">
      if play.outcome is some(entry) {
        <Outcome entry={entry}/>
      } else {
        <Briefing plan={play.plan} number={@number}/>
      }
      if whereabouts(play.custody) is some(words) { <p class="custody">{words}</p> }
    </div>
    if play.outcome is not none {
      <Onward>
        if @number % trials_a_day == 0 { "End the day" } else { "Next trial" }
      </Onward>
    }
  </section>
}

view Briefing(plan: Plan, number: Int) {
  <h2>"Trial {number} of {trial_count}. Her prediction is sealed."</h2>
  <p class="contest">
    "She’s betting on "
    <TheoryTag theory={plan.favorite}/>
    " against "
    <TheoryTag theory={plan.rival}/>
  </p>
  <p class="setup">
    if play.is_raisin_held { "The raisin’s empty dish is by " } else { "The raisin is by " }
    <b>{plan.setup.raisin.place}</b>
    ", the lamp is "
    <b>{plan.setup.lamp.name}</b>
    ", and she is "
    <b>
      if plan.setup.is_humming { "humming" } else { "silent" }
    </b> "."
  </p>
}

view Outcome(entry: Entry) {
  prediction = entry.trial.plan.prediction.noun

  if entry.trial.is_hit() {
    <h2 class="hit">"She wrote “{prediction}”. She was right!"</h2>
  } else {
    <h2 class="miss">"She wrote “{prediction}”. You chose “{entry.trial.choice.noun}”."</h2>
  }
  <p class="meal">{describe_meal(entry)}</p>
  if entry.changed_her_mind() {
    <p class="conversion">"She has a new favorite: " <TheoryTag theory={entry.favorite}/></p>
  }
  if entry.has_inquiry {
    <div class="inquiry">
      <h3>"Professor Vetch holds an inquiry!"</h3>
      <p class="accusation">{accusation(play.inquiries)}</p>
      <p>{aftermath(entry)}</p>
      if seizure(play.custody) is some(words) { <p class="seizure">{words}</p> }
    </div>
  }
}

fn describe_meal(entry: Entry) -> Text {
  meal = entry.meal
  var dishes = List<Text>()
  if meal.helpings > 0 {
    dishes.push("{Int(meal.helpings).with_noun("helping", "helpings")} of {meal.treat.label}")
  }

  if meal.has_raisin { dishes.push("the raisin") }

  snub = if entry.trial.is_hit() and meal.helpings == 0 {
    "She’s so smug that she forgets your treat. "
  } else {
    ""
  }

  if dishes.is_empty() { return "{snub}You get nothing to eat." }
  "{snub}You get {dishes.join(" and ")}: +{meal.nibbles().with_noun("nibble", "nibbles")}."
}
