// The four things that the rat can do.
import ../keys { key_for }
import ../play
import ../preferences
import ../rules/box { Choice }
import ../rules/diary { visits_in }
import ../rules/doubt { brings_inquiry, doubt_reached }
import ../rules/trials { Trial }
import ../story/temptations { temptation }
import ./symbols { ChoiceIcon, TheoryTag }

pub table label(choice: Choice) -> Str {
  :bell  => "Ring the bell"
  :lever => "Press the lever"
  :nap   => "Take a nap"
  :visit => "Visit Ines"
}

pub view Choices() {
  live earlier_visits = visits_in(play.entries[..play.current.trial_number() - 1])

  <div class="choices" role="group" aria-label="Your move">
    for choice in Choice.all {
      <button
        class="plain choice"
        class.chosen={play.outcome?.trial.choice == some(choice)}
        aria-label={label(choice)}
        aria-describedby="hint-{choice.name}"
        disabled={play.outcome is not none}
        on.click={play.choose(choice)}
      >
        <span class="action">
          <ChoiceIcon choice={choice}/>{label(choice)}<kbd>{key_for(choice)}</kbd>
        </span>
        <small class="temptation">{temptation(choice, @earlier_visits)}</small>
        <span class="hint" id="hint-{choice.name}">
          if preferences.shows_hints { <Hint choice={choice}/> }
        </span>
      </button>
    }
  </div>
}

// A hint shows nothing that a careful rat couldn't work out from the notebook and the box.
view Hint(choice: Choice) {
  live trial = Trial { plan: play.plan, choice }
  live meal = play.on_show.offer(choice)
  live nibbles = @meal.nibbles()
  live reached = doubt_reached(play.doubt, @trial, @meal)
  live backers = play.plan.backers(choice)

  for theory in @backers { <TheoryTag theory={theory}/> }
  if @backers.is_empty() { <span class="unexpected">"No theory expects this"</span> }
  if play.outcome is none and @nibbles > 0 {
    <span class="reward">"+{@nibbles.with_noun("nibble", "nibbles")}"</span>
  }
  if play.outcome is none {
    <span class="risk" class.warning={brings_inquiry(@reached)}>
      {describe_risk(play.doubt, @reached)}
    </span>
  }
}

fn describe_risk(doubt: Int, reached: Size) -> Text {
  if reached == doubt { return "Doubt stays {doubt}" }
  if reached < doubt { return "Doubt −{doubt - reached}" }
  "Doubt +{reached - doubt}{if brings_inquiry(reached) { ": inquiry!" } else { "" }}"
}
