// The four things that the rat can do.
import ../play
import ../rules/box { Choice }
import ./symbols { ChoiceIcon }

pub table label(choice: Choice) -> Str {
  :bell  => "Ring the bell"
  :lever => "Press the lever"
  :nap   => "Take a nap"
  :visit => "Visit Ines"
}

pub view Choices() {
  <div class="choices" role="group" aria-label="Your move">
    for choice in Choice.all {
      <button
        class="plain choice"
        class.chosen={play.outcome?.trial.choice == some(choice)}
        aria-label={label(choice)}
        disabled={play.outcome is not none}
        on.click={play.choose(choice)}
      >
        <span class="action"><ChoiceIcon choice={choice}/>{label(choice)}</span>
      </button>
    }
  </div>
}
