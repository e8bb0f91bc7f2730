// The keepsakes that the rat still has, and the button that drops one.
import ../keys { drop_key }
import ../play
import ../rules/doubt { relief_per_keepsake }
import ../rules/nest { dropped_before }
import ./double_click
import ./symbols { KeepsakeIcon }

pub view Nest() {
  live next = play.current.keepsake_to_drop()
  live label: Text = "Drop {@next?.keepsake else "a keepsake"}"
  live dropped = dropped_before(play.current.trial_number(), play.current.drops)

  // The button stays in its place after a drop, so a double click would drop two. A quick player
  // may be in the next trial within half a second, and a click there is meant.
  live clicks = double_click.detector(play.current.trial_number())

  fn press(event: PointerEvent) {
    if not @clicks.is_repeat(event) { play.drop_keepsake() }
  }

  <section class="hoard" aria-labelledby="nest-title">
    <b id="nest-title">"Your nest"</b>
    <ul class="nest">
      for day in play.nest {
        <li title={day.keepsake}>
          <KeepsakeIcon day={day}/><span class="sr-only">{day.keepsake}</span>
        </li>
      }
    </ul>
    <p class="distraction" role="status">
      if not @dropped.is_empty() {
        "Vetch stoops to look at {@dropped.map(day => "{day.keepsake}").join(" and ")}."
      } else if play.nest.is_empty() {
        "It’s empty. A day’s scheme wins a keepsake."
      } else {
        "Dropping one takes up to {relief_per_keepsake} off Vetch’s doubt."
      }
    </p>
    <button class="drop" aria-label={@label} disabled={@next is none} on.click={press(event)}>
      {@label}<kbd>{drop_key}</kbd>
    </button>
  </section>
}
