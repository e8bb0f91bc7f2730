// The keepsakes that the rat still has, and the button that drops one.
import ../keys { drop_key }
import ../play
import ../rules/doubt { relief_per_keepsake }
import ../rules/nest { dropped_before }
import ./schemes { KeepsakeIcon }

const double_click_ms = 500.0

pub view Nest() {
  var last_click: (Int, F64)? = none
  live next = play.current.keepsake_to_drop()
  live label: Text = "Drop {@next?.keepsake else "a keepsake"}"
  live dropped = dropped_before(play.current.trial_number(), play.current.drops)

  // The button stays in its place after a drop, so Stet lets all of a double click through. Some
  // browsers count every tap as a first click, and a key's press counts as none.
  fn press(event: PointerEvent) {
    trial = play.current.trial_number()
    is_repeat = if event.click_count == 1 and @last_click is some((last_trial, time)) {
      last_trial == trial and event.time_stamp - time < double_click_ms
    } else {
      event.click_count > 1
    }

    @last_click = (trial, event.time_stamp)
    if not is_repeat { play.drop_keepsake() }
  }

  <section class="hoard" aria-labelledby="nest-title">
    <b id="nest-title">"Your nest"</b>
    <ul class="nest">
      for day in play.nest {
        <li title={day.keepsake}>
          <KeepsakeIcon day={day}/><span class="sr-only">{day.keepsake}</span>
        </li>
      }
    </ul>
    <p class="distraction" role="status">
      if not @dropped.is_empty() {
        "Vetch stoops to look at {@dropped.map(day => "{day.keepsake}").join(" and ")}."
      } else if play.nest.is_empty() {
        "It’s empty. A day’s scheme wins a keepsake."
      } else {
        "Dropping one takes up to {relief_per_keepsake} off Vetch’s doubt."
      }
    </p>
    <button class="drop" aria-label={@label} disabled={@next is none} on.click={press(event)}>
      {@label}<kbd>{drop_key}</kbd>
    </button>
  </section>
}
