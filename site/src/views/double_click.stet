// Tells a double click or tap from two that were both meant. Stet does that by itself only when
// another control has taken the first one's place.
const double_click_ms = 500.0

data Click { subject: Int, time_ms: F64 }

// `subject` is what the button acts on. Once that changes, the next click is a new one.
pub helper detector(subject: Int) {
  var last_click: Click? = none

  // Call this once for each click.
  pub fn is_repeat(event: PointerEvent) -> Bool {
    earlier = @last_click
    @last_click = Click { subject, time_ms: event.time_stamp }

    // Some browsers count every tap as a first click, and a key's press counts as none.
    if event.click_count == 1 and earlier is some(click) {
      click.subject == subject and event.time_stamp - click.time_ms < double_click_ms
    } else {
      event.click_count > 1
    }
  }
}
