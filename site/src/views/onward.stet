// The button that moves the week on.
import ../play

// The second click of a double click is ignored, since it was aimed at the screen before this one.
pub view Onward(children: view()) {
  <button class="primary onward" autofocus on.click={if event.click_count < 2 { play.move_on() }}>
    children()
  </button>
}
