// The button that moves the week on.
import ../play

pub view Onward(children: view()) {
  <button class="primary onward" autofocus on.click={play.move_on()}>children()</button>
}
