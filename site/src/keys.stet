// Playing with the keyboard.
import widgets/shortcuts
import ./play
import ./rules/box { Choice }

live commands = Choice.all.map(choice => shortcuts.Command {
  id: choice,
  label: choice.noun,
  keys: key_for(choice),
})

var listener = shortcuts.Listener()

pub table key_for(choice: Choice) -> shortcuts.Keys {
  :bell  => "1"
  :lever => "2"
  :nap   => "3"
  :visit => "4"
}

pub fn press(event: KeyEvent) {
  // An Enter that's held down would otherwise skip her call home.
  if event.repeat and event.key == "Enter" { event.prevent_default() }
  if event.repeat { return }
  if @listener.press(event, @commands) is some(choice) { play.choose(choice) }
  if event.key == "Enter" and not is_on_button() {
    // The same Enter would otherwise go on to press the button that appears next.
    event.prevent_default()
    play.move_on()
  }
}

fn is_on_button() -> Bool {
  Window.find("button, summary", "").any(((_, has_focus)) => has_focus)
}
