// Playing with the keyboard.
import widgets/shortcuts
import ./play
import ./rules/box { Choice }

live commands = Choice.all.map(choice => shortcuts.Command {
  id: choice,
  label: choice.noun,
  keys: key_for(choice),
})

var listener = shortcuts.Listener()

pub table key_for(choice: Choice) -> shortcuts.Keys {
  :bell  => "1"
  :lever => "2"
  :nap   => "3"
  :visit => "4"
}

pub fn press(event: KeyEvent) {
  // An Enter that's held down would otherwise skip her call home.
  if event.repeat and event.key == "Enter" { event.prevent_default() }
  if event.repeat { return }
  if @listener.press(event, @commands) is some(choice) { play.choose(choice) }
}
