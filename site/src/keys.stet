// Playing with the keyboard.
import widgets/shortcuts
import ./play
import ./rules/box { Choice }

type Move = choose(Choice) | drop

pub const drop_key: shortcuts.Keys = "5"

live commands = Choice.all.map(choice => shortcuts.Command {
  id: Move.choose(choice),
  label: choice.noun,
  keys: key_for(choice),
}) + [shortcuts.Command { id: Move.drop, label: "Drop a keepsake", keys: drop_key }]

var listener = shortcuts.Listener()

pub table key_for(choice: Choice) -> shortcuts.Keys {
  :bell  => "1"
  :lever => "2"
  :nap   => "3"
  :visit => "4"
}

pub fn press(event: KeyEvent) {
  // An Enter that's held down would otherwise skip her call home.
  if event.repeat and event.key == "Enter" { event.prevent_default() }
  if event.repeat { return }
  match @listener.press(event, @commands) {
    some(:choose(choice)) => play.choose(choice)
    some(:drop) => play.drop_keepsake()
    none => {}
  }

  if event.key == "Enter" and not is_on_button() {
    // The same Enter would otherwise go on to press the button that appears next.
    event.prevent_default()
    play.move_on()
  }
}

fn is_on_button() -> Bool {
  Window.find("button, summary", "").any(((_, has_focus)) => has_focus)
}
