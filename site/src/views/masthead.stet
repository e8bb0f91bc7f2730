// The title, and the buttons that aren't part of a trial.
import icons { Icon }
import widgets/dialog
import ../play
import ../preferences
import ./help { Help }
import ./schemes { Week }

action start_over() {
  skip if running

  seen = play.current
  if not seen.is_under_way() {
    play.start_next_week()
    return
  }

  is_sure = await dialog.confirm(
    "Start a new week?",
    detail: "This week’s trials will be lost.",
    accept: "Start over",
    is_destructive: true,
  )
  if is_sure { play.abandon_week(seen) }
}

pub view Masthead() {
  var shows_help = false

  <header>
    <hgroup>
      <h1>"The Rat Studies Back"</h1>
      <p>"You’re the rat. Be as predictable as suits you."</p>
    </hgroup>
    <Week/>
    <div class="tools">
      <Switch
        label="Hints"
        is_on={preferences.shows_hints}
        on.switch={preferences.set_hints(value)}
      />
      <Switch label="Sound" is_on={preferences.has_sound} on.switch={preferences.set_sound(value)}/>
      <div class="pair">
        <button class="ghost small" on.click={@shows_help = true}>
          <Icon name={icons.book_open}/>"How to play"
        </button>
        <button class="ghost small" on.click={start_over()}>
          <Icon name={icons.rotate_ccw}/>"New week"
        </button>
      </div>
    </div>
  </header>
  if @shows_help { <Help on.close={@shows_help = false}/> }
}

view Switch(label: Str, is_on: Bool, on.switch: Bool) {
  <label>
    <input type="checkbox" role="switch" checked={is_on} on.change={on.switch(checked)}/>{label}
  </label>
}
