// The game that's being played, and all that the views derive from it.
import storage
import ./preferences
import ./rules/box { Choice }
import ./rules/diary { Entry, diary_of }
import ./rules/game { Game }
import ./rules/mood { Spirits, first_spirits, mood_at }
import ./rules/trials { Plan }
import ./sounds

var first_game = fresh_game()
live saved = storage.slot("week", @first_game)

pub live current = @saved.value
pub live week = @current.study()
pub live entries = diary_of(@week)
pub live spirits: Spirits = @entries.last()?.spirits else first_spirits
pub live feeling = mood_at(@spirits)

// The trial that has just been played, until the next one is set up.
pub live outcome: Entry? = if @current.stage == :choosing { none } else { @entries.last() }

// The plan of the trial that's on show.
pub live plan: Plan = @outcome?.trial.plan else @week.sealed

// Without this, a reload before the first choice would seal a different envelope.
task save_first_game {
  if @saved.found is none { @saved.set(@first_game) }
}

fn fresh_game() -> Game { Game(u32.wrap(Random.below(1 << 32))) }

pub fn start_over() { @saved.set(fresh_game()) }

// If another tab has just moved on, a move here is dropped, since it answers a different trial.
pub fn choose(choice: Choice) {
  seen = @current
  @saved.change(it => if it == seen { it.choose(choice) })
  if preferences.has_sound and seen.stage == :choosing and @outcome is some(entry) {
    sounds.play_trial(entry.trial)
  }
}

pub fn move_on() {
  seen = @current
  @saved.change(it => if it == seen { it.move_on() })
}
