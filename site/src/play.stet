// The game that's being played, and all that the views derive from it.
import ./earlier_versions
import ./preferences
import ./rules/box { Choice }
import ./rules/diary { inquiries_in }
import ./rules/game { Game, TabMemory }
import ./rules/mood { mood_at }
import ./rules/nest { nest_of }
import ./rules/situation { situation_in }
import ./saving
import ./sounds

var first_game = Game(draw_seed())
var memory = TabMemory { had_saved_week: false, games: [] }

live saved = saving.kept(
  "week",
  earlier_versions.week else @first_game,
  (unsaved, saved) => unsaved.settle(saved, @memory),
  on.before_change: remember(value),
)

pub live current = @saved.value
pub live on_show = situation_in(@current)

pub live week = @on_show.week
pub live entries = @on_show.entries
pub live spirits = @on_show.spirits
pub live feeling = mood_at(@spirits)
pub live doubt = @on_show.doubt
pub live inquiries = inquiries_in(@entries)
pub live nest = nest_of(@entries, @current.drops)
pub live outcome = @on_show.outcome
pub live plan = @on_show.plan
pub live custody = @on_show.custody
pub live is_raisin_held = @custody.is_held()

// Without this, a reload before the first choice would seal a different envelope.
task save_first_game {
  run while @saved.is_default

  // A slot saves over text that it can't read only if its value changes.
  if @saved.is_damaged { start_next_week() } else { @saved.save_now() }
}

// Any save may be the first to be refused, so each begins the memory afresh until one is.
fn remember(shown: Game) {
  if not @saved.was_refused {
    @memory = match @saved.stored() {
      some(stored) => TabMemory { had_saved_week: true, games: [stored] }
      none => TabMemory { had_saved_week: false, games: [] }
    }
  }

  @memory.games.push(shown)
}

fn draw_seed() -> u32 { u32.wrap(Random.below(1 << 32)) }

// If another tab has begun a week that this one hasn't heard of, this one joins it instead.
pub fn start_next_week() {
  (seen, drawn) = (@current, draw_seed())
  @saved.change(it => it.renew_from(seen, drawn))
}

// `seen` is the game that the player was asked about, which may have moved on before they answered.
pub fn abandon_week(seen: Game) {
  drawn = draw_seed()
  @saved.change(it => it.abandon_from(seen, drawn))
}

// If another tab has just moved on, a move here is dropped, since it answers a different trial.
pub fn choose(choice: Choice) {
  seen = @current
  has_counted = @saved.change(it => it.choose_from(seen, choice))
  if has_counted and preferences.has_sound and @outcome is some(entry) {
    sounds.play_trial(entry.trial)
  }
}

pub fn drop_keepsake() {
  seen = @current
  @saved.change(it => it.drop_from(seen))
}

pub fn move_on() {
  seen = @current
  @saved.change(it => it.move_on_from(seen))
}
