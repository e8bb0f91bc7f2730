// The game that's being played, and all that the views derive from it.
import ./rules/box { Choice }
import ./rules/diary { Entry, diary_of }
import ./rules/game { Game }
import ./rules/mood { Spirits, first_spirits, mood_at }
import ./rules/trials { Plan }

pub var current = Game(fresh_seed())

pub live week = @current.study()
pub live entries = diary_of(@week)
pub live spirits: Spirits = @entries.last()?.spirits else first_spirits
pub live feeling = mood_at(@spirits)

// The trial that has just been played, until the next one is set up.
pub live outcome: Entry? = if @current.stage == :choosing { none } else { @entries.last() }

// The plan of the trial that's on show.
pub live plan: Plan = @outcome?.trial.plan else @week.sealed

fn fresh_seed() -> u32 { u32.wrap(Random.below(1 << 32)) }

pub fn choose(choice: Choice) { @current.choose(choice) }
pub fn move_on() { @current.move_on() }
