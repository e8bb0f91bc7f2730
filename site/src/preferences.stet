// The player's settings, which outlast a week.
import storage

// These are saved and carried over as the week is, in play.stet.
live carried_over_hints = storage.slot("hints", true)
live carried_over_sound = storage.slot("sound", false)
live hints = storage.slot("hints", @carried_over_hints.value, area: :unsent)
live sound = storage.slot("sound", @carried_over_sound.value, area: :unsent)

pub live shows_hints = @hints.value
pub live has_sound = @sound.value

pub fn set_hints(is_on: Bool) { @hints.set(is_on) }
pub fn set_sound(is_on: Bool) { @sound.set(is_on) }
