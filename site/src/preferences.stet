// The player's settings, which outlast a week.
import storage

live hints = storage.slot("hints", true)
live sound = storage.slot("sound", false)

pub live shows_hints = @hints.value
pub live has_sound = @sound.value

pub fn set_hints(is_on: Bool) { @hints.set(is_on) }
pub fn set_sound(is_on: Bool) { @sound.set(is_on) }
