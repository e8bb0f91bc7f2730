// The player's settings, which outlast a week.
import storage

live hints = storage.slot("hints", true)

pub live shows_hints = @hints.value

pub fn set_hints(is_on: Bool) { @hints.set(is_on) }
