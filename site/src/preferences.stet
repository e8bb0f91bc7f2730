// The player's settings, which outlast a week.
import storage
import ./saving

// These are saved and carried over as the week is, in play.stet.
live carried_over_hints = storage.slot("hints", true)
live carried_over_sound = storage.slot("sound", false)
live hints = storage.slot("hints", @carried_over_hints.value, area: :unsent, shows_notice: false)
live sound = storage.slot("sound", @carried_over_sound.value, area: :unsent, shows_notice: false)
live kept_hints = saving.kept("hints", @hints, (unsaved, _, _) => unsaved)
live kept_sound = saving.kept("sound", @sound, (unsaved, _, _) => unsaved)

pub live shows_hints = @hints.value
pub live has_sound = @sound.value

pub fn set_hints(is_on: Bool) { @kept_hints.change(it => it = is_on) }
pub fn set_sound(is_on: Bool) { @kept_sound.change(it => it = is_on) }
