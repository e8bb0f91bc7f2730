// The player's settings, which outlast a week.
import ./earlier_versions
import ./saving

live hints = saving.kept("hints", earlier_versions.hints else true, (unsaved, _) => unsaved)
live sound = saving.kept("sound", earlier_versions.sound else false, (unsaved, _) => unsaved)

pub live shows_hints = @hints.value
pub live has_sound = @sound.value

pub fn set_hints(is_on: Bool) { @hints.change(it => it = is_on) }
pub fn set_sound(is_on: Bool) { @sound.change(it => it = is_on) }
