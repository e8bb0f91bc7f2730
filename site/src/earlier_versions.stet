// What earlier versions of the page saved. It's only read, and each value stands in until this
// version has saved one of its own.
import storage
import ./rules/game { Game }
import ./rules/shelf { Shelf }

// The first version saved in :local, where a browser's crash can undo a minute of saves.
live local_week = storage.slot("week", Game(0))
live local_shelf = storage.slot("shelf", Shelf {})
live local_hints = storage.slot("hints", true)
live local_sound = storage.slot("sound", false)

// The version from before the professor saved its shelf in :unsent. It can't read one that has the
// retracted paper, and would save over that from a tab that was left open, so the key was given up.
live unsent_shelf = storage.slot("shelf", Shelf {}, area: :unsent)

pub live week: Game? = @local_week.found
pub live shelf: Shelf? = @unsent_shelf.found else @local_shelf.found
pub live hints: Bool? = @local_hints.found
pub live sound: Bool? = @local_sound.found
