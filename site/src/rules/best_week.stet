// The most nibbles that the rat has eaten in a week, as the ending shows it.
//
// It has a key of its own, because an earlier version shelves any finished week that it sees, with
// the nibbles that its own rules give. So the shelf's number is copied just once, and then ignored.
import ./shelf { Shelf }

// This is none until the shelf's number has been copied.
pub type BestWeek = Int?

// The number on the page.
pub fn shown(best: BestWeek, shelf: Shelf) -> Int {
  claim if best is some(nibbles) { result == nibbles } else { result == shelf.legacy_best }

  best else shelf.legacy_best
}

// Copying leaves the number as it was, unless an edited save had it below 0.
pub fn copied(best: BestWeek, shelf: Shelf) -> BestWeek {
  claim every later: Shelf { shown(result, later) == max(shown(best, shelf), 0) }

  max(shown(best, shelf), 0)
}

// A week has ended with this many nibbles.
pub fn raised(best: BestWeek, shelf: Shelf, nibbles: Int) -> BestWeek {
  claim every later: Shelf { shown(result, later) == max(shown(best, shelf), nibbles) }

  max(shown(best, shelf), nibbles)
}

// What a tab goes on with, if there was no room to save its best week.
pub fn merged(unsaved: BestWeek, saved: BestWeek) -> BestWeek {
  claim every shelf: Shelf {
    (unsaved is none or shown(result, shelf) >= shown(unsaved, shelf))
      and (saved is none or shown(result, shelf) >= shown(saved, shelf))
  }

  claim if unsaved is some(one) and saved is some(other) { result == some(max(one, other)) }

  max(unsaved else 0, saved else 0)
}

// From the player's side: the number on the page never goes down.
// Only a best week that a tab has tried to save is merged, and that one is never none.
pub proof fn never_goes_down(
  best: BestWeek,
  shelf: Shelf,
  later: Shelf,
  saved: BestWeek,
  nibbles: Int,
) {
  spec before = shown(best, shelf)
  claim shown(copied(best, shelf), later) >= before
  claim shown(raised(best, shelf, nibbles), later) >= before
  claim if best is not none { shown(merged(best, saved), later) >= before }
  claim shown(best, later.merged(shelf)) >= before
}
