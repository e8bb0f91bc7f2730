// The raisin, which Professor Vetch takes in evidence at each inquiry.
import ./diary { Entry, follows_inquiry }
import ./study { trial_count }

pub const trials_in_evidence = 4

// Who has the raisin. `through` is the last trial for which he has it.
pub type Custody =
  | in_box
  | held(through: Int)
  // The trial on show had the raisin, and its inquiry takes it.
  | taken(through: Int)
  // The trial on show went without, and its inquiry keeps the raisin away for longer.
  | taken_again(through: Int)

pub fn Custody.is_held(self) -> Bool { self is :held(_) | :taken_again(_) }

// Who has the raisin for the trial that follows these.
pub fn custody_after(entries: [Entry]) -> Custody {
  if held_through(entries) is some(last) { :held(last) } else { :in_box }
}

// Who had the raisin in `entry`, which is the last of `entries`, and what any inquiry did with it.
pub fn custody_in(entry: Entry, entries: [Entry]) -> Custody {
  match (entry.is_raisin_held, entry.has_inquiry, held_through(entries)) {
    (true, true, some(last)) => :taken_again(last)
    (true, false, some(last)) => :held(last)
    // He won't have it for another trial, so this one was his last.
    (true, _, none) => :held(entry.number)
    (false, true, some(last)) => :taken(last)
    (false, _, _) => :in_box
  }
}

// The last trial for which he'll have the raisin, if he has it for the one that follows these.
pub fn held_through(entries: [Entry]) -> Int? {
  claim (result is not none) == (entries.size < 28 and follows_inquiry(entries, entries.size))

  // That's the fourth trial after the latest inquiry, unless the week ends first.
  claim if result is some(last) {
    any i in 0..entries.size {
      entries[i].has_inquiry
        and last == min(i + 5, 28)
        and (every later in i + 1..entries.size { not entries[later].has_inquiry })
    }
  }

  latest_inquiry = 1 + (try entries.find_last_where(entry => entry.has_inquiry))
  last_held = min(latest_inquiry + trials_in_evidence, trial_count)
  if last_held > entries.size { last_held } else { none }
}
