// The raisin, which Professor Vetch takes in evidence at each inquiry.
import ./diary { Entry, follows_inquiry }
import ./study { trial_count }

pub const trials_in_evidence = 4

// The last trial for which he'll have the raisin, if he has it for the one that follows these.
pub fn held_through(entries: [Entry]) -> Int? {
  claim (result is not none) == (entries.size < 28 and follows_inquiry(entries, entries.size))

  // That's the fourth trial after the latest inquiry, unless the week ends first.
  claim if result is some(last) {
    any i in 0..entries.size {
      entries[i].has_inquiry
        and last == min(i + 5, 28)
        and (every later in i + 1..entries.size { not entries[later].has_inquiry })
    }
  }

  latest_inquiry = 1 + (try entries.find_last_where(entry => entry.has_inquiry))
  last_held = min(latest_inquiry + trials_in_evidence, trial_count)
  if last_held > entries.size { last_held } else { none }
}
