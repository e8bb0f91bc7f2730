// The raisin, which Professor Vetch takes in evidence at each inquiry.
import ./diary { Entry }
import ./study { trial_count }

pub const trials_in_evidence = 4

// The last trial for which he'll have the raisin, if he has it for the one that follows these.
pub fn held_through(entries: [Entry]) -> Int? {
  latest_inquiry = 1 + (try entries.find_last_where(entry => entry.has_inquiry))
  last_held = min(latest_inquiry + trials_in_evidence, trial_count)
  if last_held > entries.size { last_held } else { none }
}
