// What each trial meant to the two of them.
import ./mood { Mood, Spirits, first_spirits, mood_at, spirits_after }
import ./study { Study }
import ./theories { Theory }
import ./treats { Meal, meal_for }
import ./trials { Trial }

// `spirits` and `favorite` are as the trial left them.
pub data Entry { key number: Int, trial: Trial, meal: Meal, spirits: Spirits, favorite: Theory }

pub fn Entry.mood(self) -> Mood { mood_at(@spirits) }
pub fn Entry.changed_her_mind(self) -> Bool { @favorite != @trial.plan.favorite }

pub fn diary_of(week: Study) -> List<Entry> {
  claim result.map(entry => entry.trial) == week.trials

  var entries = List<Entry>(), spirits: Spirits = first_spirits
  for i, trial in week.trials {
    meal = meal_for(trial, mood_at(spirits))
    spirits = spirits_after(spirits, trial)
    next_plan = week.trials.get(i + 1)?.plan else week.sealed
    entries.push(Entry { number: i + 1, trial, meal, spirits, favorite: next_plan.favorite })
  }

  entries
}

pub fn nibbles_in(entries: [Entry]) -> Int { entries.sum(entry => entry.meal.nibbles()) }
pub fn hits_in(entries: [Entry]) -> Int { entries.count(entry => entry.trial.is_hit()) }
pub fn visits_in(entries: [Entry]) -> Int { entries.count(entry => entry.trial.choice == :visit) }
