// What each trial meant to the two of them.
import ./doubt { Doubt, brings_inquiry, distracted, doubt_reached, spirits_after_inquiry }
import ./evidence { held_through }
import ./mood { Mood, Spirits, first_spirits, mood_at, spirits_after }
import ./nest { Drop, dropped_before }
import ./study { Study }
import ./theories { Theory }
import ./treats { Meal, meal_for }
import ./trials { Trial }

// `spirits`, `doubt` and `favorite` are as the trial left them, after any inquiry.
pub data Entry {
  key number: Int,
  trial: Trial,
  is_raisin_held: Bool,
  meal: Meal,
  has_inquiry: Bool,
  spirits: Spirits,
  doubt: Doubt,
  favorite: Theory,
}

pub fn Entry.mood(self) -> Mood { mood_at(@spirits) }
pub fn Entry.changed_her_mind(self) -> Bool { @favorite != @trial.plan.favorite }

// The trials before `raisin_rule_start` were played before he took raisins, and keep theirs.
pub fn diary_of(week: Study, drops: [Drop], raisin_rule_start: Size = 0) -> List<Entry> {
  claim result.map(entry => entry.trial) == week.trials
  claim every i in 0..result.size { is_true_to(week, drops, raisin_rule_start, result, i) }

  // No raisin is eaten in the four trials after an inquiry, and no other trial goes without.
  claim every i in 0..result.size {
    result[i].meal.has_raisin
      == (result[i].trial.choice == result[i].trial.plan.setup.raisin
        and (i < raisin_rule_start or not follows_inquiry(result, i)))
  }

  var entries = List<Entry>(), spirits: Spirits = first_spirits
  for i, trial in week.trials {
    invariant entries.size == i and spirits == (entries.last()?.spirits else 5)

    is_raisin_held = i >= raisin_rule_start and held_through(entries) is not none
    meal = meal_for(trial, mood_at(spirits), is_raisin_held)
    reached = doubt_reached(doubt_after(entries, drops), trial, meal)
    has_inquiry = brings_inquiry(reached)
    doubt: Doubt = if has_inquiry { 0 } else { reached }
    spirits = spirits_after(spirits, trial)
    if has_inquiry { spirits = min(spirits, spirits_after_inquiry) }

    next_plan = week.trials.get(i + 1)?.plan else week.sealed
    entries.push(Entry {
      number: i + 1,
      trial,
      is_raisin_held,
      meal,
      has_inquiry,
      spirits,
      doubt,
      favorite: next_plan.favorite,
    })
  }

  entries
}

// His doubt once these trials are over, and any keepsakes have been dropped before the next.
pub fn doubt_after(entries: [Entry], drops: [Drop]) -> Doubt {
  spec dropped = drops.count(drop => drop.before_trial == entries.size + 1)
  claim result == distracted(entries.last()?.doubt else 0, dropped)

  distracted(entries.last()?.doubt else 0, dropped_before(entries.size + 1, drops).size)
}

// A trial is fed by the spirits that it began with, and then changes them and his doubt. Any
// inquiry comes last. The favorite that its entry announces is the one that she bets on next.
spec fn is_true_to(
  week: Study,
  drops: [Drop],
  raisin_rule_start: Size,
  entries: [Entry],
  index: Int,
) -> Bool {
  require 0 <= index < entries.size

  entry = entries[index]
  before: Spirits = if index == 0 { 5 } else { entries[index - 1].spirits }
  left: Doubt = if index == 0 { 0 } else { entries[index - 1].doubt }
  doubt_before = distracted(left, drops.count(drop => drop.before_trial == index + 1))
  reached = doubt_reached(doubt_before, entry.trial, entry.meal)
  usual = spirits_after(before, entry.trial)
  next = if index + 1 < week.trials.size { week.trials[index + 1].plan } else { week.sealed }
  entry.number == index + 1
    and entry.is_raisin_held == (index >= raisin_rule_start and follows_inquiry(entries, index))
    and entry.meal == meal_for(entry.trial, mood_at(before), entry.is_raisin_held)
    and entry.has_inquiry == (reached >= 8)
    and entry.doubt == (if reached >= 8 { 0 } else { reached })
    and entry.spirits == (if reached >= 8 and usual > 3 { 3 } else { usual })
    and entry.favorite == next.favorite
}

// Whether one of the four trials before this one brought an inquiry.
pub spec fn follows_inquiry(entries: [Entry], index: Int) -> Bool {
  require 0 <= index <= entries.size

  any earlier in 0..index { index - earlier <= 4 and entries[earlier].has_inquiry }
}

pub fn nibbles_in(entries: [Entry]) -> Int { entries.sum(entry => entry.meal.nibbles()) }
pub fn hits_in(entries: [Entry]) -> Int { entries.count(entry => entry.trial.is_hit()) }
pub fn visits_in(entries: [Entry]) -> Int { entries.count(entry => entry.trial.choice == :visit) }
pub fn inquiries_in(entries: [Entry]) -> Size { entries.count(entry => entry.has_inquiry) }

// A drop rewrites nothing that has happened, so it can't undo an inquiry or a day that was won.
pub proof fn drop_leaves_the_past_alone(
  week: Study,
  raisin_rule_start: Size,
  before: [Drop],
  after: [Drop],
  latest: Drop,
) {
  require after == before + [latest] and latest.before_trial > week.trials.size
  claim diary_of(week, after, raisin_rule_start: raisin_rule_start)
    == diary_of(week, before, raisin_rule_start: raisin_rule_start)

  same_entries(week, raisin_rule_start, before, after, week.trials.size)
}

proof fn same_entries(
  week: Study,
  raisin_rule_start: Size,
  one: [Drop],
  other: [Drop],
  count: Size,
) {
  require count <= week.trials.size
  require every i in 0..count {
    one.count(drop => drop.before_trial == i + 1) == other.count(drop => drop.before_trial == i + 1)
  }

  claim diary_of(week, one, raisin_rule_start: raisin_rule_start)[..count]
    == diary_of(week, other, raisin_rule_start: raisin_rule_start)[..count]

  if count > 0 { same_entries(week, raisin_rule_start, one, other, count - 1) }
}

// One more trial leaves the earlier entries as they were.
pub proof fn same_past(
  before: Study,
  after: Study,
  drops: [Drop],
  raisin_rule_start: Size,
  count: Size,
) {
  require count <= before.trials.size and after.trials.size == before.trials.size + 1
  require after.trials[..before.trials.size] == before.trials
  require after.trials[before.trials.size].plan == before.sealed
  claim diary_of(after, drops, raisin_rule_start: raisin_rule_start)[..count]
    == diary_of(before, drops, raisin_rule_start: raisin_rule_start)[..count]

  if count > 0 {
    same_past(before, after, drops, raisin_rule_start, count - 1)
  }
}
