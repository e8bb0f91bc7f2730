// The days of the week. Each offers the rat a scheme, which wins a keepsake for its nest.
import ./diary { Entry, hits_in, nibbles_in, visits_in }
import ./study { trials_a_day }

pub table Day | title: Str  | goal: Int | keepsake: Str {
  monday      | "Monday"    | 2         | "a paper clip"
  tuesday     | "Tuesday"   | 1         | "her eraser"
  wednesday   | "Wednesday" | 3         | "the professor’s button"
  thursday    | "Thursday"  | 2         | "wool from her sleeve"
  friday      | "Friday"    | 15        | "a cheese flag"
  saturday    | "Saturday"  | 2         | "her chewed pencil"
  sunday      | "Sunday"    | 4         | "a gold star"
}

// The part of the diary that was written on this day, which is empty if the day hasn't come.
pub fn Day.entries(self, all: [Entry]) -> List<Entry> {
  require every entry in all { 1 <= entry.number <= 28 }
  claim result == all.filter(entry => 4 * Int(self) < entry.number <= 4 * Int(self) + 4)

  all.filter(entry => day_of(entry.number) == self)
}

pub fn day_of(trial_number: Int) -> Day { Day.all[(trial_number - 1) / trials_a_day] }

// How far the day's scheme has come, up to its goal.
pub fn Day.progress(self, all: [Entry]) -> Int {
  today = @entries(all)
  reached: Int = match self {
    :monday | :wednesday | :sunday => hits_in(today)
    :tuesday => today.count(entry => entry.changed_her_mind())
    :thursday => visits_in(today)
    :friday => nibbles_in(today)
    :saturday => today.count(entry => entry.trial.backs_rival())
  }

  min(reached, @goal)
}

pub fn Day.is_won(self, all: [Entry]) -> Bool {
  // These are the schemes as the player reads them.
  spec today = @entries(all)
  spec hits = today.count(entry => entry.trial.choice == entry.trial.plan.prediction)
  claim result == match self {
    :monday => hits >= 2
    :tuesday => today.any(entry => entry.favorite != entry.trial.plan.favorite)
    :wednesday => hits >= 3
    :thursday => today.count(entry => entry.trial.choice == :visit) >= 2
    :friday => today.sum(entry => entry.meal.nibbles()) >= 15
    :saturday => today.count(
      entry => entry.trial.choice == entry.trial.plan.forecast(entry.trial.plan.rival)
    ) >= 2
    :sunday => hits >= 4
  }

  @progress(all) == @goal
}
