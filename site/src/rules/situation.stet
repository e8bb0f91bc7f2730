// How things stand in the trial that's on show. It's worked out here, where claims can cover it.
import ./box { Choice }
import ./diary { Entry, diary_of, doubt_after, follows_inquiry, nibbles_in, same_past }
import ./doubt { Doubt }
import ./evidence { Custody, custody_after, custody_in }
import ./game { Game }
import ./mood { Spirits, first_spirits, mood_at }
import ./study { Study, envelope_is_never_swapped, replay, same_start }
import ./treats { Meal, meal_for }
import ./trials { Plan, Trial }

pub data Situation {
  week: Study,
  entries: List<Entry>,
  spirits: Spirits,
  doubt: Doubt,
  // The trial that has just been played, until the next one is set up.
  outcome: Entry?,
  // The plan of the trial that's on show.
  plan: Plan,
  // Every view that says or draws who has the raisin goes by this.
  custody: Custody,
}

pub fn situation_in(current: Game) -> Situation {
  claim result.week == replay(current.seed, current.choices)
  claim result.entries
    == diary_of(result.week, current.drops, raisin_rule_start: current.raisin_rule_start())
  claim result.spirits == (result.entries.last()?.spirits else 5)
  claim result.doubt == doubt_after(result.entries, current.drops)

  // At every stage, the plan on show follows from the seed and the choices before that trial.
  claim result.plan == replay(current.seed, current.choices[..current.trial_number() - 1]).sealed

  claim (result.outcome is none) == (current.stage == :choosing)
  claim if result.outcome is some(entry) {
    entry == result.entries[current.trial_number() - 1] and entry.trial.plan == result.plan
  }

  // The page is told that he has the raisin in just the trials that go without it.
  claim result.custody.is_held()
    == if current.stage == :revealed {
      result.entries[current.trial_number() - 1].is_raisin_held
    } else {
      result.entries.size < 28 and follows_inquiry(result.entries, result.entries.size)
    }

  // He's seen to take it at just the inquiries that have another trial after them.
  claim (result.custody is :taken(_) | :taken_again(_))
    == (current.stage == :revealed
      and current.choices.size < 28
      and result.entries[current.trial_number() - 1].has_inquiry)

  claim never panics

  week = current.study()
  entries = diary_of(week, current.drops, raisin_rule_start: current.raisin_rule_start())
  spirits = entries.last()?.spirits else first_spirits
  doubt = doubt_after(entries, current.drops)
  outcome: Entry? = if current.stage == :choosing { none } else { entries.last() }
  plan = outcome?.trial.plan else week.sealed
  if current.stage != :choosing {
    proof envelope_is_never_swapped(current.seed, current.choices, current.choices.size - 1)
  }

  // A result shows the raisin where it was in that trial, and her call looks to the morning.
  custody = if current.stage == :revealed and outcome is some(entry) {
    custody_in(entry, entries)
  } else {
    custody_after(entries)
  }

  Situation { week, entries, spirits, doubt, outcome, plan, custody }
}

// What a choice would get to eat while the envelope is sealed, which its hint offers.
pub fn Situation.offer(self, choice: Choice) -> Meal {
  meal_for(Trial { plan: @plan, choice }, mood_at(@spirits), @custody.is_held())
}

// From the player's side: whatever you choose, you're judged by the plan that you were facing.
pub proof fn choice_opens_the_envelope_on_show(before: Game, after: Game, choice: Choice) {
  require before.stage == :choosing and after.stage != :choosing
  require after.seed == before.seed and after.choices == before.choices + [choice]
  claim situation_in(after).outcome?.trial
    == some(Trial { plan: situation_in(before).plan, choice })
}

// A hint offers just what its choice then gets. That's all that is added to the count of nibbles,
// since no earlier meal changes, even in a week that an earlier version began.
pub proof fn choice_gets_what_was_offered(before: Game, after: Game, choice: Choice) {
  require before.stage == :choosing and after.stage != :choosing
  require after.seed == before.seed and after.choices == before.choices + [choice]
  require after.drops == before.drops and after.raisin_rule_start() == before.raisin_rule_start()

  spec offered = situation_in(before).offer(choice)
  claim situation_in(after).outcome?.meal == some(offered)
  claim situation_in(after).entries[..before.choices.size] == situation_in(before).entries
  claim nibbles_in(situation_in(after).entries)
    == nibbles_in(situation_in(before).entries) + offered.nibbles()

  same_start(after.study(), before.study(), before.choices.size)
  envelope_is_never_swapped(after.seed, after.choices, before.choices.size)
  same_past(
    before.study(),
    after.study(),
    before.drops,
    before.raisin_rule_start(),
    before.choices.size,
  )
}

// Neither the professor nor a keepsake has any say in a setup, a prediction, a record or a count.
pub proof fn drops_change_no_trial(one: Game, other: Game) {
  require one.seed == other.seed and one.choices == other.choices and one.stage == other.stage
  claim situation_in(one).plan == situation_in(other).plan
  claim situation_in(one).week == situation_in(other).week
  claim one.paper().tallies == other.paper().tallies
  claim one.paper().hits == other.paper().hits and one.paper().theory == other.paper().theory
}
