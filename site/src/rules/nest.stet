// The keepsakes that the rat has won, and those that it has dropped to distract the professor.
import ./days { Day }
import ./diary { Entry }

// A keepsake is known by the day that won it.
pub data Drop { keepsake: Day, before_trial: Int }

pub fn dropped_before(trial_number: Int, drops: [Drop]) -> List<Day> {
  drops.filter(drop => drop.before_trial == trial_number).map(drop => drop.keepsake)
}

// The keepsakes that are still in the nest, oldest first.
pub fn nest_of(entries: [Entry], drops: [Drop]) -> List<Day> {
  claim every day: Day {
    result.has(day) == (day.is_won(entries) and every drop in drops { drop.keepsake != day })
  }

  claim every i in 1..result.size { Int(result[i - 1]) < Int(result[i]) }

  Day.all.filter(day => day.is_won(entries) and not drops.any(drop => drop.keepsake == day))
}
