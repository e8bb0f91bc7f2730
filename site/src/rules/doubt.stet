// Professor Vetch's doubt. It can cost her spirits and her career, but no plan ever reads it.
import ./mood { Spirits }
import ./treats { Meal }
import ./trials { Trial }

pub const doubt_for_inquiry = 8
pub const spirits_after_inquiry: Spirits = 3

// A treat of this many nibbles looks like a bribe.
pub const lavish_nibbles = 5

pub const relief_per_keepsake = 3

// An inquiry clears his doubt, so between trials it's always short of one.
pub type Doubt = Int where 0 <= it < doubt_for_inquiry

// Where a trial brings his doubt, before any inquiry clears it.
pub fn doubt_reached(before: Doubt, trial: Trial, meal: Meal) -> Size {
  spec treat = meal.nibbles() - (if meal.has_raisin { 1 } else { 0 })
  claim if trial.choice == trial.plan.prediction {
    result == before + (if treat >= 5 { 2 } else { 1 })
  } else {
    result == (if before <= 2 { 0 } else { before - 2 })
  }

  if not trial.is_hit() { return max(before - 2, 0) }
  if meal.treat_nibbles() >= lavish_nibbles { before + 2 } else { before + 1 }
}

pub fn brings_inquiry(reached: Size) -> Bool { reached >= doubt_for_inquiry }

pub fn distracted(before: Doubt, keepsakes: Size) -> Doubt {
  claim result == (if before <= 3 * keepsakes { 0 } else { before - 3 * keepsakes })

  max(before - relief_per_keepsake * keepsakes, 0)
}
