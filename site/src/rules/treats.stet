// What the rat gets to eat, counted in nibbles.
import ./mood { Mood, Spirits, mood_at }
import ./theories { Theory }
import ./trials { Trial }

pub table Treat | nibbles: u8 | label: Str {
  pellet        | 1           | "dry pellet"
  oat           | 2           | "oatcake"
  banana        | 3           | "banana"
  blueberry     | 3           | "blueberry"
  cheese        | 5           | "Gruyère"
}

// An exciting theory attracts a better budget.
pub table treat_for(favorite: Theory) -> Treat {
  :stomach    => :pellet
  :habit      => :oat
  :boredom    => :banana
  :friendship => :blueberry
  :lamp       => :cheese
}

pub data Meal { treat: Treat, helpings: u8, has_raisin: Bool }

pub fn Meal.treat_nibbles(self) -> Int { Int(@treat.nibbles) * @helpings }

pub fn Meal.nibbles(self) -> Int {
  @treat_nibbles() + (if @has_raisin { 1 } else { 0 })
}

// `feeling` is her mood as the trial began.
pub fn meal_for(trial: Trial, feeling: Mood, is_raisin_held: Bool) -> Meal {
  Meal {
    treat: treat_for(trial.plan.favorite),
    helpings: if trial.is_hit() { feeling.helpings } else { 0 },
    has_raisin: trial.choice == trial.plan.setup.raisin and not is_raisin_held,
  }
}

// What the player is promised. The numbers are written out, so that a slip in a table is refused.
pub proof fn meal_is_as_promised(trial: Trial, spirits: Spirits, is_raisin_held: Bool) {
  spec meal = meal_for(trial, mood_at(spirits), is_raisin_held)
  spec was_right = trial.choice == trial.plan.prediction
  claim (meal.helpings == 3) == (was_right and spirits <= 1)
  claim (meal.helpings == 2) == (was_right and 2 <= spirits <= 3)
  claim (meal.helpings == 1) == (was_right and 4 <= spirits <= 9)
  claim (meal.helpings == 0) == (not was_right or spirits == 10)

  spec helping = match trial.plan.favorite {
    :stomach => 1
    :habit => 2
    :boredom | :friendship => 3
    :lamp => 5
  }

  spec raisin = if trial.choice == trial.plan.setup.raisin and not is_raisin_held { 1 } else { 0 }
  claim meal.nibbles() == helping * Int(meal.helpings) + raisin
}
