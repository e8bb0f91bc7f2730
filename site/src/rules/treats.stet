// What the rat gets to eat, counted in nibbles.
import ./mood { Mood }
import ./theories { Theory }
import ./trials { Trial }

pub table Treat | nibbles: u8 | label: Str {
  pellet        | 1           | "dry pellet"
  oat           | 2           | "oatcake"
  banana        | 3           | "banana"
  blueberry     | 3           | "blueberry"
  cheese        | 5           | "Gruyère"
}

// An exciting theory attracts a better budget.
pub table treat_for(favorite: Theory) -> Treat {
  :stomach    => :pellet
  :habit      => :oat
  :boredom    => :banana
  :friendship => :blueberry
  :lamp       => :cheese
}

pub data Meal { treat: Treat, helpings: u8, has_raisin: Bool }

pub fn Meal.nibbles(self) -> Int {
  Int(@treat.nibbles) * @helpings + (if @has_raisin { 1 } else { 0 })
}

// `feeling` is her mood as the trial began.
pub fn meal_for(trial: Trial, feeling: Mood) -> Meal {
  Meal {
    treat: treat_for(trial.plan.favorite),
    helpings: if trial.is_hit() { feeling.helpings } else { 0 },
    has_raisin: trial.choice == trial.plan.setup.raisin,
  }
}
