// The test box: what the rat can do in it, and what the student can change about it.

pub table Choice | noun: Str | place: Str  | habit: Str {
  bell           | "Bell"    | "the bell"  | "rings the bell"
  lever          | "Lever"   | "the lever" | "presses the lever"
  nap            | "Nap"     | "the bed"   | "takes a nap"
  visit          | "Visit"   | "her hand"  | "pays a visit"
}

pub type Lamp = amber | blue

// One experiment. A raisin lies at the place of one choice.
pub data Setup { raisin: Choice, lamp: Lamp, is_humming: Bool }

pub const all_setups: List<Setup> = list_setups()

fn list_setups() -> List<Setup> {
  var setups = List<Setup>()
  for raisin in Choice.all {
    for lamp in Lamp.all {
      for is_humming in [false, true] { setups.push(Setup { raisin, lamp, is_humming }) }
    }
  }

  setups
}
