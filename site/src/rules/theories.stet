// The student's five theories of the rat, and the experiments that tell two of them apart.
import ./box { Choice, Lamp, Setup, all_setups }

pub table Theory | title: Str {
  stomach        | "Stomach"
  habit          | "Habit"
  boredom        | "Boredom"
  friendship     | "Friendship"
  lamp           | "Lamp Law"
}

// A law that gave both colors one meaning wouldn't be about the lamp.
pub data LampLaw { amber: Choice, blue: Choice } where amber != blue

pub fn LampLaw.under(self, lamp: Lamp) -> Choice {
  if lamp == :amber { @amber } else { @blue }
}

// All that the theories have learned from earlier trials.
pub data Lessons { latest: Choice, stalest: Choice, law: LampLaw } where latest != stalest

pub fn Theory.expects(self, lessons: Lessons, setup: Setup) -> Choice {
  // These are the theories as her notebook words them.
  claim if self == :stomach { result == setup.raisin }
  claim if self == :habit { result == lessons.latest }
  claim if self == :boredom { result == lessons.stalest }
  claim if self == :friendship { (setup.is_humming, result) is (true, :visit) | (false, :nap) }
  claim if self == :lamp and setup.lamp == :amber { result == lessons.law.amber }
  claim if self == :lamp and setup.lamp == :blue { result == lessons.law.blue }

  match self {
    :stomach => setup.raisin
    :habit => lessons.latest
    :boredom => lessons.stalest
    :friendship => if setup.is_humming { :visit } else { :nap }
    :lamp => lessons.law.under(setup.lamp)
  }
}

// Designs an experiment in which two theories expect different things. There always is one, and
// `whim` picks among them.
pub fn design_test(favorite: Theory, rival: Theory, lessons: Lessons, whim: Size) -> Setup {
  proved require favorite != rival
  claim favorite.expects(lessons, result) != rival.expects(lessons, result)
  claim never panics

  tests =
    all_setups.filter(setup => favorite.expects(lessons, setup) != rival.expects(lessons, setup))
  tests[whim % tests.size]
}
