// What's happening on each day, and the scheme that it suggests to the rat.
import ../rules/days { Day }

pub table occasion(day: Day) -> Str {
  :monday    => "She’s new at this. Start her off gently."
  :tuesday   => "Time to see if she can be trained."
  :wednesday => "Professor Vetch is watching."
  :thursday  => "Her fellowship was turned down."
  :friday    => "The treat budget expires tonight."
  :saturday  => "Nobody’s here. Start a controversy."
  :sunday    => "The professor has brought a stopwatch."
}

pub fn scheme(day: Day) -> Text {
  match day {
    :monday | :wednesday | :sunday => "Let her be right {day.goal} times"
    :tuesday => "Make her switch theories"
    :thursday => "Visit her {day.goal} times"
    :friday => "Eat {day.goal} nibbles"
    :saturday => "Side with the rival theory {day.goal} times"
  }
}
