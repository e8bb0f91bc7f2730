// What Ines writes in her notebook.
import ../rules/theories { Lessons, Theory }

pub fn statement(theory: Theory, lessons: Lessons) -> Text {
  match theory {
    :stomach => "He goes wherever the raisin is."
    :habit => "He repeats what he did last: {lessons.latest.noun}."
    :boredom => "He picks what he’s left longest: {lessons.stalest.noun}."
    :friendship => "If I hum, he visits. If I don’t, he naps."
    :lamp => "Amber: he {lessons.law.amber.habit}. Blue: he {lessons.law.blue.habit}."
  }
}

// `lead` is how many more trials the favorite has predicted than its rival.
pub fn margin_note(favorite: Theory, rival: Theory, lead: Int) -> Text {
  if lead == 0 {
    return "{rival.title} is level with {favorite.title}. I won’t switch for a tie."
  }

  if lead < 3 {
    return "{favorite.title} leads {rival.title} by {lead}. {doubt(favorite)}"
  }

  "{favorite.title} leads by {lead}! {conviction(favorite)}"
}

table doubt(favorite: Theory) -> Str {
  :stomach    => "Could it be that simple?"
  :habit      => "Or is he just tired?"
  :boredom    => "Am I boring him?"
  :friendship => "Must not get attached."
  :lamp       => "Check the bulb. Tell no one yet."
}

table conviction(favorite: Theory) -> Str {
  :stomach    => "Buy raisins. Stop eating them."
  :habit      => "Could set my watch by him."
  :boredom    => "Would he enjoy a podcast?"
  :friendship => "Have got attached."
  :lamp       => "What does one wear in Stockholm?"
}
