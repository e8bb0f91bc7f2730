// What's said at an inquiry. `count` is how many there have been, with this one.
import ../rules/diary { Entry }

pub table accusation(count: Int) -> Str {
  1    => "“No honest rat is this obliging, Ms. Duarte. I shall need your notebook.”"
  2    => "“Again? Empty your pockets, Ms. Duarte. And have the rat empty his cheeks.”"
  else => "“I have kept the room booked. The committee knows the way by now.”"
}

pub table protest(count: Int) -> Str {
  1    => "Professor, I swear, he just does it! I’ve never even winked at him."
  2    => "Not again. Couldn’t you have been wrong just once, you lovely idiot?"
  else => "Yes, Professor. I’ll bring my own chair."
}

pub fn aftermath(entry: Entry) -> Text {
  "His doubt returns to 0, and she’s left {entry.mood().name}."
}

// `last_trial` is the last one for which he'll have the raisin.
pub fn seizure(entry: Entry, last_trial: Int) -> Text {
  // If he already has it, the result says for how long.
  if entry.is_raisin_held { return "He’s taking the raisin as evidence all over again." }

  "He’s taking the raisin as evidence, through trial {last_trial}."
}

pub fn custody(last_trial: Int) -> Text {
  "Professor Vetch has the raisin through trial {last_trial}."
}
