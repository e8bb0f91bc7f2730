// What's said at an inquiry. `count` is how many there have been, with this one.
import ../rules/diary { Entry }
import ../rules/evidence { Custody }

pub table accusation(count: Int) -> Str {
  1    => "“No honest rat is this obliging, Ms. Duarte. I shall need your notebook.”"
  2    => "“Again? Empty your pockets, Ms. Duarte. And have the rat empty his cheeks.”"
  else => "“I have kept the room booked. The committee knows the way by now.”"
}

pub table protest(count: Int) -> Str {
  1    => "Professor, I swear, he just does it! I’ve never even winked at him."
  2    => "Not again. Couldn’t you have been wrong just once, you lovely idiot?"
  else => "Yes, Professor. I’ll bring my own chair."
}

pub fn aftermath(entry: Entry) -> Text {
  "His doubt returns to 0, and she’s left {entry.mood().name}."
}

pub fn seizure(custody: Custody) -> Text? {
  match custody {
    :taken(last) => "He’s taking the raisin as evidence, through trial {last}."
    // `whereabouts` gives the date.
    :taken_again(_) => "He’s taking the raisin as evidence all over again."
    :in_box | :held(_) => none
  }
}

pub fn whereabouts(custody: Custody) -> Text? {
  match custody {
    :held(last) | :taken_again(last) => "Professor Vetch has the raisin through trial {last}."
    :in_box | :taken(_) => none
  }
}
