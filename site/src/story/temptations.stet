// How each choice looks to the rat.
import ../rules/box { Choice }

// The friendship grows with each visit.
const kindnesses: List<Text> = [
  "Sniff her fingertip.",
  "Nudge her knuckle.",
  "Groom her thumb.",
  "Bring her a wood chip.",
  "Hold her little finger.",
  "Lick off the ink.",
  "Sit in her palm.",
  "Climb up her sleeve.",
]

pub fn temptation(choice: Choice, visits: Int) -> Str {
  match choice {
    :bell => "It’s a very good bell."
    :lever => "It’s attached to nothing."
    :nap => "This is also data."
    :visit => kindnesses[visits % kindnesses.size]
  }
}
