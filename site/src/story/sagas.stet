// Each theory has a story, which moves on by one episode for each evening that it's her favorite.
import ../rules/theories { Theory }

// What Ines says, and what her mother answers.
pub type Exchange = (Str, Str)

pub fn episode(favorite: Theory, index: Int, inquiries: Int) -> Exchange {
  // This is the one episode that looks forward to fame, which an inquiry rules out.
  if favorite == :lamp and index == 2 and inquiries > 0 {
    return (
      "Professor Vetch has taken the bulb away for questioning.",
      "And you’re sure the rat isn’t doing it for the cheese?",
    )
  }

  saga(favorite)[index]
}

pub table saga(favorite: Theory) -> [Exchange; 7] {
  :stomach    => stomach_saga
  :habit      => habit_saga
  :boredom    => boredom_saga
  :friendship => friendship_saga
  :lamp       => lamp_saga
}

const stomach_saga: [Exchange; 7] = [
  ("I think he goes where the food is.", "Five years of university, for that."),
  ("It really does seem to be the raisins.", "I found out the same about your father."),
  ("I’m calling it “raisin-directed locomotion”.", "That does sound more expensive."),
  ("What if all behavior is just lunch?", "Have you had any?"),
  ("The grocer thinks I run a bakery.", "Would that be so terrible?"),
  ("It’s simple, but so was gravity.", "That was fruit too."),
  ("A whole week, and it was always the raisin.", "At least he’s honest."),
]

const habit_saga: [Exchange; 7] = [
  ("I think he just does the same thing again.", "We call that having a job."),
  ("He has a routine, like a tiny commuter.", "Does he get a pension?"),
  ("I’m naming it “behavioral inertia”.", "Your father has that. It’s in the armchair."),
  ("Do you think people ever really change?", "You ask me that every winter."),
  ("I walked here by a new street, just to check that I could.", "And did you hate it?"),
  ("It’s restful, knowing what comes next.", "Thirty-four years married. I know."),
  ("Habit again. I seem to say that every night.", "So who’s the one with the habit?"),
]

const boredom_saga: [Exchange; 7] = [
  ("I think he gets bored.", "He lives in a box, Ines."),
  ("He needs variety. I made him bunting.", "You never made me bunting."),
  ("He drops things as soon as he’s tried them.", "Violin. Judo. That nice boy Paulo."),
  ("I’ve been reading him travel brochures.", "Get one for yourself."),
  ("I think he’s searching for something.", "Has he looked in his other coat?"),
  ("Can a rat have ennui?", "Is he French?"),
  ("He’s so reliably restless.", "So were you, and you stayed for the whole week."),
]

const friendship_saga: [Exchange; 7] = [
  ("I think he comes when I hum.", "Someone likes your humming? Hold on to him."),
  ("It’s Grandma’s song that he likes.", "She’d have hit him with a broom. But she’d be touched."),
  ("The professor says that rats don’t have friends.", "And how many has the professor got?"),
  ("I told him all about my week.", "The rat? Before me?"),
  ("I may be knitting him something.", "Send me his measurements."),
  ("What happens to him when it’s over?", "I’ve already cleared a shelf."),
  ("I think he’s my best friend here.", "I know, love. I’m glad you’ve got one."),
]

const lamp_saga: [Exchange; 7] = [
  ("I think he takes orders from the lamp.", "Are you sleeping enough?"),
  ("The Optics Institute is paying for Gruyère.", "The rat eats better than we do."),
  ("They might call it Duarte’s Law.", "And you’re sure he isn’t doing it for the cheese?"),
  ("Sometimes he checks the cheese before the lamp.", "Ines. Listen to yourself."),
  ("A man from the traffic department wants to meet him.", "Don’t let him sign anything."),
  ("A rat can’t fake a law of nature.", "You faked a fever at four years old."),
  ("Color controls behavior. I’m certain.", "Well, one of you is very clever."),
]
