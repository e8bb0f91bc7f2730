// What Ines says to the rat during the day.
import ../rules/diary { Entry }
import ../rules/mood { Mood }
import ../rules/theories { Theory }
import ./inquiries { protest }

pub fn before_trial(number: Int, favorite: Theory, is_raisin_held: Bool) -> Str {
  if number == 1 {
    return "Hello, Subject 9. I’m Ines. I have one week to predict you, or there’s no thesis."
  }

  // Her usual musings on Stomach would promise a raisin.
  if is_raisin_held and favorite == :stomach { return excuses[number % 4] }

  musings(favorite)[number % 5]
}

const excuses: [Str; 4] = [
  "It’s only a dish today. Try to remember how it smelled.",
  "I asked for it back. He asked me to put that in writing.",
  "A true stomach would go to the dish anyway. No pressure.",
  "It has an exhibit number now. It’s doing better than I am.",
]

pub fn after_trial(entry: Entry, inquiry_count: Int) -> Str {
  if entry.has_inquiry { return protest(inquiry_count) }
  if entry.changed_her_mind() { return conversion(entry.favorite) }
  if entry.trial.is_hit() { return triumphs(entry.mood())[entry.number % 3] }
  if entry.trial.choice == :visit { return consolations[entry.number % 3] }
  laments(entry.mood())[entry.number % 3]
}

table musings(favorite: Theory) -> [Str; 5] {
  :stomach    => [
    "I’ve measured how far you can smell a raisin. It’s the whole box.",
    "You are a stomach with a tail. I mean that scientifically.",
    "One raisin, weighed to the milligram. Off you go.",
    "Nobody ever won a prize for “rat likes food”. Still.",
    "I’ve put the raisin down. Take all the time you need.",
  ]
  :habit      => [
    "Same again? You and I are very alike.",
    "I’ve had the same sandwich for three years. No judgment here.",
    "I drew loops on the wall, so that you’d feel understood.",
    "Don’t go having any ideas, now.",
    "The usual, sir?",
  ]
  :boredom    => [
    "I put up bunting. Is it enough? It’s never enough for you.",
    "What haven’t you done lately, you little tourist?",
    "A restless mind! In a box! I know the feeling.",
    "Go on, surprise me. In the way that I expect.",
    "I’m told that other people’s rats have one hobby.",
  ]
  :friendship => [
    "The hearts on the wall are apparatus. Don’t tell the professor.",
    "I’m a neutral observer. Who’s a good data point? You are.",
    "It’s my grandmother’s song. I didn’t think anyone was listening.",
    "If I go quiet it’s only for science. I’m not cross.",
    "I warmed my hand on the kettle. It’s in the protocol.",
  ]
  :lamp       => [
    "I rewired the whole box. Please don’t lick anything.",
    "The Optics Institute has sent a cheese. An entire cheese.",
    "Look at the lamp. Look at the beautiful, fundable lamp.",
    "The textbook says you’re nearly color-blind. The textbook!",
    "Eight dials now. Two of them are connected.",
  ]
}

table conversion(favorite: Theory) -> Str {
  :stomach    => "Oh. It was the raisins. It was the raisins all along."
  :habit      => "Wait. That’s just what you were doing before. You have a routine!"
  :boredom    => "You’re not confused at all. You’re bored! Where’s my chalk?"
  :friendship => "Hold on. Is it the humming? Is it… me?"
  :lamp       => "The lamp. You’re reading the LAMP. Oh, this is enormous."
}

table triumphs(feeling: Mood) -> [Str; 3] {
  :despairing or :worried => [
    "Oh, thank goodness. Here. Take it. Take all of it.",
    "I was right? Let me read that again. I was right!",
    "You have no idea how much I needed that.",
  ]
  :hopeful                => ["Yes! That’s going in the notebook.", "Good rat. Excellent rat.", "That’s how it’s supposed to go!"]
  :delighted              => [
    "Ha! I could kiss you, but there’s a form for that.",
    "Look at that. Just look at that data.",
    "Doctor Duarte. Doc-tor Du-arte. Sorry. Carry on.",
  ]
  :smug                   => ["Naturally.", "I hardly need to open these any more.", "I can read you like a very short book."]
}

const consolations: [Str; 3] = [
  "That’s wrong, and I don’t mind a bit.",
  "You’ve ruined the trial. Your nose is so cold. Don’t stop.",
  "I have to put this down as an error. It didn’t feel like one.",
]

table laments(feeling: Mood) -> [Str; 3] {
  :despairing => [
    "I could have been a dentist.",
    "It’s fine. It’s the sawdust. It gets in my eyes.",
    "Five years. I’ve given this five years.",
  ]
  :worried    => [
    "No, no, no. We talked about this.",
    "Is it the box? Is it something I said?",
    "I’ll write that one down very small.",
  ]
  else        => ["Huh. Well, that’s what error bars are for.", "Interesting! Annoying, but interesting.", "Excuse me?"]
}
