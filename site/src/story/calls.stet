// Her call home at the end of each day.
import ../rules/days { Day }
import ../rules/diary { Entry, hits_in, inquiries_in }
import ../rules/mood { Mood }
import ../rules/study { trials_a_day }
import ./sagas { Exchange, episode }

pub type Speaker = ines | mom
pub data Line { speaker: Speaker, words: Text }

// `entries` is the diary up to the end of this day.
pub fn call_home(day: Day, entries: [Entry]) -> List<Line> {
  evenings = entries.filter(entry => entry.number % trials_a_day == 0)
  tonight = evenings[Int(day)]
  earlier = evenings[..Int(day)]

  var news: Text = results(hits_in(day.entries(entries)))
  if earlier.last() is some(last_night) and last_night.favorite != tonight.favorite {
    news += " Forget the {last_night.favorite.title} idea."
  }

  nights = earlier.count(night => night.favorite == tonight.favorite)
  story = episode(tonight.favorite, nights, inquiries_in(entries))
  goodbye = goodbyes(tonight.mood())[Int(day) % 2]
  var lines: List<Line> = [
    Line { speaker: :mom, words: greeting(day) },
    Line { speaker: :ines, words: "{news} {story.0}" },
    Line { speaker: :mom, words: story.1 },
  ]
  if inquiries_in(day.entries(entries)) > 0 { lines += lines_of(confession(inquiries_in(entries))) }

  lines + lines_of(goodbye)
}

fn lines_of(exchange: Exchange) -> List<Line> {
  [Line { speaker: :ines, words: exchange.0 }, Line { speaker: :mom, words: exchange.1 }]
}

table confession(inquiries: Int) -> Exchange {
  1    => ("Professor Vetch held an inquiry today. He says that I’m right too often.", "Nobody ever said that about him.")
  2    => ("There was a second inquiry. He went through my sandwich.", "Give me that man’s number.")
  else => ("We had another inquiry. I have my own mug there now.", "Well, it’s nice that you’re getting out.")
}

table greeting(day: Day) -> Str {
  :monday    => "So? How is the mouse?"
  :tuesday   => "Your father says it’s a rat. How is the rat?"
  :wednesday => "Did that professor come? Did you stand up straight?"
  :thursday  => "I heard about the fellowship. They’re fools. And the rat?"
  :friday    => "It’s Friday night and you’re with the rat, aren’t you?"
  :saturday  => "Your cousin got engaged. No pressure. How were the envelopes?"
  :sunday    => "That was the last day. I’ve lit a candle. Tell me."
}

table results(hits: Int) -> Str {
  0    => "None out of four, Mom."
  1    => "One out of four."
  2    => "Two out of four."
  3    => "Three out of four!"
  else => "Four out of four, Mom!"
}

table goodbyes(feeling: Mood) -> [Exchange; 2] {
  :despairing => [
    ("Is my old room still free?", "It has the exercise bike in it. But yes. Always."),
    (
      "What if I’m just not good at this?",
      "Then you’ll be not good at it, and loved. Eat something.",
    ),
  ]
  :worried    => [
    ("I’m fine. I’m only a bit tired.", "That’s your worried voice. I’m sending soup."),
    ("I keep dreaming about envelopes.", "Go home, Ines. He’ll still be a rat in the morning."),
  ]
  :hopeful    => [
    (
      "I think there’s something here, you know.",
      "You said that about the pond, and there were newts.",
    ),
    ("I’ll just tidy up, and then I’ll go.", "Wear the scarf. Say good night to him from me."),
  ]
  :delighted  => [
    ("I’d forgotten that I love this.", "There she is. There’s my girl."),
    ("I sang in the elevator today.", "I’m telling your aunt. I’m telling everybody."),
  ]
  :smug       => [
    ("Frankly, I may be a genius.", "Does the genius remember to feed him?"),
    ("It’s hard to explain to a layperson.", "This layperson taught you to use a spoon."),
  ]
}
