// The words of her paper. Every number in them comes from the rules.
import ../rules/paper { Finding, Paper, Verdict }
import ../rules/study { Study }
import ../rules/theories { LampLaw, Theory }
import ../rules/trials { score }

pub table journal(verdict: Verdict) -> Str {
  :famous       => "Proceedings of the Very Royal Society"
  :passed       => "Journal of Respectable Rodent Studies"
  :retracted    => "Register of Withdrawn Claims"
  :inconclusive => "Bulletin of Null Results"
  :outwitted    => "Annals of Uncomfortable Findings"
}

pub table title(finding: Finding) -> Str {
  :law(:stomach)    => "The Raisin Is the Reason"
  :law(:habit)      => "Same Again: Inertia in a Small Commuter"
  :law(:boredom)    => "Anything but That: Ennui in the Rat"
  :law(:friendship) => "He Comes When I Hum"
  :law(:lamp)       => "Duarte’s Law: Color Controls Behavior"
  :nothing          => "Five Things That Do Not Explain a Rat"
  :rat_studies_back => "On Being Studied by a Rat"
  :retraction       => "Retracted: A Rat Too Good to Be True"
}

pub table authors(verdict: Verdict) -> Str {
  :outwitted => "Subject 9 and Ines Duarte"
  :retracted => "Ines Duarte and, he insists, not H. Vetch"
  else       => "Ines Duarte and, he insists, H. Vetch"
}

pub fn summary(paper: Paper, week: Study) -> Text {
  "One rat made {week.trials.size} choices, each after a prediction had been sealed. "
    + "The prediction was correct in {paper.hits} of them, where guessing would manage about {week.trials.size / 4}. "
    + conclusion(paper.finding(), week.sealed.lessons.law)
}

fn conclusion(finding: Finding, law: LampLaw) -> Text {
  match finding {
    :law(:stomach) =>
      "We conclude that he goes where the raisin is. It is good to have this settled."
    :law(:habit) =>
      "We conclude that he does what he did before. We conclude that he does what he did before."
    :law(:boredom) =>
      "We conclude that he longs for whatever he has gone longest without, as who does not."
    :law(:friendship) => "We conclude that he seeks out the experimenter when she hums, and otherwise sleeps through the wait."
    :law(:lamp) => "We conclude that he {law.amber.habit} under amber light, and {law.blue.habit} under blue. He cannot help it."
    :nothing => "We conclude that he contains multitudes."
    :rat_studies_back => "It is hard to be this wrong without help. We conclude that he knew what was in the envelopes."
    :retraction =>
      "The committee finds that no rat is so obliging, and our conclusion is withdrawn."
  }
}

pub const method = "The subject was offered a bell, a lever, a bed and a hand. Five theories were scored on every trial. The one with the best record made the prediction, and a raisin, a lamp and a tune were arranged so that its nearest rival disagreed."

pub fn results(paper: Paper, week: Study, changes_of_mind: Int) -> Text {
  rival = week.sealed.rival
  "The favorite at the end was {paper.theory.title}, with {score(paper.theory, week.trials)} right, "
    + "against {score(rival, week.trials)} for {rival.title}. "
    + "The experimenter changed her mind {changes_of_mind.with_noun("time", "times")}. "
    + "Professor Vetch held {paper.inquiries.with_noun("inquiry", "inquiries")}."
}

// The abstract counts the envelopes that were right, and the results count a theory's record.
pub fn reconciliation(paper: Paper, week: Study) -> Text? {
  record = score(paper.theory, week.trials)
  if record == paper.hits { return none }

  "{paper.theory.title} has {record} right and the envelopes had {paper.hits}, because a theory is scored on "
    + "every trial, but an envelope held only the guess of whichever was the favorite at the time."
}

pub table discussion(finding: Finding) -> Str {
  :law(:stomach)    => "Earlier authors have supposed that animals like food, but few have used so many envelopes. Future work should consider the sultana."
  :law(:habit)      => "A rat in motion stays in motion, and a rat at rest is very hard to wake. The experimenter noticed a likeness to her own life, and has since tried a different sandwich."
  :law(:boredom)    => "No bell could hold him, and no lever was enough. We suggest that what has been called “exploration” is really a polite way of leaving."
  :law(:friendship) => "We were advised to write “affiliative proximity”, and not “love”. We have left the word in once, in the previous sentence."
  :law(:lamp)       => "It has been objected that the subject was paid in Gruyère only while we believed this. But he would then have had to understand our funding, which we do not."
  :nothing          => "Each theory was promising until the subject was consulted. Nothing was left out to make the story neater. This is what happened, and we stand by it."
  :rat_studies_back => "For a week, one party to this study came in on time, moved a raisin about and responded reliably to disappointment. The other observed. The notebook is now kept in a drawer."
  :retraction       => "Every number here is true, which the committee found the most suspicious thing of all. The subject was asked whether he had been coached, and took the raisin."
}

pub table review(verdict: Verdict) -> Str {
  :famous       => "“I tried to hate it, and could not.”"
  :passed       => "“Adequate. Should cite me.”"
  :retracted    => "“I had doubts from the start, and have backdated them.”"
  :inconclusive => "“Have the authors considered a second rat?”"
  :outwitted    => "“I have turned my hamster’s cage to face the wall.”"
}

pub fn thanks(nibbles: Int, is_adopted: Bool) -> Text {
  ending = if is_adopted {
    "and who came to see me when nobody else did"
  } else {
    "and who kept things professional"
  }

  "I thank my mother, and Subject 9, who was paid {nibbles.with_noun("nibble", "nibbles")}, {ending}."
}
