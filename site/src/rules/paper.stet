// The numbers in her paper, and what becomes of the two of them.
import ./box { Choice }
import ./diary { Entry, visits_in }
import ./study { Study }
import ./theories { Theory }
import ./trials { Trial, score }

pub const hits_for_fame = 22
pub const hits_to_pass = 16
pub const inquiries_to_retract = 2

// Guessing would get about 7 of the 28, so a score this low makes her suspicious.
const suspicious_hits = 3

pub const visits_to_be_adopted = 8

pub data Tally { choice: Choice, chosen: Size, predicted: Size, correct: Size }

pub type Verdict = famous | passed | retracted | inconclusive | outwitted

pub data Paper { theory: Theory, tallies: List<Tally>, hits: Size, inquiries: Size }

pub fn write_up(week: Study, inquiries: Size) -> Paper {
  claim result.tallies.map(row => row.choice) == Choice.all
  claim every row in result.tallies {
    row.chosen == week.trials.count(trial => trial.choice == row.choice)
      and row.predicted == week.trials.count(trial => trial.plan.prediction == row.choice)
      and row.correct == week.trials.count(
        trial => trial.choice == row.choice and trial.plan.prediction == row.choice
      )
  }

  claim result.hits == week.trials.count(trial => trial.plan.prediction == trial.choice)
  claim result.inquiries == inquiries
  claim every theory: Theory {
    score(theory, week.trials) <= score(result.theory, week.trials)
  }

  // No trial is left out or counted twice, however it went.
  claim result.tallies.sum(row => row.chosen) == week.trials.size
  claim result.tallies.sum(row => row.correct) == result.hits

  Paper {
    theory: week.sealed.favorite,
    tallies: Choice.all.map(choice => tally(choice, week.trials)),
    hits: week.trials.count(trial => trial.is_hit()),
    inquiries,
  }
}

fn tally(choice: Choice, all: [Trial]) -> Tally {
  Tally {
    choice,
    chosen: all.count(trial => trial.choice == choice),
    predicted: all.count(trial => trial.plan.prediction == choice),
    correct: all.count(trial => trial.choice == choice and trial.is_hit()),
  }
}

pub fn verdict_for(hits: Int, inquiries: Int) -> Verdict {
  if hits >= hits_to_pass and inquiries >= inquiries_to_retract { return :retracted }
  if hits >= hits_for_fame and inquiries == 0 { return :famous }
  if hits >= hits_to_pass { return :passed }
  if hits > suspicious_hits { :inconclusive } else { :outwitted }
}

// The claims on the endings have the promised numbers written out, so they check the constants too.
pub fn Paper.verdict(self) -> Verdict {
  claim (result is :passed | :famous) == (@hits >= 16 and @inquiries <= 1)
  claim (result == :famous) == (@hits >= 22 and @inquiries == 0)
  claim (result == :retracted) == (@hits >= 16 and @inquiries >= 2)
  claim (result == :outwitted) == (@hits <= 3)

  verdict_for(@hits, @inquiries)
}

// What a paper says that it found. There are eight, which the player can collect.
pub type Finding = law(Theory) | nothing | rat_studies_back | retraction

pub const all_findings: List<Finding> =
  Theory.all.map(theory => Finding.law(theory)) + [:nothing, :rat_studies_back, :retraction]

pub fn Paper.finding(self) -> Finding {
  // She publishes a law only if she passes, and it's never a theory but her own.
  claim every theory: Theory {
    (result == :law(theory)) == (@hits >= 16 and @inquiries <= 1 and theory == @theory)
  }

  claim (result == :rat_studies_back) == (@hits <= 3)
  claim (result == :retraction) == (@hits >= 16 and @inquiries >= 2)

  match @verdict() {
    :famous | :passed => :law(@theory)
    :retracted => :retraction
    :inconclusive => :nothing
    :outwitted => :rat_studies_back
  }
}

pub fn is_adopted(entries: [Entry]) -> Bool {
  claim result == (entries.count(entry => entry.trial.choice == :visit) >= 8)

  visits_in(entries) >= visits_to_be_adopted
}

// She's worn out if more than half of the trials left her worried or despairing.
pub fn is_worn_out(entries: [Entry]) -> Bool {
  claim result == (2 * entries.count(entry => entry.spirits <= 3) > entries.size)

  entries.count(entry => entry.mood().is_low) > entries.size / 2
}
