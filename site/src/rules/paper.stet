// The numbers in her paper, and what becomes of the two of them.
import ./box { Choice }
import ./diary { Entry, visits_in }
import ./study { Study }
import ./theories { Theory }
import ./trials { Trial, score }

pub const hits_for_fame = 22
pub const hits_to_pass = 16

// Guessing would get about 7 of the 28, so a score this low makes her suspicious.
const suspicious_hits = 3

pub const visits_to_be_adopted = 8

pub data Tally { choice: Choice, chosen: Size, predicted: Size, correct: Size }

pub type Verdict = famous | passed | inconclusive | outwitted

pub data Paper { theory: Theory, tallies: List<Tally>, hits: Size }

pub fn write_up(week: Study) -> Paper {
  claim result.tallies.map(row => row.choice) == Choice.all
  claim every row in result.tallies {
    row.chosen == week.trials.count(trial => trial.choice == row.choice)
      and row.predicted == week.trials.count(trial => trial.plan.prediction == row.choice)
      and row.correct == week.trials.count(
        trial => trial.choice == row.choice and trial.plan.prediction == row.choice
      )
  }

  claim result.hits == week.trials.count(trial => trial.plan.prediction == trial.choice)
  claim every theory: Theory {
    score(theory, week.trials) <= score(result.theory, week.trials)
  }

  // No trial is left out or counted twice, however it went.
  claim result.tallies.sum(row => row.chosen) == week.trials.size
  claim result.tallies.sum(row => row.correct) == result.hits

  Paper {
    theory: week.sealed.favorite,
    tallies: Choice.all.map(choice => tally(choice, week.trials)),
    hits: week.trials.count(trial => trial.is_hit()),
  }
}

fn tally(choice: Choice, all: [Trial]) -> Tally {
  Tally {
    choice,
    chosen: all.count(trial => trial.choice == choice),
    predicted: all.count(trial => trial.plan.prediction == choice),
    correct: all.count(trial => trial.choice == choice and trial.is_hit()),
  }
}

pub fn verdict_for(hits: Int) -> Verdict {
  if hits >= hits_for_fame { return :famous }
  if hits >= hits_to_pass { return :passed }
  if hits > suspicious_hits { :inconclusive } else { :outwitted }
}

pub fn Paper.verdict(self) -> Verdict { verdict_for(@hits) }

// What a paper says that it found. There are seven, which the player can collect.
pub type Finding = law(Theory) | nothing | rat_studies_back

pub const all_findings: List<Finding> =
  Theory.all.map(theory => Finding.law(theory)) + [:nothing, :rat_studies_back]

pub fn Paper.finding(self) -> Finding {
  match @verdict() {
    :famous | :passed => :law(@theory)
    :inconclusive => :nothing
    :outwitted => :rat_studies_back
  }
}

pub fn is_adopted(entries: [Entry]) -> Bool { visits_in(entries) >= visits_to_be_adopted }

// She's worn out if more than half of the trials left her worried or despairing.
pub fn is_worn_out(entries: [Entry]) -> Bool {
  entries.count(entry => entry.mood().is_low) > entries.size / 2
}
