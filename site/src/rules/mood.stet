// How the student feels. Her mood changes what she feeds the rat, but never what she predicts.
import ./trials { Trial }

pub const top_spirits = 10

pub type Spirits = Int where 0 <= it <= top_spirits

pub const first_spirits: Spirits = 5

// The more she needs a prediction to come true, the more helpings she gives when it does.
pub table Mood | helpings: u8 | is_low: Bool {
  despairing   | 3            | true
  worried      | 2            | true
  hopeful      | 1            | false
  delighted    | 1            | false
  smug         | 0            | false
}

pub table mood_at(spirits: Spirits) -> Mood {
  0..=1 => :despairing
  2..=3 => :worried
  4..=6 => :hopeful
  7..=9 => :delighted
  else  => :smug
}

// An inquiry may then lower them, in diary.stet.
pub fn spirits_after(before: Spirits, trial: Trial) -> Spirits {
  // A kindness never hurts her, even when it spoils her prediction.
  claim if trial.choice == :visit { result >= before }

  // Neither does being right. Either adds 1, and anything else takes off 2, within 0 to 10.
  claim if trial.choice == trial.plan.prediction or trial.choice == :visit {
    result == (if before == 10 { 10 } else { before + 1 })
  } else {
    result == (if before <= 2 { 0 } else { before - 2 })
  }

  if trial.is_hit() or trial.choice == :visit {
    min(before + 1, top_spirits)
  } else {
    max(before - 2, 0)
  }
}
