// The laboratory, as the rat finds it.
import ../art/apparatus { Apparatus }
import ../art/food { Helpings }
import ../art/ines { Ines }
import ../art/professor { EvidenceBag, Professor }
import ../art/room { Chalkboard, Humming, LabWindow, Worktop }
import ../play
import ../rules/diary { hits_in }
import ../rules/doubt { doubt_for_inquiry }
import ../story/remarks

pub view Scene() {
  live is_inquiry = play.outcome?.has_inquiry else false
  live evidence = if play.is_raisin_held { ". He holds the raisin in an evidence bag" } else { "" }

  <div class="scene" class.tense={@is_inquiry}>
    <svg
      class="drawing"
      viewBox="0 0 900 420"
      role="img"
      aria-label="Professor Vetch and Ines, who looks {play.feeling.name}, watch you in a box with a bell, a lever and a bed{@evidence}"
    >
      <LabWindow is_night={false}/>
      <Chalkboard
        theory={play.week.sealed.favorite}
        hits={hits_in(play.entries)}
        played={play.entries.size}
      />
      if play.is_raisin_held { <EvidenceBag/> }
      <Professor
        doubt={if @is_inquiry { doubt_for_inquiry } else { play.doubt }}
        is_inquiring={@is_inquiry}
      />
      <Apparatus
        plan={play.plan}
        choice={play.outcome?.trial.choice}
        is_raisin_held={play.is_raisin_held}
      />
      <g transform="translate(782 168)"><Ines feeling={play.feeling} pose={:working}/></g>
      <Worktop/>
      if play.outcome is some(entry) { <Helpings meal={entry.meal}/> }
      if play.plan.setup.is_humming { <Humming/> }
    </svg>
    <Remark/>
  </div>
}

view Remark() {
  live words: Text = if play.outcome is some(entry) {
    remarks.after_trial(entry, play.inquiries)
  } else {
    remarks.before_trial(play.current.trial_number(), play.plan.favorite, play.is_raisin_held)
  }

  <p class="remark" key={@words}>{@words}</p>
}
