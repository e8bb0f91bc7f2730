// The laboratory, as the rat finds it.
import ../art/apparatus { Apparatus }
import ../art/food { Helpings }
import ../art/ines { Ines }
import ../art/room { Chalkboard, Humming, LabWindow, Professor, Worktop }
import ../play
import ../rules/diary { hits_in }
import ../story/remarks

pub view Scene() {
  <div class="scene">
    <svg
      class="drawing"
      viewBox="0 0 900 420"
      role="img"
      aria-label="Ines, looking {play.feeling.name}, watches you in a box with a bell, a lever and a bed"
    >
      <LabWindow is_night={false}/>
      if play.current.day() is :wednesday | :sunday { <Professor/> }
      <Chalkboard
        theory={play.week.sealed.favorite}
        hits={hits_in(play.entries)}
        played={play.entries.size}
      />
      <Apparatus plan={play.plan} choice={play.outcome?.trial.choice}/>
      <g transform="translate(782 168)"><Ines feeling={play.feeling} pose={:working}/></g>
      <Worktop/>
      if play.outcome is some(entry) { <Helpings meal={entry.meal}/> }
      if play.plan.setup.is_humming { <Humming/> }
    </svg>
    <Remark/>
  </div>
}

view Remark() {
  live words: Text = if play.outcome is some(entry) {
    remarks.after_trial(entry)
  } else {
    remarks.before_trial(play.current.trial_number(), play.plan.favorite)
  }

  <p class="remark" key={@words}>{@words}</p>
}
