// Her notebook, which she leaves open where the rat can read it.
import ../play
import ../rules/study { trial_count }
import ../rules/theories { Theory }
import ../rules/treats { treat_for }
import ../rules/trials { Plan, Trial, score }
import ../story/notes
import ./symbols { TheoryTag }

pub view Notebook() {
  live next = play.week.sealed
  live lead = score(@next.favorite, play.week.trials) - score(@next.rival, play.week.trials)

  <section class="notebook" aria-labelledby="notebook-title">
    <header>
      <h2 id="notebook-title">"Her notebook"</h2>
      <small>"She doesn’t know you can read."</small>
    </header>
    <ul>
      for theory in Theory.all {
        <Standing theory={theory} next={@next} trials={play.week.trials}/>
      }
    </ul>
    <p class="margin-note">{notes.margin_note(@next.favorite, @next.rival, @lead)}</p>
  </section>
}

view Standing(theory: Theory, next: Plan, trials: [Trial]) {
  treat = treat_for(theory)

  <li class="standing theory-{theory.name}" class.favorite={theory == next.favorite}>
    <div class="heading">
      <TheoryTag theory={theory}/>
      if theory == next.favorite { <span class="stamp">"favorite"</span> }
      if theory == next.rival { <span class="stamp">"rival"</span> }
      <small class="pay">"{treat.label} +{treat.nibbles}"</small>
    </div>
    <p class="statement">{notes.statement(theory, next.lessons)}</p>
    <div class="record">
      <Marks theory={theory} trials={trials}/>
      <b class="score">"{score(theory, trials)} right"</b>
    </div>
  </li>
}

view Marks(theory: Theory, trials: [Trial]) {
  <span class="marks" aria-hidden="true">
    for i, trial in trials key i {
      <i class={if trial.plan.forecast(theory) == trial.choice { "right" } else { "wrong" }}></i>
    }
    for _i in trials.size..trial_count { <i></i> }
  </span>
}
