// The paper's two charts, which share an axis of trials.
import ../rules/box { Choice }
import ../rules/days { Day }
import ../rules/study { trials_a_day }
import ../rules/theories { Theory }
import ../rules/trials { Trial, score }
import ./symbols { TheoryTag }

const left = 50
const trial_width = 20
const right = 610

const row_height = 26
const race_top = 10
const race_bottom = 178

// Where a trial's column ends.
fn x_after(trial_number: Int) -> Int { left + trial_number * trial_width }

fn y_of(choice: Choice) -> Int { Int(choice) * row_height + row_height / 2 }

pub view ChoiceChart(trials: [Trial]) {
  <svg
    class="choice-chart"
    viewBox="0 0 620 124"
    role="img"
    aria-label="Each choice and prediction, as the appendix lists them"
  >
    <Days bottom={4 * row_height}/>
    for choice in Choice.all {
      <text x={left - 8} y={y_of(choice) + 4} text-anchor="end">{choice.noun}</text>
      <path class="rule" d="M{left} {y_of(choice)} H{right}"/>
    }
    for i, trial in trials key i {
      x = x_after(i) + trial_width / 2
      <circle class="predicted" cx={x} cy={y_of(trial.plan.prediction)} r="8"/>
      <circle class="chosen" cx={x} cy={y_of(trial.choice)} r="4.5"/>
    }
  </svg>
}

pub view RaceChart(trials: [Trial]) {
  // The axis ends at a multiple of 4, so that its quarters are whole numbers.
  live best: Int = Theory.all.map(theory => score(theory, trials)).max() else 0
  live quarter = max(@best.ceil_div(4), 1)

  fn y_at(points: Int) -> Int {
    race_bottom - points * (race_bottom - race_top) / (4 * @quarter)
  }

  fn line_of(theory: Theory) -> Text {
    List
      .filled_by(
        trials.size + 1,
        played => "{x_after(played)},{y_at(score(theory, trials[..played]))}",
      )
      .join(" ")
  }

  <svg class="race-chart" viewBox="0 0 620 198" role="img" aria-label="Each theory’s running score">
    <Days bottom={race_bottom}/>
    for step in 0..=4 {
      <text class="tick" x={left - 8} y={y_at(step * @quarter) + 4} text-anchor="end">
        "{step * @quarter}"
      </text>
      <path class="rule" d="M{left} {y_at(step * @quarter)} H{right}"/>
    }
    for theory in Theory.all {
      <polyline class="theory-{theory.name}" points={line_of(theory)}/>
    }
  </svg>
  <ul class="legend">
    for theory in Theory.all {
      <li><TheoryTag theory={theory}/><b>"{score(theory, trials)}"</b></li>
    }
  </ul>
}

view Days(bottom: Int) {
  width = trials_a_day * trial_width

  for i, day in Day.all key i {
    x = x_after(i * trials_a_day)
    if i % 2 == 0 {
      <rect class="day" x={x} width={width} height={bottom}/>
    }
    <text class="day-name" x={x + width / 2} y={bottom + 16} text-anchor="middle">
      {day.title.first_bytes(3)}
    </text>
  }
}
