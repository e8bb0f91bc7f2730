// The laboratory, as the rat finds it.
import ../art/apparatus { Apparatus }
import ../play

pub view Scene() {
  <div class="scene">
    <svg
      class="drawing"
      viewBox="0 0 900 420"
      role="img"
      aria-label="A rat in a box with a bell, a lever and a bed"
    >
      <Apparatus plan={play.plan} choice={play.outcome?.trial.choice}/>
    </svg>
  </div>
}
