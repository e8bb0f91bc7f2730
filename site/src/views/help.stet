// How to play.
import widgets/dialog
import ../rules/paper { hits_for_fame, hits_to_pass, visits_to_be_adopted }
import ../rules/study { trial_count }

pub view Help(on.close) {
  <dialog.Dialog aria-label="How to play" on.close={on.close()}>
    <div class="stack">
      <h2 tabindex="-1" autofocus>"How to train a student"</h2>
      <p>
        <b>"She can’t cheat. "</b>
        "Before each trial, Ines takes the theory with the best record, sets up the box so that its rival disagrees, and seals its prediction. Then you choose, and every theory that expected your choice scores."
      </p>
      <p>
        <b>"You can. "</b>
        "When she’s right, you get a treat, and grander theories pay better. Do one thing under the amber lamp and another under the blue, and she’ll discover a law that’s worth cheese."
      </p>
      <p>
        <b>"Mind her mood. "</b>
        "Being right or being visited lifts it by a step. Anything else drops it by two. She’s generous when she’s low, and forgets your treat when she’s smug. Keep her low for most of the week, and it will show."
      </p>
      <p>
        <b>"Her future is in your paws. "</b>
        "She needs {hits_to_pass} right out of {trial_count} to pass, and {hits_for_fame} to be famous. Visit her {visits_to_be_adopted} times, and she’ll take you home."
      </p>
      <p class="muted">
        "The keys 1 to 4 choose, and Enter moves on. For a harder week, turn off the hints, and work out the envelope from her notebook."
      </p>
      <button class="primary" on.click={on.close()}>"Back to the box"</button>
    </div>
  </dialog.Dialog>
}
