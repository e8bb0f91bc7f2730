// How to play.
import widgets/dialog
import ../rules/doubt {
  doubt_for_inquiry, lavish_nibbles, relief_per_keepsake, spirits_after_inquiry,
}
import ../rules/evidence { trials_in_evidence }
import ../rules/mood { top_spirits }
import ../rules/paper { hits_for_fame, hits_to_pass, visits_to_be_adopted }
import ../rules/study { trial_count }

pub view Help(on.close) {
  <dialog.Dialog aria-label="How to play" on.close={on.close()}>
    <div class="stack">
      <h2 tabindex="-1" autofocus>"How to train a student"</h2>
      <p>
        <b>"She can’t cheat. "</b>
        "Before each trial, Ines takes the theory with the best record, sets up the box so that its rival disagrees, and seals its prediction. Then you choose, and every theory that expected your choice scores."
      </p>
      <p>
        <b>"You can. "</b>
        "When she’s right, you get a treat, and grander theories pay better. Do one thing under the amber lamp and another under the blue, and she’ll discover a law that’s worth cheese."
      </p>
      <p>
        <b>"Mind her mood. "</b>
        "Being right or being visited lifts it by a step. Anything else drops it by two. She’s generous when she’s low, and forgets your treat when she’s smug. Keep her low for most of the week, and it will show."
      </p>
      <p>
        <b>"Mind the professor. "</b>
        "Each time she’s right, his doubt rises by 1, or by 2 if your treat comes to {lavish_nibbles} nibbles or more without the raisin. Each time she’s wrong, it falls by 2. At {doubt_for_inquiry} he holds an inquiry: you’re fed as usual, and then his doubt returns to 0, and her spirits fall to {spirits_after_inquiry} of {top_spirits} if they’re higher. He also takes the raisin as evidence, so for the next {trials_in_evidence} trials you can’t eat it, though Stomach still expects you at its dish."
      </p>
      <p>
        <b>"Distract him. "</b>
        "Each day’s scheme wins a keepsake. While an envelope is sealed and he has any doubt, you can drop your oldest to take off {relief_per_keepsake}, and then another. It leaves your nest for good, and never changes what she predicts."
      </p>
      <p>
        <b>"Her future is in your paws. "</b>
        "She needs {hits_to_pass} right out of {trial_count} to pass, and {hits_for_fame} to be famous. After one inquiry she can pass, but never be famous. After two or more, a paper with {hits_to_pass} right or more is retracted, and you collect the retraction in place of her theory’s paper. Visit her {visits_to_be_adopted} times, and she’ll take you home."
      </p>
      <p class="muted">
        "The keys 1 to 4 choose, 5 drops a keepsake, and Enter moves on. The hints warn of an inquiry. For a harder week, turn them off, and work out the envelope from her notebook."
      </p>
      <button class="primary" on.click={on.close()}>"Back to the box"</button>
    </div>
  </dialog.Dialog>
}
