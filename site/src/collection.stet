// The papers that the player has collected, and their best week. They're kept here and not in the
// ending's view, so that one that couldn't be saved outlasts its week.
import storage
import ./play
import ./rules/diary { nibbles_in }
import ./rules/shelf { Shelf }
import ./saving

// This is saved and carried over as the week is, in play.stet. A version from before the retracted
// paper can't read a shelf that has it, and would save over that shelf from a tab that was left
// open. So its key is only read.
live first_shelf = storage.slot("shelf", Shelf {})
live carried_over = storage.slot("shelf", @first_shelf.value, area: :unsent)
live saved = storage.slot("papers", @carried_over.value, area: :unsent, shows_notice: false)
live kept = saving.kept("papers", @saved, (unsaved, saved, _) => saved.merged(unsaved))

// An earlier version shelves any finished week that it sees, with the nibbles that its own rules
// give. So the shelf's best week is taken just once, and kept under a key that those don't know.
live best = storage.slot<Int?>("best_week", none, area: :unsent, shows_notice: false)

live kept_best =
  saving.kept("best_week", @best, (unsaved, saved, _) => max(unsaved else 0, saved else 0))

pub live findings = @saved.value.findings
pub live most_nibbles = @best.value else @saved.value.most_nibbles

task carry_over_best {
  run while @best.value is none

  // What a crash took from the shelf comes back a moment after the page opens.
  opened_on = play.current
  await race(() => await sleep(2s), () => await until play.current != opened_on)
  raise_best(0)
}

task shelve {
  restart on play.current

  if play.current.stage == :published {
    (finding, nibbles) = (play.current.paper().finding(), nibbles_in(play.entries))
    raise_best(nibbles)
    @kept.change(it => it.add(finding, nibbles))
  } else {
    // Another tab's move shows that there's room, and may have replaced an unsaved paper's week.
    @kept_best.try_again()
    @kept.try_again()
  }
}

fn raise_best(nibbles: Int) {
  on_shelf = @saved.value.most_nibbles
  @kept_best.change(it => it = max(it else on_shelf, nibbles))
}
