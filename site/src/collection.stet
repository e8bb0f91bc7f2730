// The papers that the player has collected, and their best week. They're kept here and not in the
// ending's view, so that one that couldn't be saved outlasts its week.
import storage
import ./earlier_versions
import ./play
import ./rules/diary { nibbles_in }
import ./rules/shelf { Shelf }
import ./saving

const shelf_key = "papers"
const best_week_key = "best_week"

live shelf = saving.kept(
  shelf_key,
  earlier_versions.shelf else Shelf {},
  (unsaved, saved) => saved.merged(unsaved),
)

// An earlier version shelves any finished week that it sees, with the nibbles that its own rules
// give. So the shelf's best week is taken just once, and kept under a key that those don't know.
live best =
  saving.kept<Int?>(best_week_key, none, (unsaved, saved) => max(unsaved else 0, saved else 0))

pub live findings = @shelf.value.findings
pub live most_nibbles = @best.value else @shelf.value.most_nibbles

task carry_over_best {
  run while @best.value is none

  // What a crash took from the shelf comes back a moment after the page opens.
  opened_on = play.current
  await race(() => await sleep(2s), () => await until play.current != opened_on)
  copy_old_best()
}

task shelve {
  restart on play.current

  if play.current.stage == :published {
    (finding, nibbles) = (play.current.paper().finding(), nibbles_in(play.entries))
    raise_best(nibbles)
    @shelf.change(it => it.add(finding, nibbles))
  } else {
    // Another tab's move shows that there's room, and may have replaced an unsaved paper's week.
    @best.try_again()
    @shelf.try_again()
  }
}

// No week has fewer than 0 nibbles, so this saves the shelf's number as it is.
fn copy_old_best() { raise_best(0) }

fn raise_best(nibbles: Int) {
  on_shelf = @shelf.value.most_nibbles
  @best.change(it => it = max(it else on_shelf, nibbles))
}

// This never runs. `stet check` refuses to let a key change, but only knows the keys that go
// straight to storage.slot, and these two go through saving.kept.
helper checked_keys() {
  live shelf_slot = storage.slot(shelf_key, Shelf {})
  live best_week_slot = storage.slot<Int?>(best_week_key, none)
}
