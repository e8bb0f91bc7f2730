// The papers that the player has collected, and their best week. They're kept here and not in the
// ending's view, so that one that couldn't be saved outlasts its week.
import storage
import ./earlier_versions
import ./play
import ./rules/best_week { BestWeek }
import ./rules/diary { nibbles_in }
import ./rules/shelf { Shelf }
import ./saving

const shelf_key = "papers"
const best_week_key = "best_week"

live shelf = saving.kept(
  shelf_key,
  earlier_versions.shelf else Shelf {},
  (unsaved, saved) => saved.merged(unsaved),
)

live best = saving.kept<BestWeek>(best_week_key, none, best_week.merged)

pub live findings = @shelf.value.findings
pub live most_nibbles = best_week.shown(@best.value, @shelf.value)

task copy_legacy_best {
  run while @best.value is none

  // What a crash took from the shelf comes back a moment after the page opens.
  opened_on = play.current
  await race(() => await sleep(2s), () => await until play.current != opened_on)
  shelved = @shelf.value
  @best.change(it => it = best_week.copied(it, shelved))
}

task shelve {
  restart on play.current

  if play.current.stage == :published {
    (finding, nibbles) = (play.current.paper().finding(), nibbles_in(play.entries))
    shelved = @shelf.value
    @best.change(it => it = best_week.raised(it, shelved, nibbles))
    @shelf.change(it => it.add(finding, nibbles))
  } else {
    // Another tab's move shows that there's room, and may have replaced an unsaved paper's week.
    @best.try_again()
    @shelf.try_again()
  }
}

// This never runs. `stet check` refuses to let a key change, but only knows the keys that go
// straight to storage.slot, and these two go through saving.kept.
helper checked_keys() {
  live shelf_slot = storage.slot(shelf_key, Shelf {})
  live best_week_slot = storage.slot<BestWeek>(best_week_key, none)
}
