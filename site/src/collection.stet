// The papers that the player has collected. They're kept here and not in the ending's view, so that
// one that couldn't be saved outlasts its week.
import storage
import ./play
import ./rules/diary { nibbles_in }
import ./rules/shelf { Shelf }
import ./saving

// This is saved and carried over as the week is, in play.stet. A version from before the retracted
// paper can't read a shelf that has it, and would save over that shelf from a tab that was left
// open. So its key is only read.
live first_shelf = storage.slot("shelf", Shelf {})
live carried_over = storage.slot("shelf", @first_shelf.value, area: :unsent)
live saved = storage.slot("papers", @carried_over.value, area: :unsent, shows_notice: false)
live kept = saving.kept("papers", @saved, (unsaved, saved, _) => saved.merged(unsaved))

pub live findings = @saved.value.findings
pub live most_nibbles = @saved.value.most_nibbles

task shelve {
  restart on play.current

  if play.current.stage == :published {
    (finding, nibbles) = (play.current.paper().finding(), nibbles_in(play.entries))
    @kept.change(it => it.add(finding, nibbles))
  } else {
    // Another tab's move shows that there's room, and may have replaced an unsaved paper's week.
    @kept.try_again()
  }
}
