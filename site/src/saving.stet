// What the page does when storage has no room for a save.
import json { Json }
import storage
import widgets/toasts

// How many changes this tab has made to anything that's kept.
var changes = 0
var unsaved_keys = Set<Text>()

// Stet's own notice stays away once it's dismissed, so the slots turn it off.
task warn {
  run while not @unsaved_keys.is_empty()

  loop {
    // Of the toasts, only one with a button goes when its task stops.
    _ = await toasts.show_with_button(
      "Your changes couldn't be saved on this device.",
      "Dismiss",
      kind: :error,
      duration: 0s,
    )
    dismissed_after = @changes
    await until @changes > dismissed_after
  }
}

// A slot whose save was refused keeps its value, but stops following the other tabs, and once one
// of them has saved, its `change` never saves again. So each slot is changed through one of these.
//
// `key` is the slot's key in :unsent. `settle` gives what to go on with, from the unsaved value,
// the saved one and the `earlier` ones.
pub helper kept<T: Json + Copy + Owned + Equal>(
  key: Str,
  slot: storage.slot<T>,
  settle: fn(T, T, [T?]) -> T,
) {
  // What was saved before the first refusal, if anything, and each value that has followed it here.
  var earlier: List<T?> = []

  live other_tabs = storage.watch(key, on.outside_change: give_way())

  task report {
    restart on slot.has_failed

    if slot.has_failed { @unsaved_keys.add(key) } else { @unsaved_keys.swap_remove(key) }
  }

  // Each later change tries again, and so does closing the tab.
  task keep_trying {
    restart on @changes

    loop {
      try_again()
      await Window.wait_for(["pagehide"])
    }
  }

  pub fn change<R: Owned>(make_change: pure fn(edit T) -> R) -> R {
    @changes += 1
    if not slot.has_failed {
      @earlier = [stored(), slot.value]
      return slot.change(make_change)
    }

    var value = settled()
    @earlier.push(value)
    answer = make_change(edit value)
    slot.set(value)
    answer
  }

  pub fn try_again() {
    if slot.has_failed { slot.set(settled()) }
  }

  // This saves nothing new, so a tab that's in the background never moves the one that's in use.
  fn give_way() {
    if slot.has_failed and stored() == some(settled()) { try_again() }
  }

  fn settled() -> T {
    if stored() is some(saved) { settle(slot.value, saved, @earlier) } else { slot.value }
  }

  fn stored() -> T? { json.try_decode<T>(try Storage.get(:unsent, key)) }
}
