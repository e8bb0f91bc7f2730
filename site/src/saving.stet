// How the page saves a value, and what it does when storage has no room for it.
import json { Json }
import storage
import widgets/toasts

// How many changes this tab has made to anything that's kept.
var changes = 0
var unsaved_keys = Set<Text>()

task warn {
  run while not @unsaved_keys.is_empty()

  loop {
    // Of the toasts, only one with a button goes when its task stops.
    _ = await toasts.show_with_button(
      "Your changes couldn't be saved on this device.",
      "Dismiss",
      kind: :error,
      duration: 0s,
    )
    dismissed_after = @changes
    await until @changes > dismissed_after
  }
}

// One saved value, in :unsent, which is the only area of storage that outlasts a browser's crash.
//
// A bare slot whose save was refused keeps its value, but stops following the other tabs, and once
// one of them has saved, its `change` never saves again. This goes on with what `settle` makes of
// the unsaved value and the saved one.
//
// `on.before_change` is sent the value that each change starts from.
pub helper kept<T: Json + Copy + Owned + Equal>(
  key: Str,
  default: T,
  settle: fn(T, T) -> T,
  on.before_change: T,
) {
  // Stet's own notice stays away once it's dismissed, so `warn` takes its place.
  live slot = storage.slot(key, default, area: :unsent, shows_notice: false)
  live other_tabs = storage.watch(key, on.outside_change: give_way())

  pub live value = @slot.value
  pub live is_default = @slot.found is none
  pub live is_damaged = @slot.is_unreadable
  pub live was_refused = @slot.has_failed

  task report {
    restart on @was_refused

    if @was_refused { @unsaved_keys.add(key) } else { @unsaved_keys.swap_remove(key) }
  }

  // Each later change tries again, and so does closing the tab.
  task keep_trying {
    restart on @changes

    loop {
      try_again()
      await Window.wait_for(["pagehide"])
    }
  }

  pub fn change<R: Owned>(make_change: pure fn(edit T) -> R) -> R {
    @changes += 1
    if not @was_refused {
      on.before_change(@value)
      return @slot.change(make_change)
    }

    var changed = settled()
    on.before_change(changed)
    answer = make_change(edit changed)
    @slot.set(changed)
    answer
  }

  // This saves the default, unless another tab has saved a value first.
  pub fn save_now() {
    change(_ => {})
  }

  pub fn try_again() {
    if @was_refused { @slot.set(settled()) }
  }

  // What storage has at this moment, if it can be read.
  pub fn stored() -> T? { json.try_decode<T>(try Storage.get(:unsent, key)) }

  // This saves nothing new, so a tab that's in the background never moves the one that's in use.
  fn give_way() {
    if @was_refused and stored() == some(settled()) { try_again() }
  }

  fn settled() -> T {
    if stored() is some(saved) { settle(@value, saved) } else { @value }
  }
}
