// Keeps the logbook in the browser's storage, which all of the game's tabs share.
import storage
import ./rules/logbook { Logbook }

const logbook_key = "logbook"

// What's amiss with the saved game. The first release ends `unreadable`, since it either saves over
// the damaged text or is refused.
pub type Trouble = unreadable | unsaved

// `on.outside_change` runs once `book` has become one that this tab didn't save.
pub helper open(on.outside_change) {
  live slot = storage.slot(
    logbook_key,
    Logbook {},
    shows_notice: false,
    on.outside_change: on.outside_change(),
  )

  pub live book = @slot.value

  pub live trouble: Trouble? = if @slot.has_failed {
    :unsaved
  } else if @slot.is_unreadable {
    :unreadable
  } else {
    none
  }

  // A tab whose last save was refused doesn't hear what the others save either, and can't catch up.
  // `change` then goes on refusing, where `set` would erase their play. It would also refuse after
  // the storage has been cleared, when there's nothing to erase.
  pub fn write(newer: Logbook) {
    if Storage.get(:local, logbook_key) is none {
      @slot.set(newer)
    } else {
      @slot.change(it => it = copy newer)
    }
  }

  // A frozen tab doesn't hear what the others save. Returns true if this one was behind.
  pub fn catch_up() -> Bool {
    known = copy @slot.value
    @slot.read_again()
    if @slot.value == known { return false }
    on.outside_change()
    true
  }
}
