// Keeps the unfinished plate in the browser, where every tab shares it.
import json
import storage
import widgets/toasts
import ../rules/plate { Plate }
import ./animations
import ./history
import ./picking

live slot = storage.slot("plate", Plate(:cobalt), on.outside_change: forget_old_plate())
pub live plate = @slot.value

// How often another tab's plate has taken the place of this one's.
pub var outside_changes = 0

// A slot whose save has failed takes no other tab's plate, and its next `set` would erase that. So
// this tab then looks for one itself, by comparing with what the browser had at the time.
var stored_at_failure: Plate? = none

// Declaring this is what makes it listen, so it's at work though nothing reads it.
live listener_after_failure = storage.watch("plate", on.outside_change: give_way())

pub fn save(take next: Plate) {
  @slot.set(next)
  if @slot.has_failed { @stored_at_failure = stored() }
}

// Takes in any save that this tab missed, as a frozen one may have, so that the next change doesn't
// write over it. That clears Undo and moves the pick. Returns true if it had to give way to do so.
pub fn catch_up() -> ignorable Bool {
  gave_way = give_way()
  @slot.read_again()
  gave_way
}

// If another tab has saved a plate since this one failed to, this takes that one and returns true.
fn give_way() -> ignorable Bool {
  if not @slot.has_failed { return false }
  theirs = stored() else return false
  if theirs == @stored_at_failure { return false }

  if @plate != @stored_at_failure and @plate != theirs {
    toasts.show(
      "Another tab changed the plate, so the changes that couldn't be saved here are gone.",
      kind: :warning,
      duration: 0s,
    )
  }

  save(theirs)
  forget_old_plate()
  true
}

fn stored() -> Plate? { json.try_decode<Plate>(try Storage.get(:local, "plate")) }

fn forget_old_plate() {
  @outside_changes += 1
  history.clear()
  picking.return_to_newest()
  animations.stop()
}
