// The plates that Undo and Redo lead to.
import extra/undo { History }
import ../rules/plate { Plate }

var steps = History<Plate>.new(max_steps: 100)
pub live can_undo = @steps.can_undo()
pub live can_redo = @steps.can_redo()

// A change that leaves the plate as it was isn't a step.
pub fn change(edit plate: Plate, make_change: fn(edit Plate)) {
  @steps.change(edit plate, make_change)
}

// These return false, and do nothing, if there's no step to take.
pub fn undo(edit plate: Plate) -> Bool { @steps.undo(edit plate) }
pub fn redo(edit plate: Plate) -> Bool { @steps.redo(edit plate) }

pub fn clear() { @steps.clear() }
