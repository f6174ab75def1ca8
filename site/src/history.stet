// The steps for Undo and Redo. A second try has its own, so they never cross between a try and the
// visit in hand, whose steps just wait until it's back on the mat.
import extra/undo { History }
import ./rules/bench { Bench }
import ./visits

var in_hand = History<Bench>.new()
var in_try = History<Bench>.new()

pub live can_undo = if visits.is_second_try { @in_try.can_undo() } else { @in_hand.can_undo() }
pub live can_redo = if visits.is_second_try { @in_try.can_redo() } else { @in_hand.can_redo() }

pub fn record(before: Bench) {
  if visits.is_second_try { @in_try.record(before) } else { @in_hand.record(before) }
}

// These two return false, and leave the bench alone, if there's no step to take.
pub fn step_back(edit bench: Bench) -> Bool {
  if visits.is_second_try { @in_try.undo(edit bench) } else { @in_hand.undo(edit bench) }
}

pub fn step_forward(edit bench: Bench) -> Bool {
  if visits.is_second_try { @in_try.redo(edit bench) } else { @in_hand.redo(edit bench) }
}

pub fn forget_try() { @in_try.clear() }

pub fn forget_all() {
  @in_hand.clear()
  @in_try.clear()
}
