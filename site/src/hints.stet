// A hint chalks on the bear where the puzzle's answer puts one scrap.
import ./game
import ./rules/wear { Fitting }
import ./visits

pub var is_on = false
pub live shown: Fitting? = if @is_on { most_useful() } else { none }

// This is the chosen scrap's place, or else that of the first one whose holes are still open.
fn most_useful() -> Fitting? {
  answer = visits.puzzle.answer
  open_holes = game.bench.mending.open_holes()
  answer.first_where(fitting => fitting.rough.id == game.chosen)
    else answer.first_where(fitting => fitting.holes.any(hole => open_holes.has(hole)))
    else answer.first()
}

live sewn_ids = game.bench.mending.patches.map(patch => patch.scrap.id).sorted()

// Each patch's hint has to be asked for, so that one doesn't give away the next. Trimming a patch
// leaves it, for the next cut.
task rub_out {
  restart on visits.current, @sewn_ids

  @is_on = false
}

pub fn toggle() { @is_on = not @is_on }

pub fn caption(fitting: Fitting) -> Text {
  ending = if fitting.cuts.is_empty() { "." } else { ", and trim to the solid line." }
  "Try the {fitting.rough.fabric.label} here{ending}"
}
