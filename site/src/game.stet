// The work that's on the mat, and the moves that change it.
import ./history
import ./needle
import ./rules/bear
import ./rules/bench { Bench, CutPreview }
import ./rules/geometry { Point, Segment }
import ./rules/mending { Patch }
import ./rules/scrap { Scrap }
import ./save
import ./visits

live untouched = Bench.of(visits.puzzle)
pub var bench = saved_bench()
pub live is_started = @bench != @untouched

// This is the scrap's id if the latest step was an adjustment.
var adjusted: Int? = none

// The id of the scrap or patch that the tools act on.
pub var chosen: Int? = none
pub live chosen_scrap: Scrap? = if @chosen is some(id) { @bench.scrap(id) } else { none }
pub live chosen_patch: Patch? = if @chosen is some(id) { @bench.patch(id) } else { none }

pub fn choose(id: Int?) { @chosen = id }

pub fn choose_next() {
  @chosen = ((@chosen else -1) + 1) % visits.puzzle.scraps.size
}

pub fn lay(scrap: Scrap) {
  if is_changed(scrap) { step(it => it.lay(scrap)) }
}

// A move that leaves its scrap as it was isn't a step, and so doesn't cost what Redo has kept.
fn is_changed(scrap: Scrap) -> Bool { @bench.scrap(scrap.id) != scrap }

pub fn fetch_or_return() {
  scrap = @chosen_scrap else return
  lay(scrap.moved_to(if scrap.at is none { bear.tummy } else { none }))
}

pub fn nudge(offset: Point) {
  scrap = @chosen_scrap else return
  adjust(scrap.moved_to(bear.within_frame((scrap.at else bear.tummy).plus(offset))))
}

// This is for small turns and nudges, a run of which is undone as one step.
pub fn adjust(scrap: Scrap) {
  if not is_changed(scrap) { return }

  if @adjusted != scrap.id { history.record(@bench) }
  var next = @bench
  next.lay(scrap)
  show(next)
  @adjusted = scrap.id
}

pub fn sew() {
  id = @chosen else return
  step(it => it.sew(id))
  needle.start((@bench.patch(id) else return).stitches.size)
  @chosen = none
}

// Makes the cut that was previewed along this blade.
pub fn cut(preview: CutPreview, blade: Segment) {
  kept = preview.pieces.kept
  if preview.on_patch is none { lay(kept) } else { step(it => it.cut_patch(kept.id, blade)) }
}

pub fn unpick() {
  id = @chosen else return
  step(it => it.unpick(id))
}

// Takes off this visit's patches, and makes its scraps whole again.
pub fn start_over() {
  fresh = @untouched
  step(it => it = copy fresh)
  @chosen = none
}

pub fn undo() {
  var next = @bench
  if history.step_back(edit next) { show(next) }
}

pub fn redo() {
  var next = @bench
  if history.step_forward(edit next) { show(next) }
}

fn step(change: fn(edit Bench)) {
  var next = @bench
  change(edit next)
  if next == @bench { return }

  history.record(@bench)
  show(next)
}

fn show(take next: Bench) {
  if next.mending != @bench.mending { needle.finish() }
  @adjusted = none
  @bench = next
  visits.save_work(@bench)
}

// Carries on from whatever is saved.
pub fn resume() {
  @bench = saved_bench()
  @adjusted = none
  @chosen = none
  needle.finish()
}

fn saved_bench() -> Bench { save.work()?.restored(visits.puzzle) else @untouched }
