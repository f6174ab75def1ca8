// The state of the game, and the moves that change it.
import storage
import ./history
import ./needle
import ./rules/bear
import ./rules/bench { Bench, CutPreview }
import ./rules/geometry { Point, Segment }
import ./rules/mending { Mending, Patch }
import ./rules/progress { Change, Loss, Progress, Repair, SavedBench, SecondTry }
import ./rules/scrap { Scrap }
import ./rules/story
import ./rules/wear { Puzzle }

live saved =
  storage.slot("progress", Progress {}, from_text: progress.read, on.outside_change: catch_up())

pub live repairs = @saved.value.repairs

// A saved try counts only if it's for a visit in the album, and has that visit's scraps.
live tried_visit = @saved.value.tried_visit()
live tried_puzzle = @tried_visit.map(story.puzzle)

pub live is_second_try =
  @tried_puzzle is some(dealt) and @saved.value.second_try?.bench.restored(dealt) is not none

// The visit that's on the mat, which is the one in hand unless there's a second try.
pub live visit: Size = if @is_second_try and @tried_visit is some(tried) {
  tried
} else {
  @repairs.size
}

pub live photo_to_beat: Repair? = @repairs.get(@visit)
pub live chapter = story.chapter(@visit)
pub live puzzle = story.puzzle(@visit)
pub live thimble_limit = progress.thimble_limit(@puzzle)
pub live old_patches = progress.old_patches(@repairs[..@visit], @puzzle.holes)

live untouched = as_dealt(@puzzle)
pub var bench = saved_bench()
pub live is_started = @bench != @untouched

// What couldn't be read from a save. It's kept until the player dismisses it.
pub var loss: Loss? = none

// This is the scrap's id if the latest step was an adjustment.
var adjusted: Int? = none

// The id of the scrap or patch that the tools act on.
pub var chosen: Int? = none
pub live chosen_scrap: Scrap? = if @chosen is some(id) { @bench.scrap(id) } else { none }
pub live chosen_patch: Patch? = if @chosen is some(id) { @bench.patch(id) } else { none }

// This checks the save that the page opens with, and one that goes bad without changing the game.
task check_save {
  restart on @saved.is_unreadable

  // A screen reader announces only what's added to a page that's already there.
  await next_draw()
  note_loss()
}

pub fn dismiss_loss() { @loss = none }

pub fn choose(id: Int?) { @chosen = id }

pub fn choose_next() { @chosen = ((@chosen else -1) + 1) % @puzzle.scraps.size }

pub fn lay(scrap: Scrap) {
  if is_changed(scrap) { step(it => it.lay(scrap)) }
}

// A move that leaves its scrap as it was isn't a step, and so doesn't cost what Redo has kept.
fn is_changed(scrap: Scrap) -> Bool { @bench.scrap(scrap.id) != scrap }

pub fn fetch_or_return() {
  scrap = @chosen_scrap else return
  lay(scrap.moved_to(if scrap.at is none { bear.tummy } else { none }))
}

pub fn nudge(offset: Point) {
  scrap = @chosen_scrap else return
  adjust(scrap.moved_to(bear.within_frame((scrap.at else bear.tummy).plus(offset))))
}

// This is for small turns and nudges, a run of which is undone as one step.
pub fn adjust(scrap: Scrap) {
  if not is_changed(scrap) { return }

  if @adjusted != scrap.id { history.record(@bench) }
  var next = @bench
  next.lay(scrap)
  show(next)
  @adjusted = scrap.id
}

pub fn sew() {
  id = @chosen else return
  step(it => it.sew(id))
  needle.start((@bench.patch(id) else return).stitches.size)
  @chosen = none
}

// Makes the cut that was previewed along this blade.
pub fn cut(preview: CutPreview, blade: Segment) {
  kept = preview.pieces.kept
  if preview.on_patch is none { lay(kept) } else { step(it => it.cut_patch(kept.id, blade)) }
}

pub fn unpick() {
  id = @chosen else return
  step(it => it.unpick(id))
}

// Takes off this visit's patches, and makes its scraps whole again.
pub fn start_over() {
  fresh = @untouched
  step(it => it = copy fresh)
  @chosen = none
}

pub fn undo() {
  var next = @bench
  if history.step_back(edit next) { show(next) }
}

pub fn redo() {
  var next = @bench
  if history.step_forward(edit next) { show(next) }
}

fn step(change: fn(edit Bench)) {
  var next = @bench
  change(edit next)
  if next == @bench { return }

  history.record(@bench)
  show(next)
}

fn show(take next: Bench) {
  if next.mending != @bench.mending { needle.finish() }
  @adjusted = none
  @bench = next
  work = SavedBench.of(@bench)
  save(
    if @is_second_try {
      :work_on_try(SecondTry { visit: @visit, bench: work })
    } else {
      :work(work)
    }
  )
}

// A tab that has fallen behind mustn't save over another's work. Its move is dropped, and it
// resumes from the newer save. This returns false if so.
fn save(change: Change) -> ignorable Bool {
  seen = @saved.value
  next = seen.after(change)
  @saved.change(it => {
    is_current = it == seen
    if is_current { it = copy next }
    is_current
  })
}

// Ends this visit if he's mended, and begins the next. After a second try, that's the one in hand.
pub fn finish_visit() {
  if not @bench.mending.is_done() { return }
  if @is_second_try {
    return end_try(:finish_try(Repair.of(@bench.mending, @puzzle)))
  }

  save(:finish_visit(Repair.of(@bench.mending, @puzzle)))
  history.forget_all()
  resume()
}

// Sets the visit in hand aside, or gives up the try that has already done so.
pub fn start_try(visit: Size) {
  if visit >= @repairs.size { return }

  fresh = SavedBench.of(as_dealt(story.puzzle(visit)))
  if not save(:work_on_try(SecondTry { visit, bench: fresh })) { return }

  history.forget_try()
  resume()
}

pub fn give_up_try() { end_try(:give_up_try) }

fn end_try(ending: Change) {
  if not save(ending) { return }

  history.forget_try()
  resume()
  note_lost_work()
}

pub fn begin_again() {
  @saved.set(Progress {})
  history.forget_all()
  resume()
}

// Takes in a save that this tab didn't make.
fn catch_up() {
  history.forget_all()
  resume()
  note_loss()
}

fn note_loss() {
  if @saved.is_unreadable { @loss = :game } else { note_lost_work() }
}

// A visit in hand that's set aside isn't read until it's back on the mat.
fn note_lost_work() {
  on_mat = saved_work()?.loss(@puzzle)
  if @saved.value.second_try is not none and not @is_second_try {
    @loss = if on_mat is none { :second_try } else { :try_and_work }
  } else if on_mat is not none {
    @loss = on_mat
  }
}

// Carries on from whatever is saved.
fn resume() {
  @bench = saved_bench()
  @adjusted = none
  @chosen = none
  needle.finish()
}

// What the save has of the visit that's on the mat.
fn saved_work() -> SavedBench? {
  if @is_second_try { @saved.value.second_try?.bench } else { @saved.value.bench }
}

fn saved_bench() -> Bench { saved_work()?.restored(@puzzle) else @untouched }

fn as_dealt(dealt: Puzzle) -> Bench { Bench(Mending(dealt.holes, dealt.spool), dealt.scraps) }
