// The state of the game, and the moves that change it.
import storage
import extra/undo { History }
import ./rules/bear
import ./rules/bench { Bench }
import ./rules/geometry { Point }
import ./rules/mending { Mending, Patch }
import ./rules/progress { Change, Loss, Progress, Repair, SavedBench }
import ./rules/scrap { Scrap }
import ./rules/story
import ./sound

const time_per_stitch = 45ms

live saved =
  storage.slot("progress", Progress {}, from_text: progress.read, on.outside_change: catch_up())

pub live repairs = @saved.value.repairs
pub live visit = @repairs.size
pub live chapter = story.chapter(@visit)
pub live puzzle = story.puzzle(@visit)
pub live thimble_limit = progress.thimble_limit(@puzzle)
pub live old_patches = progress.old_patches(@repairs, @puzzle.holes)

live untouched = Bench(Mending(@puzzle.holes, @puzzle.spool), @puzzle.scraps)
pub var bench = saved_bench()
pub live is_started = @bench != @untouched

// What couldn't be read from a save. It's kept until the player dismisses it.
pub var loss: Loss? = none

var history = History<Bench>.new()
pub live can_undo = @history.can_undo()
pub live can_redo = @history.can_redo()

// This is the scrap's id if the latest step was an adjustment.
var adjusted: Int? = none

// The id of the scrap or patch that the tools act on.
pub var chosen: Int? = none
pub live chosen_scrap: Scrap? = if @chosen is some(id) { @bench.scrap(id) } else { none }
pub live chosen_patch: Patch? = if @chosen is some(id) { @bench.patch(id) } else { none }

// A patch is sewn at once, and then its stitches are shown one by one. The canvas and the spool
// both read `needlework`, so they agree at every moment.
var pending_stitches: Size = 0
pub live needlework = @bench.mending.needlework(pending: @pending_stitches)
pub live is_sewing = @pending_stitches > 0

task run_needle {
  run while @is_sewing

  while @pending_stitches > 0 {
    sound.stitch(@pending_stitches)
    await sleep(time_per_stitch)
    @pending_stitches = max(@pending_stitches - 1, 0)
  }
}

// This checks the save that the page opens with, and one that goes bad without changing the game.
task check_save {
  restart on @saved.is_unreadable

  // A screen reader announces only what's added to a page that's already there.
  await next_draw()
  note_loss()
}

pub fn dismiss_loss() { @loss = none }

pub fn choose(id: Int?) { @chosen = id }

pub fn choose_next() { @chosen = ((@chosen else -1) + 1) % @puzzle.scraps.size }

pub fn lay(scrap: Scrap) {
  if is_changed(scrap) { step(it => it.lay(scrap)) }
}

// A move that leaves its scrap as it was isn't a step, and so doesn't cost what Redo has kept.
fn is_changed(scrap: Scrap) -> Bool { @bench.scrap(scrap.id) != scrap }

pub fn fetch_or_return() {
  scrap = @chosen_scrap else return
  lay(scrap.moved_to(if scrap.at is none { bear.tummy } else { none }))
}

pub fn nudge(offset: Point) {
  scrap = @chosen_scrap else return
  adjust(scrap.moved_to(bear.within_frame((scrap.at else bear.tummy).plus(offset))))
}

// This is for small turns and nudges, a run of which is undone as one step.
pub fn adjust(scrap: Scrap) {
  if not is_changed(scrap) { return }

  if @adjusted != scrap.id { @history.record(@bench) }
  var next = @bench
  next.lay(scrap)
  show(next)
  @adjusted = scrap.id
}

pub fn sew() {
  id = @chosen else return
  step(it => it.sew(id))
  @pending_stitches = (@bench.patch(id) else return).stitches.size - 1
  @chosen = none
}

pub fn unpick() {
  id = @chosen else return
  step(it => it.unpick(id))
}

// Takes off this visit's patches, and makes its scraps whole again.
pub fn start_over() {
  fresh = @untouched
  step(it => it = copy fresh)
  @chosen = none
}

pub fn undo() {
  var next = @bench
  if @history.undo(edit next) { show(next) }
}

pub fn redo() {
  var next = @bench
  if @history.redo(edit next) { show(next) }
}

fn step(change: fn(edit Bench)) {
  var next = @bench
  change(edit next)
  if next == @bench { return }

  @history.record(@bench)
  show(next)
}

fn show(take next: Bench) {
  if next.mending != @bench.mending { @pending_stitches = 0 }
  @adjusted = none
  @bench = next
  save(:work(SavedBench.of(@bench)))
}

// A tab that has fallen behind mustn't save over another's work. Its move is dropped, and it
// resumes from the newer save.
fn save(change: Change) {
  seen = @saved.value
  next = seen.after(change)
  @saved.change(it => if it == seen { it = copy next })
}

// Ends this visit if he's mended, and begins the next.
pub fn finish_visit() {
  if not @bench.mending.is_done() { return }

  save(:finish_visit(Repair.of(@bench.mending, @puzzle)))
  resume()
}

pub fn begin_again() {
  @saved.set(Progress {})
  resume()
}

// Takes in a save that this tab didn't make.
fn catch_up() {
  resume()
  note_loss()
}

fn note_loss() {
  if @saved.is_unreadable {
    @loss = :game
  } else if @saved.value.bench?.loss(@puzzle) is some(loss) {
    @loss = loss
  }
}

// Carries on from whatever is saved.
fn resume() {
  @bench = saved_bench()
  @history.clear()
  @adjusted = none
  @chosen = none
  @pending_stitches = 0
}

fn saved_bench() -> Bench { @saved.value.bench?.restored(@puzzle) else @untouched }
