// Which visit is on the mat, and the ways in which another takes its place.
import ./game
import ./history
import ./notice
import ./rules/bench { Bench }
import ./rules/progress { Change, Repair, SavedBench, SecondTry }
import ./rules/story
import ./save

pub live is_second_try = save.tried_visit is not none

// This is the visit in hand, unless there's a second try.
pub live current: Size = save.tried_visit else save.repairs.size

pub live photo_to_beat: Repair? = save.repairs.get(@current)
pub live chapter = story.chapter(@current)
pub live puzzle = story.puzzle(@current)
pub live thimble_limit = progress.thimble_limit(@puzzle)
pub live old_patches = progress.old_patches(save.repairs[..@current], @puzzle.holes)

pub fn save_work(bench: Bench) {
  work = SavedBench.of(bench)
  save.write(
    if @is_second_try {
      :work_on_try(SecondTry { visit: @current, bench: work })
    } else {
      :work(work)
    }
  )
}

// Ends this visit if he's mended, and begins the next. After a second try, that's the one in hand.
pub fn finish() {
  if not game.bench.mending.is_done() { return }

  repair = Repair.of(game.bench.mending, @puzzle)
  if @is_second_try { return end_try(:finish_try(repair)) }

  save.write(:finish_visit(repair))
  resume_without_history()
}

// Sets the visit in hand aside, or gives up the try that has already done so.
pub fn start_try(visit: Size) {
  if visit >= save.repairs.size { return }

  fresh = SavedBench.of(Bench.of(story.puzzle(visit)))
  if not save.write(:work_on_try(SecondTry { visit, bench: fresh })) { return }

  history.forget_try()
  game.resume()
}

pub fn give_up_try() { end_try(:give_up_try) }

fn end_try(ending: Change) {
  if not save.write(ending) { return }

  history.forget_try()
  game.resume()
  notice.check_work()
}

pub fn begin_again() {
  save.erase()
  resume_without_history()
}

// Takes in a save that this tab didn't make.
pub fn catch_up() {
  resume_without_history()
  notice.check_save()
}

fn resume_without_history() {
  history.forget_all()
  game.resume()
}
