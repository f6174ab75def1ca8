// The game as it's saved in the browser, which all of its tabs share.
import storage
import ./rules/progress { Change, Progress, SavedBench }
import ./rules/story
import ./visits

live slot = storage.slot(
  "progress",
  Progress {},
  from_text: progress.read,
  on.outside_change: visits.catch_up(),
)

pub live is_unreadable = @slot.is_unreadable
pub live repairs = @slot.value.repairs

// Dealing a visit is slow, so it's done only when the try changes to another.
live named_visit = @slot.value.tried_visit()
live named_puzzle = @named_visit.map(story.puzzle)

// A saved try counts only if it's for a visit in the album, and has that visit's scraps.
pub live tried_visit: Size? = if @named_puzzle is some(dealt)
    and @slot.value.second_try?.bench.restored(dealt) is not none {
  @named_visit
} else {
  none
}

pub fn has_bad_try() -> Bool { @slot.value.second_try is not none and @tried_visit is none }

// What the save has of the visit that's on the mat.
pub fn work() -> SavedBench? {
  if @tried_visit is none { @slot.value.bench } else { @slot.value.second_try?.bench }
}

// A tab that has fallen behind mustn't save over another's work. Its change is dropped, and it
// catches up with the newer save. This returns false if so.
pub fn write(change: Change) -> ignorable Bool {
  seen = @slot.value
  next = seen.after(change)
  @slot.change(it => {
    is_current = it == seen
    if is_current { it = copy next }
    is_current
  })
}

pub fn erase() { @slot.set(Progress {}) }
