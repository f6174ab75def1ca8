// The gold thimble, and which of the album's photos have earned one.
import ./rules/progress
import ./rules/story
import ./save

// Each visit's limit, as far as they've been found.
var limits: List<Int> = []

// It's none until every photo's limit has been found.
pub live count: Int? = if @limits.size < save.repairs.size {
  none
} else {
  List.filled_by(save.repairs.size, visit => is_earned(visit)).count(it => it)
}

pub fn is_earned(visit: Size) -> Bool {
  @limits.get(visit) is some(limit) and save.repairs[visit].thread_used <= limit
}

// A visit has to be dealt to find its limit, and dealing all of a long album would freeze the page.
// So this pauses before each, once it has the first `at_once`.
pub fn find_limits(at_once: Int) {
  while @limits.size < save.repairs.size {
    if @limits.size >= at_once { await sleep(1ms) }
    @limits.push(progress.thimble_limit(story.puzzle(@limits.size)))
  }
}

pub view Thimble(...svg) {
  <svg viewBox="0 0 24 24" role="img" aria-label="Gold thimble" stroke="#6b4608" ...>
    <path d="M5.5 18 7 7a5 4.6 0 0 1 10 0l1.5 11z" fill="#f2c13d"/>
    <rect x="4" y="17.5" width="16" height="4" rx="1.6" fill="#dca121"/>
    <path
      d="M10.5 6h3.1M9.3 9h6.1M10.5 12h3.1M9 15h6.1"
      stroke-width="1.3"
      stroke-linecap="round"
      stroke-dasharray="0 3"
    />
  </svg>
}
