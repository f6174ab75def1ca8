// The state of the game, and the moves that change it.
import ./rules/bench { Bench }
import ./rules/mending { Mending }
import ./rules/scrap { Scrap }
import ./rules/story

pub live visit = 0
pub live chapter = story.chapter(@visit)
pub live puzzle = story.puzzle(@visit)
pub var bench = Bench(Mending(@puzzle.holes, @puzzle.spool), @puzzle.scraps)

// The id of the scrap or patch that the tools act on.
pub var chosen: Int? = none
pub live chosen_scrap: Scrap? = if @chosen is some(id) { @bench.scrap(id) } else { none }

pub fn choose(id: Int?) { @chosen = id }

pub fn lay(scrap: Scrap) { @bench.lay(scrap) }
