// The state of the game, and the moves that change it.
import ./rules/bench { Bench }
import ./rules/mending { Mending }
import ./rules/story

pub live visit = 0
pub live chapter = story.chapter(@visit)
pub live puzzle = story.puzzle(@visit)
pub live bench = Bench(Mending(@puzzle.holes, @puzzle.spool), @puzzle.scraps)
