// The state of the game, and the moves that change it.
import ./rules/bench { Bench }
import ./rules/mending { Mending, Patch }
import ./rules/scrap { Scrap }
import ./rules/story

const time_per_stitch = 45ms

pub live visit = 0
pub live chapter = story.chapter(@visit)
pub live puzzle = story.puzzle(@visit)
pub var bench = Bench(Mending(@puzzle.holes, @puzzle.spool), @puzzle.scraps)

// The id of the scrap or patch that the tools act on.
pub var chosen: Int? = none
pub live chosen_scrap: Scrap? = if @chosen is some(id) { @bench.scrap(id) } else { none }
pub live chosen_patch: Patch? = if @chosen is some(id) { @bench.patch(id) } else { none }

// A patch is sewn at once, and then its stitches are shown one by one. The canvas and the spool
// both read `needlework`, so they agree at every moment.
var pending_stitches: Size = 0
pub live needlework = @bench.mending.needlework(pending: @pending_stitches)
pub live is_sewing = @pending_stitches > 0

task run_needle {
  run while @is_sewing

  while @pending_stitches > 0 {
    await sleep(time_per_stitch)
    @pending_stitches = max(@pending_stitches - 1, 0)
  }
}

pub fn choose(id: Int?) { @chosen = id }

pub fn lay(scrap: Scrap) { @bench.lay(scrap) }

pub fn sew() {
  id = @chosen else return
  @bench.sew(id)
  @pending_stitches = (@bench.patch(id) else return).stitches.size - 1
  @chosen = none
}

pub fn unpick() {
  @bench.unpick(@chosen else return)
  @pending_stitches = 0
}
