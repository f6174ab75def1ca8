// A patch is sewn at once, and then the needle shows its stitches one by one.
import ./game
import ./sound

const time_per_stitch = 45ms

var pending_stitches: Size = 0
pub live is_going = @pending_stitches > 0

// The canvas and the spool both read this, so they agree at every moment.
pub live work = game.bench.mending.needlework(pending: @pending_stitches)

// The patch's first stitch shows at once.
pub fn start(stitches: Size) { @pending_stitches = stitches - 1 }

// Shows every stitch that's been sewn.
pub fn finish() { @pending_stitches = 0 }

task stitch {
  run while @is_going

  while @pending_stitches > 0 {
    sound.stitch(@pending_stitches)
    await sleep(time_per_stitch)
    @pending_stitches = max(@pending_stitches - 1, 0)
  }
}
