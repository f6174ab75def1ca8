// Trimming. While the scissors are out, a drag draws a line, and the chosen scrap or patch is cut
// along it.
import ./game
import ./rules/bear
import ./rules/bench { CutPreview }
import ./rules/geometry { Point, Segment }
import ./rules/scrap { Scrap }
import ./sound

// A shorter line is taken to be a click.
const shortest_blade = 20.0
const aimed_blade = 300
const fall_ms = 500.0

// An offcut as it drops away. Its progress goes from 0.0 to 1.0.
pub data Falling { offcut: Scrap, progress: F64 }

pub var is_out = false
pub var blade: Segment? = none
pub var falling: Falling? = none

// The middle of the chosen scrap or patch, if that's on the bear.
live center: Point? = game.chosen_patch?.scrap.at else game.chosen_scrap?.at
pub live has_cloth = @center is not none

// What cutting along the blade would do to it.
pub live preview: CutPreview? = preview_along(@blade)
pub live can_cut = @preview is some(preview) and preview.is_allowed()

fn preview_along(line: Segment?) -> CutPreview? {
  if (try line).length() < shortest_blade { return none }
  game.bench.preview_cut(try game.chosen, try line)
}

task put_away_when_idle {
  run while not @has_cloth

  put_away()
}

pub fn toggle() {
  if @is_out { put_away() } else { @is_out = true }
}

pub fn put_away() {
  @is_out = false
  lift()
}

pub fn start_at(point: Point) { @blade = Segment { from: point, to: point } }

pub fn draw_to(point: Point) {
  if @blade is some(blade) { @blade = Segment { ..blade, to: point } }
}

// Moves the line without a pointer. It starts out level, through the middle of the scrap.
pub fn aim(offset: Point = Point(0, 0), degrees: Int = 0) {
  start = @blade?.middle() else @center else return
  middle = bear.within_frame(start.plus(offset))
  half =
    Point.polar(aimed_blade / 2, degrees + (@blade.map(it => it.from.degrees_to(it.to)) else 0))
  @blade = Segment { from: middle.minus(half), to: middle.plus(half) }
}

pub fn lift() { @blade = none }

// Cuts along the line, or puts the scissors away after a click.
pub fn close() {
  line = @blade else return
  if line.length() < shortest_blade { return put_away() }

  if @preview is some(preview) and preview.is_allowed() {
    game.cut(preview, line)
    sound.snip()
    let_fall(preview.pieces.offcut)
  }

  lift()
}

action let_fall(offcut: Scrap) {
  restart if running

  @falling = Falling { offcut, progress: 0.0 }
  start = await Window.next_frame()
  loop {
    progress = (await Window.next_frame() - start) / fall_ms
    if progress >= 1.0 { break }
    @falling = Falling { offcut, progress }
  }

  @falling = none
}
