// Paints scraps and stitches.
import browser
import random
import ../rules/geometry { Point, Segment }
import ../rules/mending { Patch }
import ../rules/scrap { Fabric, Scrap }
import ../rules/seam
import ./paths { Pen }

const thread = "#fff0b4"

type Weave = gingham | corduroy | felt

table look(fabric: Fabric) -> (Weave, Str) {
  :red_gingham   => (:gingham, "#c5302c")
  :blue_gingham  => (:gingham, "#2d68ab")
  :plum_corduroy => (:corduroy, "#7d3a66")
  :navy_corduroy => (:corduroy, "#2a4d9c")
  :green_felt    => (:felt, "#6f9e48")
  :rose_felt     => (:felt, "#d76a82")
}

// `lift` is how far above the bear the scrap seems to be.
pub fn draw_shadow(pen: Pen, scrap: Scrap, lift: F64) {
  paths.trace(pen, scrap.outline().corners())
  paths.with_shadow(pen, "rgb(20 12 4 / 0.6)", 2.5 * lift, lift, () => paths.fill(pen, "#3b2a20"))
}

pub fn draw(pen: Pen, scrap: Scrap, opacity: F64 = 1.0) {
  corners = scrap.outline().corners()
  pen.save()
  pen.global_alpha = opacity
  paths.trace(pen, corners)
  pen.clip()
  draw_weave(pen, scrap)
  paths.trace(pen, corners)
  paths.stroke(pen, "rgb(30 14 10 / 0.1)", 16.0)
  paths.stroke(pen, "rgb(30 14 10 / 0.4)", 3.0)
  pen.restore()
}

// The weave is laid out in the scrap's own frame, so it turns with it and stays put under a cut.
fn draw_weave(pen: Pen, scrap: Scrap) {
  (weave, color) = look(scrap.fabric)
  (low, high) = scrap.shape.bounds()
  origin = scrap.origin()
  pen.save()
  pen.translate(origin.x, origin.y)
  pen.rotate(F64(scrap.degrees).to_radians())
  pen.fill_style = if weave == :gingham { "#f7f1ea" } else { color }
  pen.fill_rect(low.x - 2, low.y - 2, high.x - low.x + 4, high.y - low.y + 4)
  match weave {
    :gingham => draw_checks(pen, low, high, color)
    :corduroy => draw_ribs(pen, low, high)
    :felt => draw_fibers(pen, low, high)
  }

  pen.restore()
}

// The multiples of `spacing` that it takes to span a range.
fn marks(from: Int, to: Int, spacing: Int) -> List<Int> {
  first = from.floor_div(spacing)
  List.filled_by(to.floor_div(spacing) - first + 1, i => (first + i) * spacing)
}

fn draw_checks(pen: Pen, low: Point, high: Point, color: Str) {
  pen.fill_style = color
  pen.global_alpha *= 0.56
  for x in marks(low.x, high.x, 22) { pen.fill_rect(x, low.y, 11, high.y - low.y) }
  for y in marks(low.y, high.y, 22) { pen.fill_rect(low.x, y, high.x - low.x, 11) }
}

fn draw_ribs(pen: Pen, low: Point, high: Point) {
  for (offset, color) in [(0, "rgb(10 4 20 / 0.38)"), (4, "rgb(255 240 255 / 0.17)")] {
    pen.fill_style = color
    for x in marks(low.x, high.x, 8) { pen.fill_rect(x + offset, low.y, 2.5, high.y - low.y) }
  }
}

fn draw_fibers(pen: Pen, low: Point, high: Point) {
  tile = 64
  var rng = random.new(2)
  for color in ["rgb(255 255 235 / 0.16)", "rgb(40 10 20 / 0.11)"] {
    pen.begin_path()
    for _ in 0..50 {
      start = Point(rng.below(tile), rng.below(tile))
      end = start.plus(Point.polar(rng.between(2, 6), rng.below(360)))
      for x in marks(low.x, high.x, tile) {
        for y in marks(low.y, high.y, tile) {
          pen.move_to(x + start.x, y + start.y)
          pen.line_to(x + end.x, y + end.y)
        }
      }
    }

    paths.stroke(pen, color, 1.3)
  }
}

// Years of washing have faded it, and its thread is too dull to be taken for this visit's.
pub fn draw_old_patch(pen: Pen, patch: Patch) {
  draw_shadow(pen, patch.scrap, 1.2)
  draw(pen, patch.scrap)
  paths.trace(pen, patch.outline.corners())
  paths.fill(pen, "rgb(226 196 156 / 0.5)")
  paths.lines(pen, patch.stitches, "rgb(104 68 36 / 0.75)", 2.0)
}

pub fn draw_stitches(pen: Pen, stitches: [Segment]) {
  // It paints these stitches, and no wider than the rules allow for.
  claim before paths.lines(_, segments, _, width, _) {
    segments == stitches and width <= F64(seam.thread_width)
  }

  paths.lines(pen, stitches, "rgb(46 24 10 / 0.8)", F64(seam.thread_width))
  paths.lines(pen, stitches, thread, 3.6)
}

// The needle is pulling the thread through its latest stitch.
pub fn draw_needle(pen: Pen, stitch: Segment) {
  outward = stitch.from.degrees_to(stitch.to)
  eye = stitch.to.plus(Point.polar(44, outward))
  needle = Segment { from: eye, to: eye.plus(Point.polar(64, outward + 125)) }
  paths.lines(pen, [Segment { from: stitch.to, to: eye }], thread, 2.0)
  paths.lines(pen, [needle], "#49525c", 5.0)
  paths.lines(pen, [needle], "#eef3f7", 2.5)
}
