// Paints the marks that help with fitting a scrap. None of them looks like a stitch.
import browser
import ../dial { Dial }
import ../rules/bear
import ../rules/geometry { Disc, Point, Segment }
import ../rules/mending { Plan }
import ../rules/polygon { Polygon }
import ./paths { Pen }

const white = "rgb(255 255 255 / 0.85)"
const good = "#7dffb0"
const bad = "#ff3b30"
const blue = "#9fe3ff"
const backing = "rgb(30 16 8 / 0.55)"

// A ring's line is never thinner than this many CSS pixels, however small he is.
const thinnest_ring = 2.0

// Rings each hole with its sewing margin, colored by whether the cloth in hand covers all of that.
// A line has a rim of the opposite shade, so that it shows on any cloth.
pub fn draw_margins(pen: Pen, holes: [Disc], in_hand: Polygon?) {
  width = max(3.5, thinnest_ring * paths.pixel(pen))

  // Rings cross, so the rims go first, where none can break another's line.
  for hole in holes {
    paths.trace_disc(pen, hole.widened(mending.margin))
    paths.stroke(pen, cover_of(hole, in_hand).rim, 1.75 * width)
  }

  for hole in holes {
    cover = cover_of(hole, in_hand)
    paths.trace_disc(pen, hole.widened(mending.margin))
    dashes: List<F64> = if cover == :part { [2.0 * width, 2.0 * width] } else { [] }
    paths.stroke(pen, cover.line, width, dashes: dashes)
  }
}

table Cover | line: Str | rim: Str {
  bare      | "#1c1440" | "#fff"
  part      | bad       | "#fff"
  whole     | good      | "#1e1008"
}

fn cover_of(hole: Disc, in_hand: Polygon?) -> Cover {
  outline = in_hand else return :bare
  if mending.mends(outline, hole) { :whole } else if outline.touches(hole) { :part } else { :bare }
}

// Marks where each stitch would go, and whatever is in the way.
pub fn draw_plan(pen: Pen, plan: Plan) {
  paths.trace(pen, plan.outline.corners())
  paths.stroke(pen, if plan.snag is none { good } else { backing }, 2.5)
  for stitch in plan.seam.stitches { paths.dot(pen, stitch.middle(), 2.6, "#fff") }

  paths.lines(pen, bear.joints.filter(joint => plan.outline.meets(joint)), bad, 5.0)
  for feature in bear.eyes + [bear.snout] {
    if not plan.outline.touches(feature) { continue }
    paths.trace_disc(pen, feature)
    paths.stroke(pen, bad, 5.0)
  }

  for gap in plan.seam.gaps { draw_cross(pen, gap.at) }
}

fn draw_cross(pen: Pen, center: Point) {
  arms = [Point(4, 4), Point(4, -4)].map(arm => Segment {
    from: center.minus(arm),
    to: center.plus(arm),
  })

  paths.lines(pen, arms, white, 6.0)
  paths.lines(pen, arms, bad, 3.0)
}

pub fn draw_hint(pen: Pen, rough: Polygon, trimmed: Polygon) {
  paths.trace(pen, rough.corners())
  paths.stroke(pen, backing, 5.0, dashes: [16.0, 10.0])
  paths.stroke(pen, blue, 2.5, dashes: [16.0, 10.0])
  paths.trace(pen, trimmed.corners())
  paths.stroke(pen, backing, 7.0)
  paths.stroke(pen, blue, 4.0)
}

// A cut goes right across the scrap, however short the drag, so the line is drawn on past its ends.
pub fn draw_blade(pen: Pen, blade: Segment) {
  if blade.from == blade.to { return }

  beyond = Point.polar(1500, blade.from.degrees_to(blade.to))
  line = Segment { from: blade.from.minus(beyond), to: blade.to.plus(beyond) }
  paths.lines(pen, [line], "rgb(255 255 255 / 0.45)", 1.5, dashes: [10.0, 9.0])
  paths.lines(pen, [blade], white, 3.0)
}

// This goes under a piece of cloth, to show that it's the chosen one.
pub fn draw_halo(pen: Pen, outline: Polygon) {
  paths.trace(pen, outline.corners())
  paths.stroke(pen, "rgb(190 232 255 / 0.6)", 22.0)
}

pub fn draw_dial(pen: Pen, dial: Dial) {
  paths.trace_disc(pen, dial.ring)
  paths.stroke(pen, "rgb(255 255 255 / 0.4)", 1.5)
  for knob in dial.knobs {
    paths.with_shadow(pen, backing, 7.0, 3.0, () => paths.dot(pen, knob, 19.0, "#fffaf0"))
    draw_turning_arrow(pen, knob)
  }
}

fn draw_turning_arrow(pen: Pen, center: Point) {
  pen.begin_path()
  pen.arc(center.x, center.y, 9.5, 0.5, 5.8)
  pen.move_to(center.x + 10, center.y - 10)
  pen.line_to(center.x + 10, center.y - 3)
  pen.line_to(center.x + 3, center.y - 3)
  paths.stroke(pen, "#8f2f28", 2.8)
}
