// Paints the worn spots.
import browser
import random { Rng }
import ../rules/geometry { Disc, Point, Segment }
import ./paths { Pen }

// The ragged edge stays within the disc that the rules use, even when its points are rounded.
pub fn draw(pen: Pen, hole: Disc) {
  var rng = random.new(hole.center.x * 1000 + hole.center.y)
  rim = List.filled_by(
    15,
    i => hole.center.plus(Point.polar(hole.radius - 1 - rng.below(3), 24 * i)),
  )
  paths.glow(pen, hole.center, hole.radius + 13, "84 52 26", 1.0)
  paths.trace(pen, rim)
  paths.fill(pen, "#24130a")
  draw_stuffing(pen, hole, edit rng)

  loose_ends = rim.map(from => {
    inward = from.degrees_to(hole.center) + rng.between(-45, 45)
    Segment { from, to: from.plus(Point.polar(rng.between(-4, 5), inward)) }
  })

  paths.lines(pen, loose_ends, "#e3c28c", 1.3)
}

fn draw_stuffing(pen: Pen, hole: Disc, edit rng: Rng) {
  tuft = hole.center.plus(Point.polar(hole.radius / 3, rng.between(20, 160)))
  for color in ["#a89a86", "#cfc4b2", "#cfc4b2", "#ece5d8", "#ece5d8", "#fdfaf3"] {
    center = tuft.plus(Point.polar(hole.radius / 3, rng.below(360)))
    paths.dot(pen, center, F64(hole.radius) * 0.29, color)
  }
}
