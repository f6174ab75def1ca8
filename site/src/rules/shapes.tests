// Shapes that the rules' tests share.
import random { Rng }
import ./geometry { Disc, Point, Segment }
import ./polygon { Polygon }
import ./scrap { Scrap }

pub fn segment(x1: Int, y1: Int, x2: Int, y2: Int) -> Segment {
  Segment { from: Point(x1, y1), to: Point(x2, y2) }
}

pub fn disc(x: Int, y: Int, radius: Int) -> Disc { Disc { center: Point(x, y), radius } }

pub fn box(left: Int, top: Int, right: Int, bottom: Int) -> Polygon {
  Polygon.around([Point(left, top), Point(right, top), Point(right, bottom), Point(left, bottom)])
    else panic("the box is flat")
}

// A scrap that lies just where its shape says.
pub fn laid(shape: Polygon, id: Int = 0) -> Scrap {
  Scrap { id, fabric: :green_felt, shape, at: shape.center() }
}

// The corners of an outline, as x, y, x, y and so on.
pub fn outline_of(numbers: [Int]) -> Polygon {
  Polygon.around(List.filled_by(numbers.size / 2, i => Point(numbers[2 * i], numbers[2 * i + 1])))
    else panic("the outline is flat")
}

// A line that takes from `least` to `most` units off some side of the outline, which is on its
// right.
pub fn snip(outline: Polygon, edit rng: Rng, least: Int = 0, most: Int = 30) -> Segment {
  facing = rng.below(360)
  tip = outline.corners().max_by(it => it.dot(Point.polar(1000, facing)))
    else panic("it has corners")
  from = tip.minus(Point.polar(rng.between(least, most), facing))
  Segment {
    from: from.minus(Point.polar(300, facing + 90)),
    to: from.plus(Point.polar(300, facing + 90)),
  }
}

// These two measure in floats, and share no code with the rules.
pub fn distance_to_point(line: Segment, point: Point) -> F64 {
  (dx, dy) = (F64(line.to.x - line.from.x), F64(line.to.y - line.from.y))
  (x, y) = (F64(point.x - line.from.x), F64(point.y - line.from.y))
  part = if line.from == line.to {
    0.0
  } else {
    ((x * dx + y * dy) / (dx * dx + dy * dy)).clamp(0.0, 1.0)
  }

  (x - part * dx).hypot(y - part * dy)
}

pub fn distance_between(a: Segment, b: Segment) -> F64 {
  if straddles(a, b) and straddles(b, a) { return 0.0 }
  min(
    min(distance_to_point(a, b.from), distance_to_point(a, b.to)),
    min(distance_to_point(b, a.from), distance_to_point(b, a.to)),
  )
}

fn straddles(a: Segment, b: Segment) -> Bool {
  (dx, dy) = (b.to.x - b.from.x, b.to.y - b.from.y)
  first = dx * (a.from.y - b.from.y) - dy * (a.from.x - b.from.x)
  second = dx * (a.to.y - b.from.y) - dy * (a.to.x - b.from.x)
  first * second < 0
}
