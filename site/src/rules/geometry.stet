// Points, segments and discs on a grid of whole numbers, so that every test here is exact. A unit
// is about half a millimeter of bear, and y points down.
import json { Json }

// The table is under 1,500 units across. Within these limits, no product below can overflow.
pub type Coordinate = Int where -10_000 <= it <= 10_000
pub type Radius = Int where 0 <= it <= 1000
pub type Distance = Int where 0 <= it <= 2000
pub type Offset = Int where -20_000 <= it <= 20_000

pub data Point { x: Coordinate, y: Coordinate }
pub data Segment { from: Point, to: Point }
pub data Disc { center: Point, radius: Radius }

pub Point is Json
pub Disc is Json

pub fn Point.new(x: Int, y: Int) -> Point { Point { x, y } }

pub fn Point.nearest(x: F64, y: F64) -> Point {
  Point(x.round().to_int_clamped(), y.round().to_int_clamped())
}

// Angles are in degrees, clockwise from the right.
pub fn Point.polar(length: Int, degrees: Int) -> Point { Point(length, 0).turned(degrees) }

pub fn Point.plus(self, other: Point) -> Point { Point(@x + other.x, @y + other.y) }
pub fn Point.minus(self, other: Point) -> Point { Point(@x - other.x, @y - other.y) }
pub fn Point.dot(self, other: Point) -> Int { @x * other.x + @y * other.y }
pub fn Point.cross(self, other: Point) -> Int { @x * other.y - @y * other.x }

pub fn Point.distance_to(self, other: Point) -> F64 { F64(other.x - @x).hypot(F64(other.y - @y)) }

pub fn Point.degrees_to(self, other: Point) -> Int {
  F64(other.y - @y).atan2(F64(other.x - @x)).to_degrees().round().to_int_clamped()
}

pub fn Point.turned(self, degrees: Int) -> Point {
  angle = F64(degrees).to_radians()
  (x, y) = (F64(@x), F64(@y))
  Point.nearest(x * angle.cos() - y * angle.sin(), x * angle.sin() + y * angle.cos())
}

// A disc includes its rim.
pub fn Disc.contains(self, point: Point) -> Bool {
  (x, y) = (point.x - @center.x, point.y - @center.y)
  x * x + y * y <= @radius * @radius
}

pub fn Disc.widened(self, extra: Int) -> Disc {
  claim result.center == @center and result.radius == @radius + extra

  Disc { center: @center, radius: @radius + extra }
}

pub fn Segment.length(self) -> F64 { @from.distance_to(@to) }
pub fn Segment.middle(self) -> Point { @point_at(0.5) }
pub fn Segment.reversed(self) -> Segment { Segment { from: @to, to: @from } }

pub fn Segment.point_at(self, fraction: F64) -> Point {
  @from.plus(Point.nearest(F64(@to.x - @from.x) * fraction, F64(@to.y - @from.y) * fraction))
}

// The point's distance from the segment's line, times the segment's length. It's positive on the
// right of someone who walks from `from` to `to`.
pub fn Segment.side(self, point: Point) -> Int {
  (@to.x - @from.x) * (point.y - @from.y) - (@to.y - @from.y) * (point.x - @from.x)
}

// How far along the segment's line the point is, times the segment's length.
fn Segment.progress(self, point: Point) -> Int {
  (@to.x - @from.x) * (point.x - @from.x) + (@to.y - @from.y) * (point.y - @from.y)
}

pub fn Segment.length_squared(self) -> Int { @progress(@to) }

// Whether the whole disc is on the right of the segment's line.
pub fn Segment.has_on_right(self, disc: Disc) -> Bool {
  side = @side(disc.center)
  side >= 0 and side * side >= disc.radius * disc.radius * @length_squared()
}

// Whether any part of the segment is in the disc.
pub fn Segment.touches(self, disc: Disc) -> Bool {
  if disc.contains(@from) or disc.contains(@to) { return true }

  side = @side(disc.center)
  0 < @progress(disc.center) < @length_squared()
    and side * side <= disc.radius * disc.radius * @length_squared()
}

// Whether the two segments have a point in common.
pub fn Segment.meets(self, other: Segment) -> Bool {
  not (@ends_before(other, 0) or other.ends_before(self, 0) or @passes(other) or other.passes(self))
}

fn Segment.ends_before(self, other: Segment, gap: Distance) -> Bool {
  max(@from.x, @to.x) + gap < min(other.from.x, other.to.x)
    or max(@from.y, @to.y) + gap < min(other.from.y, other.to.y)
}

// Whether all of the other segment is on one side of this one's line.
fn Segment.passes(self, other: Segment) -> Bool {
  (first, second) = (@side(other.from), @side(other.to))
  (first > 0 and second > 0) or (first < 0 and second < 0)
}

// Whether every point of the segment is more than `gap` from the disc.
pub fn Segment.is_clear_of(self, disc: Disc, gap: Radius) -> Bool {
  @is_apart_from(Segment { from: disc.center, to: disc.center }, disc.radius + gap)
}

// Whether every point of the segment is more than `gap` from every point of the other. The shortest
// way between two segments is square to one of them, or joins two ends, so those are the ways to
// try. The first two tests are only there for speed.
pub fn Segment.is_apart_from(self, other: Segment, gap: Distance) -> Bool {
  @ends_before(other, gap)
    or other.ends_before(self, gap)
    or @is_apart_along(other, @from.y - @to.y, @to.x - @from.x, gap)
    or @is_apart_along(other, other.from.y - other.to.y, other.to.x - other.from.x, gap)
    or @is_apart_along(other, other.from.x - @from.x, other.from.y - @from.y, gap)
    or @is_apart_along(other, other.from.x - @to.x, other.from.y - @to.y, gap)
    or @is_apart_along(other, other.to.x - @from.x, other.to.y - @from.y, gap)
    or @is_apart_along(other, other.to.x - @to.x, other.to.y - @to.y, gap)
}

// Whether someone who walks in the direction (x, y) passes all of one segment, and then goes more
// than `gap` before reaching the other.
pub fn Segment.is_apart_along(self, other: Segment, x: Offset, y: Offset, gap: Distance) -> Bool {
  (a, b) = (x * @from.x + y * @from.y, x * @to.x + y * @to.y)
  (c, d) = (x * other.from.x + y * other.from.y, x * other.to.x + y * other.to.y)
  space = max(min(c, d) - max(a, b), min(a, b) - max(c, d))
  space > 0 and space * space > gap * gap * (x * x + y * y)
}
