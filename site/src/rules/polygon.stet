// Convex polygons, which are the shape of every scrap and of each part of the bear.
import ./geometry { Disc, Point, Segment }

// The edges run clockwise, so the inside is on the right of each.
pub type Polygon { pub readonly edges: List<Segment> }
  claim is_convex_loop(@edges)

// Each edge ends where the next begins, and has every corner but its own two strictly on its right.
// So the edges go round just once, clockwise, with no dent and no flat corner.
pub spec fn is_convex_loop(edges: [Segment]) -> Bool {
  edges.size >= 3
    and (every i in 1..edges.size { edges[i - 1].to == edges[i].from })
    and edges[edges.size - 1].to == edges[0].from
    and every i in 0..edges.size { has_the_rest_on_right(edges, i) }
}

spec fn has_the_rest_on_right(edges: [Segment], i: Int) -> Bool {
  every j, other in edges {
    j == i or j == i + 1 or j == i + 1 - edges.size or edges[i].side(other.from) > 0
  }
}

// The smallest convex polygon that holds the points. It's none if they're all in a line.
pub fn Polygon.around(points: [Point]) -> Polygon? {
  sorted = points.sorted_by(point => (point.x, point.y))
  corners = half_hull(sorted) + half_hull(sorted.reversed())
  if corners.size < 3 { return none }

  joining(corners) else panic("a hull is convex")
}

// Every polygon is made here. It's none unless the corners go clockwise round a convex shape.
fn joining(corners: [Point]) -> Polygon? {
  require corners.size >= 3

  edges = List.filled_by(corners.size, i => Segment {
    from: corners[i],
    to: corners[if i + 1 == corners.size { 0 } else { i + 1 }],
  })

  for i in 0..edges.size {
    if not bounds_the_rest(edges, i) { return none }
  }

  Polygon { edges }
}

fn bounds_the_rest(edges: [Segment], i: Int) -> Bool {
  require 0 <= i < edges.size
  claim result == has_the_rest_on_right(edges, i)

  next = if i + 1 == edges.size { 0 } else { i + 1 }
  for j, other in edges {
    if j != i and j != next and edges[i].side(other.from) <= 0 { return false }
  }

  true
}

// This is one pass of Andrew's monotone chain. It leaves the last point for the other pass.
fn half_hull(sorted: [Point]) -> List<Point> {
  var chain = List<Point>()
  for point in sorted {
    while chain.size >= 2 {
      last_edge = Segment { from: chain[chain.size - 2], to: chain[chain.size - 1] }
      if last_edge.side(point) > 0 { break }
      _ = chain.pop()
    }

    chain.push(point)
  }

  _ = chain.pop()
  chain
}

pub fn Polygon.corners(self) -> List<Point> { @edges.map(edge => edge.from) }
pub fn Polygon.perimeter(self) -> F64 { @edges.sum(edge => edge.length()) }
pub fn Polygon.area(self) -> Int { @twice_area() / 2 }
fn Polygon.twice_area(self) -> Int { @edges.sum(edge => edge.from.cross(edge.to)) }

// A polygon that isn't a sliver is at least two units wide, so rounding its corners can't flatten
// it.
pub fn Polygon.is_sliver(self) -> Bool { F64(@area()) < @perimeter() }

// The top left and bottom right corners of the box around it.
pub fn Polygon.bounds(self) -> (Point, Point) {
  var low = @edges[0].from, high = @edges[0].from
  for corner in @corners() {
    low = Point(min(low.x, corner.x), min(low.y, corner.y))
    high = Point(max(high.x, corner.x), max(high.y, corner.y))
  }

  (low, high)
}

// The point on which the polygon would balance.
pub fn Polygon.center(self) -> Point {
  x = @edges.sum(edge => (edge.from.x + edge.to.x) * edge.from.cross(edge.to))
  y = @edges.sum(edge => (edge.from.y + edge.to.y) * edge.from.cross(edge.to))
  weight = F64(3 * @twice_area())
  Point.nearest(F64(x) / weight, F64(y) / weight)
}

// How far the furthest corner is from the center.
pub fn Polygon.radius(self) -> Int {
  center = @center()
  var furthest = 0.0
  for corner in @corners() { furthest = max(furthest, corner.distance_to(center)) }
  furthest.ceil().to_int_clamped()
}

pub fn Polygon.contains(self, point: Point) -> Bool { @edges.all(edge => edge.side(point) >= 0) }

// Whether all of the disc is under the polygon.
pub fn Polygon.covers(self, disc: Disc) -> Bool { @edges.all(edge => edge.has_on_right(disc)) }

// Whether any of the disc is under the polygon.
pub fn Polygon.touches(self, disc: Disc) -> Bool {
  @contains(disc.center) or @edges.any(edge => edge.touches(disc))
}

// Whether any of the segment is under the polygon.
pub fn Polygon.meets(self, segment: Segment) -> Bool {
  @contains(segment.from) or @edges.any(edge => edge.meets(segment))
}

// Whether the two polygons overlap, or come within `gap` of each other.
pub fn Polygon.is_near(self, other: Polygon, gap: Int) -> Bool {
  other.edges.any(edge => @meets(edge) or @touches(Disc { center: edge.from, radius: gap }))
    or @edges.any(edge => other.touches(Disc { center: edge.from, radius: gap }))
}

// How far a cut's two new corners are put from the grid's nearest points. They're where the outline
// leaves the piece, and where it comes back.
pub data Rounding { leaving: Point = Point(0, 0), returning: Point = Point(0, 0) }

// Each way to move those corners by up to 2 units, with the smallest first.
pub fn roundings() -> List<Rounding> {
  nudges = List.filled_by(25, i => Point(i % 5 - 2, i / 5 - 2))
  nudges
    .flat_map(leaving => nudges.map(returning => Rounding { leaving, returning }))
    .sorted_by(it => it.leaving.dot(it.leaving) + it.returning.dot(it.returning))
}

// The part that's on the right of the blade's line, or none if there's nothing there.
pub fn Polygon.right_of(self, blade: Segment, rounding: Rounding = Rounding {}) -> Polygon? {
  var kept = List<Point>()
  for edge in @edges {
    (start, end) = (blade.side(edge.from), blade.side(edge.to))
    if start >= 0 { kept.push(edge.from) }
    if (start < 0) != (end < 0) {
      nearest = edge.point_at(F64(start) / F64(start - end))
      kept.push(nearest.plus(if end < 0 { rounding.leaving } else { rounding.returning }))
    }
  }

  Polygon.around(kept)
}

// Where a walk of this length round the outline ends. It starts at the first corner.
pub fn Polygon.point_along(self, distance: F64) -> Point {
  var left = distance.floor_mod(@perimeter())
  for edge in @edges {
    if left <= edge.length() { return edge.point_at(left / edge.length()) }
    left -= edge.length()
  }

  @edges[0].from
}
