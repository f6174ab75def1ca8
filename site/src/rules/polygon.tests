import ./shapes { box, disc, distance_between, segment }

type Small = Int where -15 <= it <= 15
type SmallRadius = Int where 0 <= it <= 12

test "a polygon is measured" {
  shape = box(10, 20, 50, 50)
  expect shape.area() == 1200 and shape.perimeter() == 140.0
  expect shape.bounds() == (Point(10, 20), Point(50, 50))
  expect shape.center() == Point(30, 35) and shape.radius() == 25
  expect shape.point_along(45.0) == Point(50, 25)
  expect shape.point_along(-5.0) == Point(10, 25)
}

test "points in a line make no polygon" {
  expect Polygon.around([]) is none
  expect Polygon.around([Point(0, 0), Point(2, 2), Point(1, 1), Point(1, 1)]) is none
}

test "a polygon holds every point that it was made around" (pairs: List<(i8, i8)>) {
  points = pairs.map(((x, y)) => Point(x, y))
  shape = Polygon.around(points) else return
  expect points.all(point => shape.contains(point))
  expect shape.corners().all(corner => points.has(corner))
}

test "corners that go the wrong way, dent, run flat or go round twice make no polygon" {
  (a, b, c, d, e) = (Point(5, 0), Point(10, 4), Point(8, 10), Point(2, 10), Point(0, 4))
  expect joining([a, b, c, d, e])?.corners() == [a, b, c, d, e]
  expect joining([e, d, c, b, a]) is none
  expect joining([a, b, Point(5, 5), d, e]) is none
  expect joining([a, b, c, Point(5, 10), d, e]) is none
  expect joining([a, c, e, b, d]) is none
}

// A small grid is full of ties and of points in a line, which is where a hull goes wrong.
test "every set of points on a small grid has a hull, unless they're in a line" {
  for mask in 0..1 << 12 {
    points =
      List.filled_by(12, i => i).filter(i => ((mask >> i) & 1) == 1).map(i => Point(i % 4, i / 4))
    is_flat = points.all(a => points.all(b => points.all(c => b.minus(a).cross(c.minus(a)) == 0)))
    shape = Polygon.around(points + points.reversed())
    expect (shape is none) == is_flat
    if shape is some(hull) {
      expect points.all(point => hull.contains(point))
      expect hull.corners().all(corner => points.has(corner))
    }
  }
}

test "covering takes all of a disc, and touching takes any of it" {
  shape = box(0, 0, 40, 40)
  expect shape.covers(disc(10, 10, 10)) and not shape.covers(disc(9, 10, 10))
  expect shape.touches(disc(20, 20, 1)) and shape.touches(disc(43, 44, 5))
  expect not shape.touches(disc(44, 44, 5))
}

test "polygons are near when they cross, nest or nearly touch" {
  shape = box(0, 0, 90, 30)
  expect shape.is_near(box(40, -50, 50, 80), 1)
  expect shape.is_near(box(10, 10, 20, 20), 1) and box(10, 10, 20, 20).is_near(shape, 1)
  expect shape.is_near(box(-50, 35, 200, 60), 5) and not shape.is_near(box(-50, 35, 200, 60), 4)
}

test "a cut leaves what's on the right of the blade" {
  shape = box(0, 0, 40, 40)
  expect shape.right_of(segment(0, 10, 5, 10)) == box(0, 10, 40, 40)
  expect shape.right_of(segment(5, 10, 0, 10)) == box(0, 0, 40, 10)
  expect shape.right_of(segment(0, -5, 5, -5)) == shape
  expect shape.right_of(segment(0, 40, 5, 40)) is none
}

fn hull_of(pairs: [(Small, Small)]) -> Polygon? {
  Polygon.around(pairs.map(((x, y)) => Point(x, y)))
}

// A ray to the right crosses the outline an odd number of times. This doesn't rely on convexity.
fn is_enclosed(shape: Polygon, point: Point) -> Bool {
  crossings = shape.edges.count(edge => {
    (a, b) = (edge.from, edge.to)
    (a.y > point.y) != (b.y > point.y)
      and F64(point.x - a.x) < F64(b.x - a.x) * F64(point.y - a.y) / F64(b.y - a.y)
  })

  crossings % 2 == 1
}

fn distance_to_edge(shape: Polygon, line: Segment) -> F64 {
  var nearest = F64.infinity()
  for edge in shape.edges { nearest = min(nearest, distance_between(edge, line)) }
  nearest
}

fn distance_to_cloth(shape: Polygon, line: Segment) -> F64 {
  if is_enclosed(shape, line.from) { 0.0 } else { distance_to_edge(shape, line) }
}

// The claims are worded with these four, so a slip in one would change a rule and its claim alike.
test "covering, touching, meeting and nearness agree with measured distances" (
  first: [(Small, Small); 5],
  second: [(Small, Small); 4],
  radius: SmallRadius,
) {
  shape = hull_of(first) else return
  other = hull_of(second) else return
  for edge in other.edges {
    (round, dot) = (Disc { center: edge.from, radius }, Segment { ..edge, to: edge.from })
    expect shape.touches(round) == (distance_to_cloth(shape, dot) < F64(radius) + 1e-9)
    expect shape.meets(edge) == (distance_to_cloth(shape, edge) < 1e-9)
    expect shape.covers(round)
      == (distance_to_cloth(shape, dot) < 1e-9
        and distance_to_edge(shape, dot) > F64(radius) - 1e-9)
  }

  is_near = other.edges.any(edge => distance_to_cloth(shape, edge) < F64(radius) + 1e-9)
    or is_enclosed(other, shape.edges[0].from)
  expect shape.is_near(other, radius) == is_near
}
