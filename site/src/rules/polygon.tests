import ./shapes { box, disc, segment }

test "a polygon is measured" {
  shape = box(10, 20, 50, 50)
  expect shape.area() == 1200 and shape.perimeter() == 140.0
  expect shape.bounds() == (Point(10, 20), Point(50, 50))
  expect shape.center() == Point(30, 35) and shape.radius() == 25
  expect shape.point_along(45.0) == Point(50, 25)
  expect shape.point_along(-5.0) == Point(10, 25)
}

test "points in a line make no polygon" {
  expect Polygon.around([]) is none
  expect Polygon.around([Point(0, 0), Point(2, 2), Point(1, 1), Point(1, 1)]) is none
}

test "a polygon holds every point that it was made around" (pairs: List<(i8, i8)>) {
  points = pairs.map(((x, y)) => Point(x, y))
  shape = Polygon.around(points) else return
  expect points.all(point => shape.contains(point))
  expect shape.corners().all(corner => points.has(corner))
}

test "covering takes all of a disc, and touching takes any of it" {
  shape = box(0, 0, 40, 40)
  expect shape.covers(disc(10, 10, 10)) and not shape.covers(disc(9, 10, 10))
  expect shape.touches(disc(20, 20, 1)) and shape.touches(disc(43, 44, 5))
  expect not shape.touches(disc(44, 44, 5))
}

test "polygons are near when they cross, nest or nearly touch" {
  shape = box(0, 0, 90, 30)
  expect shape.is_near(box(40, -50, 50, 80), 1)
  expect shape.is_near(box(10, 10, 20, 20), 1) and box(10, 10, 20, 20).is_near(shape, 1)
  expect shape.is_near(box(-50, 35, 200, 60), 5) and not shape.is_near(box(-50, 35, 200, 60), 4)
}

test "a cut leaves what's on the right of the blade" {
  shape = box(0, 0, 40, 40)
  expect shape.right_of(segment(0, 10, 5, 10)) == box(0, 10, 40, 40)
  expect shape.right_of(segment(5, 10, 0, 10)) == box(0, 0, 40, 10)
  expect shape.right_of(segment(0, -5, 5, -5)) == shape
  expect shape.right_of(segment(0, 40, 5, 40)) is none
}
