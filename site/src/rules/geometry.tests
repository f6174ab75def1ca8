import ./shapes { distance_between, segment }

type Small = Int where -12 <= it <= 12
type SmallRadius = Int where 0 <= it <= 12

const coin = Disc { center: Point(0, 0), radius: 5 }

expect Point(10, 0).turned(90) == Point(0, 10)
expect Point(1, 1).degrees_to(Point(1, -9)) == -90
expect coin.contains(Point(3, 4)) and not coin.contains(Point(4, 4))

test "a segment touches a disc that it passes through or grazes" {
  expect segment(-9, 0, 9, 0).touches(coin)
  expect segment(-9, 5, 9, 5).touches(coin)
  expect not segment(-9, 6, 9, 6).touches(coin)
  expect not segment(6, 0, 20, 0).touches(coin)
  expect not segment(6, 0, 6, 0).touches(coin)
}

test "segments meet when they cross, touch or overlap" {
  expect segment(0, 0, 9, 9).meets(segment(0, 9, 9, 0))
  expect segment(0, 0, 9, 0).meets(segment(4, 0, 4, 7))
  expect segment(0, 0, 9, 0).meets(segment(9, 0, 20, 0))
  expect not segment(0, 0, 9, 0).meets(segment(10, 0, 20, 0))
  expect not segment(0, 0, 9, 9).meets(segment(5, 4, 9, 0))
}

test "a disc may rest against a line, but not reach over it" {
  expect segment(-9, -5, 9, -5).has_on_right(coin)
  expect not segment(-9, -4, 9, -4).has_on_right(coin)
  expect not segment(9, -5, -9, -5).has_on_right(coin)
}

test "touching agrees with a walk along the segment" (ends: [Small; 4], radius: SmallRadius) {
  line = segment(ends[0], ends[1], ends[2], ends[3])
  var nearest = F64.infinity()
  for step in 0..=1000 {
    part = F64(step) / 1000.0
    x = F64(line.from.x) + part * F64(line.to.x - line.from.x)
    y = F64(line.from.y) + part * F64(line.to.y - line.from.y)
    nearest = min(nearest, x.hypot(y))
  }

  if not nearest.is_near(F64(radius), 0.02) {
    expect line.touches(Disc { ..coin, radius }) == (nearest < F64(radius))
  }
}

test "segments that are just the gap from each other aren't apart" {
  expect segment(0, 0, 9, 0).is_apart_from(segment(3, 7, 5, 20), 6)
  expect not segment(0, 0, 9, 0).is_apart_from(segment(3, 6, 5, 20), 6)
  expect segment(-9, 9, 9, 9).is_clear_of(coin, 3) and not segment(-9, 8, 9, 8).is_clear_of(coin, 3)
}

// It's proved that segments which pass are apart. This shows that none is refused for nothing.
test "being apart agrees with the measured distance" (ends: [Small; 8], gap: SmallRadius) {
  a = segment(ends[0], ends[1], ends[2], ends[3])
  b = segment(ends[4], ends[5], ends[6], ends[7])
  expect a.is_apart_from(b, gap) == (distance_between(a, b) > F64(gap) + 1e-9)
  expect a.meets(b) == (distance_between(a, b) < 1e-9)
}
