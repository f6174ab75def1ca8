// The rules lean on some quick tests in geometry.stet. These theorems say what each test means for
// every point, even those between the grid's, so that a slip in a formula can't weaken a rule.
import ./geometry { Disc, Distance, Offset, Point, Radius, Segment }
import ./polygon { Polygon }

// The point at (x / scale, y / scale).
spec data Spot { x: Int, y: Int, scale: Int }

// The point that's `step` steps along a segment which is `steps` steps long.
spec fn spot_on(line: Segment, step: Int, steps: Int) -> Spot {
  Spot {
    x: steps * line.from.x + step * (line.to.x - line.from.x),
    y: steps * line.from.y + step * (line.to.y - line.from.y),
    scale: steps,
  }
}

spec fn is_in(spot: Spot, disc: Disc) -> Bool {
  (x, y) = (spot.x - spot.scale * disc.center.x, spot.y - spot.scale * disc.center.y)
  x * x + y * y <= spot.scale * spot.scale * disc.radius * disc.radius
}

spec fn side_of(spot: Spot, line: Segment) -> Int {
  (line.to.x - line.from.x) * (spot.y - spot.scale * line.from.y)
    - (line.to.y - line.from.y) * (spot.x - spot.scale * line.from.x)
}

// An edge that doesn't touch a hole or an eye is outside it along its whole length.
pub proof fn no_point_is_in_an_untouched_disc(line: Segment, disc: Disc, step: Int, steps: Int) {
  require 0 <= step <= steps and steps > 0 and not line.touches(disc)
  claim not is_in(spot_on(line, step, steps), disc)

  (x, y) = (line.from.x - disc.center.x, line.from.y - disc.center.y)
  (dx, dy) = (line.to.x - line.from.x, line.to.y - line.from.y)
  if x * dx + y * dy >= 0 {
    heads_away(x, y, dx, dy, disc.radius, step, steps)
  } else if (x + dx) * dx + (y + dy) * dy <= 0 {
    heads_away(x + dx, y + dy, -dx, -dy, disc.radius, steps - step, steps)
  } else {
    passes_wide(x, y, dx, dy, disc.radius, step, steps)
  }
}

// An edge that doesn't meet a joint has no point in common with it.
pub proof fn no_point_is_shared(a: Segment, b: Segment, a_step: Int, b_step: Int, steps: Int) {
  require 0 <= a_step <= steps and 0 <= b_step <= steps and steps > 0 and not a.meets(b)
  claim spot_on(a, a_step, steps) != spot_on(b, b_step, steps)

  stays_between(a.from.x, a.to.x, a_step, steps)
  stays_between(a.from.y, a.to.y, a_step, steps)
  stays_between(b.from.x, b.to.x, b_step, steps)
  stays_between(b.from.y, b.to.y, b_step, steps)
  keeps_its_side(a, b, a_step, steps)
  keeps_its_side(b, a, b_step, steps)
}

// Two spots of the same scale are more than `gap` apart.
spec fn are_apart(a: Spot, b: Spot, gap: Int) -> Bool {
  norm(b.x - a.x, b.y - a.y) > square(a.scale) * square(gap)
}

// A stitch that's apart from a joint, or from another stitch, is so along the whole length of both.
pub proof fn every_point_is_apart(
  a: Segment,
  b: Segment,
  gap: Distance,
  a_step: Int,
  b_step: Int,
  steps: Int,
) {
  require 0 <= a_step <= steps and 0 <= b_step <= steps and steps > 0 and a.is_apart_from(b, gap)
  claim are_apart(spot_on(a, a_step, steps), spot_on(b, b_step, steps), gap)

  is_apart_by(a, b, 1, 0, gap, a_step, b_step, steps)
  is_apart_by(a, b, 0, 1, gap, a_step, b_step, steps)
  is_apart_by(a, b, a.from.y - a.to.y, a.to.x - a.from.x, gap, a_step, b_step, steps)
  is_apart_by(a, b, b.from.y - b.to.y, b.to.x - b.from.x, gap, a_step, b_step, steps)
  is_apart_by(a, b, b.from.x - a.from.x, b.from.y - a.from.y, gap, a_step, b_step, steps)
  is_apart_by(a, b, b.from.x - a.to.x, b.from.y - a.to.y, gap, a_step, b_step, steps)
  is_apart_by(a, b, b.to.x - a.from.x, b.to.y - a.from.y, gap, a_step, b_step, steps)
  is_apart_by(a, b, b.to.x - a.to.x, b.to.y - a.to.y, gap, a_step, b_step, steps)
  prove a.is_apart_along(b, 1, 0, gap)
    == (max(a.from.x, a.to.x) + gap < min(b.from.x, b.to.x)
      or max(b.from.x, b.to.x) + gap < min(a.from.x, a.to.x))
  prove a.is_apart_along(b, 0, 1, gap)
    == (max(a.from.y, a.to.y) + gap < min(b.from.y, b.to.y)
      or max(b.from.y, b.to.y) + gap < min(a.from.y, a.to.y))
}

// Thread is painted as far as `gap` from its stitch. If the stitch is that clear of a hole or an
// eye, then no point of the thread is in it.
pub proof fn no_thread_is_in_a_disc(
  stitch: Segment,
  disc: Disc,
  gap: Radius,
  step: Int,
  steps: Int,
  x: Int,
  y: Int,
) {
  spec paint = Spot { x, y, scale: steps }

  require 0 <= step <= steps and steps > 0 and stitch.is_clear_of(disc, gap)
  require not are_apart(spot_on(stitch, step, steps), paint, gap)

  claim not is_in(paint, disc)

  middle = spot_on(stitch, step, steps)
  every_point_is_apart(
    stitch,
    Segment { from: disc.center, to: disc.center },
    disc.radius + gap,
    step,
    0,
    steps,
  )
  if is_in(paint, disc) {
    triangle_inequality(
      x - middle.x,
      y - middle.y,
      steps * disc.center.x - x,
      steps * disc.center.y - y,
      steps * gap,
      steps * disc.radius,
    )
  }
}

// No point of a covered hole, or of its margin, is beyond an edge of the patch.
pub proof fn no_point_is_beyond_the_edge(edge: Segment, disc: Disc, x: Int, y: Int, scale: Int) {
  require scale > 0 and edge.has_on_right(disc) and is_in(Spot { x, y, scale }, disc)
  claim side_of(Spot { x, y, scale }, edge) >= 0

  (dx, dy) = (edge.to.x - edge.from.x, edge.to.y - edge.from.y)
  side = dx * (disc.center.y - edge.from.y) - dy * (disc.center.x - edge.from.x)
  falls_short(
    x - scale * disc.center.x,
    y - scale * disc.center.y,
    dx,
    dy,
    disc.radius,
    side,
    scale,
  )
}

// The spot is an average of the triangle's corners, in which none has a negative weight.
spec fn is_in_triangle(spot: Spot, a: Point, b: Point, c: Point) -> Bool {
  of_a = side_of(spot, Segment { from: b, to: c })
  of_b = side_of(spot, Segment { from: c, to: a })
  of_c = side_of(spot, Segment { from: a, to: b })
  total = of_a + of_b + of_c
  of_a >= 0
    and of_b >= 0
    and of_c >= 0
    and total > 0
    and total * spot.x == spot.scale * (of_a * a.x + of_b * b.x + of_c * c.x)
    and total * spot.y == spot.scale * (of_a * a.y + of_b * b.y + of_c * c.y)
}

// Inside every edge means under the cloth: each point of a covered hole, or of its margin, lies
// between three of the patch's corners.
pub proof fn every_point_is_under_the_cloth(
  patch: Polygon,
  disc: Disc,
  x: Int,
  y: Int,
  scale: Int,
) {
  require scale > 0 and patch.covers(disc) and is_in(Spot { x, y, scale }, disc)
  claim any edge in patch.edges {
    is_in_triangle(Spot { x, y, scale }, patch.edges[0].from, edge.from, edge.to)
  }

  prove every edge in patch.edges { side_of(Spot { x, y, scale }, edge) >= 0 } by {
    no_point_is_beyond_the_edge(edge, disc, x, y, scale)
  }

  is_in_the_fan(patch.edges, Spot { x, y, scale }, 1)
}

// The rest are the lemmas that those need. In them, (x, y) is measured from the disc's center, and
// (dx, dy) runs along the segment.

spec fn square(n: Int) -> Int { n * n }
spec fn norm(x: Int, y: Int) -> Int { x * x + y * y }

proof fn cauchy_schwarz(x: Int, y: Int, dx: Int, dy: Int) {
  claim square(dx * y - dy * x) <= norm(dx, dy) * norm(x, y)

  prove square(dx * y - dy * x) + square(dx * x + dy * y) == norm(dx, dy) * norm(x, y)
}

proof fn scaling_keeps_order(low: Int, high: Int, factor: Int) {
  claim if low <= high and factor >= 0 { factor * low <= factor * high }
  claim if low < high and factor > 0 { factor * low < factor * high }
}

proof fn smaller_square(small: Int, large: Int) {
  require large >= 0 and square(small) <= square(large)
  claim large + small >= 0
}

proof fn larger_square(small: Int, large: Int) {
  require 0 <= small <= large
  claim square(small) <= square(large)
}

proof fn heads_away(x: Int, y: Int, dx: Int, dy: Int, radius: Int, step: Int, steps: Int) {
  require step >= 0 and steps > 0 and norm(x, y) > square(radius) and x * dx + y * dy >= 0
  claim norm(steps * x + step * dx, steps * y + step * dy) > square(steps) * square(radius)
}

proof fn passes_wide(x: Int, y: Int, dx: Int, dy: Int, radius: Int, step: Int, steps: Int) {
  require steps > 0 and square(dx * y - dy * x) > square(radius) * norm(dx, dy)
  claim norm(steps * x + step * dx, steps * y + step * dy) > square(steps) * square(radius)

  (far_x, far_y) = (steps * x + step * dx, steps * y + step * dy)
  cauchy_schwarz(far_x, far_y, dx, dy)
  scaling_keeps_order(square(radius) * norm(dx, dy), square(dx * y - dy * x), square(steps))
}

proof fn falls_short(x: Int, y: Int, dx: Int, dy: Int, radius: Int, side: Int, scale: Int) {
  require scale > 0 and norm(x, y) <= square(scale) * square(radius)
  require side >= 0 and square(side) >= square(radius) * norm(dx, dy)
  claim scale * side + (dx * y - dy * x) >= 0

  cauchy_schwarz(x, y, dx, dy)
  scaling_keeps_order(square(radius) * norm(dx, dy), square(side), square(scale))
  smaller_square(dx * y - dy * x, scale * side)
}

proof fn stays_between(start: Int, end: Int, step: Int, steps: Int) {
  require 0 <= step <= steps
  claim steps * min(start, end) <= steps * start + step * (end - start) <= steps * max(start, end)
}

proof fn keeps_its_side(line: Segment, other: Segment, step: Int, steps: Int) {
  require 0 <= step <= steps and steps > 0

  spec start = side_of(spot_on(line, 0, 1), other)
  spec end = side_of(spot_on(line, 1, 1), other)
  claim side_of(spot_on(line, step, steps), line) == 0
  claim if start > 0 and end > 0 { side_of(spot_on(line, step, steps), other) > 0 }
  claim if start < 0 and end < 0 { side_of(spot_on(line, step, steps), other) < 0 }

  prove side_of(spot_on(line, step, steps), other) == steps * start + step * (end - start)

  // The distance from the other line changes evenly, so it lies between those of the two ends.
  stays_between(start, end, step, steps)
}

// Lines from the first corner cut a polygon into a fan of triangles. This tries them in turn.
proof fn is_in_the_fan(edges: [Segment], spot: Spot, i: Int) {
  require polygon.is_convex_loop(edges) and spot.scale > 0 and 1 <= i < edges.size - 1
  require every edge in edges { side_of(spot, edge) >= 0 }
  require side_of(spot, Segment { from: edges[0].from, to: edges[i].from }) >= 0
  claim any edge in edges { is_in_triangle(spot, edges[0].from, edge.from, edge.to) }
  decreases edges.size - i

  (a, b, c) = (edges[0].from, edges[i].from, edges[i].to)
  if side_of(spot, Segment { from: c, to: a }) >= 0 {
    is_between_corners(spot, a, b, c)
  } else {
    is_in_the_fan(edges, spot, i + 1)
  }
}

proof fn is_between_corners(spot: Spot, a: Point, b: Point, c: Point) {
  spec of_a = side_of(spot, Segment { from: b, to: c })
  spec of_b = side_of(spot, Segment { from: c, to: a })
  spec of_c = side_of(spot, Segment { from: a, to: b })

  require spot.scale > 0 and Segment { from: b, to: c }.side(a) > 0
  require of_a >= 0 and of_b >= 0 and of_c >= 0

  claim is_in_triangle(spot, a, b, c)

  // The weights are three smaller triangles, which add up to the whole one.
  prove of_a + of_b + of_c == spot.scale * Segment { from: b, to: c }.side(a)
}

proof fn triangle_inequality(x: Int, y: Int, dx: Int, dy: Int, first: Int, second: Int) {
  require first >= 0 and second >= 0
  require norm(x, y) <= square(first) and norm(dx, dy) <= square(second)
  claim norm(x + dx, y + dy) <= square(first + second)

  cauchy_schwarz(x, y, -dy, dx)
  scaling_keeps_order(norm(x, y), square(first), norm(dx, dy))
  smaller_square(-(x * dx + y * dy), first * second)
}

proof fn is_apart_by(
  a: Segment,
  b: Segment,
  x: Offset,
  y: Offset,
  gap: Distance,
  a_step: Int,
  b_step: Int,
  steps: Int,
) {
  require 0 <= a_step <= steps and 0 <= b_step <= steps and steps > 0
  claim if a.is_apart_along(b, x, y, gap) {
    are_apart(spot_on(a, a_step, steps), spot_on(b, b_step, steps), gap)
  }

  if a.is_apart_along(b, x, y, gap) {
    (a_from, a_to) = (x * a.from.x + y * a.from.y, x * a.to.x + y * a.to.y)
    (b_from, b_to) = (x * b.from.x + y * b.from.y, x * b.to.x + y * b.to.y)
    (p, q) = (spot_on(a, a_step, steps), spot_on(b, b_step, steps))

    // Measured in this direction, each spot lies between the ends of its segment.
    stays_between(a_from, a_to, a_step, steps)
    stays_between(b_from, b_to, b_step, steps)
    ahead = min(b_from, b_to) - max(a_from, a_to)
    behind = min(a_from, a_to) - max(b_from, b_to)
    if ahead >= behind {
      is_far_along(q.x - p.x, q.y - p.y, x, y, ahead, gap, steps)
    } else {
      is_far_along(q.x - p.x, q.y - p.y, -x, -y, behind, gap, steps)
    }
  }
}

proof fn is_far_along(x: Int, y: Int, dx: Int, dy: Int, space: Int, gap: Int, steps: Int) {
  require steps > 0 and space > 0 and square(space) > square(gap) * norm(dx, dy)
  require dx * x + dy * y >= steps * space
  claim norm(x, y) > square(steps) * square(gap)

  cauchy_schwarz(x, y, -dy, dx)
  larger_square(steps * space, dx * x + dy * y)
  scaling_keeps_order(square(gap) * norm(dx, dy), square(space), square(steps))
}
