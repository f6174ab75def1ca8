import random
import ./shapes { box, disc, distance_between, distance_to_point, outline_of, segment }
import ./story

// This is 360 round, which is twenty stitches.
const tummy_patch = box(-45, 550, 45, 640)

fn hazards(outline: Polygon, holes: [Disc] = []) -> Set<Hazard> {
  Set.of(route(outline, holes).gaps.map(gap => gap.hazard))
}

test "stitches are evenly spaced, and straddle the edge" {
  seam = route(tummy_patch, [])
  expect seam.stitches.size == 20 and seam.gaps.is_empty()
  expect seam.stitches[0] == segment(-41, 554, -49, 546)
  expect seam.stitches[1] == segment(-27, 556, -27, 544)
  expect seam.stitches[6] == segment(39, 568, 51, 568)
}

expect stitches_needed(box(-45, 550, 46, 640)) == 21

test "a stitch slides along the edge to miss a hole beside it" {
  seam = route(tummy_patch, [disc(-27, 532, 12)])
  expect seam.gaps.is_empty()
  expect seam.stitches[1] == segment(-24, 556, -24, 548)
}

test "a stitch is made shorter if its thread would touch a hole that its line misses" {
  seam = route(tummy_patch, [disc(-27, 531, 12)])
  expect seam.gaps.is_empty()
  expect seam.stitches[1] == segment(-27, 556, -27, 548)
}

// The thread is 6 wide, and a joint's line is 2 wide.
fn expect_thread_keeps_clear(stitches: [Segment], holes: [Disc]) {
  for stitch in stitches {
    for it in holes + bear.eyes + [bear.snout] {
      expect distance_to_point(stitch, it.center) > F64(it.radius + 3)
    }

    expect bear.joints.all(joint => distance_between(stitch, joint) > 4.0)
  }
}

test "the thread that once lay in a hole, and on his nose, now keeps out" {
  (visit, outline) = each(
    (11, outline_of([263, 781, 294, 757, 340, 766, 353, 791, 334, 841, 299, 860])),
    (4, outline_of([-36, 160, 53, 46, 114, 103, 61, 188, -1, 226, -35, 208])),
  )
  holes = story.puzzle(visit).holes
  seam = route(outline, holes)
  expect seam.gaps.is_empty()
  expect_thread_keeps_clear(seam.stitches, holes)
}

test "a stitch that can't get clear leaves a gap" {
  expect hazards(tummy_patch, holes: [disc(0, 550, 18)]) == Set.of([Hazard.hole])
  expect hazards(box(30, 120, 120, 205)) == Set.of([Hazard.eye])
  expect hazards(box(-30, 150, 30, 240)) == Set.of([Hazard.snout])
  expect hazards(box(-45, 375, 45, 450)) == Set.of([Hazard.joint])
  expect hazards(box(-45, 20, 45, 110)) == Set.of([Hazard.thin_air])
}

test "a seam goes all the way round, close to the edge" (pairs: List<(i8, i8)>) {
  outline = Polygon.around(pairs.map(((x, y)) => Point(x, 550 + Int(y)))) else return
  seam = route(outline, [])
  if seam.gaps.is_empty() { expect_a_sound_seam(outline, []) }
  expect seam.gaps.all(gap => gap.hazard == :sharp_point)

  // Where only one edge is near, nothing makes a stitch slide or shrink.
  marks = marks_round(outline)
  for i, mark in marks {
    if outline.edges.count(edge => distance_to_point(edge, mark.at) < 30.0) > 1 { continue }
    stitch = seam.stitches.min_by(it => it.middle().distance_to(mark.at)) else panic("none is sewn")
    expect 10.0 < stitch.length() < 14.0
    expect stitch.middle().distance_to(marks[(i + 1) % marks.size].at) < 20.0
    expect outline.edges.any(edge => edge.touches(Disc { center: stitch.middle(), radius: 1 }))
  }
}

// This measures a whole seam without the router's help.
fn expect_a_sound_seam(outline: Polygon, holes: [Disc]) {
  stitches = route(outline, holes).stitches
  expect F64(stitches.size) == max((outline.perimeter() / 18.0).ceil(), 3.0)
  expect_thread_keeps_clear(stitches, holes)
  for i, stitch in stitches {
    expect outline.edges.any(edge => distance_between(stitch, edge) < 1e-9)
    expect stitches[..i].all(other => distance_between(stitch, other) > 6.0)
    next = stitches[(i + 1) % stitches.size]
    expect stitch.from.plus(stitch.to).distance_to(next.from.plus(next.to)) / 2.0 <= 26.0
  }

  // No stretch of the edge is left loose.
  for edge in outline.edges {
    for step in 0..50 {
      point = edge.point_at(F64(step) / 50.0)
      expect stitches.any(stitch => distance_to_point(stitch, point) < 16.0)
    }
  }
}

test "the stitches that once crossed at a sharp corner now keep apart" {
  expect_a_sound_seam(
    outline_of([-317, 795, -134, 777, -177, 852, -296, 890]),
    story.puzzle(6).holes,
  )
}

// A kite on his tummy, with a point of this many degrees.
fn kite(degrees: Int, heading: Int, left: Int = 120, right: Int = 120) -> Polygon {
  tip = Point(0, 600).minus(Point.polar(80, heading + degrees / 2))
  arms = [
    Point.polar(left, heading),
    Point.polar(190, heading + degrees / 2),
    Point.polar(right, heading + degrees),
  ]
  Polygon.around([tip] + arms.map(arm => tip.plus(arm))) else panic("a kite isn't flat")
}

test "a point of 40 degrees or more can be sewn round" (seed: u32) {
  var rng = random.new(seed)
  expect_a_sound_seam(
    kite(
      rng.between(40, 80),
      rng.below(360),
      left: rng.between(100, 150),
      right: rng.between(100, 150),
    ),
    [],
  )
}

expect hazards(kite(5, 0)) == Set.of([Hazard.sharp_point])

test "two stitches can slide only so far from a hole between them" {
  // The marks are at x = -27 and x = -9. To miss these holes takes spans of 24 and 30.
  expect_a_sound_seam(tummy_patch, [disc(-18, 538, 12)])
  expect hazards(tummy_patch, holes: [disc(-18, 541, 13)]) == Set.of([Hazard.hole])
}

test "among holes, eyes and joints, a seam either has a gap or is sound" {
  set_time_limit(120s)
  var rng = random.new(1), whole = 0, slid = 0, shortened = 0
  for visit in 0..12 {
    dealt = story.puzzle(visit)
    for _ in 0..150 {
      scrap = dealt.answer[rng.below(dealt.answer.size)].trimmed.turned(rng.between(-20, 20))
      outline = scrap.moved_to(scrap.at?.plus(Point.polar(rng.below(25), rng.below(360)))).outline()
      seam = route(outline, dealt.holes)
      expect_thread_keeps_clear(seam.stitches, dealt.holes)
      if not seam.gaps.is_empty() { continue }

      expect_a_sound_seam(outline, dealt.holes)
      whole += 1
      marks = marks_round(outline)
      for i, stitch in seam.stitches {
        if distance_to_point(stitch, marks[i].at) > 2.0 { slid += 1 }
        if stitch.length() < 10.0 { shortened += 1 }
      }
    }
  }

  // Without these, the test could pass with nothing ever in the way.
  expect whole > 300 and slid > 50 and shortened > 50
}
