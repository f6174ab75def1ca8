import ./shapes { box, disc, distance_between, distance_to_point, outline_of, segment }
import ./story

// This is 360 round, which is twenty stitches.
const tummy_patch = box(-45, 550, 45, 640)

fn hazards(outline: Polygon, holes: [Disc] = []) -> Set<Hazard> {
  Set.of(route(outline, holes).gaps.map(gap => gap.hazard))
}

test "stitches are evenly spaced, and straddle the edge" {
  seam = route(tummy_patch, [])
  expect seam.stitches.size == 20 and seam.gaps.is_empty()
  expect seam.stitches[0] == segment(-41, 554, -49, 546)
  expect seam.stitches[1] == segment(-27, 556, -27, 544)
  expect seam.stitches[6] == segment(39, 568, 51, 568)
}

expect stitches_needed(box(-45, 550, 46, 640)) == 21

test "a stitch slides along the edge to miss a hole beside it" {
  seam = route(tummy_patch, [disc(-27, 532, 12)])
  expect seam.gaps.is_empty()
  expect seam.stitches[1] == segment(-24, 556, -24, 548)
}

test "a stitch is made shorter if its thread would touch a hole that its line misses" {
  seam = route(tummy_patch, [disc(-27, 531, 12)])
  expect seam.gaps.is_empty()
  expect seam.stitches[1] == segment(-27, 556, -27, 548)
}

// The thread is 6 wide, and a joint's line is 2 wide.
fn expect_thread_keeps_clear(stitches: [Segment], holes: [Disc]) {
  for stitch in stitches {
    for it in holes + bear.eyes + [bear.snout] {
      expect distance_to_point(stitch, it.center) > F64(it.radius + 3)
    }

    expect bear.joints.all(joint => distance_between(stitch, joint) > 4.0)
  }
}

test "the thread that once lay in a hole, and on his nose, now keeps out" {
  (visit, outline) = each(
    (11, outline_of([263, 781, 294, 757, 340, 766, 353, 791, 334, 841, 299, 860])),
    (4, outline_of([-36, 160, 53, 46, 114, 103, 61, 188, -1, 226, -35, 208])),
  )
  holes = story.puzzle(visit).holes
  seam = route(outline, holes)
  expect seam.gaps.is_empty()
  expect_thread_keeps_clear(seam.stitches, holes)
}

test "a stitch that can't get clear leaves a gap" {
  expect hazards(tummy_patch, holes: [disc(0, 550, 18)]) == Set.of([Hazard.hole])
  expect hazards(box(30, 120, 120, 205)) == Set.of([Hazard.eye])
  expect hazards(box(-30, 150, 30, 240)) == Set.of([Hazard.snout])
  expect hazards(box(-45, 375, 45, 450)) == Set.of([Hazard.joint])
  expect hazards(box(-45, 20, 45, 110)) == Set.of([Hazard.thin_air])
}

test "a seam goes all the way round, close to the edge" (pairs: List<(i8, i8)>) {
  outline = Polygon.around(pairs.map(((x, y)) => Point(x, 550 + Int(y)))) else return
  stitches = route(outline, []).stitches
  for i, stitch in stitches {
    expect 10.0 < stitch.length() < 14.0
    expect stitch.middle().distance_to(stitches[(i + 1) % stitches.size].middle()) < 20.0
    expect outline.edges.any(edge => edge.touches(Disc { center: stitch.middle(), radius: 1 }))
  }
}
