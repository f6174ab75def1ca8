import ./shapes { box, disc, segment }

// This is 360 round, which is twenty stitches.
const tummy_patch = box(-45, 550, 45, 640)

fn hazards(outline: Polygon, holes: [Disc] = []) -> Set<Hazard> {
  Set.of(route(outline, holes).gaps.map(gap => gap.hazard))
}

test "stitches are evenly spaced, and straddle the edge" {
  seam = route(tummy_patch, [])
  expect seam.stitches.size == 20 and seam.gaps.is_empty()
  expect seam.stitches[0] == segment(-41, 554, -49, 546)
  expect seam.stitches[1] == segment(-27, 556, -27, 544)
  expect seam.stitches[6] == segment(39, 568, 51, 568)
}

expect stitches_needed(box(-45, 550, 46, 640)) == 21

test "a stitch slides along the edge to miss a hole beside it" {
  seam = route(tummy_patch, [disc(-27, 532, 12)])
  expect seam.gaps.is_empty()
  expect seam.stitches[1] == segment(-24, 556, -24, 544)
}

test "a stitch that can't get clear leaves a gap" {
  expect hazards(tummy_patch, holes: [disc(0, 550, 18)]) == Set.of([Hazard.hole])
  expect hazards(box(30, 120, 120, 205)) == Set.of([Hazard.eye])
  expect hazards(box(-30, 150, 30, 240)) == Set.of([Hazard.snout])
  expect hazards(box(-45, 375, 45, 450)) == Set.of([Hazard.joint])
  expect hazards(box(-45, 20, 45, 110)) == Set.of([Hazard.thin_air])
}

test "a seam goes all the way round, close to the edge" (pairs: List<(i8, i8)>) {
  outline = Polygon.around(pairs.map(((x, y)) => Point(x, 550 + Int(y)))) else return
  stitches = route(outline, []).stitches
  for i, stitch in stitches {
    expect 10.0 < stitch.length() < 14.0
    expect stitch.middle().distance_to(stitches[(i + 1) % stitches.size].middle()) < 20.0
    expect outline.edges.any(edge => edge.touches(Disc { center: stitch.middle(), radius: 1 }))
  }
}
