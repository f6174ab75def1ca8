import ./shapes { box, disc, laid, segment }

const strip = laid(box(0, 500, 200, 560))

test "a scrap turns about its center" {
  expect strip.outline() == box(0, 500, 200, 560)
  expect strip.turned(90).outline() == box(70, 430, 130, 630)
  expect strip.turned(-30).degrees == 330
  expect strip.moved_to(Point(0, 0)).outline() == box(-100, -30, 100, 30)
}

test "however it's turned, a scrap keeps its size and stays where it's put" {
  outline = strip.turned(each(0..360)).outline()
  lengths = outline.edges.map(edge => edge.length())
  expect lengths.count(it => it.is_near(200.0, 1.5)) == 2
  expect lengths.count(it => it.is_near(60.0, 1.5)) == 2
  expect outline.corners().all(corner => corner.distance_to(Point(100, 530)).is_near(104.4, 1.5))
}

test "a cut keeps the larger piece where it lay, whichever way the blade goes" {
  blade = each(segment(150, 400, 150, 600), segment(150, 600, 150, 400))
  cut = strip.cut(blade, []) else panic("the blade missed")
  expect cut.kept.outline() == box(0, 500, 150, 560)
  expect cut.offcut.outline() == box(150, 500, 200, 560)
}

test "a cut keeps the smaller piece if that's the one over the holes" {
  cut = strip.cut(segment(150, 400, 150, 600), [disc(175, 530, 10)]) else panic("the blade missed")
  expect cut.kept.outline() == box(150, 500, 200, 560)
}

test "a scrap that's been turned is cut where the blade is" {
  cut = strip.turned(90).cut(segment(0, 470, 200, 470), []) else panic("the blade missed")
  expect cut.kept.outline() == box(70, 470, 130, 630)
}

test "a short drag cuts a turned scrap along its line, right to the far side" {
  scrap = laid(box(0, 400, 260, 660)).turned(each(20, 30, 40))
  cut = scrap.cut(segment(-60, 560, -40, 560), []) else panic("the blade missed")
  expect cut.kept.outline().bounds().1.y <= 562 and cut.offcut.outline().bounds().0.y >= 558
}

type Degrees = Int where 0 <= it < 360

// Rounding can move the blade's start, a new corner and the turned outline by 0.71 each.
test "any drag, at any angle, leaves each piece on its own side of the line" (
  turn: Degrees,
  start: Degrees,
  aim: i8,
  extra_length: u8,
) {
  scrap = laid(box(0, 400, 260, 660)).turned(turn)
  from = Point(130, 530).plus(Point.polar(200, start))
  to = from.plus(Point.polar(20 + Int(extra_length), start + 180 + Int(aim) / 5))
  blade = Segment { from, to }
  cut = scrap.cut(blade, []) else panic("the blade missed")
  for piece in [cut.kept.outline(), cut.offcut.outline()] {
    offsets = piece.corners().map(corner => F64(blade.side(corner)) / blade.length())
    expect offsets.all(it => it < 2.5) or offsets.all(it => it > -2.5)
  }
}

test "nothing is cut by a miss, a dot or a cut that leaves a crumb, or on the table" {
  expect strip.cut(segment(250, 400, 250, 600), []) is none
  expect strip.cut(segment(100, 530, 100, 530), []) is none
  expect strip.cut(segment(190, 400, 190, 600), [disc(195, 530, 10)]) is none
  expect strip.moved_to(none).cut(segment(0, -50, 0, 50), []) is none
}

test "a blade that runs along an earlier cut doesn't shave off a sliver" {
  var scrap = strip.turned(233)
  for blade in [segment(100, 530, 94, 501), segment(136, 551, 111, 530)] {
    scrap = (scrap.cut(blade, []) else panic("the blade missed")).kept
  }

  expect scrap.cut(segment(100, 530, 96, 515), []) is none
}

test "trimming never adds cloth, beyond rounding" (degrees: u8, blades: List<[i8; 4]>) {
  var scrap = strip.turned(degrees)
  for ends in blades {
    blade = segment(100 + Int(ends[0]), 530 + Int(ends[1]), 100 + Int(ends[2]), 530 + Int(ends[3]))
    before = scrap.outline()
    scrap = (scrap.cut(blade, []) else continue).kept
    expect scrap.outline().corners().all(center => before.touches(Disc { center, radius: 2 }))
  }
}
