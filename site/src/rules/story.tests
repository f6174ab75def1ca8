import ./mending { Mending }

// Whether the answer's scraps can all be sewn on as they come.
fn needs_no_scissors(dealt: Puzzle) -> Bool {
  var work = Mending(dealt.holes, dealt.spool)
  for fitting in dealt.answer { _ = work.sew(fitting.rough) }
  work.is_done()
}

test "the first visit needs no scissors, and the rest of the story does" {
  visit = each(0..8)
  expect needs_no_scissors(puzzle(visit)) == (visit == 0)
}

test "each of the first hundred visits is later than the last, has all its holes and can be finished" {
  visit = each(0..100)
  expect chapter(visit + 1).year > chapter(visit).year

  dealt = puzzle(visit)
  expect dealt.holes.size == chapter(visit).recipe.clusters.sum()
  var work = Mending(dealt.holes, dealt.spool)
  for fitting in dealt.answer { expect work.sew(fitting.trimmed) }
  expect work.is_done()
}

// A number that changes if any hole or any scrap's corner moves.
fn fingerprint(dealt: Puzzle) -> Int {
  points = dealt.holes.map(hole => hole.center) + dealt.scraps.flat_map(it => it.shape.corners())
  var mixed = dealt.holes.sum(hole => Int(hole.radius))
  for point in points {
    mixed = (31 * mixed + 1000 * point.x + point.y).floor_mod(1_000_003)
  }

  mixed
}

// The rules help to deal each puzzle, so a change to them can deal another by accident. That would
// throw away the half-done work in a player's save.
test "the first hundred visits are dealt as they always have been" {
  set_time_limit(120s)
  dealt = List.filled_by(100, visit => puzzle(visit))
  expect dealt[..8].map(it => it.spool) == [73, 89, 97, 106, 119, 114, 121, 127]
  expect dealt[..8].map(fingerprint)
    == [475500, 363930, 56969, 275361, 28518, 564020, 684423, 229782]
  expect dealt.sum(it => it.spool) == 11765 and dealt.sum(fingerprint) == 46101718
}
