import ./mending { Mending }

// Whether the answer's scraps can all be sewn on as they come.
fn needs_no_scissors(dealt: Puzzle) -> Bool {
  var work = Mending(dealt.holes, dealt.spool)
  for fitting in dealt.answer { _ = work.sew(fitting.rough) }
  work.is_done()
}

test "the first visit needs no scissors, and the rest of the story does" {
  visit = each(0..8)
  expect needs_no_scissors(puzzle(visit)) == (visit == 0)
}

test "each of the first hundred visits is later than the last, has all its holes and can be finished" {
  visit = each(0..100)
  expect chapter(visit + 1).year > chapter(visit).year

  dealt = puzzle(visit)
  expect dealt.holes.size == chapter(visit).recipe.clusters.sum()
  var work = Mending(dealt.holes, dealt.spool)
  for fitting in dealt.answer { expect work.sew(fitting.trimmed) }
  expect work.is_done()
}
