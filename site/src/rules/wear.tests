import ./bench { Bench }
import ./progress
import ./story

const hardest = Recipe { clusters: [4, 3, 3, 2], excess: 50, spare_thread: 8 }

// Cuts a loose scrap as the scissors do. It returns false if there's no cut to make.
fn cut_loose(edit bench: Bench, id: Int, blade: Segment) -> Bool {
  preview = bench.preview_cut(id, blade) else return false
  bench.lay(preview.pieces.kept)
  true
}

// Plays the answer with the moves that a player has, starting from the scraps that are dealt.
fn solved(dealt: Puzzle) -> Bench {
  var bench = Bench.of(dealt)
  for fitting in dealt.answer {
    var scrap = bench.scrap(fitting.rough.id) else panic("the answer's scrap wasn't dealt")
    while scrap.degrees != 0 { scrap = scrap.turned(-15) }
    bench.lay(scrap.moved_to(fitting.rough.at))
    for blade in fitting.cuts { expect cut_loose(edit bench, scrap.id, blade) }
    bench.sew(scrap.id)
  }

  bench
}

test "any puzzle can be finished under par, with thread to spare" (seed: u32) {
  dealt = puzzle(hardest, seed)
  work = solved(dealt).mending
  expect work.is_done() and work.thread_used() == dealt.par - 4 and work.thread_left == 12
  expect dealt.holes.size == 12
}

// Goes on from the answer, by cutting each scrap from twelve sides to within 2 units of its rings.
fn trimmed_closely(dealt: Puzzle) -> Bench {
  var bench = solved(dealt)
  for id, fitting in dealt.answer {
    bench.unpick(id)
    for facing in 0..360 by 30 {
      _ = cut_loose(edit bench, id, blade_beside(fitting.holes, facing, 2))
    }

    bench.sew(id)
  }

  bench
}

test "each of the first hundred visits allows a gold thimble, though its hints don't earn one" {
  dealt = story.puzzle(each(0..100))
  (hinted, careful) = (solved(dealt).mending, trimmed_closely(dealt).mending)
  expect careful.is_done()
  expect careful.thread_used() <= progress.thimble_limit(dealt) < hinted.thread_used()
}

test "a seed always gives the same puzzle" {
  expect puzzle(hardest, 1) == puzzle(hardest, 1)
  expect puzzle(hardest, 1).holes != puzzle(hardest, 2).holes
}

test "scraps start on the table, turned away from the answer, and no two are of one fabric" {
  scraps = puzzle(hardest, each(0..10)).scraps
  expect scraps.all(scrap => scrap.at is none and scrap.degrees != 0)
  expect Set.of(scraps.map(scrap => scrap.fabric)).size == 4
}

test "the wear isn't all on his tummy" {
  holes = puzzle(hardest, each(0..10)).holes
  expect holes.count(hole => bear.parts.find_last_where(it => it.contains(hole.center)) != 4) >= 5
}
