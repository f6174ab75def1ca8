// Benches that the tests of the rules and of the page share.
import ./bench { Bench }
import ./story
import ./wear { Puzzle }

// A visit with these of its scraps sewn on where the hints show, in this order. Those in `laid` lie
// loose where theirs do.
pub fn bench_with(visit: Size, sewn: [Int], laid: [Int] = [], untrimmed: Int? = none) -> Bench {
  as_hinted(story.puzzle(visit), sewn, laid, untrimmed)
}

// A visit with every scrap sewn on where its hint shows.
pub fn mended(dealt: Puzzle) -> Bench { as_hinted(dealt, dealt.scraps.map(it => it.id), [], none) }

fn as_hinted(dealt: Puzzle, sewn: [Int], laid: [Int], untrimmed: Int?) -> Bench {
  var bench = Bench.of(dealt)
  for id in sewn + laid {
    bench.lay(if id == untrimmed { dealt.answer[id].rough } else { dealt.answer[id].trimmed })
  }

  for id in sewn { bench.sew(id) }
  bench
}
