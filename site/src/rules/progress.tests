import random
import ./benches { bench_with, mended }
import ./shapes { box, disc, laid, outline_of, snip }
import ./story

const dealt = story.puzzle(1)

test "a bench comes back from its JSON just as it was" {
  work = bench_with(1, List.filled_by(each(0..=3), id => id))
  text = json.encode(Progress { bench: SavedBench.of(work) })
  expect json.decode<Progress>(text).bench?.restored(dealt) == work
}

// Two close patches, of which the first has been unpicked and sewn again. So it's now the later
// one, though it was the other's stitches that gave way.
fn resewn(puzzle: Puzzle) -> Bench {
  first = outline_of([-84, 505, -61, 458, -12, 479, 13, 497, 56, 761, -70, 785])
  second = outline_of([-28, 438, 129, 400, 145, 461, 94, 522, 93, 522, -4, 505])
  var work = Bench.of(puzzle)
  work.lay(Scrap { ..puzzle.scraps[0], shape: first, at: Point(-34, 625), degrees: 163 })
  work.lay(Scrap { ..puzzle.scraps[1], shape: second, at: Point(63, 466), degrees: 359 })
  for id in [0, 1] { work.sew(id) }
  work.unpick(0)
  work.sew(0)
  expect work.mending.patches.size == 2
  work
}

test "a patch that was sewn again beside another is still sewn on when the save is read" {
  puzzle = story.puzzle(6)
  expect SavedBench.of(resewn(puzzle)).restored(puzzle)?.mending.patches.size == 2
}

test "a patch that was sewn again beside another has all of its stitches in the photo" {
  puzzle = story.puzzle(6)
  repair = Repair.of(resewn(puzzle).mending, puzzle)
  expect old_patches([repair], []).sum(patch => patch.stitches.size) == repair.thread_used
}

// In this visit's answer, two patches are so close that one's stitches give way to the other's.
const crowded = story.puzzle(7)

type CrowdedId = Int where 0 <= it <= 3
type Shift = Int where -2 <= it <= 2
type Move = unpick(CrowdedId) | sew(CrowdedId) | sew_again(CrowdedId, x: Shift, y: Shift)

test "after any run of moves, a save and a photo have the very stitches that were sewn" (
  moves: [Move; 6],
) {
  var work = mended(crowded)
  for move in moves {
    match move {
      :unpick(id) => work.unpick(id)
      :sew(id) => work.sew(id)
      :sew_again(id, x, y) => {
        scrap = crowded.answer[id].trimmed
        work.unpick(id)
        work.lay(scrap.moved_to(scrap.at?.plus(Point(x, y))))
        work.sew(id)
      }
    }
  }

  saved = Progress { repairs: [Repair.of(work.mending, crowded)], bench: SavedBench.of(work) }
  read_back = json.decode<Progress>(json.encode(saved))
  expect read_back.bench?.restored(crowded) == work
  expect old_patches(read_back.repairs, []) == work.mending.patches
}

test "a patch whose saved stitches are missing, or break a rule, is given fresh ones" {
  work = mended(dealt)
  var saved = SavedBench.of(work)
  stitches = saved.sewn[0].stitches
  hole = dealt.holes[0].center
  saved.sewn[0].stitches = each(
    [],
    stitches[1..],
    [stitches[1]] + stitches[1..],
    [[hole.x, hole.y, hole.x + 9, hole.y]] + stitches[1..],
    [[-10_000, -10_000, 10_000, 10_000]] + stitches[1..],
  )
  expect saved.restored(dealt) == work

  repair = Repair { ..Repair.of(work.mending, dealt), sewn: saved.sewn }
  expect old_patches([repair], []) == work.mending.patches
}

test "a saved patch that's been moved onto his eye comes back loose" {
  var saved = SavedBench.of(bench_with(1, [0]))
  saved.sewn[0].at = Point(70, 212)
  work = saved.restored(dealt) else panic("it has the right scraps")
  expect work.loose.size == 3 and work.mending.thread_used() == 0
}

test "a save with a doubled or flattened scrap isn't used" {
  saved = SavedBench.of(bench_with(1, [0]))
  expect SavedBench { ..saved, loose: saved.loose + saved.sewn }.restored(dealt) is none
  flat = SavedScrap { ..saved.sewn[0], corners: [Point(0, 0), Point(90, 0), Point(200, 1)] }
  expect SavedBench { ..saved, sewn: [flat] }.restored(dealt) is none
}

test "a save can't swap a scrap for a larger one, another fabric or another of those dealt" {
  saved = SavedBench.of(Bench.of(dealt))
  first = saved.loose[0]
  swapped = each(
    SavedScrap { ..first, corners: first.corners + [first.corners[0].minus(Point(3, 0))] },
    SavedScrap { ..first, fabric: saved.loose[1].fabric },
    SavedScrap { ..saved.loose[1], id: 0 },
  )
  expect saved.restored(dealt) is not none
  expect SavedBench { ..saved, loose: [swapped] + saved.loose[1..] }.restored(dealt) is none
}

test "scraps that have been turned and cut many times come back from a save" (seed: u32) {
  var rng = random.new(seed), work = Bench.of(dealt)
  for _ in 0..30 {
    scrap = work.loose[rng.below(3)].turned(rng.below(360)).moved_to(Point(0, 600))

    // The blade shaves the edge, as a player's does.
    blade = snip(scrap.outline(), edit rng, least: 2, most: 15)
    kept = scrap.cut(blade, [])?.kept else scrap
    work.lay(kept)
    expect work.scrap(kept.id) == kept
  }

  expect SavedBench.of(work).restored(dealt) == work
}

test "par earns three hearts, and half of the fourteen spare stitches earn two" {
  expect [-9, 0, 1, 7, 8, 14].map(over => Int(hearts_for(dealt.par + over, dealt)))
    == [3, 3, 2, 2, 1, 1]
}

test "the thimble's limits for the story are nine tenths of those for three hearts" {
  expect List.filled_by(8, visit => thimble_limit(story.puzzle(visit)))
    == [56, 67, 75, 84, 96, 93, 99, 106]
}

test "old patches keep their stitches, apart from any that fresh wear has broken" {
  work = mended(dealt).mending
  repairs = [Repair.of(work, dealt)]
  expect old_patches(repairs, []) == work.patches

  broken = work.patches[0].stitches[0].middle()
  worn = old_patches(repairs, [disc(broken.x, broken.y, 3)])
  expect worn[0].stitches == work.patches[0].stitches[1..]
}

test "an old stitch goes if a fresh hole touches its thread, though not its line" {
  repairs = [repair_with(box(-45, 550, 45, 640))]

  // The second stitch ends at (-27, 544).
  expect old_patches(repairs, [disc(-27, 530, 10)])[0].stitches.size == 20
  expect old_patches(repairs, [disc(-27, 531, 10)])[0].stitches.size == 19
}

fn repair_with(shape: Polygon) -> Repair {
  Repair { holes: [], sewn: [SavedScrap.of(laid(shape))], thread_used: 20, hearts: 1 }
}

test "an edited save can't put an old patch over his eyes, his nose or a joint, or in the air" {
  shape = each(
    box(-110, 170, 110, 231),
    box(-30, 250, 30, 320),
    box(-60, 560, 260, 640),
    box(300, 150, 400, 250),
  )
  expect old_patches([repair_with(shape)], []).is_empty()
}

test "nothing that a save can hold makes the rules panic" (saved: Progress) {
  _ = old_patches(saved.repairs, dealt.holes)
  _ = saved.bench?.restored(dealt)
  _ = saved.after(:finish_try(photo(50, 3)))
}

test "a photo has the very stitches that were charged for, even where two patches are close" {
  puzzle = story.puzzle(each(0..20))
  var work = Mending(puzzle.holes, puzzle.spool)
  for fitting in puzzle.answer { expect work.sew(fitting.trimmed) }
  repair = Repair.of(work, puzzle)
  expect old_patches([repair], []) == work.patches
  expect work.patches.sum(patch => patch.stitches.size) == repair.thread_used
}

test "only the latest twelve visits' patches show" {
  expect old_patches(List.filled(20, Repair.of(mended(dealt).mending, dealt)), []).size == 36
}

fn photo(thread_used: Int, hearts: Hearts) -> Repair {
  Repair { holes: [], sewn: [], thread_used, hearts }
}

fn with_try_at(visit: Int, repairs: [Repair]) -> Progress {
  second_try = SecondTry { visit, bench: SavedBench.of(mended(dealt)) }
  Progress { repairs, bench: SavedBench.of(bench_with(1, [0])), second_try }
}

test "a try replaces its photo only with fewer stitches, and never at the cost of a heart" {
  (was, is_replaced) =
    each((photo(79, 2), true), (photo(78, 2), false), (photo(77, 2), false), (photo(79, 3), false))
  (other, tried) = (photo(99, 1), photo(78, 2))
  before = with_try_at(1, [other, was, other])
  repairs: List<Repair> = [other, if is_replaced { tried } else { was }, other]
  expect before.after(:finish_try(tried)) == Progress { repairs, bench: before.bench }
}

test "a try has to leave one stitch more than its photo did, whatever an edited save says" {
  expect photo(79, 2).thread_to_leave(89) == 11 and photo(89, 1).thread_to_leave(89) == 1
  expect photo(each(90, Int.max_value()), 1).thread_to_leave(89) == 0
  expect photo(each(0, Int.min_value()), 3).thread_to_leave(89) is none
}

test "a try that isn't for a visit in the album replaces nothing" {
  before = with_try_at(each(-1, 1, Int.max_value()), [photo(99, 1)])
  expect before.tried_visit() is none
  expect before.after(:finish_try(photo(50, 3))) == Progress { ..before, second_try: none }
}

test "a try comes back from its JSON, and a save from before there were tries has none" {
  saved = with_try_at(0, [photo(79, 2)])
  expect read(json.encode(saved)) == saved
  expect read(`{"repairs":[],"bench":null}`) == Progress {}
}
