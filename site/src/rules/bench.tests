import random { Rng }
import ./benches { mended }
import ./polygon { Polygon }
import ./progress { SavedBench }
import ./shapes { box, disc, distance_to_point, laid, segment, snip }
import ./story
import ./wear { Puzzle }

// This has six units to spare on each side.
const square = laid(box(-30, 570, 30, 630))
const spare = laid(box(0, 0, 80, 80), id: 1).moved_to(none)

fn new_bench() -> Bench { Bench(Mending([disc(0, 600, 10)], 50), [square, spare]) }

test "a scrap is either loose or sewn, and is only charged once" {
  var bench = new_bench()
  bench.sew(0)
  bench.sew(0)
  expect bench.loose == [spare] and bench.patch(0)?.scrap == square
  expect bench.mending.thread_used() == 14

  bench.unpick(0)
  bench.unpick(0)
  expect bench.loose == [spare, square] and bench.mending.thread_used() == 0
}

test "a scrap that doesn't fit stays loose" {
  var bench = new_bench()
  bench.lay(square.moved_to(Point(20, 600)))
  bench.sew(each(0, 1))
  expect bench.loose.size == 2 and bench.mending.patches.is_empty()
}

test "a patch can't be moved" {
  var bench = new_bench()
  bench.sew(0)
  bench.lay(square.moved_to(none))
  expect bench.loose == [spare] and bench.patch(0)?.scrap == square
}

test "a scrap can be laid down smaller, but not larger or of another fabric" {
  var bench = new_bench()
  bench.lay(each(laid(box(-30, 570, 33, 630)), Scrap { ..square, fabric: :rose_felt }))
  expect bench == new_bench()
  bench.lay(laid(box(-30, 570, 25, 630)))
  expect bench.scrap(0)?.shape == box(-30, 570, 25, 630)
}

test "a near miss settles into place, but a fit or a wide miss stays" {
  bench = new_bench()
  expect bench.settled(square.moved_to(Point(9, 600))).at == Point(6, 600)
  expect bench.settled(square.moved_to(Point(5, 600))).at == Point(5, 600)
  expect bench.settled(square.moved_to(Point(17, 600))).at == Point(17, 600)
}

// This is 440 round, which is 25 stitches. Its holes' rings reach from x = -84 to -36, and from -24
// to 24.
const strip = laid(box(-90, 570, 70, 630))

fn sewn_strip(holes: [Disc] = [disc(-60, 600, 10), disc(0, 600, 10)]) -> Bench {
  var bench = Bench(Mending(holes, 25), [strip, spare])
  bench.sew(0)
  expect bench.mending.thread_left == 0
  bench
}

fn down_at(x: Int) -> Segment { segment(x, 500, x, 700) }

test "a patch is trimmed where it is, even with an empty spool, and gives back what it saves" {
  var bench = sewn_strip()
  expect bench.preview_cut(0, down_at(30))?.on_patch?.stitches_saved == 5
  bench.cut_patch(0, down_at(30))
  expect bench.patch(0)?.outline == box(-90, 570, 30, 630) and bench.loose == [spare]
  expect bench.mending.thread_left == 5 and bench.mending.is_done()
}

test "the piece of a patch that's over its holes is kept, though it's the smaller" {
  var bench = sewn_strip(holes: [disc(-60, 600, 10)])
  bench.cut_patch(0, down_at(-30))
  expect bench.patch(0)?.outline == box(-90, 570, -30, 630)
}

test "a cut that clears a hole's ring can leave that hole open" {
  var bench = sewn_strip()
  bench.cut_patch(0, down_at(-30))
  expect bench.mending.open_holes() == [disc(-60, 600, 10)] and bench.mending.thread_left == 7
}

test "a patch isn't cut through a ring or a hole, or by a miss, and a loose scrap isn't sewn" {
  var bench = sewn_strip()
  bench.cut_patch(0, down_at(each(23, 5, 90)))
  expect bench == sewn_strip()

  bench.unpick(0)
  loose = copy bench
  bench.cut_patch(0, down_at(30))
  expect bench == loose and bench.preview_cut(0, down_at(30))?.on_patch is none
}

fn is_3_units_clear(blade: Segment, hole: Disc) -> Bool {
  blade.side(hole.center) > 0 and distance_to_point(blade, hole.center) >= F64(hole.radius + 14 + 3)
}

// The model of cutting a patch. It's unpicked, and then each rounding of the cut that spares the
// rings is laid and sewn in turn. Only eight are tried, or one if the blade is too near a hole.
fn cut_slowly(bench: Bench, id: Int, blade: Segment) -> Bench {
  var unpicked = copy bench, tries = 0
  unpicked.unpick(id)
  whole = unpicked.scrap(id) else panic("it has been unpicked")
  cut = whole.cut(blade, unpicked.mending.open_holes()) else return bench
  covered = bench.mending.holes_under(whole.outline())
  for rounding in polygon.roundings() {
    kept = whole.recut(cut, rounding)?.kept else continue
    lost = covered.filter(hole => not mending.mends(kept.outline(), hole))
    if not bench.has_cloth_for(kept) or lost.any(hole => is_3_units_clear(cut.blade, hole)) {
      continue
    }

    var slow = copy unpicked
    slow.lay(kept)
    slow.sew(id)
    if slow.patch(id) is not none { return slow }

    tries += 1
    is_too_near = not lost.all(hole => is_3_units_clear(cut.blade.reversed(), hole))
    if tries == 8 or (tries == 1 and is_too_near) { break }
  }

  bench
}

fn outline_of_patch(bench: Bench, id: Int) -> Polygon {
  (bench.patch(id) else panic("it's still sewn on")).outline
}

fn cut_and_compare(edit bench: Bench, id: Int, blade: Segment) {
  (was, expected) = (outline_of_patch(bench, id), cut_slowly(bench, id, blade))
  bench.cut_patch(id, blade)
  expect bench == expected

  // The corners that are clear of the blade are the very ones that it had, and no cloth is added.
  for center in outline_of_patch(bench, id).corners() {
    expect was.touches(Disc { center, radius: 2 })
    if F64(blade.side(center).abs()) > 3.0 * blade.length() { expect was.corners().has(center) }
  }
}

// In Visit 8, two patches are so close that their stitches give way.
const crowded = story.puzzle(7)

test "trimming a patch is unpicking, cutting and sewing it, and the kept cloth stays put" (
  seed: u32,
) {
  set_time_limit(120s)
  var rng = random.new(seed), bench = mended(crowded)
  for _ in 0..6 {
    id = rng.below(4)
    blade = snip(outline_of_patch(bench, id), edit rng)
    cut_and_compare(edit bench, id, blade)
  }

  expect SavedBench.of(bench).restored(crowded) == bench
}

// The nearest rounding of each run's last cut can't be sewn. The test above once drew these from
// the seeds 1753, 2049, 3624 and 6335.
const runs_to_round_again: List<(Int, List<Segment>)> = [
  (0, [segment(101, 627, -86, 699), segment(-5, 633, -204, 609)]),
  (2, [segment(-164, 495, -154, 295), segment(-163, 573, -263, 400)]),
  (0, [segment(-19, 566, -54, 369), segment(19, 457, 174, 331), segment(1, 645, -190, 587)]),
  (
    2,
    [
      segment(-99, 484, 101, 474), segment(-49, 637, -195, 773), segment(-97, 653, -296, 670),
      segment(-87, 499, 91, 590),
    ],
  ),
]

test "a cut that has to be rounded another way is made, by the game and by the model" {
  (id, blades) = runs_to_round_again[each(0..4)]
  var bench = mended(crowded)
  for blade in blades {
    was = outline_of_patch(bench, id)
    cut_and_compare(edit bench, id, blade)
    expect outline_of_patch(bench, id) != was
  }
}

// A hole that has gone out from the middle for as long as its ring stayed covered.
fn only_just_covered(outline: Polygon, heading: Int) -> Disc {
  holes = List.filled_by(300, i => Disc {
    center: outline.center().plus(Point.polar(i, heading)),
    radius: 12,
  })

  holes.last_where(hole => mending.mends(outline, hole)) else panic("the middle is covered")
}

test "any run of cuts that clear the rings is made, and leaves covered those that only just were" (
  seed: u32,
) {
  var rng = random.new(seed)
  corners = List.filled_by(6, i => Point.polar(rng.between(90, 160), 60 * i + rng.below(40)))
  whole = laid(Polygon.around(corners) else panic("it isn't flat"))
    .moved_to(Point(0, 600))
    .turned(rng.below(360))
  holes = List.filled_by(3, _ => only_just_covered(whole.outline(), rng.below(360)))
  var bench = Bench(Mending(holes, 99), [whole])
  for _ in 0..60 {
    was = copy bench.loose[0]
    blade = snip(was.outline(), edit rng)
    if not holes.all(hole => is_3_units_clear(blade, hole)) or was.cut(blade, holes) is none {
      continue
    }

    kept = (bench.preview_cut(0, blade) else panic("the cut wasn't made")).pieces.kept
    expect holes.all(hole => mending.mends(kept.outline(), hole))
    for center in kept.outline().corners() {
      expect was.outline().touches(Disc { center, radius: 2 })
      expect blade.side(center) > 0 or distance_to_point(blade, center) < 2.5
    }

    bench.lay(kept)
  }
}

// The scraps are dropped near the hints, so that many settle where their stitches only just fit.
fn sewn_roughly(dealt: Puzzle, edit rng: Rng) -> Bench {
  var bench = Bench.of(dealt)
  for fitting in dealt.answer {
    scrap =
      (if rng.chance(0.7) { fitting.rough } else { fitting.trimmed }).turned(rng.between(-8, 8))
    bench.lay(
      bench.settled(scrap.moved_to(scrap.at?.plus(Point.polar(rng.below(13), rng.below(360)))))
    )
    bench.sew(scrap.id)
  }

  bench
}

test "every snip that clears a patch's rings is made, is saved, and can be unpicked and sewn again" {
  set_time_limit(120s)
  visit = each(0..20)
  dealt = story.puzzle(visit)
  var rng = random.new(visit), made = 0
  while made < 50 {
    var bench = sewn_roughly(dealt, edit rng)
    for _ in 0..20 {
      id = rng.below(dealt.scraps.size)
      was = copy (bench.patch(id) else continue)
      (blade, holes) = (snip(was.outline, edit rng), bench.mending.holes_under(was.outline))
      if not holes.all(hole => is_3_units_clear(blade, hole))
          or was.scrap.cut(blade, holes) is none {
        continue
      }

      bench.cut_patch(id, blade)
      now = copy (bench.patch(id) else panic("it's still sewn on"))
      expect now.scrap != was.scrap and bench.mending.holes_under(now.outline) == holes
      expect F64(now.stitches.size) == (now.outline.perimeter() / 18.0).ceil()
      expect SavedBench.of(bench).restored(dealt) == bench
      bench.unpick(id)
      bench.sew(id)
      expect bench.patch(id) == now
      made += 1
    }
  }
}
