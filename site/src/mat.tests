// These read the stitches back from the canvas's pixels.
import random
import test_tabs { BrowserTab, wait }
import ./playing { color_at, count_stitches, open_visit, text_of }
import ./rules/bear
import ./rules/bench { Bench }
import ./rules/benches { mended }
import ./rules/geometry { Disc, Segment }
import ./rules/progress { SavedBench }
import ./rules/story

with test_tabs

// The visit's answer, with each trimmed scrap turned as far as still fits.
fn mended_askew(visit: Size) -> Bench {
  dealt = story.puzzle(visit)
  var work = mended(dealt)
  for fitting in dealt.answer {
    work.unpick(fitting.trimmed.id)
    for degrees in [9, -9, 5, -5, 2, -2, 0] {
      work.lay(fitting.trimmed.turned(degrees))
      work.sew(fitting.trimmed.id)
    }
  }

  work
}

// There are about two pixels to a unit.
fn open_closely(visit: Size, work: Bench) -> BrowserTab {
  tab = open_visit(visit, bench: SavedBench.of(work))
  tab.resize(1300, 800, pixel_ratio: 3.0)
  wait(100ms)
  tab
}

test "turned and trimmed patches are charged for just the stitches on the canvas" {
  set_time_limit(120s)
  visit = each(4, 7)
  work = mended_askew(visit)
  patches = work.mending.patches
  expect work.mending.is_done() and patches.count(patch => patch.scrap.degrees != 0) >= 2
  expect patches.any(patch => patch.stitches.any(stitch => stitch.length() < 10.0))

  tab = open_closely(visit, work)
  drawn = patches.sum(patch => count_stitches(tab, patch.outline))
  spool = work.mending.spool
  expect text_of(tab, "#thread") == "{spool - drawn} of {spool} stitches left"
}

// The points of a disc's rim that are within reach of a stitch.
fn rim_near(disc: Disc, stitches: [Segment]) -> List<Point> {
  List
    .filled_by(180, i => disc.center.plus(Point.polar(disc.radius, 2 * i)))
    .filter(center => stitches.any(it => it.touches(Disc { center, radius: 6 })))
}

// Thread and its dark rim are over 200 in opacity, and a patch's shadow is well under that.
fn expect_no_thread_at(points: [Point], visit: Size, work: Bench) {
  tab = open_closely(visit, work)
  expect work.mending.patches[0].stitches.all(stitch => color_at(tab, stitch.to).a > 200)
  expect not points.is_empty() and points.all(point => color_at(tab, point).a < 100)
}

test "no thread is painted on his eyes, his nose or a joint, where it comes close to them" {
  set_time_limit(120s)
  work = mended_askew(4)
  stitches = work.mending.needlework().stitches
  rims = (bear.eyes + [bear.snout]).flat_map(disc => rim_near(disc, stitches))
  joints = bear.joints
    .flat_map(joint => List.filled_by(8, i => joint.point_at(F64(i) / 8.0)))
    .filter(center => stitches.any(it => it.touches(Disc { center, radius: 6 })))
  expect_no_thread_at(each(rims, joints), 4, work)
}

// One of the visit's scraps, sewn where a stitch has only just room beside another hole.
fn beside_a_hole(visit: Size) -> Bench {
  dealt = story.puzzle(visit)
  var rng = random.new(1)
  for _ in 0..20_000 {
    scrap = dealt.answer[rng.below(dealt.answer.size)].trimmed.turned(rng.below(360))
    var work = Bench.of(dealt)
    work.lay(scrap.moved_to(scrap.at?.plus(Point.polar(rng.below(80), rng.below(360)))))
    work.sew(scrap.id)
    stitches = work.mending.needlework().stitches
    if dealt.holes.any(hole => stitches.any(it => it.touches(hole.widened(4)))) { return work }
  }

  panic("no stitch came close to a hole")
}

test "no thread is painted in an open hole that it comes close to" {
  set_time_limit(120s)
  work = beside_a_hole(1)
  stitches = work.mending.needlework().stitches
  expect_no_thread_at(work.mending.holes.flat_map(hole => rim_near(hole, stitches)), 1, work)
}

test "an open hole's ring hides no stitch, even on the smallest phone" {
  set_time_limit(120s)
  work = beside_a_hole(1)
  patch = work.mending.patches[0]
  tab = open_visit(1, bench: SavedBench.of(work))
  tab.resize(568, 320, pixel_ratio: 5.0)
  wait(100ms)
  expect count_stitches(tab, patch.outline) == patch.stitches.size
}

test "a hole's ragged edge is painted inside the disc that the rules use" {
  tab = open_visit(0)
  tab.resize(1300, 800, pixel_ratio: 3.0)
  wait(100ms)
  for hole in story.puzzle(0).holes {
    rim = List.filled_by(60, i => hole.center.plus(Point.polar(hole.radius + 1, 6 * i)))
    expect rim.all(point => color_at(tab, point, layer: "#bear").r > 70)
  }
}
