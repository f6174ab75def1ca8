import ./rules/bench { Bench, PatchCut }
import ./rules/geometry { Point, Segment }
import ./rules/scrap { Scrap }
import ./rules/shapes { box, disc, laid, outline_of, segment }
import ./rules/story

const square = laid(box(-30, 570, 30, 630))

fn two_holes(spool: Size) -> Mending { Mending([disc(0, 600, 10), disc(0, 700, 10)], spool) }

test "a fit counts only the holes under the scrap" {
  work = two_holes(14)
  expect on_plan(work.plan(square), work).text == "It fits! This mends 1 hole with 14 stitches."
}

test "a shortage says how much thread is missing" {
  work = two_holes(11)
  expect on_plan(work.plan(square), work).text.starts_with("You're 3 stitches short of thread.")
}

test "a point that's too sharp to sew round is refused until it's trimmed off" {
  work = Mending([disc(0, 760, 2)], 100)
  spike = laid(outline_of([0, 400, 20, 800, -20, 800]))
  expect on_plan(work.plan(spike), work).text.ends_with("Trim off the sharp point.")
  blunt = laid(outline_of([-10, 600, 10, 600, 20, 800, -20, 800]))
  expect on_plan(work.plan(blunt), work).tone == :good
}

expect on_progress(two_holes(9), 0).text.starts_with("You're out of scraps.")

// The patch is 520 round, which is 29 stitches. Its holes' rings end at y = 624 and 724.
fn with_patch() -> Bench {
  var bench = Bench(two_holes(29), [laid(box(-30, 570, 30, 770))])
  bench.sew(0)
  bench
}

fn preview_across(y: Int) -> CutPreview {
  with_patch().preview_cut(0, segment(-100, y, 100, y)) else panic("the blade missed")
}

fn on_cut_across(y: Int) -> Advice { on_cut(preview_across(y), with_patch().mending) }

test "a patch's cut is priced, with a warning if it would uncover a hole or can't be made" {
  expect on_cut_across(730) == Advice { text: "This cut saves 4 stitches.", tone: :good }
  expect on_cut_across(767) == Advice { text: "This cut saves no stitches." }
  expect on_cut_across(650)
    == Advice { text: "This cut saves 9 stitches, but uncovers 1 hole.", tone: :bad }
  expect on_cut_across(each(720, 705))
    == Advice { text: "That cut is too near a hole. Keep it clear of the rings.", tone: :bad }
}

test "a cut that rounding makes dearer isn't called a saving" {
  on_patch = PatchCut { stitches_saved: -1, holes_uncovered: 0 }
  dearer = CutPreview { ..preview_across(767), on_patch }
  expect on_cut(dearer, with_patch().mending).text == "This cut costs 1 stitch."
}

// One of a visit's scraps, sewn on whole and then cut.
fn on_cutting(visit: Size, id: Int, at: Point, degrees: Int, blade: Segment) -> Text {
  dealt = story.puzzle(visit)
  var bench = Bench.of(dealt)
  bench.lay(Scrap { ..dealt.scraps[id], at, degrees })
  bench.sew(id)
  preview = bench.preview_cut(id, blade) else panic("the blade missed")
  on_cut(preview, bench.mending).text
}

test "a cut is rounded another way if the nearest would leave an old edge no room" {
  expect on_cutting(0, 0, Point(-94, 485), 11, segment(-176, 518, -138, 322))
    == "This cut saves no stitches."
}

test "a rare cut that can't be sewn round isn't blamed on the new edge, or on a hole that it clears" {
  no_room = "There'd be no room to stitch all round that piece. Try another line."
  expect on_cutting(15, 3, Point(-82, 137), 355, segment(-26, 74, 174, 64)) == no_room

  clear = preview_across(727)
  refused = CutPreview {
    ..clear,
    plan: Plan { ..clear.plan, snag: each(Snag.over(:hole), Snag.thin_margin) },
  }

  expect on_cut(refused, with_patch().mending).text == no_room
}
