import ./shapes { box, disc, distance_between, laid }

const left_hole = disc(-30, 600, 10)
const right_hole = disc(30, 600, 10)

// This leaves just the margin round both holes. It's 312 round, which is 18 stitches.
const snug = laid(box(-54, 576, 54, 624))

fn two_holes(spool: Size = 100) -> Mending { Mending([left_hole, right_hole], spool) }

test "one patch mends two holes, and is charged by the stitch" {
  var mending = two_holes()
  expect not mending.is_done()
  expect mending.sew(snug)
  expect mending.is_done() and mending.mended_count() == 2
  expect mending.thread_left == 82 and mending.thread_used() == 18
}

test "a margin that's one unit short on any side is refused" {
  shape = each(
    box(-53, 576, 54, 624),
    box(-54, 577, 54, 624),
    box(-54, 576, 53, 624),
    box(-54, 576, 54, 623),
  )
  var mending = two_holes()
  expect mending.plan(laid(shape)).snag == :thin_margin
  expect not mending.sew(laid(shape))
}

test "two patches can't share a hole between them" {
  var mending = two_holes()
  expect not mending.sew(laid(box(-90, 560, -30, 640)))
  expect not mending.sew(laid(box(-30, 560, 90, 640), id: 1))
  expect mending.mended_count() == 0
}

test "a patch can't lie over an eye, though its stitches would miss it" {
  plan = Mending([disc(70, 160, 10)], 100).plan(laid(box(40, 130, 110, 238)))
  expect plan.seam.gaps.is_empty() and plan.snag == :over(:eye)
}

test "each snag is named" {
  mending = two_holes()
  expect mending.plan(laid(box(-60, 560, 260, 640))).snag == :over(:joint)
  expect mending.plan(laid(box(-30, 250, 30, 320))).snag == :over(:snout)
  expect mending.plan(laid(box(-60, 560, 60, 900))).snag == :over(:thin_air)
  expect mending.plan(laid(box(-60, 450, 60, 520))).snag == :no_holes
}

test "the last of the thread can be used, and no more" {
  expect two_holes(spool: 18).plan(snug).snag is none
  expect two_holes(spool: 17).plan(snug).snag == :short_of_thread(1)
}

test "a patch keeps clear of the others' stitches" {
  var mending = two_holes()
  expect mending.sew(laid(box(-54, 576, -6, 624)))
  expect mending.is_mended(left_hole) and not mending.is_mended(right_hole)
  expect mending.plan(laid(box(6, 576, 54, 624), id: 1)).snag == :crowded
}

test "a patch's stitches give way to those of a close neighbor" {
  // The facing edges have stitches that are level with each other, and reach 6 toward each other.
  gap = each(13..=20)
  var mending = Mending([disc(-27, 600, 10), disc(27 + gap, 600, 10)], 100)
  expect mending.sew(laid(box(-54, 573, 0, 627)))
  expect mending.sew(laid(box(gap, 573, 54 + gap, 627), id: 1))
  for left in mending.patches[0].stitches {
    expect mending.patches[1].stitches.all(right => distance_between(left, right) > 6.0)
  }
}

test "unpicking gives back the scrap and the thread" {
  var mending = two_holes()
  expect mending.sew(snug)
  expect mending.unpick(3) is none
  expect mending.unpick(0) == snug
  expect mending == two_holes()
}

test "the spool runs down as the stitches appear" {
  var mending = two_holes()
  expect mending.sew(snug)
  partway = mending.needlework(pending: 5)
  expect partway.stitches == mending.patches[0].stitches[..13] and partway.thread_left == 87
}

// Each of these mends one hole of a column of three, with 12, 13 and 14 stitches.
const column: List<Disc> = [disc(0, 500, 10), disc(0, 600, 10), disc(0, 700, 10)]

const strips = List.filled_by(
  3,
  id => laid(box(-26 - 4 * id, 474 + 100 * id, 26 + 4 * id, 526 + 100 * id), id: id),
)

type StripId = Int where 0 <= it <= 2
type Move = sew(StripId) | unpick(StripId)

test "any run of sewing and unpicking agrees with a plain list" (moves: List<Move>) {
  var mending = Mending(column, 26), sewn = List<Int>()
  for move in moves {
    match move {
      :sew(id) => {
        is_allowed = not sewn.has(id) and sewn.sum(other => 12 + other) + 12 + id <= 26
        expect mending.sew(strips[id]) == is_allowed
        if is_allowed { sewn.push(id) }
      }
      :unpick(id) => {
        expect mending.unpick(id) == if sewn.has(id) { some(strips[id]) } else { none }
        sewn.retain(other => other != id)
      }
    }

    expect mending.patches.map(patch => patch.scrap.id) == sewn
    expect mending.thread_left == 26 - sewn.sum(id => 12 + id)
    expect mending.mended_count() == sewn.size
    expect mending.open_holes() == [0, 1, 2].filter(id => not sewn.has(id)).map(id => column[id])
  }
}
