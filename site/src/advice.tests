import ./rules/shapes { box, disc, laid, outline_of }

const square = laid(box(-30, 570, 30, 630))

fn two_holes(spool: Size) -> Mending { Mending([disc(0, 600, 10), disc(0, 700, 10)], spool) }

test "a fit counts only the holes under the scrap" {
  work = two_holes(14)
  expect on_plan(work.plan(square), work).text == "It fits! This mends 1 hole with 14 stitches."
}

test "a shortage says how much thread is missing" {
  work = two_holes(11)
  expect on_plan(work.plan(square), work).text.starts_with("You're 3 stitches short of thread.")
}

test "a point that's too sharp to sew round is refused until it's trimmed off" {
  work = Mending([disc(0, 760, 2)], 100)
  spike = laid(outline_of([0, 400, 20, 800, -20, 800]))
  expect on_plan(work.plan(spike), work).text.ends_with("Trim off the sharp point.")
  blunt = laid(outline_of([-10, 600, 10, 600, 20, 800, -20, 800]))
  expect on_plan(work.plan(blunt), work).tone == :good
}

expect on_progress(two_holes(9), 0).text.starts_with("You're out of scraps.")
