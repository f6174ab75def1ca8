import ./shapes { box, disc, laid }

// This has six units to spare on each side.
const square = laid(box(-30, 570, 30, 630))
const spare = laid(box(0, 0, 80, 80), id: 1).moved_to(none)

fn new_bench() -> Bench { Bench(Mending([disc(0, 600, 10)], 50), [square, spare]) }

test "a scrap is either loose or sewn, and is only charged once" {
  var bench = new_bench()
  bench.sew(0)
  bench.sew(0)
  expect bench.loose == [spare] and bench.patch(0)?.scrap == square
  expect bench.mending.thread_used() == 14

  bench.unpick(0)
  bench.unpick(0)
  expect bench.loose == [spare, square] and bench.mending.thread_used() == 0
}

test "a scrap that doesn't fit stays loose" {
  var bench = new_bench()
  bench.lay(square.moved_to(Point(20, 600)))
  bench.sew(each(0, 1))
  expect bench.loose.size == 2 and bench.mending.patches.is_empty()
}

test "a patch can't be moved" {
  var bench = new_bench()
  bench.sew(0)
  bench.lay(square.moved_to(none))
  expect bench.loose == [spare] and bench.patch(0)?.scrap == square
}

test "a scrap can be laid down smaller, but not larger or of another fabric" {
  var bench = new_bench()
  bench.lay(each(laid(box(-30, 570, 33, 630)), Scrap { ..square, fabric: :rose_felt }))
  expect bench == new_bench()
  bench.lay(laid(box(-30, 570, 25, 630)))
  expect bench.scrap(0)?.shape == box(-30, 570, 25, 630)
}

test "a near miss settles into place, but a fit or a wide miss stays" {
  bench = new_bench()
  expect bench.settled(square.moved_to(Point(9, 600))).at == Point(6, 600)
  expect bench.settled(square.moved_to(Point(5, 600))).at == Point(5, 600)
  expect bench.settled(square.moved_to(Point(17, 600))).at == Point(17, 600)
}
