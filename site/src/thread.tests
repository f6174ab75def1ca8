// These tell bright stitches from faded ones by the pixels, on both of the mat's layers.
import json
import test_tabs { BrowserTab, TestColor, css, wait }
import ./layout { Layout }
import ./playing {
  count_crossings, drag, game_in_1979, lay_scrap, mend_everything, navy_cuts, open_game,
  open_in_1979, open_saved, open_visit, open_with_navy_chosen, repairs_before, sew, start_drag,
  start_of_1964, text_of, try_again, trying,
}
import ./rules/benches { bench_with, mended }
import ./rules/geometry { Disc, Point }
import ./rules/mending { Patch }
import ./rules/progress { Progress, SavedBench }
import ./rules/story

with test_tabs

// A canvas, with the point that's at its top left, and its CSS pixels to a unit.
data Picture { selector: Str, corner: Point, scale: F64 }

fn layer(tab: BrowserTab, selector: Str) -> Picture {
  scale = tab.bounding_box(css(selector)).width / F64(Layout.wide.width)
  Picture { selector, corner: Point(Layout.wide.left, Layout.wide.top), scale }
}

fn Picture.color(self, tab: BrowserTab, point: Point) -> TestColor {
  offset = point.minus(@corner)
  tab.color_at(css(@selector), F64(offset.x) * @scale, F64(offset.y) * @scale)
}

// Fur and faded cloth can be pale, but none is this pale and this yellow.
fn is_bright(color: TestColor) -> Bool {
  color.a > 200 and color.r > 245 and color.g > 228 and color.b < color.g - 40
}

// The bright stitches round a patch. Those of `newer` patches can cross its edge, and aren't its
// own.
fn Picture.count_bright(self, tab: BrowserTab, patch: Patch, newer: [Patch] = []) -> Int {
  crossing = newer.flat_map(it => it.stitches)
  count_crossings(patch.outline, center => {
    is_bright(@color(tab, center))
      and not crossing.any(it => it.touches(Disc { center, radius: 3 }))
  })
}

fn Picture.count_faded(self, tab: BrowserTab, patch: Patch) -> Int {
  patch.stitches.count(stitch => {
    color = @color(tab, stitch.middle())
    color.a > 200 and color.r < 170 and color.r > color.g > color.b
  })
}

fn patches_of(visit: Size) -> List<Patch> { mended(story.puzzle(visit)).mending.patches }

test "old patches have faded stitches, and the bright ones on him are just those charged for" {
  set_time_limit(120s)
  tab = open_game()
  mend_everything(tab)
  tab.click("Send him home")
  tab.click("3 years later…")
  tab.resize(1300, 800, pixel_ratio: 3.0)
  wait(2s)
  expect text_of(tab, "#thread") == "89 of 89 stitches left"

  (old, navy) = (patches_of(0), patches_of(1)[0])
  layers = [layer(tab, "#bear"), layer(tab, "#work")]
  expect old.map(patch => layers[0].count_faded(tab, patch)) == [33, 30]
  expect layers.all(it => old.all(patch => it.count_bright(tab, patch) == 0))

  lay_scrap(tab, 0, visit: 1)
  tab.click("Trim")
  for blade in story.puzzle(1).answer[0].cuts { drag(tab, blade.from, blade.point_at(0.4)) }
  sew(tab)
  expect layers.all(it => old.all(patch => it.count_bright(tab, patch, newer: [navy]) == 0))
  bright = layers.sum(it => it.count_bright(tab, navy))
  expect navy.scrap.fabric == :navy_corduroy and bright > 0
  expect text_of(tab, "#thread") == "{89 - bright} of 89 stitches left"
}

test "a trimmed patch shows the stitches that are charged for, over a hint, and after Undo" {
  set_time_limit(120s)
  tab = open_with_navy_chosen()
  tab.resize(1300, 800, pixel_ratio: 3.0)
  for label in ["Hint", "Trim"] { tab.click(label) }
  var bench = start_of_1964()
  whole = copy bench.mending.patches[0]
  bench.cut_patch(0, navy_cuts[0])
  (trimmed, work) = (bench.mending.patches[0], layer(tab, "#work"))

  start_drag(tab, navy_cuts[0].from, navy_cuts[0].to)
  expect work.color(tab, on_the_navy).a == 255 and 0 < work.color(tab, on_its_offcut).a < 128
  tab.pointer_up()
  wait(1s)
  expect work.count_bright(tab, trimmed) == 33
  expect work.color(tab, on_the_navy).a == 255 and work.color(tab, on_its_offcut).a == 0

  // The hint's chalk still shows where the next cut goes.
  chalk = work.color(tab, navy_cuts[1].from)
  expect chalk.b > 240 and chalk.g > 200 and chalk.r < 200

  tab.click("Undo")
  expect work.count_bright(tab, whole) == 36
  expect whole.stitches.all(stitch => is_bright(work.color(tab, stitch.middle())))
}

// A photo is a square of 1060 units.
fn photo(tab: BrowserTab, selector: Str) -> Picture {
  Picture {
    selector,
    corner: Point(-530, -55),
    scale: tab.bounding_box(css(selector)).width / 1060.0,
  }
}

test "a photo has the bright stitches that its caption counts, and none on an old patch" {
  set_time_limit(120s)
  tab = open_visit(2)
  tab.resize(1300, 800, pixel_ratio: 5.0)
  tab.click("Album")
  wait(1s)
  (old, new) = (patches_of(0), patches_of(1))
  (first, second) = (photo(tab, ".backdrop-0 canvas"), photo(tab, ".backdrop-1 canvas"))
  expect old.map(patch => patch.scrap.fabric) == [:green_felt, :red_gingham]
  expect old.map(patch => first.count_bright(tab, patch)) == [33, 30]
  expect old.all(patch => second.count_bright(tab, patch, newer: new) == 0)

  bright = new.sum(patch => second.count_bright(tab, patch))
  expect new.size == 3
  expect text_of(tab, "figcaption") == "1961 · 63 stitches|1964 · {bright} stitches"
}

test "the photo on a thank-you card has the bright stitches that its caption counts" {
  set_time_limit(120s)
  tab = open_visit(2, bench: SavedBench { sewn: repairs_before(3)[2].sewn, loose: [] })
  tab.resize(1300, 800, pixel_ratio: 4.0)
  tab.click("Send him home")
  wait(1s)
  (card, new) = (photo(tab, ".photo canvas"), patches_of(2))
  expect (patches_of(0) + patches_of(1)).all(
    patch => card.count_bright(tab, patch, newer: new) == 0
  )

  bright = new.sum(patch => card.count_bright(tab, patch))
  expect text_of(tab, "figcaption") == "{story.chapter(2).year} · {bright} stitches"
}

// The navy corduroy of 1964 covers the first of these whether it's trimmed or not, and the second
// only if it isn't. The third is on it too, but under the rose felt of 1973.
const on_the_navy = Point(110, 625)
const on_its_offcut = Point(172, 615)
const under_the_rose = Point(60, 545)

type Cloth = fur | faded_navy | rose | other

fn Picture.cloth(self, tab: BrowserTab, point: Point) -> Cloth {
  color = @color(tab, point)
  if color.b > color.r > 80 { return :faded_navy }
  if color.r > color.g > color.b + 25 { return :fur }
  if color.r > color.g + 40 { :rose } else { :other }
}

fn Picture.cloths(self, tab: BrowserTab) -> List<Cloth> {
  [on_the_navy, on_its_offcut, under_the_rose].map(point => @cloth(tab, point))
}

test "in a second try he wears just the patches of earlier visits, and has no bright stitch" {
  set_time_limit(120s)
  tab = open_in_1979()
  try_again(tab, 1964)
  tab.resize(1300, 800, pixel_ratio: 3.0)
  wait(2s)
  layers = [layer(tab, "#bear"), layer(tab, "#work")]
  expect patches_of(0).map(patch => layers[0].count_faded(tab, patch)) == [33, 30]
  expect layers[0].cloths(tab) == [:fur, :fur, :fur]
  expect layers[0].cloth(tab, patches_of(2)[2].outline.center()) == :fur

  drawn = patches_of(0) + bench_with(3, [0]).mending.patches
  expect layers.all(it => drawn.all(patch => it.count_bright(tab, patch) == 0))
}

test "after a replacement, he and the later photos wear the new patches at the same depth" {
  set_time_limit(120s)
  tab = open_saved(json.encode(trying(1, bench_with(1, [0, 1, 2]))))
  tab.resize(1300, 800, pixel_ratio: 5.0)
  for label in ["Send him home", "Return to 1979"] { tab.click(label) }
  wait(2s)
  expect layer(tab, "#bear").cloths(tab) == [:faded_navy, :fur, :rose]
  expect layer(tab, "#work").count_bright(tab, patches_of(3)[0]) == 39

  tab.click("Album")
  wait(1s)
  later = photo(tab, ".backdrop-2 canvas")
  expect later.cloths(tab) == [:faded_navy, :fur, :rose]
  expect patches_of(2).sum(patch => later.count_bright(tab, patch)) == 81
}

test "a later photo that's on show is painted afresh when another tab replaces an earlier one" {
  set_time_limit(120s)
  tab = open_in_1979()
  tab.resize(1300, 800, pixel_ratio: 3.0)
  tab.click("Album")
  wait(1s)
  later = photo(tab, ".backdrop-2 canvas")
  expect later.cloths(tab) == [:faded_navy, :faded_navy, :rose]
  replaced = Progress { ..game_in_1979(), repairs: repairs_before(3) }
  tab.store(:local, "progress", json.encode(replaced))
  wait(1s)
  expect later.cloths(tab) == [:faded_navy, :fur, :rose]
}
