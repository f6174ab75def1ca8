// These measure the page on a phone that's held sideways.
import test_tabs { BrowserTab, css, wait }
import ./playing { drag, is_in_view, open_visit, sew, text_of }
import ./rules/bear
import ./rules/progress { SavedBench }
import ./rules/story

with test_tabs

fn layout_of(tab: BrowserTab) -> Layout {
  frame = tab.bounding_box(css("#work"))
  if frame.width > frame.height { :wide } else { :tall }
}

// From the tips of his ears to the soles of his feet, in pixels.
fn bear_height(tab: BrowserTab) -> F64 {
  levels = bear.parts.flat_map(part => part.corners().map(corner => corner.y)).sorted()
  scale = tab.bounding_box(css("#work")).width / F64(layout_of(tab).width)
  F64(levels[levels.size - 1] - levels[0]) * scale
}

fn resize(tab: BrowserTab, width: Int, height: Int) {
  tab.resize(width, height)
  wait(100ms)
}

test "on a phone that's held sideways he's large enough to mend, and the mat keeps still" {
  set_time_limit(120s)
  (width, height, least) = each((568, 320, 224.0), (667, 375, 263.0))
  tab = open_visit(7)
  resize(tab, width, height)
  expect bear_height(tab) >= least

  frame = tab.bounding_box(css("#work"))
  (dealt, place) = (story.puzzle(7).scraps[0], story.puzzle(7).answer[0])
  drag(tab, layout_of(tab).home(0).center, Point(0, 600))
  expect tab.bounding_box(css("#work")) == frame
  for _ in 0..dealt.degrees / 15 { tab.click("Turn left") }
  drag(tab, Point(0, 600), place.rough.at else panic("the answer is on the bear"))
  tab.click("Trim")
  for blade in place.cuts { drag(tab, blade.from, blade.point_at(0.4)) }
  expect tab.bounding_box(css("#work")) == frame
  sew(tab)
  expect text_of(tab, "#holes") == "4 of 12 holes mended"
  expect tab.bounding_box(css("#work")) == frame
}

test "on any phone that's held sideways he fills 70% of its height, and all that mends him shows" {
  set_time_limit(120s)
  width = each(568, 600, 640, 667, 740, 812)

  // This has a message, a hint's long caption, and two lines of advice.
  tab = open_visit(7, bench: SavedBench { sewn: [], loose: [] })
  tab.click("Hint")
  for height in [320, 345, 375] {
    resize(tab, width, height)
    expect bear_height(tab) >= 0.7 * F64(height)

    buttons = tab.bounding_boxes(css(".tools button"))
    expect buttons.size == 9 and buttons.all(it => it.width >= 37.5 and it.height >= 41.5)
    beside = buttons + tab.bounding_boxes(css("#holes, #thread, .advice, .notice"))
    on_mat = tab.bounding_boxes(css(".mat, .banner"))
    expect (beside + on_mat).all(part => is_in_view(part, width, height))
    expect not beside.any(part => on_mat.any(other => other.overlaps(part)))
    if layout_of(tab) == :tall { expect not on_mat[0].overlaps(on_mat[1]) }
  }
}

test "he keeps his size in other windows" {
  set_time_limit(120s)
  tab = open_visit(7)
  for (width, height, least) in [
    (844, 390, 316.0),
    (780, 320, 271.0),
    (932, 430, 373.0),
    (1024, 512, 434.0),
    (600, 560, 147.0),
    (1024, 768, 430.0),
    (1280, 800, 601.0),
    (320, 560, 262.0),
    (390, 800, 350.0),
  ] {
    resize(tab, width, height)
    expect bear_height(tab) >= least
  }
}
