// These measure the page on a phone, and in a laptop's low window.
import json
import test_tabs { BrowserTab, css, wait }
import ./playing {
  drag, is_in_view, lay_scrap, layout_of, open_game, open_saved, open_visit, sew, text_of,
  try_again, trying,
}
import ./rules/bear
import ./rules/benches { bench_with }
import ./rules/progress { SavedBench }
import ./rules/story

with test_tabs

// From the tips of his ears to the soles of his feet, in pixels.
fn bear_height(tab: BrowserTab) -> F64 {
  levels = bear.parts.flat_map(part => part.corners().map(corner => corner.y)).sorted()
  scale = tab.bounding_box(css("#work")).width / F64(layout_of(tab).width)
  F64(levels[levels.size - 1] - levels[0]) * scale
}

fn resize(tab: BrowserTab, width: Int, height: Int) {
  tab.resize(width, height)
  wait(100ms)
}

test "on a phone that's held sideways he's large enough to mend, and the mat keeps still" {
  set_time_limit(120s)
  (width, height, least) = each((568, 320, 224.0), (667, 375, 263.0))
  tab = open_visit(7)
  resize(tab, width, height)
  expect bear_height(tab) >= least

  frame = tab.bounding_box(css("#work"))
  (dealt, place) = (story.puzzle(7).scraps[0], story.puzzle(7).answer[0])
  drag(tab, layout_of(tab).home(0).center, Point(0, 600))
  expect tab.bounding_box(css("#work")) == frame
  for _ in 0..dealt.degrees / 15 { tab.click("Turn left") }
  drag(tab, Point(0, 600), place.rough.at else panic("the answer is on the bear"))
  tab.click("Trim")
  for blade in place.cuts { drag(tab, blade.from, blade.point_at(0.4)) }
  expect tab.bounding_box(css("#work")) == frame
  sew(tab)
  expect text_of(tab, "#holes") == "4 of 12 holes mended"
  expect tab.bounding_box(css("#work")) == frame
}

test "on any phone that's held sideways he fills 70% of its height, and all that mends him shows" {
  set_time_limit(120s)
  width = each(568, 600, 640, 667, 740, 812)

  // This has a message, a hint's long caption, and two lines of advice.
  tab = open_visit(7, bench: SavedBench { sewn: [], loose: [] })
  tab.click("Hint")
  for height in [320, 345, 375] {
    resize(tab, width, height)
    expect bear_height(tab) >= 0.7 * F64(height)

    buttons = tab.bounding_boxes(css(".tools button"))
    expect buttons.size == 9 and buttons.all(it => it.width >= 37.5 and it.height >= 41.5)
    beside = buttons + tab.bounding_boxes(css("#holes, #thread, .advice, .notice"))
    on_mat = tab.bounding_boxes(css(".mat, .banner"))
    expect (beside + on_mat).all(part => is_in_view(part, width, height))
    expect not beside.any(part => on_mat.any(other => other.overlaps(part)))
    if layout_of(tab) == :tall { expect not on_mat[0].overlaps(on_mat[1]) }
  }
}

test "he keeps his size in other windows" {
  set_time_limit(120s)
  tab = open_visit(7)
  for (width, height, least) in [
    (844, 390, 316.0),
    (780, 320, 271.0),
    (932, 430, 373.0),
    (1024, 512, 434.0),
    (600, 560, 147.0),
    (1024, 768, 430.0),
    (1280, 800, 601.0),
    (320, 560, 262.0),
    (390, 800, 350.0),
  ] {
    resize(tab, width, height)
    expect bear_height(tab) >= least
  }
}

// This is asked as the page stands, without scrolling to anything. A second try has two more counts
// than the visit in hand.
fn shows_mat_and_tools(tab: BrowserTab, width: Int, height: Int, is_try: Bool = false) -> Bool {
  parts = tab.bounding_boxes(
    css("#holes, #thread, #to-beat, #to-leave, #thimble-aim, .advice, .tools button, .mat")
  )
  parts.size == (if is_try { 16 } else { 14 })
    and parts.all(part => is_in_view(part, width, height))
}

test "a second try opens with him as large as ever, and all that mends him in view" {
  set_time_limit(120s)
  (width, height, least) = each((568, 320, 224.0), (390, 800, 350.0), (1366, 650, 480.0))
  tab = open_visit(8)
  resize(tab, width, height)
  try_again(tab, 2026)
  expect text_of(tab, "#to-beat") == "Second try at 2026: 114 stitches to beat"
  expect text_of(tab, "#to-leave") == "Leave 14."
  expect shows_mat_and_tools(tab, width, height, is_try: true) and bear_height(tab) >= least
  expect not tab.overflows_horizontally(css("html"))
  tab.click("Back to 2027")
  expect text_of(tab, ".tag h2") == "Visit 9 · 2027"
}

test "on any phone that's held sideways, a second try fits beside a message and a hint" {
  set_time_limit(120s)
  tab = open_visit(8, bench: SavedBench { sewn: [], loose: [] })

  // The page has to be scrolled past the message to reach the album, and mustn't stay there.
  resize(tab, 568, 320)
  try_again(tab, 2026)
  expect shows_mat_and_tools(tab, 568, 320, is_try: true)
  tab.click("Hint")
  for width in [568, 667, 812] {
    for height in [320, 375] {
      resize(tab, width, height)
      expect shows_mat_and_tools(tab, width, height, is_try: true)
        and bear_height(tab) >= 0.7 * F64(height)
      (notice, banner) = (tab.bounding_box(css(".notice")), tab.bounding_box(css(".banner")))
      expect is_in_view(notice, width, height) and not notice.overlaps(banner)
      expect is_in_view(banner, width, height)
    }
  }
}

test "on a phone, a try's card has its photo, its counts and its buttons in view" {
  set_time_limit(120s)
  (width, height) = each((568, 320), (390, 800))
  tab = open_saved(json.encode(trying(2, bench_with(2, [0, 1, 2]))))
  resize(tab, width, height)
  tab.click("Send him home")
  wait(1s)
  parts = tab.bounding_boxes(css("dialog figure, #comparison, #verdict, dialog button"))
  expect parts.size == 5 and parts.all(part => is_in_view(part, width, height))
}

test "on a phone, a hint's caption and the scissors' are in view, and cover no other words" {
  set_time_limit(180s)
  tab = open_visit(8)
  if each(true, false) { try_again(tab, 2026) }
  for keys in [["h", "n", "p"], ["t"]] {
    for key in keys { tab.press(key) }
    for (width, height) in [
      (390, 800), (320, 560), (568, 320), (667, 375), (800, 430), (844, 390),
    ] {
      resize(tab, width, height)
      banner = tab.bounding_box(css(".banner"))
      words = tab.bounding_boxes(css(".gauges p, .aims, .advice, .tag, main button"))
      expect is_in_view(banner, width, height) and not words.any(it => it.overlaps(banner))
    }
  }
}

test "in a laptop's low window the mat and the tools stay in view, and the wheel turns a scrap" {
  set_time_limit(120s)
  (width, height) = each((1280, 560), (1366, 600), (1024, 513))
  tab = open_game()
  resize(tab, width, height)
  expect shows_mat_and_tools(tab, width, height)
  frame = tab.bounding_box(css(".mat"))
  lay_scrap(tab, 0)
  for key in ["h", "t", "t"] {
    expect shows_mat_and_tools(tab, width, height) and tab.bounding_box(css(".mat")) == frame
    tab.press(key)
    expect is_in_view(tab.bounding_box(css(".banner")), width, height)
  }

  expect tab.is_enabled("Sew it on")
  for _ in 0..4 { tab.scroll_by(css("#work"), 0.0, 100.0) }
  expect tab.is_disabled("Sew it on") and tab.bounding_box(css(".mat")) == frame
}

test "any sideways window from 1024 by 513 up shows all that mends him, whatever is beside the mat" {
  set_time_limit(180s)

  // 2026 has the longest tag, and a lost game the longest message.
  damaged = SavedBench { sewn: [], loose: [] }
  situation = each(0..5)
  tab = match situation {
    0 => open_visit(7)
    1 => open_visit(7, bench: damaged)
    2 => open_saved("not a save")
    3 => open_visit(8)
    else => open_visit(8, bench: damaged)
  }

  if situation >= 3 { try_again(tab, 2026) }

  // A layout is tightest just past a size where the style sheets change it.
  for width in [1024, 1121, 1920] {
    for height in [513, 560, 609, 650, 689, 730, 769, 865] {
      resize(tab, width, height)
      expect shows_mat_and_tools(tab, width, height, is_try: situation >= 3)
      beside = tab.bounding_boxes(css(".notice, .way-back, .tag blockquote, .gauges, .extras"))
      for i, part in beside {
        expect is_in_view(part, width, height) and not beside[..i].any(it => it.overlaps(part))
      }
    }
  }
}

test "a laptop's window has the larger title and the hanging tag from 689 pixels high" {
  tab = open_game()
  tab.set_reduced_motion(true)
  var titles = List<F64>()
  for (height, mat, is_hanging) in [(688, (803.0, 582.0), false), (689, (783.0, 567.0), true)] {
    resize(tab, 1280, height)
    frame = tab.bounding_box(css(".mat"))
    expect (frame.width.round(), frame.height.round()) == mat
    titles.push(tab.bounding_box(css("h1")).height)

    // A tilted tag reaches past its column, and the eyelet is above its heading.
    (tag, heading) = (tab.bounding_box(css(".tag")), tab.bounding_box(css(".tag h2")))
    expect (tag.width > tab.bounding_box(css(".gauges")).width + 1.0) == is_hanging
    expect (heading.y - tag.y > 30.0) == is_hanging
  }

  expect titles[0] < titles[1]
}
