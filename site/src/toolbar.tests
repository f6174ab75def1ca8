import test_tabs { css, wait }
import ./playing {
  click_at, color_at, is_green, count_stitches, drag, home, lay_scrap, open_game, sew, text_of,
}
import ./rules/geometry { Point }
import ./rules/seam
import ./rules/story

with test_tabs

// The first visit has 73 stitches: 33 for the felt, 30 for the gingham and 10 to spare.
const felt = story.puzzle(0).answer[0].rough.outline()

test "the thread that's charged is the number of stitches on the canvas" {
  set_time_limit(120s)
  tab = open_game()
  expect text_of(tab, "#thread") == "73 of 73 stitches left"
  lay_scrap(tab, 0)
  expect text_of(tab, ".advice") == "It fits! This mends 3 holes with 33 stitches."
  expect text_of(tab, "#holes") == "0 of 5 holes mended"

  tab.click("Sew it on")
  wait(430ms)
  expect text_of(tab, "#thread") == "63 of 73 stitches left" and count_stitches(tab, felt) == 10
  wait(3s)
  expect text_of(tab, "#thread") == "40 of 73 stitches left" and count_stitches(tab, felt) == 33
  expect text_of(tab, "#holes") == "3 of 5 holes mended" and tab.count(css(".mended")) == 3
}

test "a scrap in a bad place can't be sewn, and the page says why" {
  tab = open_game()
  var at = home(1)
  for (place, reason) in [
    (Point(-70, 200), "Mind his eyes!"),
    (Point(0, 320), "That's too near his nose."),
    (Point(190, 520), "That would sew up a joint."),
    (Point(370, 560), "It hangs over his edge"),
    (Point(0, 620), "A stitch would land in a hole."),
    (Point(70, 520), "Slide it over some holes"),
  ] {
    drag(tab, at, place)
    at = place
    expect text_of(tab, ".advice").starts_with(reason) and tab.is_disabled("Sew it on")
  }
}

test "unpicking gives back all of the thread, even while the needle is still going" {
  tab = open_game()
  lay_scrap(tab, 0)
  tab.click("Sew it on")
  wait(each(200ms, 3s))
  click_at(tab, felt.center())
  expect text_of(tab, ".advice") == "Trim the green felt, or unpick it to get back its 33 stitches."
  tab.click("Unpick")
  expect text_of(tab, "#thread") == "73 of 73 stitches left"
  expect text_of(tab, "#holes") == "0 of 5 holes mended"
}

test "a patch can't be dragged off, and a double click on Unpick doesn't sew it back on" {
  tab = open_game()
  lay_scrap(tab, 0)
  sew(tab)
  drag(tab, felt.center(), home(0))
  expect text_of(tab, "#holes") == "3 of 5 holes mended"
  tab.double_click("Unpick")
  expect text_of(tab, "#holes") == "0 of 5 holes mended"
}

test "Undo and Redo take the thread with them" {
  tab = open_game()
  expect tab.is_disabled("Undo") and tab.is_disabled("Redo")
  lay_scrap(tab, 0)
  tab.click("Sew it on")
  tab.click("Undo")
  expect text_of(tab, "#thread") == "73 of 73 stitches left"
  tab.click("Redo")
  expect text_of(tab, "#thread") == "40 of 73 stitches left"
}

test "a run of turns is one step, and a click that moves nothing is none" {
  tab = open_game()
  lay_scrap(tab, 0)
  for _ in 0..4 { tab.click("Turn right") }
  click_at(tab, felt.center())
  expect tab.is_disabled("Sew it on")
  tab.click("Undo")
  expect tab.is_enabled("Sew it on")
}

test "a sideways swipe on a touchpad doesn't throw away what Redo would bring back" {
  tab = open_game()
  lay_scrap(tab, 0)
  tab.click("Turn left")
  tab.click("Undo")
  tab.scroll_by(css("#work"), 40.0, 0.0)
  expect tab.is_enabled("Redo")
}

test "starting over puts everything back, and can be undone" {
  tab = open_game()
  lay_scrap(tab, 0)
  sew(tab)
  tab.click("Start this visit over")
  expect text_of(tab, "#thread") == "73 of 73 stitches left" and is_green(color_at(tab, home(0)))
  tab.click("Undo")
  expect text_of(tab, "#holes") == "3 of 5 holes mended"
}

test "a hole's ring is green when it's all covered, and red when only part of it is" {
  tab = open_game()
  lay_scrap(tab, 1)

  // The gingham's upper hole has a radius of 12, and the margin is 14.
  ring = List.filled_by(12, i => Point(3, 664).plus(Point.polar(26, 30 * i)))
  expect ring.all(point => is_green(color_at(tab, point)))
  drag(tab, Point(0, 700), Point(-30, 700))
  colors = ring.map(point => color_at(tab, point))
  expect not colors.any(is_green) and colors.any(color => color.r > 240 and color.g < 100)
}

test "the spool is as full as the count says" {
  tab = open_game()
  full = tab.bounding_box(css(".spool span")).width
  lay_scrap(tab, 0)
  sew(tab)
  expect (tab.bounding_box(css(".spool span")).width / full).is_near(40.0 / 73.0, 0.01)
}

test "a red cross marks each stitch that would hang over his edge" {
  tab = open_game()
  paw = Point(370, 560)
  drag(tab, home(0), paw)
  gaps = seam.route(story.puzzle(0).scraps[0].moved_to(paw).outline(), []).gaps
  expect gaps.size > 5
  expect gaps.map(gap => color_at(tab, gap.at)).all(color => color.r > 240 and color.g < 130)
}
