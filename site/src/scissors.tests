import test_tabs { BrowserTab, css, wait }
import ./playing {
  click_at, color_at, drag, has_scissors, home, is_green, lay_scrap, open_game, pixel_of, sew,
  start_drag, text_of,
}

with test_tabs

const tummy = Point(0, 500)
const upper_part = Point(0, 455)

fn ready_to_cut() -> BrowserTab {
  tab = open_game()
  drag(tab, home(0), tummy)
  tab.click("Trim")
  tab
}

test "a line across the scrap cuts a piece off, and Undo brings it back" {
  tab = ready_to_cut()
  drag(tab, Point(-150, 475), Point(150, 475))
  wait(1s)
  expect is_green(color_at(tab, tummy)) and color_at(tab, upper_part).a == 0
  tab.click("Undo")
  expect is_green(color_at(tab, upper_part))
}

test "the advice prices a cut before it's made, and that's what is charged" {
  tab = open_game()
  lay_scrap(tab, 1)
  expect text_of(tab, ".advice") == "It fits! This mends 2 holes with 30 stitches."
  tab.click("Trim")

  // This takes off the tip, and leaves 457 units of edge at 18 to a stitch.
  start_drag(tab, Point(-150, 778), Point(150, 778))
  expect text_of(tab, ".advice") == "It fits! This mends 2 holes with 26 stitches."
  tab.pointer_up()
  sew(tab)
  expect text_of(tab, "#thread") == "47 of 73 stitches left" and not has_scissors(tab)
}

test "a tap on the mat, or picking up another scrap, puts the scissors away without a cut" {
  tab = ready_to_cut()
  expect has_scissors(tab)
  click_at(tab, each(tummy, home(1)))
  expect not has_scissors(tab) and is_green(color_at(tab, upper_part))
}

test "a cut that's interrupted isn't made" {
  tab = ready_to_cut()
  (from, to) = (pixel_of(tab, Point(-150, 475)), pixel_of(tab, Point(150, 475)))
  tab.finger_down(css("#work"), from.0, from.1)
  tab.finger_move(css("#work"), to.0, to.1)
  tab.cancel_touch()
  wait(1s)
  expect is_green(color_at(tab, upper_part))
}

test "the turning buttons still turn the scrap while the scissors are out" {
  tab = open_game()
  lay_scrap(tab, 1)
  tab.click("Turn right")
  tab.click("Trim")
  tab.click("Turn left")
  expect tab.is_enabled("Sew it on")
}
