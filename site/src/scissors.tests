import test_tabs { BrowserTab, css, wait }
import ./playing {
  click_at, color_at, drag, has_scissors, home, is_green, lay_scrap, open_game, pixel_of,
  saved_game, sew, start_drag, text_of,
}
import ./rules/progress
import ./rules/story

with test_tabs

const tummy = Point(0, 500)
const upper_part = Point(0, 455)

fn ready_to_cut() -> BrowserTab {
  tab = open_game()
  drag(tab, home(0), tummy)
  tab.click("Trim")
  tab
}

test "a line across the scrap cuts a piece off, and Undo brings it back" {
  tab = ready_to_cut()
  drag(tab, Point(-150, 475), Point(150, 475))
  wait(1s)
  expect is_green(color_at(tab, tummy)) and color_at(tab, upper_part).a == 0
  tab.click("Undo")
  expect is_green(color_at(tab, upper_part))
}

test "the advice prices a cut before it's made, and that's what is charged" {
  tab = open_game()
  lay_scrap(tab, 1)
  expect text_of(tab, ".advice") == "It fits! This mends 2 holes with 30 stitches."
  tab.click("Trim")

  // This takes off the tip, and leaves 457 units of edge at 18 to a stitch.
  start_drag(tab, Point(-150, 778), Point(150, 778))
  expect text_of(tab, ".advice") == "It fits! This mends 2 holes with 26 stitches."
  tab.pointer_up()
  sew(tab)
  expect text_of(tab, "#thread") == "47 of 73 stitches left" and not has_scissors(tab)
}

test "a tap on the mat, or picking up another scrap, puts the scissors away without a cut" {
  tab = ready_to_cut()
  expect has_scissors(tab)
  click_at(tab, each(tummy, home(1)))
  expect not has_scissors(tab) and is_green(color_at(tab, upper_part))
}

test "a cut that's interrupted isn't made" {
  tab = ready_to_cut()
  (from, to) = (pixel_of(tab, Point(-150, 475)), pixel_of(tab, Point(150, 475)))
  tab.finger_down(css("#work"), from.0, from.1)
  tab.finger_move(css("#work"), to.0, to.1)
  tab.cancel_touch()
  wait(1s)
  expect is_green(color_at(tab, upper_part))
}

test "the turning buttons still turn the scrap while the scissors are out" {
  tab = open_game()
  lay_scrap(tab, 1)
  tab.click("Turn right")
  tab.click("Trim")
  tab.click("Turn left")
  expect tab.is_enabled("Sew it on")
}

test "a loose scrap is cut through a ring, though it then can't be sewn" {
  tab = open_game()
  lay_scrap(tab, 1)
  tab.click("Trim")
  drag(tab, Point(-100, 760), Point(100, 760))
  expect text_of(tab, ".advice") == "A hole is too near the edge. Cover the whole ring around it."
  expect tab.is_disabled("Sew it on") and text_of(tab, "#thread") == "73 of 73 stitches left"
  tab.click("Undo")
  expect text_of(tab, ".advice") == "It fits! This mends 2 holes with 30 stitches."
}

test "a loose scrap's seam shifts once it's cut, and its photo keeps those very stitches" {
  set_time_limit(120s)
  tab = open_game()
  lay_scrap(tab, 1)
  tab.click("Trim")
  drag(tab, Point(-32, 632), Point(59, 591))
  expect text_of(tab, ".advice") == "It fits! This mends 2 holes with 29 stitches."
  sew(tab)
  lay_scrap(tab, 0)
  sew(tab)
  expect text_of(tab, "#thread") == "11 of 73 stitches left"
  sewn = saved_game(tab)?.bench?.restored(story.puzzle(0))?.mending.patches else panic("it's saved")

  tab.click("Send him home")
  expect text_of(tab, "figcaption") == "1961 · 62 stitches" and tab.count(css(".earned")) == 3
  expect text_of(tab, "#verdict") == "With 6 stitches fewer, this would earn a gold thimble."
  tab.click("3 years later…")
  tab.reload()
  tab.click("Album")
  expect text_of(tab, "figcaption") == "1961 · 62 stitches"
  in_photo = progress.old_patches(saved_game(tab)?.repairs else panic("it's saved"), [])
  expect in_photo == sewn and in_photo.map(patch => patch.stitches.size) == [29, 33]
}
