import test_tabs { BrowserTab, css, wait }
import ./playing { color_at, drag, home, is_green, lay_scrap, open_game, start_drag, text_of }
import ./rules/story

with test_tabs

fn repeat(tab: BrowserTab, key: Str, times: Int) {
  for _ in 0..times { tab.press(key) }
}

test "README.md's first patch is sewn as it says" {
  tab = open_game()
  repeat(tab, "n", 2)
  tab.press("p")
  for _ in 0..5 { tab.click("Turn left") }
  repeat(tab, "shift+down", 6)
  repeat(tab, "down", 2)
  expect text_of(tab, ".advice") == "It fits! This mends 2 holes with 30 stitches."
  tab.click("Sew it on")
  wait(2s)
  expect text_of(tab, "#holes, #thread") == "2 of 5 holes mended|43 of 73 stitches left"
}

test "a scrap is placed, trimmed, sewn and unpicked with the keys alone" {
  tab = open_game()
  repeat(tab, "n", 2)
  tab.press("p")
  repeat(tab, "q", story.puzzle(0).scraps[1].degrees / 5)
  repeat(tab, "shift+down", 6)
  repeat(tab, "down", 2)
  expect text_of(tab, ".advice") == "It fits! This mends 2 holes with 30 stitches."

  tab.press("t")
  repeat(tab, "shift+down", 3)
  for key in ["up", "c", "s"] { tab.press(key) }
  wait(2s)
  expect text_of(tab, "#thread") == "47 of 73 stitches left"

  for key in ["n", "n", "u"] { tab.press(key) }
  expect text_of(tab, "#thread") == "73 of 73 stitches left"
  tab.press("ctrl+z")
  expect text_of(tab, "#thread") == "47 of 73 stitches left"
}

test "a key that's held down keeps the scrap moving, but not off the mat" {
  tab = open_game()
  tab.press("n")
  tab.key_down("shift")
  tab.key_down("right")
  for _ in 0..30 { tab.key_repeat("right") }
  expect is_green(color_at(tab, Point(420, 560)))
}

test "Escape abandons a drag" {
  tab = open_game()
  start_drag(tab, home(0), Point(60, 560))
  tab.press("escape")
  tab.pointer_up()
  expect is_green(color_at(tab, home(0))) and tab.is_disabled("Undo")
}

test "S doesn't sew a scrap where it was, once it's been dragged away from there" {
  tab = open_game()
  lay_scrap(tab, 0)
  start_drag(tab, Point(-90, 490), Point(-70, 210))
  tab.press("s")
  tab.pointer_up()
  expect text_of(tab, "#holes") == "0 of 5 holes mended"
}

test "keys don't reach the mat while the help is open" {
  tab = open_game()
  lay_scrap(tab, 0)
  tab.click("How to play")
  expect tab.is_visible("Cut along the line")
  tab.press("s")
  tab.click("Close")
  expect text_of(tab, "#holes") == "0 of 5 holes mended"
  tab.press("s")
  expect text_of(tab, "#holes") == "3 of 5 holes mended"
}

test "the help lists the keys in a window of any size, since zooming in makes one narrow" {
  (width, height) = each((320, 568), (640, 400), (1280, 800))
  tab = open_game()
  tab.resize(width, height)
  tab.click("How to play")
  for binding in bindings { expect tab.is_visible(binding.label) }
  expect not tab.overflows_horizontally(css("dialog"))
}

test "keys still work after the focused button has been disabled" {
  tab = open_game()
  drag(tab, home(0), Point(60, 560))
  tab.click("Undo")
  tab.press("n")
  expect text_of(tab, ".advice") == "Now lay the red gingham on him."
}
