import test_tabs { BrowserTab, css }
import ./playing { drag, home, open_game }

with test_tabs

// Each of these leaves the felt just as it was.
type Fumble = shaky_tap | drop_off_him | swipe_sideways | push_at_the_edge | cut_that_misses

fn fumble(tab: BrowserTab, how: Fumble) {
  match how {
    :shaky_tap => drag(tab, home(0), home(0).plus(Point(3, 3)))
    :drop_off_him => drag(tab, home(0), Point(-600, 500))
    :swipe_sideways => tab.scroll_by(css("#work"), 40.0, 0.0)
    :push_at_the_edge => tab.press("right")
    :cut_that_misses => {
      tab.click("Trim")
      drag(tab, Point(-200, 100), Point(200, 100))
    }
  }
}

test "a move that changes nothing isn't saved, and isn't a step for Undo or Redo" {
  set_time_limit(120s)
  how = each(Fumble.all)
  tab = open_game()
  tab.press("n")
  if how is not :shaky_tap | :drop_off_him {
    for _ in 0..18 { tab.press("shift+right") }
  }

  // This leaves the other scrap on top of the pile, and one step to redo.
  for key in ["n", "p", "p", "ctrl+z", "n"] { tab.press(key) }
  before = tab.stored(:local, "progress")
  fumble(tab, how)
  expect tab.stored(:local, "progress") == before and tab.is_enabled("Redo")
}
