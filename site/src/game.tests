import json
import test_tabs { BrowserTab, css, wait }
import ./playing { drag, home, open_game, open_visit, text_of }
import ./rules/bench { Bench }
import ./rules/mending { Mending }
import ./rules/progress { Progress, SavedBench }
import ./rules/story

with test_tabs

const dealt = story.puzzle(0)

// The first visit, with its scraps laid where the answer has them, and these ones sewn on.
fn with_sewn(ids: [Int]) -> SavedBench {
  var work = Bench(Mending(dealt.holes, dealt.spool), dealt.scraps)
  for fitting in dealt.answer { work.lay(fitting.trimmed) }
  for id in ids { work.sew(id) }
  SavedBench.of(work)
}

// Saves as another tab would while this one is frozen, and returns what it saved.
fn save_unheard(tab: BrowserTab, bench: SavedBench) -> Text {
  text = json.encode(Progress { bench })
  tab.store(:local, "progress", text, is_heard: false)
  text
}

// These are all of the ways to save, apart from emptying the album, which asks first.
type Move = carry | nudge | turn | put_back | cut | sew | unpick | undo | start_over | send_home

fn make(tab: BrowserTab, move: Move) {
  match move {
    :carry => drag(tab, Point(-90, 490), Point(60, 560))
    :nudge => tab.press("left")
    :turn => tab.click("Turn left")
    :put_back => tab.press("p")
    :cut => for key in ["t", "down", "c"] { tab.press(key) }
    :sew => tab.click("Sew it on")
    :unpick => tab.click("Unpick")
    :undo => tab.click("Undo")
    :start_over => tab.click("Start this visit over")
    :send_home => for label in ["Send him home", "3 years later…"] { tab.click(label) }
  }
}

test "whatever move a tab makes when it's behind, it catches up and saves over nothing" {
  set_time_limit(120s)
  move = each(Move.all)
  sewn: List<Int> = if move is :unpick | :send_home { [0, 1] } else { [] }
  tab = open_visit(0, bench: with_sewn(sewn))
  tab.press("n")
  if move == :undo { tab.press("left") }

  newer = save_unheard(tab, with_sewn([1]))
  make(tab, move)
  wait(100ms)
  expect tab.stored(:local, "progress") == newer
  expect text_of(tab, "#thread") == "43 of 73 stitches left" and tab.is_disabled("Undo")
}

// Each of these leaves the felt just as it was.
type Fumble = shaky_tap | drop_off_him | swipe_sideways | push_at_the_edge | cut_that_misses

fn fumble(tab: BrowserTab, how: Fumble) {
  match how {
    :shaky_tap => drag(tab, home(0), home(0).plus(Point(3, 3)))
    :drop_off_him => drag(tab, home(0), Point(-600, 500))
    :swipe_sideways => tab.scroll_by(css("#work"), 40.0, 0.0)
    :push_at_the_edge => tab.press("right")
    :cut_that_misses => {
      tab.click("Trim")
      drag(tab, Point(-200, 100), Point(200, 100))
    }
  }
}

test "a move that changes nothing isn't saved, and isn't a step for Undo or Redo" {
  set_time_limit(120s)
  how = each(Fumble.all)
  tab = open_game()
  tab.press("n")
  if how is not :shaky_tap | :drop_off_him {
    for _ in 0..18 { tab.press("shift+right") }
  }

  // This leaves the other scrap on top of the pile, and one step to redo.
  for key in ["n", "p", "p", "ctrl+z", "n"] { tab.press(key) }
  before = tab.stored(:local, "progress")
  fumble(tab, how)
  expect tab.stored(:local, "progress") == before and tab.is_enabled("Redo")
}
