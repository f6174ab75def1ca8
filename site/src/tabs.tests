// Tabs share one game, and one that's behind catches up and saves over nothing.
import json
import test_tabs { BrowserTab, css, wait }
import ./playing {
  as_left_in_1979, choose_patch, drag, finish_1961, game_in_1979, home, lay_scrap, mend_everything,
  navy_cuts, open_game, open_in_1979, open_saved, open_visit, open_with_navy_chosen, repairs_before,
  saved_game, sew, standing, start_drag, start_of_1964, text_of, try_again, trying, under_the_felt,
}
import ./rules/benches { bench_with }
import ./rules/geometry { Point }
import ./rules/progress { Progress, SavedBench }

with test_tabs

test "a scrap that's being carried isn't brought into a visit that another tab has begun" {
  set_time_limit(120s)
  (first, second) = (open_game(), open_game())
  start_drag(second, home(0), under_the_felt)
  finish_1961(first)
  second.pointer_up()
  expect text_of(second, ".tag h2") == "Visit 2 · 1964"
  expect second.is_disabled("Start this visit over")
}

test "a tab that missed the news doesn't save over a later visit" {
  tab = open_game()
  later = `{"repairs":[{"holes":[],"sewn":[],"thread_used":63,"hearts":3}]}`
  tab.store(:local, "progress", later, is_heard: false)
  drag(tab, home(0), under_the_felt)
  expect text_of(tab, "#holes") == "0 of 7 holes mended"
  expect tab.stored(:local, "progress") == later
}

test "a tab that missed the news doesn't save over a patch that another has sewn" {
  tab = open_game()
  lay_scrap(tab, 1)
  sew(tab)
  newer = tab.stored(:local, "progress")
  tab.click("Start this visit over")
  tab.store(:local, "progress", newer, is_heard: false)
  drag(tab, home(0), under_the_felt)
  tab.reload()
  expect text_of(tab, "#holes") == "2 of 5 holes mended"
}

// Saves as another tab would while this one is frozen, and returns what it saved.
fn save_unheard(tab: BrowserTab, bench: SavedBench) -> Text {
  text = json.encode(Progress { bench })
  tab.store(:local, "progress", text, is_heard: false)
  text
}

// These are all of the ways to save, apart from emptying the album, which asks first.
type Move = carry | nudge | turn | put_back | cut | sew | unpick | undo | start_over | send_home

fn make(tab: BrowserTab, move: Move) {
  match move {
    :carry => drag(tab, Point(-90, 490), Point(60, 560))
    :nudge => tab.press("left")
    :turn => tab.click("Turn left")
    :put_back => tab.press("p")
    :cut => for key in ["t", "down", "c"] { tab.press(key) }
    :sew => tab.click("Sew it on")
    :unpick => tab.click("Unpick")
    :undo => tab.click("Undo")
    :start_over => tab.click("Start this visit over")
    :send_home => for label in ["Send him home", "3 years later…"] { tab.click(label) }
  }
}

test "whatever move a tab makes when it's behind, it catches up and saves over nothing" {
  set_time_limit(120s)
  move = each(Move.all)
  sewn: List<Int> = if move is :unpick | :send_home { [0, 1] } else { [] }
  tab = open_visit(0, bench: SavedBench.of(bench_with(0, sewn, laid: [0, 1])))
  tab.press("n")
  if move == :undo { tab.press("left") }

  newer = save_unheard(tab, SavedBench.of(bench_with(0, [1], laid: [0])))
  make(tab, move)
  wait(100ms)
  expect tab.stored(:local, "progress") == newer
  expect text_of(tab, "#thread") == "43 of 73 stitches left" and tab.is_disabled("Undo")
}

test "tabs share a cut, and one that's behind doesn't save its own over it" {
  set_time_limit(120s)
  (first, second) = (open_with_navy_chosen(), open_game())
  choose_patch(second, 0, 1)
  for tab in [first, second] { tab.click("Trim") }
  start_drag(second, navy_cuts[1].from, navy_cuts[1].to)
  drag(first, navy_cuts[0].from, navy_cuts[0].to)
  second.pointer_up()
  for tab in [first, second] { expect text_of(tab, "#thread") == "56 of 89 stitches left" }

  newer = Progress { repairs: repairs_before(1), bench: SavedBench.of(start_of_1964()) }
  second.close()
  first.store(:local, "progress", json.encode(newer), is_heard: false)
  drag(first, navy_cuts[1].from, navy_cuts[1].to)
  wait(100ms)
  expect saved_game(first) == newer
  expect text_of(first, "#holes, #thread") == "3 of 7 holes mended|53 of 89 stitches left"
}

test "a try shows in both tabs, and finishing it in one closes the other's card" {
  set_time_limit(180s)
  (first, second) = (open_in_1979(), open_game())
  try_again(first, 1964)
  expect text_of(second, "#to-beat") == "Second try at 1964: 79 stitches to beat"
  mend_everything(first, visit: 1)
  for tab in [first, second] { tab.click("Send him home") }
  expect second.is_visible("Return to 1979")
  first.click("Return to 1979")
  expect second.count(css("dialog")) == 0 and standing(second) == as_left_in_1979
  second.click("Album")
  expect text_of(second, "figcaption") == "1961 · 63 stitches|1964 · 72 stitches|1973 · 81 stitches"
}

test "a try's card closes, and doesn't become that of a visit in hand that's ready to go home" {
  set_time_limit(120s)
  bench = SavedBench.of(bench_with(3, [0, 1, 2]))
  first = open_saved(json.encode(Progress { ..trying(1, bench_with(1, [0, 1, 2])), bench }))
  second = open_game()
  for tab in [first, second] { tab.click("Send him home") }
  first.double_click("Return to 1979")
  for tab in [first, second] {
    expect tab.count(css("dialog")) == 0
    expect standing(tab) == "Visit 4 · 1979|9 of 9 holes mended|15 of 106 stitches left"
  }
}

type TryMove = start_try | work | give_up | start_another | send_home

fn make_in_try(tab: BrowserTab, move: TryMove) {
  match move {
    :start_try => try_again(tab, 1961)
    :work => tab.click("Start this visit over")
    :give_up => for label in ["Back to 1979", "Give it up"] { tab.click(label) }
    :start_another => {
      try_again(tab, 1961)
      tab.click("Give it up")
    }
    :send_home => for label in ["Send him home", "Return to 1979"] { tab.click(label) }
  }
}

test "whatever a tab does about a try when it's behind, it catches up and saves over nothing" {
  set_time_limit(120s)
  move = each(TryMove.all)
  tab = open_in_1979()
  for key in ["n", "u"] { tab.press(key) }
  if move != :start_try {
    tab.store(:local, "progress", json.encode(trying(1, bench_with(1, [0, 1, 2]))))
  }

  newer = trying(2, bench_with(2, [0]))
  tab.store(:local, "progress", json.encode(newer), is_heard: false)
  make_in_try(tab, move)
  wait(100ms)
  expect saved_game(tab) == newer and text_of(tab, "#thread") == "67 of 97 stitches left"
  expect tab.is_disabled("Undo")
  for label in ["Back to 1979", "Give it up"] { tab.click(label) }
  expect saved_game(tab) == game_in_1979() and tab.is_disabled("Undo")
}

test "Undo can't go back over what another tab did to the visit in hand during a try" {
  set_time_limit(120s)
  tab = open_in_1979()
  for key in ["n", "u"] { tab.press(key) }
  try_again(tab, 1964)
  tab.store(:local, "progress", json.encode(trying(1, bench_with(1, []))))
  tab.click("Back to 1979")
  expect standing(tab) == as_left_in_1979 and tab.is_disabled("Undo")
}

test "agreeing to give up one try doesn't give up another, which a second tab has since begun" {
  tab = open_saved(json.encode(trying(1, bench_with(1, [0]))))
  tab.click("Back to 1979")
  newer = trying(2, bench_with(2, [0]))
  tab.store(:local, "progress", json.encode(newer))
  tab.click("Give it up")
  expect saved_game(tab) == newer
}
