// Tabs share a second try, as they share the rest of the game.
import json
import test_tabs { BrowserTab, css, wait }
import ./playing {
  as_left_in_1979, bench_with, game_in_1979, mend_everything, open_game, open_in_1979, open_saved,
  saved_game, standing, text_of, try_again, trying,
}
import ./rules/progress { Progress, SavedBench }

with test_tabs

test "a try shows in both tabs, and finishing it in one closes the other's card" {
  set_time_limit(180s)
  (first, second) = (open_in_1979(), open_game())
  try_again(first, 1964)
  expect text_of(second, "#to-beat") == "Second try at 1964: 79 stitches to beat"
  mend_everything(first, visit: 1)
  for tab in [first, second] { tab.click("Send him home") }
  expect second.is_visible("Return to 1979")
  first.click("Return to 1979")
  expect second.count(css("dialog")) == 0 and standing(second) == as_left_in_1979
  second.click("Album")
  expect text_of(second, "figcaption") == "1961 · 63 stitches|1964 · 72 stitches|1973 · 81 stitches"
}

test "a try's card closes, and doesn't become that of a visit in hand that's ready to go home" {
  set_time_limit(120s)
  bench = SavedBench.of(bench_with(3, [0, 1, 2]))
  first = open_saved(json.encode(Progress { ..trying(1, bench_with(1, [0, 1, 2])), bench }))
  second = open_game()
  for tab in [first, second] { tab.click("Send him home") }
  first.double_click("Return to 1979")
  for tab in [first, second] {
    expect tab.count(css("dialog")) == 0
    expect standing(tab) == "Visit 4 · 1979|9 of 9 holes mended|15 of 106 stitches left"
  }
}

type Move = start_try | work | give_up | start_another | send_home

fn make(tab: BrowserTab, move: Move) {
  match move {
    :start_try => try_again(tab, 1961)
    :work => tab.click("Start this visit over")
    :give_up => for label in ["Back to 1979", "Give it up"] { tab.click(label) }
    :start_another => {
      try_again(tab, 1961)
      tab.click("Give it up")
    }
    :send_home => for label in ["Send him home", "Return to 1979"] { tab.click(label) }
  }
}

test "whatever a tab does about a try when it's behind, it catches up and saves over nothing" {
  set_time_limit(120s)
  move = each(Move.all)
  tab = open_in_1979()
  for key in ["n", "u"] { tab.press(key) }
  if move != :start_try {
    tab.store(:local, "progress", json.encode(trying(1, bench_with(1, [0, 1, 2]))))
  }

  newer = trying(2, bench_with(2, [0]))
  tab.store(:local, "progress", json.encode(newer), is_heard: false)
  make(tab, move)
  wait(100ms)
  expect saved_game(tab) == newer and text_of(tab, "#thread") == "67 of 97 stitches left"
  expect tab.is_disabled("Undo")
  for label in ["Back to 1979", "Give it up"] { tab.click(label) }
  expect saved_game(tab) == game_in_1979() and tab.is_disabled("Undo")
}

test "Undo can't go back over what another tab did to the visit in hand during a try" {
  set_time_limit(120s)
  tab = open_in_1979()
  for key in ["n", "u"] { tab.press(key) }
  try_again(tab, 1964)
  tab.store(:local, "progress", json.encode(trying(1, bench_with(1, []))))
  tab.click("Back to 1979")
  expect standing(tab) == as_left_in_1979 and tab.is_disabled("Undo")
}

test "agreeing to give up one try doesn't give up another, which a second tab has since begun" {
  tab = open_saved(json.encode(trying(1, bench_with(1, [0]))))
  tab.click("Back to 1979")
  newer = trying(2, bench_with(2, [0]))
  tab.store(:local, "progress", json.encode(newer))
  tab.click("Give it up")
  expect saved_game(tab) == newer
}
