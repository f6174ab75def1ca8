// Two quick presses, of which the page gets to the end of the second only after a whole second.
import json
import test_tabs { BrowserTab, css, open_blank_tab, role, wait }
import ./layout { Layout }
import ./playing { game_in_1979, open_in_1979, point_at, repairs_before, text_of, trying }
import ./rules/benches { bench_with }
import ./rules/progress { Progress, SavedBench }

with test_tabs

fn open_phone(save: Save, browser: Str, steps: [Text]) -> BrowserTab {
  tab = open_blank_tab(browser: browser)
  tab.store(:local, "progress", json.encode(progress_of(save)))
  tab.resize(390, 800)
  tab.set_frame_rate(4)
  tab.visit("/")
  for label in steps {
    wait(1s)
    tab.click(label)
  }

  wait(1s)
  tab
}

// All that shows and is saved, but for the tip of a tool that has come to be under the pointer.
fn state_of(tab: BrowserTab) -> (Text, Text?) {
  tips = tab.texts(role(:tooltip))
  (
    tab.screen().lines().filter(line => not tips.has(line)).join("\n"),
    tab.stored(:local, "progress"),
  )
}

// This is after so many presses near the left end of the last step's button.
fn outcome(save: Save, steps: [Text], presses: Int) -> (Text, Text?) {
  tab = open_phone(save, "pressed {presses}", steps[..steps.size - 1])
  tab.point_at(steps[steps.size - 1], 20.0, 20.0)
  for i in 0..presses {
    tab.pointer_down()
    if i > 0 { wait(1s) }
    tab.pointer_up()
    wait(150ms)
  }

  wait(2s)
  found = state_of(tab)
  tab.close()
  found
}

type Save = begun | mended | mended_try | long_album

fn progress_of(save: Save) -> Progress {
  match save {
    :begun => Progress { bench: SavedBench.of(bench_with(0, [0])) }
    :mended => Progress { ..game_in_1979(), bench: SavedBench.of(bench_with(3, [0, 1, 2])) }
    :mended_try => trying(0, bench_with(0, [0, 1]))
    :long_album => Progress { repairs: List.filled(17, repairs_before(1)[0]) }
  }
}

// These end at each button of each card and dialog, and at each that opens one.
const ways: List<(Save, List<Text>)> = [
  (:mended, ["Send him home"]),
  (:mended, ["Send him home", "10 years later…"]),
  (:mended_try, ["Send him home", "Return to 1979"]),
  (:mended_try, ["Send him home", "Keep working"]),
  (:mended_try, ["Back to 1979"]),
  (:mended_try, ["Back to 1979", "Cancel"]),
  (:mended_try, ["Back to 1979", "Give it up"]),
  (:mended, ["How to play"]),
  (:mended, ["How to play", "Close"]),
  (:mended, ["Album"]),
  (:mended, ["Album", "Close"]),
  (:mended, ["Album", "See 1973 close up"]),
  (:mended, ["Album", "See 1973 close up", "Close the photo"]),
  (:mended, ["Album", "See 1973 close up", "Mend this visit again"]),
  (:mended, ["Album", "Begin his story again"]),
  (:mended, ["Album", "Begin his story again", "Cancel"]),
  (:mended, ["Album", "Begin his story again", "Empty the album"]),
  (:long_album, ["Album", "Later"]),
  (:long_album, ["Album", "Later", "Later", "Earlier"]),
]

test "two quick presses on any button of a card or a dialog do just what one does" {
  set_time_limit(300s)
  (save, steps) = ways[each(0..ways.size)]
  expect outcome(save, steps, 2) == outcome(save, steps, 1)
}

test "two quick presses outside a card only close it, and press no tool or scrap behind" {
  set_time_limit(120s)
  tab = open_phone(:begun, "tab", [])
  before = state_of(tab)
  if each(true, false) {
    tab.hover("Start this visit over")
  } else {
    point_at(tab, Layout.tall.home(1).center)
  }

  tab.press_in("Album", "enter")
  wait(1s)
  for pause in [0s, 1s] {
    tab.pointer_down()
    wait(pause)
    tab.pointer_up()
  }

  expect state_of(tab) == before
}

test "quick presses on one tool all count" {
  tab = open_in_1979()
  for key in ["n", "u", "p"] { tab.press(key) }
  tab.double_click("Undo")
  expect text_of(tab, "#holes") == "4 of 9 holes mended"
}
