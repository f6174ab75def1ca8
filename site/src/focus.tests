// Undo and Redo, pressed again and again by the keys.
import random
import test_tabs { BrowserTab, css, role, wait }
import ./playing { choose_patch, mend_everything, open_game, open_visit, saved_game, standing }
import ./rules/benches { bench_with }
import ./rules/progress { SavedBench }

with test_tabs

const undo = role(:button, "Undo")
const redo = role(:button, "Redo")
const mended = "Visit 1 · 1961|5 of 5 holes mended|10 of 73 stitches left"
const felt_alone = "Visit 1 · 1961|3 of 5 holes mended|40 of 73 stitches left"

fn press_and_pause(tab: BrowserTab, key: Str) {
  tab.press(key)
  wait(300ms)
}

fn is_still_here(tab: BrowserTab) -> Bool {
  tab.count(css("dialog")) == 0 and saved_game(tab)?.repairs.size == 0
}

test "three presses of Undo are three steps, though the first leaves him mended" {
  set_time_limit(120s)
  key = each("enter", "space")
  tab = open_game()
  mend_everything(tab)
  choose_patch(tab, 1, 0)
  tab.click("Unpick")
  tab.focus(undo)
  for expected in [mended, felt_alone, felt_alone] {
    press_and_pause(tab, key)
    expect standing(tab) == expected and is_still_here(tab) and tab.is_focused(undo)
  }
}

test "once Redo has mended him more presses do nothing, and the keys can still send him home" {
  set_time_limit(120s)
  tab = open_game()
  mend_everything(tab)
  tab.click(undo)
  expect standing(tab) == felt_alone
  tab.focus(redo)
  for _ in 0..3 {
    press_and_pause(tab, "enter")
    expect standing(tab) == mended and is_still_here(tab)
  }

  for _ in 0..12 {
    if not tab.is_focused("Send him home") { tab.press("tab") }
  }

  for _ in 0..2 { press_and_pause(tab, "enter") }
  expect standing(tab).starts_with("Visit 2 · 1964")
}

// The keys that unpick, sew, do both, undo and redo. Each can mend him or stop him being mended.
const moves: List<List<Text>> = [
  ["n", "u"],
  ["n", "s"],
  ["n", "u", "s"],
  ["ctrl+z"],
  ["ctrl+shift+z"],
]

test "after any moves, Undo and Redo keep the focus while they can be pressed, and then do nothing" {
  set_time_limit(180s)
  var rng = random.new(each(0..4))
  tab = open_visit(0, bench: SavedBench.of(bench_with(0, [0, 1])))
  tab.set_frame_rate(4)
  for _ in 0..8 {
    for _ in 0..rng.between(1, 3) {
      for key in moves[rng.below(moves.size)] { tab.press(key) }
    }

    button = if tab.is_enabled(redo) { redo } else { undo }
    if tab.is_disabled(button) { continue }

    // The needle may still be going, and finish before the first press.
    tab.focus(button)
    wait(2s * rng.below(2))
    for _ in 0..3 {
      (could_press, before) = (tab.is_enabled(button), saved_game(tab))
      expect tab.is_focused(button) or not could_press
      press_and_pause(tab, if rng.chance(0.5) { "enter" } else { "space" })
      expect is_still_here(tab) and (could_press or saved_game(tab) == before)
    }
  }
}

test "sewing the last patch gives the focus to Send him home, unless it's on Undo" {
  set_time_limit(120s)
  is_on_undo = each(false, true)
  tab = open_visit(0, bench: SavedBench.of(bench_with(0, [0, 1])))
  for key in ["n", "u", "ctrl+z", "ctrl+shift+z", "s"] { tab.press(key) }
  if is_on_undo { tab.focus(undo) }
  wait(2s)
  expect tab.is_focused(if is_on_undo { undo } else { "Send him home" })
}

test "Undo by its key leaves Send him home without the focus, which it takes after a reload" {
  set_time_limit(120s)
  tab = open_game()
  mend_everything(tab)
  choose_patch(tab, 1, 0)
  tab.click("Unpick")
  press_and_pause(tab, "ctrl+z")
  expect standing(tab) == mended and not tab.is_focused("Send him home")
  press_and_pause(tab, "enter")
  expect is_still_here(tab)

  tab.reload()
  wait(100ms)
  expect tab.is_focused("Send him home")
  press_and_pause(tab, "enter")
  expect tab.is_visible("Keep working")
}
