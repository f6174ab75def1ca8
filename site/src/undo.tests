// Undo and Redo, pressed again and again by the keys.
import test_tabs { BrowserTab, css, wait }
import ./playing { choose_patch, mend_everything, open_game, saved_game, standing }

with test_tabs

const mended = "Visit 1 · 1961|5 of 5 holes mended|10 of 73 stitches left"
const felt_alone = "Visit 1 · 1961|3 of 5 holes mended|40 of 73 stitches left"

fn press_and_pause(tab: BrowserTab, key: Str) {
  tab.press(key)
  wait(300ms)
}

fn is_still_here(tab: BrowserTab) -> Bool {
  tab.count(css("dialog")) == 0 and saved_game(tab)?.repairs.size == 0
}

test "three presses of Undo are three steps, though the first leaves him mended" {
  set_time_limit(120s)
  key = each("enter", "space")
  tab = open_game()
  mend_everything(tab)
  choose_patch(tab, 1, 0)
  tab.click("Unpick")
  tab.focus("Undo")
  for expected in [mended, felt_alone, felt_alone] {
    press_and_pause(tab, key)
    expect standing(tab) == expected and is_still_here(tab) and tab.is_focused("Undo")
  }
}

test "once Redo has mended him more presses do nothing, and the keys can still send him home" {
  set_time_limit(120s)
  tab = open_game()
  mend_everything(tab)
  tab.click("Undo")
  expect standing(tab) == felt_alone
  tab.focus("Redo")
  for _ in 0..3 {
    press_and_pause(tab, "enter")
    expect standing(tab) == mended and is_still_here(tab)
  }

  for _ in 0..12 {
    if not tab.is_focused("Send him home") { tab.press("tab") }
  }

  for _ in 0..2 { press_and_pause(tab, "enter") }
  expect standing(tab).starts_with("Visit 2 · 1964")
}
