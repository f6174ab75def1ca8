import json
import test_tabs { css, wait }
import ./playing {
  as_left_in_1979, color_at, game_in_1979, home, open_in_1979, open_saved, saved_game,
  sew_as_hinted, standing, text_of, try_again, trying,
}
import ./rules/benches { bench_with }
import ./rules/progress { Progress, SavedBench }

with test_tabs

const fresh_1964 = "Visit 2 · 1964|Second try at 1964: 79 stitches to beat|0 of 7 holes mended|89 of 89 stitches left"
const begun_1973 = "Visit 3 · 1973|Second try at 1973: 81 stitches to beat|3 of 8 holes mended|67 of 97 stitches left"

test "a second try opens as its visit was dealt, and is left without a question if it's untouched" {
  set_time_limit(120s)
  tab = open_in_1979()
  expect standing(tab) == as_left_in_1979 and not tab.is_visible("Back to 1979")
  try_again(tab, 1964)
  expect standing(tab) == fresh_1964 and tab.count(css("dialog")) == 0
  expect saved_game(tab) == trying(1, bench_with(1, []))
  expect List.filled_by(4, id => color_at(tab, home(id)).a) == [255, 255, 255, 0]
  expect tab.is_disabled("Undo") and tab.is_disabled("Start this visit over")

  tab.click("Back to 1979")
  expect standing(tab) == as_left_in_1979 and saved_game(tab) == game_in_1979()
}

test "a try survives a reload, and giving it up asks first and leaves the rest as it was" {
  set_time_limit(120s)
  tab = open_in_1979()
  try_again(tab, 1973)
  sew_as_hinted(tab, 0, 2)
  tab.reload()
  expect standing(tab) == begun_1973

  before = saved_game(tab)
  for label in ["Back to 1979", "Cancel"] { tab.click(label) }
  expect standing(tab) == begun_1973 and saved_game(tab) == before
  for label in ["Back to 1979", "Give it up"] { tab.click(label) }
  expect standing(tab) == as_left_in_1979 and saved_game(tab) == game_in_1979()
  expect tab.is_disabled("Undo") and tab.is_disabled("Redo")
}

test "starting another try, even at the same visit, asks first and gives up the one before" {
  set_time_limit(120s)
  (year, visit) = each((1964, 1), (1973, 2))
  tab = open_saved(json.encode(trying(2, bench_with(2, [0]))))
  try_again(tab, year)
  tab.click("Cancel")
  expect standing(tab) == begun_1973
  for label in ["Mend this visit again", "Give it up"] { tab.click(label) }
  expect saved_game(tab) == trying(visit, bench_with(visit, [])) and tab.count(css("dialog")) == 0
  expect text_of(tab, "#holes").starts_with("0 of")
}

test "Undo, Redo and starting over keep to the try, and the visit in hand gets its own steps back" {
  set_time_limit(120s)
  tab = open_in_1979()
  for key in ["n", "u", "p", "ctrl+z"] { tab.press(key) }
  left = saved_game(tab)
  try_again(tab, 1961)
  for key in ["n", "p", "ctrl+z"] { tab.press(key) }
  try_again(tab, 1964)
  expect tab.is_disabled("Undo") and tab.is_disabled("Redo")
  for key in ["n", "p"] { tab.press(key) }
  tab.click("Start this visit over")
  expect standing(tab) == fresh_1964 and saved_game(tab)?.bench == left?.bench
  for _ in 0..2 { tab.click("Undo") }
  expect tab.is_disabled("Undo") and standing(tab) == fresh_1964

  tab.click("Back to 1979")
  expect saved_game(tab) == left and tab.is_enabled("Redo")
  tab.click("Undo")
  expect saved_game(tab) == game_in_1979() and tab.is_disabled("Undo")
}

test "beginning his story again ends a try" {
  tab = open_saved(json.encode(trying(2, bench_with(2, [0]))))
  for label in ["Album", "Begin his story again", "Empty the album"] { tab.click(label) }
  expect standing(tab) == "Visit 1 · 1961|0 of 5 holes mended|73 of 73 stitches left"
  expect saved_game(tab) == Progress {}
}

test "a try can be begun and given up when nothing can be saved" {
  set_time_limit(120s)
  tab = open_in_1979()
  tab.set_storage_full(true)
  try_again(tab, 1964)
  expect standing(tab) == fresh_1964
  tab.click("Back to 1979")
  expect standing(tab) == as_left_in_1979
}
