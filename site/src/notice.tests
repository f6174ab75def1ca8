import json
import test_tabs { BrowserTab, css, wait }
import ./playing {
  as_left_in_1979, color_at, drag, finish_1961, game_in_1979, home, is_green, lay_scrap, open_game,
  open_in_1979, open_saved, open_visit, repairs_before, saved_game, sew, standing, text_of,
  try_again, trying,
}
import ./rules/benches { bench_with }
import ./rules/geometry { Point }
import ./rules/progress { Progress, SavedBench, SecondTry }

with test_tabs

const game_lost = "Your saved game couldn't be read, so his story is starting again. The old save is still kept in this browser."

const work_lost =
  "This visit's work couldn't be read, so the visit is starting again. Your album is safe."

const patch_lost =
  "Some of this visit's stitches couldn't be read, and need sewing again. Your album is safe."

// What a screen reader is told, which is also what shows. Stet's own notices are outside `main`.
fn message(tab: BrowserTab) -> Text {
  wait(100ms)
  text_of(tab, "main [role=alert]")
}

test "a game that can't be read is reported until the message is closed, and its save is kept" {
  tab = open_saved("not a save")
  expect text_of(tab, ".tag h2") == "Visit 1 · 1961"
  expect text_of(tab, "#holes") == "0 of 5 holes mended" and message(tab) == game_lost
  drag(tab, home(0), Point(60, 560))
  wait(1m)
  expect message(tab) == game_lost

  tab.click("Close the message")
  expect message(tab) == ""
  tab.reload()
  expect message(tab) == "" and is_green(color_at(tab, Point(60, 560)))
  expect tab.stored(:local, "progress.unread") == "not a save"
}

test "work that can't be read is reported, and the album is safe" {
  tab = open_visit(2, bench: SavedBench { sewn: [], loose: [] })
  expect text_of(tab, ".tag h2") == "Visit 3 · 1973"
  expect text_of(tab, "#holes") == "0 of 8 holes mended"
  expect text_of(tab, "#thread") == "97 of 97 stitches left" and message(tab) == work_lost
  tab.click("Album")
  expect tab.count(css("figure")) == 2
}

type Edit =
  | untouched
  | from_before_stitches_were_saved
  | from_a_later_version
  | emptied
  | cut_short
  | something_else
  | album_misnamed
  | too_many_hearts
  | unknown_fabric
  | scrap_missing
  | scrap_doubled
  | another_visit
  | patch_on_his_eye
  | patch_on_the_table

fn save_after(change: Edit) -> Text {
  // Two visits are over, and the third has one patch, which mends three holes.
  saved = Progress { repairs: repairs_before(2), bench: SavedBench.of(bench_with(2, [0])) }
  text = json.encode(saved)
  var repairs = copy saved.repairs, work = copy saved.bench else panic("it has a patch")
  match change {
    :untouched => {}
    :from_before_stitches_were_saved => return text.replace(`"stitches"`, `"skipped"`)
    :from_a_later_version => return text.replace(`{"repairs"`, `{"name":"Ivy","repairs"`)
    :emptied => return ""
    :cut_short => return text.first_bytes(text.size / 2)
    :something_else => return `{"level":3}`
    :album_misnamed => return text.replace(`"repairs"`, `"repaiss"`)
    :too_many_hearts => return text.replace(`"hearts":3`, `"hearts":9`)
    :unknown_fabric => return text.replace("felt", "silk")
    :scrap_missing => _ = work.loose.pop()
    :scrap_doubled => work.loose.push(work.sewn[0])
    :another_visit => repairs.truncate(1)
    :patch_on_his_eye => work.sewn[0].at = Point(70, 212)
    :patch_on_the_table => work.sewn[0].at = none
  }

  json.encode(Progress { repairs, bench: work })
}

// This goes by what the player has been left with, and not by why.
fn message_owed(tab: BrowserTab) -> Text {
  if text_of(tab, ".tag h2") == "Visit 1 · 1961" { return game_lost }
  if tab.is_disabled("Start this visit over") { return work_lost }
  if text_of(tab, "#holes") == "3 of 8 holes mended" { "" } else { patch_lost }
}

test "whatever has become of a save, the page reports just what didn't come back" {
  set_time_limit(120s)
  text = save_after(each(Edit.all))
  tab = open_game()
  tab.store(:local, "progress", text)
  expect message(tab) == message_owed(tab)
  tab.reload()
  expect message(tab) == message_owed(tab)

  // An album that's lost can still be got back, and a move puts an end to the message.
  is_album_lost = message(tab) == game_lost
  for key in ["n", "p", "left"] { tab.press(key) }
  tab.reload()
  expect message(tab) == ""
  if is_album_lost { expect tab.stored(:local, "progress.unread") == text }
}

fn is_quiet_after_reload(tab: BrowserTab) -> Bool {
  before = message(tab)
  tab.reload()
  before == "" and message(tab) == ""
}

test "there's no message for a new player, or at any stage of a game that's been saved" {
  set_time_limit(120s)
  tab = open_game()
  expect is_quiet_after_reload(tab)
  finish_1961(tab)
  expect is_quiet_after_reload(tab) and text_of(tab, ".tag h2") == "Visit 2 · 1964"
  lay_scrap(tab, 0, visit: 1)
  sew(tab)
  expect is_quiet_after_reload(tab) and text_of(tab, "#holes") == "3 of 7 holes mended"
  for label in ["Album", "Begin his story again", "Empty the album"] { tab.click(label) }
  expect is_quiet_after_reload(tab) and text_of(tab, ".tag h2") == "Visit 1 · 1961"
}

test "a message that's been closed stays closed, even if the bad save can't be replaced" {
  set_time_limit(120s)
  tab = open_saved("not a save")
  tab.set_storage_full(true)
  tab.click("Close the message")
  finish_1961(tab)
  expect message(tab) == "" and text_of(tab, ".tag h2") == "Visit 2 · 1964"
  expect tab.stored(:local, "progress") == "not a save"
}

test "the keys still work once the message has been closed" {
  tab = open_saved("not a save")
  tab.press_in("Close the message", "enter")
  for key in ["n", "p"] { tab.press(key) }
  expect message(tab) == "" and tab.is_enabled("Undo")
}

test "the message is in view in any window, and covers nothing" {
  set_time_limit(120s)
  tab = open_saved("not a save")
  for (width, height) in [
    (1280, 800), (1366, 650), (390, 800), (320, 568), (568, 320), (844, 390),
  ] {
    tab.resize(width, height)
    expect message(tab) == game_lost
    frame = tab.bounding_box(css(".notice"))
    expect frame.x >= 0.0 and frame.x + frame.width <= F64(width)
    expect frame.y >= 0.0 and frame.y + frame.height <= F64(height)
    others = tab.bounding_boxes(css(".mat, .toolbar, .gauges, .tag, .extras"))
    expect not others.any(other => other.overlaps(frame))
  }
}

const try_lost =
  "Your second try couldn't be read. Only the try was lost: your album and this visit are safe."

test "a try that's been edited to list no scraps is lost, and nothing else is" {
  set_time_limit(120s)
  tab = open_in_1979()
  expect is_quiet_after_reload(tab)
  try_again(tab, 1964)
  expect is_quiet_after_reload(tab) and tab.is_visible("Back to 1979")

  var saved = saved_game(tab) else panic("the try was saved")
  if edit saved.second_try is some(second_try) { second_try.bench.loose.clear() }
  tab.store(:local, "progress", json.encode(saved), is_heard: false)
  tab.reload()
  expect message(tab) == try_lost and standing(tab) == as_left_in_1979
  tab.click("Album")
  expect text_of(tab, "figcaption") == "1961 · 63 stitches|1964 · 79 stitches|1973 · 81 stitches"
}

type BadTry = before_the_album | for_the_visit_in_hand | far_beyond | other_scraps | silk | a_word

fn save_with(bad: BadTry) -> Text {
  work = bench_with(1, [0])
  with_try = json.encode(trying(1, work))
  at = with_try.find_bytes(`"second_try"`) else panic("it has a try")
  (rest, the_try) = (with_try[..at], with_try[at..])
  match bad {
    :before_the_album => json.encode(trying(-1, work))
    :for_the_visit_in_hand => json.encode(trying(3, bench_with(3, [1])))
    :far_beyond => json.encode(trying(Int.max_value(), work))
    :other_scraps => json.encode(trying(2, work))
    :silk => rest + the_try.replace("felt", "silk")
    :a_word => rest + `"second_try":"soon"}`
  }
}

test "whatever is wrong with a saved try, only that is lost, and the next move drops it" {
  set_time_limit(120s)
  tab = open_in_1979()
  tab.store(:local, "progress", save_with(each(BadTry.all)))
  expect message(tab) == try_lost and standing(tab) == as_left_in_1979
  tab.reload()
  expect message(tab) == try_lost and standing(tab) == as_left_in_1979
  for key in ["n", "u", "ctrl+z"] { tab.press(key) }
  expect saved_game(tab) == game_in_1979()
}

test "a try's patch that can't be read comes back loose, and the try goes on" {
  var saved = trying(1, bench_with(1, [0]))
  if edit saved.second_try is some(second_try) { second_try.bench.sewn[0].at = Point(70, 212) }
  tab = open_saved(json.encode(saved))
  expect message(tab) == patch_lost and text_of(tab, "#thread") == "89 of 89 stitches left"
}

const no_scraps = SavedBench { sewn: [], loose: [] }

test "a visit in hand that can't be read is reported when a try returns to it" {
  tab = open_saved(json.encode(Progress { ..trying(1, bench_with(1, [])), bench: no_scraps }))
  expect message(tab) == ""
  tab.click("Back to 1979")
  expect message(tab) == work_lost
}

test "if both a try and the visit in hand are lost, the message doesn't call either safe" {
  second_try = SecondTry { visit: 1, bench: no_scraps }
  tab = open_saved(json.encode(Progress { ..game_in_1979(), bench: no_scraps, second_try }))
  expect message(tab)
    == "Your second try was lost, and so was some of this visit's work. Your album is safe."
}
