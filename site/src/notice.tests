import test_tabs { BrowserTab, css, role, wait }
import ./playing { color_at, drag, home, is_green, open_saved, open_visit, text_of }
import ./rules/geometry { Point }
import ./rules/progress { SavedBench }

with test_tabs

const game_lost = "Your saved game couldn't be read, so his story is starting again. The old save is still kept in this browser."

const work_lost =
  "This visit's work couldn't be read, so the visit is starting again. Your album is safe."

// What a screen reader is told, which is also what shows.
fn message(tab: BrowserTab) -> Text {
  wait(100ms)
  tab.texts(role(:alert)).join("|")
}

test "a game that can't be read is reported until the message is closed, and its save is kept" {
  tab = open_saved("not a save")
  expect text_of(tab, ".tag h2") == "Visit 1 · 1961"
  expect text_of(tab, "#holes") == "0 of 5 holes mended" and message(tab) == game_lost
  drag(tab, home(0), Point(60, 560))
  wait(1m)
  expect message(tab) == game_lost

  tab.click("Close the message")
  expect message(tab) == ""
  tab.reload()
  expect message(tab) == "" and is_green(color_at(tab, Point(60, 560)))
  expect tab.stored(:local, "progress.unread") == "not a save"
}

test "work that can't be read is reported, and the album is safe" {
  tab = open_visit(2, bench: SavedBench { sewn: [], loose: [] })
  expect text_of(tab, ".tag h2") == "Visit 3 · 1973"
  expect text_of(tab, "#holes") == "0 of 8 holes mended"
  expect text_of(tab, "#thread") == "97 of 97 stitches left" and message(tab) == work_lost
  tab.click("Album")
  expect tab.count(css("figure")) == 2
}
