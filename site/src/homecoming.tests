import test_tabs { BrowserTab, css, wait }
import ./playing {
  color_at, drag, home, is_green, lay_scrap, mend_everything, open_game, open_visit, sew,
  start_drag, text_of,
}
import ./rules/geometry { Point }

with test_tabs

const under_the_felt = Point(-90, 470)

fn send_home(tab: BrowserTab) {
  tab.click("Send him home")
  tab.click("3 years later…")
}

test "he goes home mended, and comes back with his patches and fresh holes" {
  set_time_limit(120s)
  tab = open_game()
  bare = color_at(tab, under_the_felt, layer: "#bear")
  expect not tab.is_visible("Send him home")
  mend_everything(tab)
  tab.click("Send him home")
  wait(100ms)
  expect text_of(tab, "figcaption") == "1961 · 63 stitches" and tab.count(css(".earned")) == 3
  picture = tab.bounding_box(css(".photo canvas"))
  expect is_green(tab.color_at(css(".photo canvas"), picture.width * 0.42, picture.height * 0.51))

  tab.click("3 years later…")
  expect text_of(tab, ".tag h2") == "Visit 2 · 1964" and tab.count(css("dialog")) == 0
  expect text_of(tab, "#holes") == "0 of 7 holes mended" and tab.is_disabled("Undo")
  expect text_of(tab, ".par") == "Finish with 14 left for three hearts."
  faded = color_at(tab, under_the_felt, layer: "#bear")
  expect bare.r - bare.g > 30 and faded.r - faded.g < 10
}

test "Keep working leaves the visit as it was" {
  set_time_limit(120s)
  tab = open_game()
  mend_everything(tab)
  tab.click("Send him home")
  tab.click("Keep working")
  expect text_of(tab, "#holes") == "5 of 5 holes mended" and tab.is_enabled("Undo")
}

test "work that's half done survives a reload" {
  tab = open_game()
  lay_scrap(tab, 1)
  sew(tab)
  lay_scrap(tab, 0)
  tab.reload()
  wait(100ms)
  expect text_of(tab, "#thread") == "43 of 73 stitches left"
  expect text_of(tab, "#holes") == "2 of 5 holes mended"
    and is_green(color_at(tab, Point(-140, 520)))
}

test "a scrap that's being carried isn't brought into a visit that another tab has begun" {
  set_time_limit(120s)
  (first, second) = (open_game(), open_game())
  start_drag(second, home(0), under_the_felt)
  mend_everything(first)
  send_home(first)
  second.pointer_up()
  expect text_of(second, ".tag h2") == "Visit 2 · 1964"
  expect second.is_disabled("Start this visit over")
}

test "a tab that missed the news doesn't save over a later visit" {
  tab = open_game()
  later = `{"repairs":[{"holes":[],"sewn":[],"thread_used":63,"hearts":3}]}`
  tab.store(:local, "progress", later, is_heard: false)
  drag(tab, home(0), under_the_felt)
  expect text_of(tab, "#holes") == "0 of 7 holes mended"
  expect tab.stored(:local, "progress") == later
}

test "a tab that missed the news doesn't save over a patch that another has sewn" {
  tab = open_game()
  lay_scrap(tab, 1)
  sew(tab)
  newer = tab.stored(:local, "progress")
  tab.click("Start this visit over")
  tab.store(:local, "progress", newer, is_heard: false)
  drag(tab, home(0), under_the_felt)
  tab.reload()
  expect text_of(tab, "#holes") == "2 of 5 holes mended"
}

test "the game goes on when nothing can be saved" {
  set_time_limit(120s)
  tab = open_game()
  tab.set_storage_full(true)
  mend_everything(tab)
  send_home(tab)
  expect text_of(tab, "#holes") == "0 of 7 holes mended"
}

test "the story's last visit can be finished for three hearts with the page's own tools" {
  set_time_limit(120s)
  tab = open_visit(7)
  mend_everything(tab, visit: 7)
  expect text_of(tab, "#holes") == "12 of 12 holes mended"
  expect text_of(tab, "#thread") == "12 of 127 stitches left"
  tab.click("Send him home")
  expect tab.count(css(".earned")) == 3
  tab.double_click("1 year later…")
  expect text_of(tab, ".tag h2") == "Visit 9 · 2027"
}

test "a double click on Send him home leaves the card open" {
  set_time_limit(120s)
  tab = open_game()
  mend_everything(tab)
  tab.double_click("Send him home")
  expect tab.is_visible("Keep working")
}

test "a save that can't be read starts the story afresh" {
  tab = open_game()
  tab.store(:local, "progress", each("not JSON", `{"repairs":[{"hearts":9}]}`))
  tab.reload()
  expect text_of(tab, "#holes") == "0 of 5 holes mended"
}
