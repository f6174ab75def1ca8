import test_tabs { BrowserTab, css, wait }
import ./playing { is_green, open_game, open_visit, text_of }

with test_tabs

test "the album starts empty" {
  tab = open_game()
  tab.click("Album")
  expect text_of(tab, ".empty").starts_with("There are no photos yet.")
}

test "the album has each visit's year, thread and hearts, and adds them up" {
  tab = open_game()
  first = `{"holes":[],"sewn":[],"thread_used":70,"hearts":1}`
  second = `{"holes":[],"sewn":[],"thread_used":75,"hearts":2}`
  tab.store(:local, "progress", `{"repairs":[` + first + "," + second + "]}")
  tab.click("Album")
  expect text_of(tab, "figcaption") == "1961 · 70 stitches|1964 · 75 stitches"
  expect tab.count(css(".earned")) == 3
  expect text_of(tab, "#totals") == "145 stitches, and 3 of 6 hearts"
}

test "the album still opens if an edited save has more stitches than can be added up" {
  tab = open_game()
  repair = `{"holes":[],"sewn":[],"thread_used":9000000000000000000,"hearts":1}`
  tab.store(:local, "progress", `{"repairs":[` + repair + "," + repair + "]}")
  tab.click("Album")
  expect text_of(tab, "#totals") == "0 stitches, and 2 of 6 hearts"
}

test "a long album has pages" {
  tab = open_visit(9)
  tab.click("Album")
  expect tab.count(css("figure")) == 8
  tab.click("Later")
  expect tab.count(css("figure")) == 1 and text_of(tab, "figcaption").starts_with("2027")
}

test "beginning again asks first" {
  tab = open_visit(2)
  tab.click("Album")
  tab.click("Begin his story again")
  tab.click("Cancel")
  expect tab.count(css("figure")) == 2
  tab.click("Begin his story again")
  tab.click("Empty the album")
  expect text_of(tab, "#holes") == "0 of 5 holes mended" and tab.count(css("dialog")) == 0
  tab.reload()
  expect text_of(tab, ".tag h2") == "Visit 1 · 1961"
}

fn photo_has_felt(tab: BrowserTab) -> Bool {
  wait(100ms)
  picture = tab.bounding_box(css(".photo canvas"))
  is_green(tab.color_at(css(".photo canvas"), picture.width * 0.42, picture.height * 0.51))
}

test "a photo changes with its caption, when the tab catches up with another" {
  tab = open_visit(1)
  tab.click("Album")
  expect photo_has_felt(tab)
  tab.store(:local, "progress", `{"repairs":[{"holes":[],"sewn":[],"thread_used":0,"hearts":3}]}`)
  expect text_of(tab, "figcaption") == "1961 · 0 stitches" and not photo_has_felt(tab)
}
