import test_tabs { BrowserTab, css, wait }
import ./playing { is_in_view, open_in_1979, open_visit, text_of }

with test_tabs

fn photo_width(tab: BrowserTab, selector: Str) -> F64 {
  tab.bounding_box(css("{selector} canvas")).width
}

test "a photo that's chosen shows large, with its caption, its tag and its thanks" {
  tab = open_in_1979()
  tab.click("Album")
  expect text_of(tab, "figcaption") == "1961 · 63 stitches|1964 · 79 stitches|1973 · 81 stitches"
  expect text_of(tab, "#totals, #thimbles") == "223 stitches, and 8 of 9 hearts|0 gold thimbles"
  tab.click("See 1964 close up")
  expect text_of(tab, ".close-up figcaption") == "1964 · 79 stitches"
  expect tab.name_of(css(".close-up .hearts")) == "2 of 3 hearts"
  expect tab.texts(css(".close-up blockquote")) == [
    "We have a puppy now. He is very sorry. Mum says thread is dear, so please trim your scraps.",
    "Humphrey has forgiven the puppy, but he sleeps on the top bunk.",
  ]
  expect photo_width(tab, ".close-up") > 2.0 * photo_width(tab, ".photos .backdrop-1")
}

test "a photo can be chosen by the keyboard, and closing it returns to the same page" {
  set_time_limit(120s)
  tab = open_visit(10)
  for label in ["Album", "Later"] { tab.click(label) }
  tab.press_in("See 2028 close up", "enter")
  expect text_of(tab, ".close-up h2") == "Visit 10 · 2028"
  if each(true, false) { tab.press("escape") } else { tab.click("Close the photo") }
  expect tab.count(css("dialog")) == 1 and tab.is_focused("See 2028 close up")
  expect tab.count(css("figure")) == 2 and text_of(tab, "figcaption").starts_with("2027")
}

test "the large photo goes if another tab empties the album" {
  tab = open_visit(2)
  for label in ["Album", "See 1964 close up"] { tab.click(label) }
  tab.store(:local, "progress", `{"repairs":[]}`)
  expect tab.count(css(".close-up")) == 0 and tab.count(css(".empty")) == 1
}

test "the large photo can be seen whole in any window, and is larger than the album's" {
  set_time_limit(120s)
  (width, height) = each((568, 320), (390, 800), (320, 560), (844, 390), (1366, 650))
  tab = open_visit(8)
  tab.resize(width, height)
  for label in ["Album", "See 2026 close up"] { tab.click(label) }
  wait(1s)
  (frame, photo) = (tab.bounding_box(css(".close-up")), tab.bounding_box(css(".close-up figure")))
  expect is_in_view(frame, width, height)
  expect frame.x <= photo.x and photo.x + photo.width <= frame.x + frame.width
  expect frame.y <= photo.y and photo.y + photo.height <= frame.y + frame.height
  expect photo_width(tab, ".close-up") > photo_width(tab, ".photos > :first-child")
}
