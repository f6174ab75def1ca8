import json
import test_tabs { css, role, wait }
import ./playing { mend_1961, open_game, open_saved, text_of }
import ./rules/progress { Progress, Repair }

with test_tabs

test "while mending, the page says what to finish with for a thimble" {
  expect text_of(open_game(), "#thimble-aim") == "Leave 17 for a thimble."
}

test "a first go that's one stitch over the limit is told so, and has three hearts" {
  set_time_limit(120s)
  tab = open_game()
  mend_1961(tab, 57)
  tab.click("Send him home")
  expect text_of(tab, "#verdict") == "With 1 stitch fewer, this would earn a gold thimble."
  expect tab.count(css(".earned")) == 3 and tab.count(role(:img, "Gold thimble")) == 0
}

test "a first go that's at the limit earns a thimble, on the card and in the album" {
  set_time_limit(120s)
  tab = open_game()
  mend_1961(tab, 56)
  expect text_of(tab, "#thread") == "17 of 73 stitches left"
  tab.click("Send him home")
  expect text_of(tab, "#verdict") == "Not a stitch wasted. You've earned a gold thimble."
  expect tab.count(css(".earned")) == 3 and tab.count(role(:img, "Gold thimble")) == 1
  for label in ["3 years later…", "Album"] { tab.click(label) }
  expect tab.count(role(:img, "Gold thimble")) == 1
  expect text_of(tab, "#thimbles") == "1 gold thimble"
}

fn album_with(counts: [Int]) -> Text {
  repairs = counts.map(thread_used => Repair { holes: [], sewn: [], thread_used, hearts: 3 })
  json.encode(Progress { repairs })
}

test "photos in an old save earn thimbles by their stitches, each against its own visit's limit" {
  tab = open_saved(album_with([57, 67, 76, 60]))
  tab.click("Album")
  expect List.filled_by(4, i => tab.count(css(".backdrop-{i} .thimble"))) == [0, 1, 0, 1]
  expect text_of(tab, "#thimbles") == "2 gold thimbles"

  // The limits of visits 9 to 11 are 104, 93 and 92.
  tab.store(:local, "progress", album_with(List.filled(8, 200) + [104, 94, 92]))
  wait(1s)
  expect tab.count(css(".thimble")) == 0 and text_of(tab, "#thimbles") == "2 gold thimbles"
  tab.click("Later")
  expect List.filled_by(3, i => tab.count(css(".backdrop-{i} .thimble"))) == [1, 0, 1]
}

test "a long album opens before its thimbles have been counted, and gives no count until then" {
  set_time_limit(120s)
  tab = open_saved(album_with(List.filled(40, 50)))
  tab.click("Album")
  expect tab.count(css(".thimble")) == 8 and text_of(tab, "#thimbles") == "Counting thimbles…"
  wait(1s)
  expect text_of(tab, "#thimbles") == "40 gold thimbles"
}
