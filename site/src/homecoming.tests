import json
import test_tabs { css, wait }
import ./playing {
  as_left_in_1979, color_at, game_in_1979, is_green, lay_scrap, mend_1961, mend_everything,
  open_game, open_in_1979, open_saved, open_visit, saved_game, sew, sew_as_hinted, standing,
  text_of, try_again, trying, under_the_felt,
}
import ./rules/benches { bench_with }
import ./rules/progress { Progress, Repair }

with test_tabs

test "he goes home mended, and comes back with his patches and fresh holes" {
  set_time_limit(120s)
  tab = open_game()
  bare = color_at(tab, under_the_felt, layer: "#bear")
  expect not tab.is_visible("Send him home")
  mend_everything(tab)
  tab.click("Send him home")
  wait(100ms)
  expect text_of(tab, "figcaption") == "1961 · 63 stitches" and tab.count(css(".earned")) == 3
  picture = tab.bounding_box(css(".photo canvas"))
  expect is_green(tab.color_at(css(".photo canvas"), picture.width * 0.42, picture.height * 0.51))

  tab.click("3 years later…")
  expect text_of(tab, ".tag h2") == "Visit 2 · 1964" and tab.count(css("dialog")) == 0
  expect text_of(tab, "#holes") == "0 of 7 holes mended" and tab.is_disabled("Undo")
  expect text_of(tab, ".par") == "Finish with 14 left for three hearts."
  faded = color_at(tab, under_the_felt, layer: "#bear")
  expect bare.r - bare.g > 30 and faded.r - faded.g < 10
}

test "Keep working leaves the visit as it was" {
  set_time_limit(120s)
  tab = open_game()
  mend_everything(tab)
  tab.click("Send him home")
  tab.click("Keep working")
  expect text_of(tab, "#holes") == "5 of 5 holes mended" and tab.is_enabled("Undo")
}

test "the story's last visit can be finished for three hearts with the page's own tools" {
  set_time_limit(120s)
  tab = open_visit(7)
  mend_everything(tab, visit: 7)
  expect text_of(tab, "#holes") == "12 of 12 holes mended"
  expect text_of(tab, "#thread") == "12 of 127 stitches left"
  tab.click("Send him home")
  expect tab.count(css(".earned")) == 3
  tab.double_click("1 year later…")
  expect text_of(tab, ".tag h2") == "Visit 9 · 2027"
}

test "a double click on Send him home leaves the card open" {
  set_time_limit(120s)
  tab = open_game()
  mend_everything(tab)
  tab.double_click("Send him home")
  expect tab.is_visible("Keep working")
}

test "a try with fewer stitches replaces its photo, and nothing else" {
  set_time_limit(120s)
  tab = open_in_1979()
  try_again(tab, 1964)
  mend_everything(tab, visit: 1)
  mended = saved_game(tab)
  for label in ["Send him home", "Keep working"] { tab.click(label) }
  expect saved_game(tab) == mended and mended?.repairs == game_in_1979().repairs

  tab.click("Send him home")
  expect text_of(tab, "figcaption") == "1964 · 72 stitches"
  expect text_of(tab, "#comparison")
    == "This try took 72 stitches, against 79 in the album. The new photo is kept."
  tab.click("Return to 1979")
  expect standing(tab) == as_left_in_1979 and tab.count(css("dialog")) == 0
  var expected = game_in_1979()
  sewn = mended?.second_try?.bench.sewn else panic("the try was saved")
  expected.repairs[1] = Repair { ..expected.repairs[1], sewn, thread_used: 72, hearts: 3 }
  expect saved_game(tab) == expected
  tab.click("Album")
  expect text_of(tab, "figcaption") == "1961 · 63 stitches|1964 · 72 stitches|1973 · 81 stitches"
  expect text_of(tab, "#totals") == "216 stitches, and 9 of 9 hearts"
}

test "a try with more stitches, or just as many, leaves the old photo" {
  set_time_limit(180s)
  tab = open_in_1979()
  try_again(tab, 1973)
  for id in [0, 1] { sew_as_hinted(tab, id, 2) }
  lay_scrap(tab, 2, visit: 2)
  sew(tab)
  tab.click("Send him home")
  expect text_of(tab, "#comparison")
    == "This try took 90 stitches, against 81 in the album. The old photo is kept."
  tab.click("Return to 1979")
  expect saved_game(tab) == game_in_1979()

  try_again(tab, 1973)
  for id in [2, 1, 0] { sew_as_hinted(tab, id, 2) }
  tab.click("Send him home")
  expect text_of(tab, "#comparison")
    == "This try took 81 stitches, against 81 in the album. The old photo is kept."
  tab.click("Return to 1979")
  expect saved_game(tab) == game_in_1979() and standing(tab) == as_left_in_1979
}

test "a photo from an edited save keeps hearts that a try with fewer stitches wouldn't earn" {
  var saved = trying(1, bench_with(1, [0, 1, 2], untrimmed: 0))
  saved.repairs[1].thread_used = 80
  saved.repairs[1].hearts = 3
  tab = open_saved(json.encode(saved))
  tab.click("Send him home")
  expect text_of(tab, "#comparison").ends_with("The old photo is kept, since it has more hearts.")
  tab.click("Return to 1979")
  expect saved_game(tab) == Progress { ..saved, second_try: none }
}

test "a visit can be tried again and again, until it earns a thimble" {
  set_time_limit(180s)
  tab = open_in_1979()
  try_again(tab, 1961)
  mend_1961(tab, 57)
  tab.click("Send him home")
  expect text_of(tab, "#verdict") == "With 1 stitch fewer, this would earn a gold thimble."
  expect tab.count(css(".earned")) == 3 and tab.count(css(".thimble")) == 0
  tab.click("Return to 1979")

  try_again(tab, 1961)
  expect text_of(tab, "#to-beat") == "Second try at 1961: 57 stitches to beat"
  mend_1961(tab, 56)
  for label in ["Send him home", "Return to 1979", "Album"] { tab.click(label) }
  expect text_of(tab, ".backdrop-0 figcaption") == "1961 · 56 stitches"
  expect tab.count(css(".backdrop-0 .earned")) == 3 and tab.count(css(".backdrop-0 .thimble")) == 1
  expect text_of(tab, "#totals, #thimbles") == "216 stitches, and 8 of 9 hearts|1 gold thimble"
}
