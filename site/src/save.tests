// Reloads, and saves that can't be written or read. notice.tests has what the player is told.
import test_tabs { wait }
import ./playing { color_at, finish_1961, is_green, lay_scrap, open_game, sew, text_of }
import ./rules/geometry { Point }

with test_tabs

test "work that's half done survives a reload" {
  tab = open_game()
  lay_scrap(tab, 1)
  sew(tab)
  lay_scrap(tab, 0)
  tab.reload()
  wait(100ms)
  expect text_of(tab, "#thread") == "43 of 73 stitches left"
  expect text_of(tab, "#holes") == "2 of 5 holes mended"
    and is_green(color_at(tab, Point(-140, 520)))
}

test "the game goes on when nothing can be saved" {
  set_time_limit(120s)
  tab = open_game()
  tab.set_storage_full(true)
  finish_1961(tab)
  expect text_of(tab, "#holes") == "0 of 7 holes mended"
}

test "a save that can't be read starts the story afresh" {
  tab = open_game()
  tab.store(:local, "progress", each("not JSON", `{"repairs":[{"hearts":9}]}`))
  tab.reload()
  expect text_of(tab, "#holes") == "0 of 5 holes mended"
}
