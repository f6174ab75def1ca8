// Trimming a patch where it's sewn.
import test_tabs { BrowserTab, css, wait }
import ./playing {
  as_left_in_1979, choose_patch, click_at, color_at, drag, is_green, game_in_1979, has_scissors,
  lay_scrap, mend_everything, navy_cuts, open_game, open_in_1979, open_visit, open_with_navy_chosen,
  pixel_of, saved_game, sew, sew_as_hinted, standing, start_drag, start_of_1964, text_of, try_again,
}
import ./rules/benches { bench_with }
import ./rules/geometry { Point }
import ./rules/scrap { Fabric }
import ./rules/story
import ./rules/progress { SavedBench, SavedScrap }

with test_tabs

fn counts(tab: BrowserTab) -> Text { text_of(tab, "#holes, #thread") }

fn saved_patch(tab: BrowserTab, id: Int) -> SavedScrap {
  saved_game(tab)?.bench?.sewn.first_where(patch => patch.id == id) else panic("it isn't sewn on")
}

fn is_as_it_started(tab: BrowserTab) -> Bool {
  saved_game(tab)?.bench == SavedBench.of(start_of_1964())
    and counts(tab) == "3 of 7 holes mended|53 of 89 stitches left"
}

test "each cut gives back thread at once, is saved, and is one step that Undo takes back exactly" {
  set_time_limit(120s)
  tab = open_with_navy_chosen()
  for label in ["Hint", "Trim"] { tab.click(label) }
  expect text_of(tab, ".advice")
    == "The navy corduroy has 36 stitches. Cut outside its rings to save some."
  for i, (saving, stitches, left) in [
    ("3 stitches", 33, 56), ("3 stitches", 30, 59), ("1 stitch", 29, 60),
  ] {
    before = counts(tab)
    start_drag(tab, navy_cuts[i].from, navy_cuts[i].to)
    expect text_of(tab, ".advice") == "This cut saves {saving}."
    expect counts(tab) == before and tab.is_disabled("Sew it on")
    tab.pointer_up()
    expect counts(tab) == "3 of 7 holes mended|{left} of 89 stitches left"
    expect saved_patch(tab, 0).stitches.size == stitches
    expect has_scissors(tab) and tab.attribute("Hint", "aria-pressed") == "true"
  }

  trimmed = saved_game(tab)
  for _ in 0..3 { tab.click("Undo") }
  expect is_as_it_started(tab) and tab.is_disabled("Undo")
  for _ in 0..3 { tab.click("Redo") }
  tab.reload()
  wait(100ms)
  expect saved_game(tab) == trimmed and tab.count(css(".notice")) == 0
  expect counts(tab) == "3 of 7 holes mended|60 of 89 stitches left"

  choose_patch(tab, 0, 1)
  tab.click("Unpick")
  expect counts(tab) == "0 of 7 holes mended|89 of 89 stitches left"
  expect text_of(tab, ".advice") == "It fits! This mends 3 holes with 29 stitches."
  tab.click("Start this visit over")
  expect saved_game(tab)?.bench == SavedBench.of(bench_with(1, []))
}

test "trimming one patch leaves the other's stitches, and two snips earn the first thimble" {
  set_time_limit(120s)
  tab = open_game()
  mend_everything(tab)
  expect text_of(tab, "#thread") == "10 of 73 stitches left"
  for (id, from, to, left, others) in [
    (1, Point(14, 765), Point(-55, 805), 15, 33),
    (0, Point(-20, 515), Point(-89, 555), 17, 25),
  ] {
    other = saved_patch(tab, 1 - id)
    choose_patch(tab, id, 0)
    tab.click("Trim")
    drag(tab, from, to)
    expect text_of(tab, "#thread") == "{left} of 73 stitches left"
    expect saved_patch(tab, 1 - id) == other and other.stitches.size == others
    tab.click("Trim")
  }

  tab.click("Send him home")
  expect text_of(tab, "figcaption") == "1961 · 56 stitches"
  expect text_of(tab, "#verdict") == "Not a stitch wasted. You've earned a gold thimble."
  tab.click("3 years later…")
  expect saved_game(tab)?.repairs.map(it => (it.thread_used, Int(it.hearts))) == [(56, 3)]
}

test "a patch is trimmed with the keys alone, which can turn the line but not move or turn it" {
  tab = open_visit(0, bench: SavedBench.of(bench_with(0, [1])))
  expect text_of(tab, "#thread") == "43 of 73 stitches left"
  for key in ["n", "n", "t", "q", "p", "shift+down", "shift+down", "shift+down", "c"] {
    tab.press(key)
  }

  expect counts(tab) == "2 of 5 holes mended|47 of 73 stitches left"
  trimmed = saved_patch(tab, 1)
  expect trimmed.stitches.size == 26

  for key in ["t", "left", "right", "up", "shift+down", "q", "e", "p"] {
    tab.press(key)
    expect saved_patch(tab, 1) == trimmed and not has_scissors(tab)
  }

  for key in ["ctrl+z", "t", "shift+down", "shift+down", "shift+down", "e", "c"] { tab.press(key) }
  slanted = saved_patch(tab, 1)
  expect slanted.stitches.size < 30 and slanted.corners != trimmed.corners
  expect slanted.degrees == trimmed.degrees
}

test "a finger trims a patch, unless it's interrupted" {
  tab = open_with_navy_chosen()
  tab.resize(390, 800)
  tab.tap("Trim")
  (from, to) = (pixel_of(tab, navy_cuts[0].from), pixel_of(tab, navy_cuts[0].to))
  for (is_interrupted, left) in [(true, 53), (false, 56)] {
    tab.finger_down(css("#work"), from.0, from.1)
    tab.finger_move(css("#work"), to.0, to.1)
    if is_interrupted { tab.cancel_touch() } else { tab.finger_up() }
    expect text_of(tab, "#thread") == "{left} of 89 stitches left"
  }
}

test "a miss, a cut through a hole and Escape all change nothing, and a faded patch can't be trimmed" {
  tab = open_with_navy_chosen()
  tab.click("Trim")
  drag(tab, Point(-150, 200), Point(150, 200))
  hole = start_of_1964().mending.holes[0].center
  start_drag(tab, hole, hole.plus(Point(100, 0)))
  expect text_of(tab, ".advice") == "That cut is too near a hole. Keep it clear of the rings."
  tab.pointer_up()
  expect has_scissors(tab)
  start_drag(tab, navy_cuts[0].from, navy_cuts[0].to)
  tab.press("escape")
  tab.pointer_up()
  expect is_as_it_started(tab) and tab.is_disabled("Undo") and not has_scissors(tab)

  expect tab.is_enabled("Trim")
  click_at(tab, Point(-120, 462))
  expect tab.is_disabled("Trim")
}

test "a cut that's made while the needle is still going leaves the spool right" {
  tab = open_game()
  lay_scrap(tab, 1)
  tab.click("Sew it on")
  for key in ["n", "n", "t", "shift+down", "shift+down", "shift+down", "c"] { tab.press(key) }
  expect text_of(tab, "#thread") == "47 of 73 stitches left"
}

test "a second try that only ties is trimmed into a better photo" {
  set_time_limit(120s)
  tab = open_in_1979()
  try_again(tab, 1964)
  expect text_of(tab, ".target") == "Second try at 1964: 79 stitches to beat. Leave 11."
  lay_scrap(tab, 0, visit: 1)
  sew(tab)
  for id in [1, 2] { sew_as_hinted(tab, id, 1) }
  expect text_of(tab, "#thread") == "10 of 89 stitches left"
  tab.click("Send him home")
  expect text_of(tab, "#comparison")
    == "This try took 79 stitches, against 79 in the album. The old photo is kept."

  tab.click("Keep working")
  choose_patch(tab, 0, 1)
  tab.click("Trim")
  for blade in navy_cuts { drag(tab, blade.from, blade.to) }
  tab.click("Send him home")
  expect text_of(tab, "#comparison")
    == "This try took 72 stitches, against 79 in the album. The new photo is kept."
  tab.click("Return to 1979")
  expect standing(tab) == as_left_in_1979 and saved_game(tab)?.bench == game_in_1979().bench
  expect saved_game(tab)?.repairs.map(it => it.thread_used) == [63, 72, 81]
}

test "How to play says that a patch can be trimmed" {
  tab = open_game()
  tab.click("How to play")
  expect tab.has_text(css(".steps"), "choose a patch and trim it where it is")
}

fn are_both_rings_green(tab: BrowserTab) -> Bool {
  story.puzzle(0).answer[1].holes.all(hole => {
    is_green(color_at(tab, hole.center.plus(Point(0, -(hole.radius + 14)))))
  })
}

test "a cut that's far from the rings uncovers neither, though one is only just covered" {
  set_time_limit(120s)
  tab = open_game()
  lay_scrap(tab, 1)
  drag(tab, Point(1, 711), Point(-7, 717))
  tab.click("Trim")
  start_drag(tab, Point(95, 810), Point(-25, 810))
  expect text_of(tab, ".advice") == "It fits! This mends 2 holes with 28 stitches."
  tab.press("escape")
  tab.pointer_up()
  sew(tab)
  expect saved_patch(tab, 1).at == Point(-7, 714)
  expect counts(tab) == "2 of 5 holes mended|43 of 73 stitches left"

  choose_patch(tab, 1, 0)
  tab.click("Trim")
  for (y, stitches, left) in [(810, 28, 45), (785, 26, 47), (780, 26, 47)] {
    start_drag(tab, Point(95, y), Point(-25, y))
    expect text_of(tab, ".advice") == "This cut saves {30 - stitches} stitches."
    expect are_both_rings_green(tab)
    tab.pointer_up()
    expect counts(tab) == "2 of 5 holes mended|{left} of 73 stitches left"
    expect saved_patch(tab, 1).stitches.size == stitches
    tab.click("Undo")
  }

  start_drag(tab, Point(95, 760), Point(-25, 760))
  expect text_of(tab, ".advice") == "That cut is too near a hole. Keep it clear of the rings."
  tab.pointer_up()
  expect counts(tab) == "2 of 5 holes mended|43 of 73 stitches left"
}

test "a cut isn't stopped by an edge that's already sewn, and the piece can be sewn on again" {
  set_time_limit(120s)
  tab = open_game()
  lay_scrap(tab, 1)
  sew(tab)
  choose_patch(tab, 1, 0)
  tab.click("Trim")
  start_drag(tab, Point(-32, 632), Point(59, 591))
  expect text_of(tab, ".advice") == "This cut saves 1 stitch."
  tab.pointer_up()
  trimmed = saved_patch(tab, 1)
  expect trimmed.stitches.size == 29

  tab.reload()
  wait(100ms)
  expect counts(tab) == "2 of 5 holes mended|44 of 73 stitches left"
    and tab.count(css(".notice")) == 0
  for key in ["n", "p", "ctrl+z"] { tab.press(key) }
  expect saved_patch(tab, 1) == trimmed

  choose_patch(tab, 1, 0)
  tab.click("Unpick")
  expect text_of(tab, ".advice") == "It fits! This mends 2 holes with 29 stitches."
  sew(tab)
  expect saved_patch(tab, 1) == trimmed
}

test "the untrimmed felts of Visits 6 and 20 lose their tips" {
  set_time_limit(120s)
  (visit, fabric, from, to, before, after) = each(
    (
      5,
      Fabric.rose_felt,
      Point(-46, 662),
      Point(-9, 569),
      "3 of 11 holes mended|75",
      "3 of 11 holes mended|76",
    ),
    (
      19,
      Fabric.green_felt,
      Point(-38, 600),
      Point(30, 412),
      "3 of 10 holes mended|79",
      "3 of 10 holes mended|82",
    ),
  )
  id = story.puzzle(visit).scraps.find_where(it => it.fabric == fabric)
    else panic("it wasn't dealt")
  tab = open_visit(visit)
  lay_scrap(tab, id, visit: visit)
  sew(tab)
  expect counts(tab).starts_with("{before} of")
  choose_patch(tab, id, visit)
  tab.click("Trim")
  drag(tab, from, to)
  expect counts(tab).starts_with("{after} of")
}

// A new game, with the gingham sewn where its hint shows and the scissors out for it.
fn ready_to_cut_gingham() -> BrowserTab {
  tab = open_game()
  lay_scrap(tab, 1)
  sew(tab)
  expect counts(tab) == "2 of 5 holes mended|43 of 73 stitches left"
  choose_patch(tab, 1, 0)
  tab.click("Trim")
  tab
}

test "a cut between a patch's rings uncovers a hole, and can leave no scrap to mend it" {
  set_time_limit(120s)
  tab = ready_to_cut_gingham()
  start_drag(tab, Point(-100, 700), Point(100, 700))
  expect text_of(tab, ".advice") == "This cut saves 9 stitches, but uncovers 1 hole."
  tab.pointer_up()
  expect counts(tab) == "1 of 5 holes mended|52 of 73 stitches left"
  stitches = saved_patch(tab, 1).stitches
  expect stitches.size == 21 and stitches.all(ends => ends[1] >= 700)

  tab.click("Trim")
  lay_scrap(tab, 0)
  sew(tab)
  expect counts(tab) == "4 of 5 holes mended|19 of 73 stitches left"
  expect text_of(tab, ".advice")
    == "You're out of scraps. Choose a patch and unpick it, to cover more."
  expect not tab.is_visible("Send him home")
}

test "a patch is cut through the ring of a hole that comes clean off, but not of one that's kept" {
  set_time_limit(120s)
  tab = ready_to_cut_gingham()
  start_drag(tab, Point(-100, 686), Point(100, 686))
  expect text_of(tab, ".advice") == "This cut saves 7 stitches, but uncovers 1 hole."
  tab.pointer_up()
  expect counts(tab) == "1 of 5 holes mended|50 of 73 stitches left"

  tab.click("Undo")
  start_drag(tab, Point(-100, 708), Point(100, 708))
  expect text_of(tab, ".advice") == "That cut is too near a hole. Keep it clear of the rings."
  tab.pointer_up()
  expect counts(tab) == "2 of 5 holes mended|43 of 73 stitches left"
}

test "a very short drag is a tap, and a slightly longer one cuts right across the patch" {
  set_time_limit(120s)
  tab = ready_to_cut_gingham()
  drag(tab, Point(-5, 790), Point(10, 790))
  expect text_of(tab, "#thread") == "43 of 73 stitches left" and not has_scissors(tab)
  tab.click("Trim")
  drag(tab, Point(-5, 790), Point(20, 790))
  expect text_of(tab, "#thread") == "46 of 73 stitches left" and has_scissors(tab)
}
