// Steps and questions that the page tests share. Points are in the bear's units.
import json
import test_tabs { BoundingBox, BrowserTab, TestColor, css, open_blank_tab, open_tab, wait }
import ./layout { Layout }
import ./rules/bench { Bench }
import ./rules/benches { bench_with, mended }
import ./rules/geometry { Point, Segment }
import ./rules/polygon { Polygon }
import ./rules/progress { Progress, Repair, SavedBench, SecondTry }
import ./rules/story

pub fn open_game() -> BrowserTab {
  tab = open_tab("/")
  wait(100ms)
  tab
}

pub fn open_saved(text: Str) -> BrowserTab {
  tab = open_blank_tab()
  tab.store(:local, "progress", text)
  tab.visit("/")
  wait(100ms)
  tab
}

// Each visit before this one, mended as its answer does.
pub fn repairs_before(visit: Size) -> List<Repair> {
  List.filled_by(visit, earlier => {
    dealt = story.puzzle(earlier)
    Repair.of(mended(dealt).mending, dealt)
  })
}

pub fn open_visit(visit: Size, bench: SavedBench? = none) -> BrowserTab {
  open_saved(json.encode(Progress { repairs: repairs_before(visit), bench }))
}

// The album has 63, 79 and 81 stitches, since the navy corduroy of 1964 wasn't trimmed. The visit
// in hand has one patch.
pub fn game_in_1979() -> Progress {
  var repairs = repairs_before(3)
  repairs[1] = Repair.of(bench_with(1, [0, 1, 2], untrimmed: 0).mending, story.puzzle(1))
  Progress { repairs, bench: SavedBench.of(bench_with(3, [0])) }
}

pub fn open_in_1979() -> BrowserTab { open_saved(json.encode(game_in_1979())) }

// Visit 2 with its navy corduroy sewn where the hint shows, but untrimmed.
pub fn start_of_1964() -> Bench { bench_with(1, [0], untrimmed: 0) }

// These take its 36 stitches down to 33, 30 and 29.
pub const navy_cuts: List<Segment> = [
  Segment { from: Point(147, 624), to: Point(79, 812) },
  Segment { from: Point(-11, 575), to: Point(-140, 422) },
  Segment { from: Point(141, 590), to: Point(270, 743) },
]

pub fn choose_patch(tab: BrowserTab, id: Int, visit: Size) {
  click_at(tab, story.puzzle(visit).answer[id].trimmed.outline().center())
}

pub fn open_with_navy_chosen() -> BrowserTab {
  tab = open_visit(1, bench: SavedBench.of(start_of_1964()))
  choose_patch(tab, 0, 1)
  tab
}

pub fn has_scissors(tab: BrowserTab) -> Bool { tab.attribute("Trim", "aria-pressed") == "true" }

pub fn pixel_of(tab: BrowserTab, point: Point) -> (F64, F64) {
  pixel_in(tab.bounding_box(css("#work")), point)
}

fn layout_in(frame: BoundingBox) -> Layout {
  if frame.width > frame.height { :wide } else { :tall }
}

pub fn layout_of(tab: BrowserTab) -> Layout { layout_in(tab.bounding_box(css("#work"))) }

pub fn pixel_in(frame: BoundingBox, point: Point) -> (F64, F64) {
  shape = layout_in(frame)
  scale = frame.width / F64(shape.width)
  (F64(point.x - shape.left) * scale, F64(point.y - shape.top) * scale)
}

pub fn is_in_view(part: BoundingBox, width: Int, height: Int) -> Bool {
  part.x >= 0.0
    and part.y >= 0.0
    and part.x + part.width <= F64(width)
    and part.y + part.height <= F64(height)
}

pub fn color_at(tab: BrowserTab, point: Point, layer: Str = "#work") -> TestColor {
  (x, y) = pixel_of(tab, point)
  tab.color_at(css(layer), x, y)
}

pub fn is_green(color: TestColor) -> Bool { color.a > 100 and color.g > max(color.r, color.b) + 20 }

pub fn point_at(tab: BrowserTab, point: Point) {
  (x, y) = pixel_of(tab, point)
  tab.point_at(css("#work"), x, y)
}

pub fn start_drag(tab: BrowserTab, from: Point, to: Point) {
  point_at(tab, from)
  tab.pointer_down()
  point_at(tab, to)
}

pub fn drag(tab: BrowserTab, from: Point, to: Point) {
  start_drag(tab, from, to)
  tab.pointer_up()
}

pub fn click_at(tab: BrowserTab, point: Point) {
  point_at(tab, point)
  tab.pointer_down()
  tab.pointer_up()
}

pub fn home(id: Int) -> Point { Layout.wide.home(id).center }

pub fn text_of(tab: BrowserTab, selector: Str) -> Text { tab.texts(css(selector)).join("|") }

// Lays a scrap where the visit's answer has it, before any trimming.
pub fn lay_scrap(tab: BrowserTab, id: Int, visit: Size = 0) {
  dealt = story.puzzle(visit)
  click_at(tab, home(id))
  for _ in 0..dealt.scraps[id].degrees / 15 { tab.click("Turn left") }
  drag(tab, home(id), dealt.answer[id].rough.at else panic("the answer is on the bear"))
}

pub fn sew(tab: BrowserTab) {
  tab.click("Sew it on")
  wait(3s)
}

// Counts the stitches that are on the canvas, by walking round a patch's edge and looking for
// thread.
pub fn count_stitches(tab: BrowserTab, outline: Polygon) -> Int {
  frame = tab.bounding_box(css("#work"))
  count_crossings(outline, point => {
    (x, y) = pixel_in(frame, point)
    color = tab.color_at(css("#work"), x, y)
    color.r > 190 and color.g > 180 and color.b < color.g - 30
  })
}

pub fn count_crossings(outline: Polygon, has_thread: fn(Point) -> Bool) -> Int {
  steps = (outline.perimeter() / 1.5).to_int_clamped()
  samples = List.filled_by(steps, i => has_thread(outline.point_along(1.5 * F64(i))))

  var count = 0
  for i, is_thread in samples {
    // At a corner, the walk can step off a stitch and straight back onto it.
    (next, after) = (samples[(i + 1) % samples.size], samples[(i + 2) % samples.size])
    if is_thread and not next and not after { count += 1 }
  }

  count
}

// Mends every hole as the visit's answer does.
pub fn mend_everything(tab: BrowserTab, visit: Size = 0) {
  for id in 0..story.puzzle(visit).answer.size { sew_as_hinted(tab, id, visit) }
}

// Mends the first visit with a cut in each scrap. Where the felt is cut decides the last stitch.
pub fn mend_1961(tab: BrowserTab, stitches: Int) {
  require stitches is 56 | 57

  felt = if stitches == 56 {
    (Point(-20, 515), Point(-89, 555))
  } else {
    (Point(-3, 485), Point(-3, 565))
  }

  for id, (from, to) in [felt, (Point(14, 765), Point(-55, 805))] {
    lay_scrap(tab, id)
    tab.click("Trim")
    drag(tab, from, to)
    sew(tab)
  }
}

// The felt covers this point, when it's sewn where the first visit's hint shows.
pub const under_the_felt = Point(-90, 470)

pub fn finish_1961(tab: BrowserTab) {
  mend_everything(tab)
  for label in ["Send him home", "3 years later…"] { tab.click(label) }
}

pub fn try_again(tab: BrowserTab, year: Int) {
  for label in ["Album", "See {year} close up", "Mend this visit again"] { tab.click(label) }
  wait(100ms)
}

// The visit that's on the mat, and how far it has got.
pub fn standing(tab: BrowserTab) -> Text { text_of(tab, ".tag h2, #to-beat, #holes, #thread") }

// How `game_in_1979` stands.
pub const as_left_in_1979 = "Visit 4 · 1979|4 of 9 holes mended|67 of 106 stitches left"

pub fn saved_game(tab: BrowserTab) -> Progress? {
  progress.read(try tab.stored(:local, "progress"))
}

// Lays a scrap, trims it and sews it on, as its hint shows.
pub fn sew_as_hinted(tab: BrowserTab, id: Int, visit: Size) {
  lay_scrap(tab, id, visit: visit)
  tab.click("Trim")
  for blade in story.puzzle(visit).answer[id].cuts { drag(tab, blade.from, blade.point_at(0.4)) }
  sew(tab)
}

// The game in 1979, with a second try at another visit.
pub fn trying(visit: Int, work: Bench) -> Progress {
  Progress { ..game_in_1979(), second_try: SecondTry { visit, bench: SavedBench.of(work) } }
}
