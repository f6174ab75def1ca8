import test_tabs { BrowserTab, css }
import ./playing { click_at, color_at, drag, home, is_green, open_game, pixel_of, start_drag }
import ./rules/story

with test_tabs

// The first visit's first scrap is the green felt.
const tummy = Point(0, 700)

fn has_felt_at(tab: BrowserTab, point: Point) -> Bool { is_green(color_at(tab, point)) }

// Whether there's felt just inside each corner of the scrap.
fn shows(tab: BrowserTab, scrap: Scrap) -> Bool {
  outline = scrap.outline()
  outline.corners().all(
    corner => has_felt_at(tab, corner.plus(Point.polar(20, corner.degrees_to(outline.center()))))
  )
}

test "a scrap is dragged onto the bear, and goes back to its place if it's dropped off him" {
  tab = open_game()
  drag(tab, home(0), tummy)
  expect has_felt_at(tab, tummy) and not has_felt_at(tab, home(0))
  drag(tab, tummy, Point(560, 500))
  expect has_felt_at(tab, home(0)) and not has_felt_at(tab, Point(560, 500))
}

test "a click on a scrap and then one on the bear lays it there" {
  tab = open_game()
  click_at(tab, home(0))
  click_at(tab, tummy)
  expect has_felt_at(tab, tummy)
}

test "a knob turns the scrap, and so does the wheel" {
  tab = open_game()
  drag(tab, home(0), tummy)
  felt = story.puzzle(0).scraps[0].moved_to(tummy)
  expect shows(tab, felt)

  knob = (Dial.around(felt) else panic("it's on the bear")).knobs[0]
  drag(tab, knob, tummy.plus(knob.minus(tummy).turned(50)))
  expect shows(tab, felt.turned(50)) and not shows(tab, felt)

  for _ in 0..10 { tab.scroll_by(css("#work"), 0.0, -100.0) }
  expect shows(tab, felt)
}

// Walks the felt down from his tummy with the keys. After twelve strides, its middle is off him.
fn walk_felt_down(tab: BrowserTab, strides: Int) -> Scrap {
  for key in ["n", "p"] { tab.press(key) }
  for _ in 0..strides { tab.press("shift+down") }
  story.puzzle(0).scraps[0].moved_to(Point(0, 560 + 24 * strides))
}

fn turn_by_knob(tab: BrowserTab, scrap: Scrap, degrees: Int) {
  dial = Dial.around(scrap) else panic("it's on the bear")
  (center, knob) = (dial.ring.center, dial.knobs[1])
  drag(tab, knob, center.plus(knob.minus(center).turned(degrees)))
}

test "a scrap that hangs off him isn't sent back to the table by its knob" {
  tab = open_game()
  turn_by_knob(tab, walk_felt_down(tab, 12), 15)
  expect not has_felt_at(tab, home(0))
}

type Turner = knob | wheel | button | letter

test "every way of turning turns a scrap where it lies, on him or hanging off" {
  set_time_limit(120s)
  tab = open_game()
  felt = walk_felt_down(tab, each(0, 12))
  match each(Turner.all) {
    :knob => turn_by_knob(tab, felt, 30)
    :wheel => for _ in 0..6 { tab.scroll_by(css("#work"), 0.0, 100.0) }
    :button => for _ in 0..2 { tab.click("Turn right") }
    :letter => for _ in 0..6 { tab.press("e") }
  }

  expect shows(tab, felt.turned(30)) and not shows(tab, felt)
}

const overlap = Point(0, 560)

// These are on just the felt and just the gingham, once both have been laid over `overlap`.
const corners_that_show = [Point(-90, 540), Point(70, 550)]

fn lay_overlapping(tab: BrowserTab, id: Int) {
  drag(tab, home(id), overlap.plus(Point(if id == 0 { -40 } else { 20 }, 0)))
}

test "a scrap that's been clicked to the front is the one that's dragged from an overlap" {
  tab = open_game()
  for id in [0, 1] { lay_overlapping(tab, id) }
  click_at(tab, corners_that_show[0])
  drag(tab, overlap, Point(600, 560))
  expect has_felt_at(tab, home(0))
}

type Choice = by_click(Int) | by_key | nothing

test "however two scraps are piled and chosen, a drag takes the one that's seen to be in front" {
  set_time_limit(120s)
  tab = open_game()
  for id in each([0, 1], [1, 0]) { lay_overlapping(tab, id) }
  match each(Choice.by_click(0), Choice.by_click(1), Choice.by_key, Choice.nothing) {
    :by_click(id) => click_at(tab, corners_that_show[id])
    :by_key => tab.press("n")
    :nothing => tab.press("escape")
  }

  // The gingham's red checks are dulled if they're behind the felt.
  colors = List.filled_by(8, i => color_at(tab, overlap.plus(Point.polar(9, 45 * i))))
  is_felt_in_front = colors.all(color => color.r < color.g + 40)
  drag(tab, overlap, Point(600, 560))
  expect has_felt_at(tab, home(0)) == is_felt_in_front
  expect (color_at(tab, home(1)).a == 255) != is_felt_in_front
}

test "a second finger is ignored, and an interrupted touch puts the scrap back" {
  tab = open_game()
  (first, second, target) = (pixel_of(tab, home(0)), pixel_of(tab, home(1)), pixel_of(tab, tummy))
  tab.finger_down(css("#work"), first.0, first.1)
  tab.finger_move(css("#work"), target.0, target.1)
  tab.finger_down(css("#work"), second.0, second.1, finger: 2)
  tab.finger_move(css("#work"), second.0, second.1 + 200.0, finger: 2)
  tab.finger_up(finger: 2)
  expect has_felt_at(tab, tummy)

  tab.cancel_touch()
  expect has_felt_at(tab, home(0)) and not has_felt_at(tab, tummy)
}

test "a palm that the screen rejects doesn't interrupt the finger that's carrying a scrap" {
  tab = open_game()
  (start, target) = (pixel_of(tab, home(0)), pixel_of(tab, tummy))
  tab.finger_down(css("#work"), start.0, start.1)
  tab.finger_move(css("#work"), target.0, target.1)

  // This event's pointer isn't the finger.
  tab.fire_event(css("#work"), "pointercancel")
  tab.finger_up()
  expect has_felt_at(tab, tummy)
}
