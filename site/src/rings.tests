// These read the holes' rings back from the canvas's pixels.
import json
import test_tabs { BoundingBox, BrowserTab, TestColor, css, wait }
import ./playing {
  is_green, open_saved, open_visit, open_with_navy_chosen, pixel_in, repairs_before, start_drag,
}
import ./rules/bench { Bench }
import ./rules/geometry { Disc, Point }
import ./rules/progress { Progress, SavedBench }
import ./rules/scrap { Fabric }
import ./rules/story

with test_tabs

// A place on a hole's true margin, and the way out from it, in the canvas's CSS pixels.
data Spot { x: F64, y: F64, angle: F64 }

fn spots_round(frame: BoundingBox, hole: Disc, count: Size) -> List<Spot> {
  (x, y) = pixel_in(frame, hole.center)
  radius = pixel_in(frame, hole.center.plus(Point(hole.radius + 14, 0))).0 - x

  // A canvas has whole pixels, and is stretched a little to fill a frame that doesn't.
  stretch = frame.height / frame.height.round() * frame.width.round() / frame.width
  List.filled_by(count, i => {
    angle = (360.0 * F64(i) / F64(count)).to_radians()
    Spot { x: x + radius * angle.cos(), y: stretch * (y + radius * angle.sin()), angle }
  })
}

fn Spot.color(self, tab: BrowserTab, outward: F64, layer: Str = "#work") -> TestColor {
  tab.color_at(css(layer), @x + outward * @angle.cos(), @y + outward * @angle.sin())
}

fn brightness(color: TestColor) -> Int { (3 * color.r + 6 * color.g + color.b) / 10 }

// Whether the ring is far lighter or darker here than the cloth that it's on.
fn Spot.stands_out(self, tab: BrowserTab) -> Bool {
  [0.0, 1.25, -1.25].any(outward => {
    (ring, cloth) = (@color(tab, outward), @color(tab, outward, layer: "#bear"))
    (brightness(ring) - brightness(cloth)).abs() * ring.a / 255 >= 70
  })
}

fn faint_spots(tab: BrowserTab, holes: [Disc], count: Size) -> List<Spot> {
  wait(100ms)
  frame = tab.bounding_box(css("#work"))
  holes.flat_map(hole => spots_round(frame, hole, count)).filter(spot => not spot.stands_out(tab))
}

test "on a phone, all ten rings of Visit 16 can be followed the whole way round" {
  set_time_limit(120s)
  tab = open_visit(15)
  holes = story.puzzle(15).holes
  for ratio in [1.0, 3.0] {
    tab.resize(390, 800, pixel_ratio: ratio)
    expect holes.size == 10 and faint_spots(tab, holes, 24).size == 0
  }
}

const windows = [(568, 320), (320, 568), (390, 800), (1280, 800)]

test "a ring stands out on fur and on every faded fabric, in any window" {
  set_time_limit(120s)
  fabric: Fabric? = each([none] + Fabric.all.map(it => some(it)))

  // The second visit's own answer stands in for the first's, so each hole is in an old patch.
  var repair = copy repairs_before(2)[1]
  if fabric is some(faded) {
    for edit patch in repair.sewn { patch.fabric = faded }
  } else {
    repair.sewn = []
  }

  tab = open_saved(json.encode(Progress { repairs: [repair] }))
  for (width, height) in windows {
    tab.resize(width, height, pixel_ratio: 2.0)
    expect faint_spots(tab, story.puzzle(1).holes, 8).size == 0
  }
}

type Ink = dark | red | green

fn Ink.matches(self, color: TestColor) -> Bool {
  color.a > 240 and match self {
    :dark => brightness(color) < 110 and color.r < 110
    :red => color.r > 240 and color.g < 130
    :green => is_green(color) and color.g > 190
  }
}

// How many CSS pixels the ring's line reaches from the true margin, outward (1.0) or inward (-1.0).
fn Spot.reach(self, tab: BrowserTab, ink: Ink, way: F64) -> F64 {
  var distance = 0.0
  while distance < 4.0 and ink.matches(@color(tab, way * distance)) { distance += 0.125 }
  max(distance - 0.125, 0.0)
}

test "a ring's line is 1.5 pixels wide or more, and on the true margin, in any window or color" {
  set_time_limit(120s)
  ink = each(Ink.all)
  dealt = story.puzzle(0)
  hole = dealt.holes[3]

  // The gingham's answer covers this hole's ring, and further to the left it covers only part.
  gingham = dealt.answer[1].trimmed
  var work = Bench.of(dealt)
  if ink == :green { work.lay(gingham) }
  if ink == :red { work.lay(gingham.moved_to(gingham.at?.minus(Point(30, 0)))) }
  tab = open_visit(0, bench: SavedBench.of(work))
  if ink != :dark {
    for key in ["n", "n"] { tab.press(key) }
  }

  for (width, height) in windows {
    tab.resize(width, height, pixel_ratio: 4.0)
    wait(100ms)
    spots = spots_round(tab.bounding_box(css("#work")), hole, 12)
    sound = spots.count(spot => {
      (inner, outer) = (spot.reach(tab, ink, -1.0), spot.reach(tab, ink, 1.0))
      inner + outer >= 1.5 and (outer - inner).abs() <= 0.5
    })

    // Only a red ring is dashed. The others are unbroken, as no row of stitches is.
    expect sound >= if ink == :red { 4 } else { 12 }
  }
}

// How many of twelve spots round each hole's ring are in this ink.
fn inked(tab: BrowserTab, holes: [Disc], ink: Ink) -> List<Int> {
  frame = tab.bounding_box(css("#work"))
  holes.map(hole => spots_round(frame, hole, 12).count(spot => ink.matches(spot.color(tab, 0.0))))
}

test "a patch's rings show just while the scissors are out, and turn red under a bad cut" {
  set_time_limit(120s)
  tab = open_with_navy_chosen()
  tab.resize(1280, 800, pixel_ratio: 3.0)
  wait(100ms)
  holes = story.puzzle(1).answer[0].holes
  expect inked(tab, holes, :green) == [0, 0, 0]
  tab.click("Trim")
  expect inked(tab, holes, :green) == [12, 12, 12]

  middle = holes[1].center
  start_drag(tab, middle, middle.plus(Point(40, -100)))

  // The first ring is on the piece that's kept, and crosses the red one at one spot.
  expect inked(tab, holes, :red)[1] >= 4 and inked(tab, holes, :green) == [11, 1, 0]
  tab.press("escape")
  expect inked(tab, holes, :green) == [0, 0, 0] and inked(tab, holes, :red) == [0, 0, 0]
}
