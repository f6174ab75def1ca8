// These read the holes' rings back from the canvas's pixels.
import test_tabs { BoundingBox, BrowserTab, TestColor, css, wait }
import ./playing { open_visit, pixel_in }
import ./rules/geometry { Disc, Point }
import ./rules/story

with test_tabs

// A place on a hole's true margin, and the way out from it, in the canvas's CSS pixels.
data Spot { x: F64, y: F64, angle: F64 }

fn spots_round(frame: BoundingBox, hole: Disc, count: Size) -> List<Spot> {
  (x, y) = pixel_in(frame, hole.center)
  radius = pixel_in(frame, hole.center.plus(Point(hole.radius + 14, 0))).0 - x
  List.filled_by(count, i => {
    angle = (360.0 * F64(i) / F64(count)).to_radians()
    Spot { x: x + radius * angle.cos(), y: y + radius * angle.sin(), angle }
  })
}

fn Spot.color(self, tab: BrowserTab, outward: F64, layer: Str = "#work") -> TestColor {
  tab.color_at(css(layer), @x + outward * @angle.cos(), @y + outward * @angle.sin())
}

fn brightness(color: TestColor) -> Int { (3 * color.r + 6 * color.g + color.b) / 10 }

// Whether the ring is far lighter or darker here than the cloth that it's on.
fn Spot.stands_out(self, tab: BrowserTab) -> Bool {
  [0.0, 1.25, -1.25].any(outward => {
    (ring, cloth) = (@color(tab, outward), @color(tab, outward, layer: "#bear"))
    (brightness(ring) - brightness(cloth)).abs() * ring.a / 255 >= 70
  })
}

fn faint_spots(tab: BrowserTab, holes: [Disc], count: Size) -> List<Spot> {
  wait(100ms)
  frame = tab.bounding_box(css("#work"))
  holes.flat_map(hole => spots_round(frame, hole, count)).filter(spot => not spot.stands_out(tab))
}

test "on a phone, all ten rings of Visit 16 can be followed the whole way round" {
  set_time_limit(120s)
  tab = open_visit(15)
  holes = story.puzzle(15).holes
  for ratio in [1.0, 3.0] {
    tab.resize(390, 800, pixel_ratio: ratio)
    expect holes.size == 10 and faint_spots(tab, holes, 24).size == 0
  }
}
