// The ring round the chosen scrap, whose two knobs are dragged to turn it.
import ./rules/geometry { Disc, Point }
import ./rules/scrap { Scrap }

// A knob is easier to hit than it looks, for the sake of fingers.
const knob_reach = 44

pub data Dial { ring: Disc, knobs: List<Point> }

// A scrap that's on the table has no dial.
pub fn Dial.around(scrap: Scrap) -> Dial? {
  ring = Disc { center: try scrap.at, radius: scrap.shape.radius() + 26 }
  knobs = [90, 270].map(side => ring.center.plus(Point.polar(ring.radius, scrap.degrees + side)))
  Dial { ring, knobs }
}

pub fn Dial.has_knob_at(self, point: Point) -> Bool {
  @knobs.any(center => Disc { center, radius: knob_reach }.contains(point))
}
