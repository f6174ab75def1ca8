// Where things are on the cutting mat, in the bear's own units.
import ./rules/geometry { Disc, Point }
import ./rules/scrap { Scrap }

// A wide mat has the scraps beside the bear, and a tall one has them below him.
pub table Layout | left: Int | top: Int | width: Int | height: Int {
  wide           | -690      | -20      | 1380       | 1000
  tall           | -430      | -10      | 860        | 1180
}

// The point that's this far across and down the mat, where 1.0 is all the way. It stops at the
// edge.
pub fn Layout.point_at(self, across: F64, down: F64) -> Point {
  x = across.clamp(0.0, 1.0) * F64(@width)
  y = down.clamp(0.0, 1.0) * F64(@height)
  Point(@left, @top).plus(Point.nearest(x, y))
}

// The place on the table where a scrap waits. There are four.
pub fn Layout.home(self, id: Int) -> Disc {
  side = if id % 2 == 0 { -1 } else { 1 }
  match self {
    :wide if id < 2 => Disc { center: Point(side * 475, 200), radius: 190 }
    :wide => Disc { center: Point(side * 540, 710), radius: 138 }
    :tall => Disc { center: Point(side * (105 + id / 2 * 210), 1055), radius: 103 }
  }
}

// A scrap that's too large for its place is drawn smaller while it's there.
pub fn Layout.scale_at_home(self, scrap: Scrap) -> F64 {
  min(1.0, F64(@home(scrap.id).radius) / F64(scrap.shape.radius()))
}

// Whether a press at this point picks up the scrap. On the table, a press near it will do.
pub fn Layout.is_under(self, scrap: Scrap, point: Point) -> Bool {
  if scrap.at is none { @home(scrap.id).contains(point) } else { scrap.outline().contains(point) }
}

expect Layout.wide.point_at(0.5, 0.5) == Point(0, 480)
expect Layout.tall.point_at(-3.0, 9.0) == Point(-430, 1170)
