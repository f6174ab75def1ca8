// Where things are on the cutting mat, in the bear's own units.
import ./rules/geometry { Point }

// A wide mat has the scraps beside the bear, and a tall one has them below him.
pub table Layout | left: Int | top: Int | width: Int | height: Int {
  wide           | -690      | -20      | 1380       | 1000
  tall           | -430      | -10      | 860        | 1180
}

// The point that's this far across and down the mat, where 1.0 is all the way. It stops at the
// edge.
pub fn Layout.point_at(self, across: F64, down: F64) -> Point {
  x = across.clamp(0.0, 1.0) * F64(@width)
  y = down.clamp(0.0, 1.0) * F64(@height)
  Point(@left, @top).plus(Point.nearest(x, y))
}

expect Layout.wide.point_at(0.5, 0.5) == Point(0, 480)
expect Layout.tall.point_at(-3.0, 9.0) == Point(-430, 1170)
