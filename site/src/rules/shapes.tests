// Shapes that the rules' tests share.
import ./geometry { Disc, Point, Segment }
import ./polygon { Polygon }
import ./scrap { Scrap }

pub fn segment(x1: Int, y1: Int, x2: Int, y2: Int) -> Segment {
  Segment { from: Point(x1, y1), to: Point(x2, y2) }
}

pub fn disc(x: Int, y: Int, radius: Int) -> Disc { Disc { center: Point(x, y), radius } }

pub fn box(left: Int, top: Int, right: Int, bottom: Int) -> Polygon {
  Polygon.around([Point(left, top), Point(right, top), Point(right, bottom), Point(left, bottom)])
    else panic("the box is flat")
}

// A scrap that lies just where its shape says.
pub fn laid(shape: Polygon, id: Int = 0) -> Scrap {
  Scrap { id, fabric: :green_felt, shape, at: shape.center() }
}
