// A scrap of fabric, which can be moved, turned and trimmed.
import json { Json }
import ./geometry { Disc, Point, Segment }
import ./polygon { Polygon, Rounding }

// Anything smaller would be too fiddly to pick up.
const least_area = 1500

// A cut rounds its new corners to the grid, which can leave them just outside the old edge.
const most_rounding = 2

// They're also this near the line that was drawn.
const most_stray = 2.5

pub table Fabric | label: Str {
  red_gingham    | "red gingham"
  blue_gingham   | "blue gingham"
  plum_corduroy  | "plum corduroy"
  navy_corduroy  | "navy corduroy"
  green_felt     | "green felt"
  rose_felt      | "rose felt"
}

pub Fabric is Json

pub data Scrap {
  // This tells a visit's scraps apart, and says where on the table each belongs.
  key id: Int,
  fabric: Fabric,
  // Its shape before it's turned, so that turning never wears it down by rounding.
  shape: Polygon,
  // Where its center is on the bear. It's none while the scrap is on the table.
  at: Point? = none,
  degrees: Int = 0,
}

// The blade runs so that the piece that's kept is on its right.
pub data Cut { kept: Scrap, offcut: Scrap, blade: Segment }

pub fn Scrap.moved_to(self, at: Point?) -> Scrap { Scrap { ..self, at } }

pub fn Scrap.turned(self, degrees: Int) -> Scrap {
  Scrap { ..self, degrees: (@degrees + degrees).floor_mod(360) }
}

// Where the origin of its shape has got to. A scrap on the table is centered on (0, 0).
pub fn Scrap.origin(self) -> Point {
  (@at else Point(0, 0)).minus(@shape.center().turned(@degrees))
}

pub fn Scrap.outline(self) -> Polygon {
  origin = @origin()
  Polygon.around(@shape.corners().map(corner => corner.turned(@degrees).plus(origin)))
    else panic("only a sliver can be rounded flat")
}

// Whether this is the original, or a piece of it, wherever it lies and however it's turned.
pub fn Scrap.is_cut_from(self, original: Scrap) -> Bool {
  @id == original.id
    and @fabric == original.fabric
    and (@shape == original.shape or @shape.edges.all(edge => original.shape.touches(Disc {
      center: edge.from,
      radius: most_rounding,
    })))
}

// It's the same cloth, and each point of its shape is where the other's shape has that point.
pub spec fn Scrap.lies_as(self, other: Scrap) -> Bool {
  @id == other.id
    and @fabric == other.fabric
    and @degrees == other.degrees
    and @origin() == other.origin()
}

// Cuts right across the scrap, along the blade's line. The piece that's over more holes is kept, or
// else the larger one. It's none if the blade misses, or would leave only a crumb.
pub fn Scrap.cut(self, blade: Segment, holes: [Disc]) -> Cut? {
  claim if result is some(pieces) { pieces.kept.lies_as(self) }
  claim if result is some(pieces) { pieces.blade == blade or pieces.blade == blade.reversed() }

  right = try @piece_right_of(blade)
  left = try @piece_right_of(blade.reversed())
  pieces = if right.worth(holes) >= left.worth(holes) {
    Cut { kept: right, offcut: left, blade }
  } else {
    Cut { kept: left, offcut: right, blade: blade.reversed() }
  }

  if pieces.kept.shape.area() < least_area { none } else { pieces }
}

// The same cut, with the kept piece's new corners rounded another way. It's none if that takes one
// too far from the old edge or from the blade.
pub fn Scrap.recut(self, pieces: Cut, rounding: Rounding) -> Cut? {
  claim if result is some(other) { other.kept.lies_as(self) and other.blade == pieces.blade }

  kept = try @piece_right_of(pieces.blade, rounding: rounding)
  was = @outline()
  known = was.corners() + pieces.kept.outline().corners()
  is_close = kept.outline()
    .corners()
    .all(
      center => known.has(center)
        or (was.touches(Disc { center, radius: most_rounding })
          and F64(pieces.blade.side(center).abs()) < most_stray * pieces.blade.length())
    )
  if is_close { Cut { ..pieces, kept } } else { none }
}

fn Scrap.piece_right_of(self, blade: Segment, rounding: Rounding = Rounding {}) -> Scrap? {
  if @at is none or blade.from == blade.to { return none }

  origin = @origin()
  from = blade.from.minus(origin).turned(-@degrees)
  to = from.plus(long_stride(blade).turned(-@degrees))
  shape = try @shape.right_of(Segment { from, to }, rounding: rounding)
  if shape.is_sliver() { return none }
  Scrap { ..self, shape, at: origin.plus(shape.center().turned(@degrees)) }
}

// The blade's direction, made so long that turning it to the nearest unit hardly bends it.
fn long_stride(blade: Segment) -> Point {
  step = blade.to.minus(blade.from)
  times = 1000.ceil_div(max(step.x.abs(), step.y.abs()))
  Point(times * step.x, times * step.y)
}

fn Scrap.worth(self, holes: [Disc]) -> (Int, Int) {
  outline = @outline()
  (holes.count(hole => outline.contains(hole.center)), outline.area())
}
