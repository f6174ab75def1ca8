// The bear's anatomy. The rules and the painter both read it from here, so a joint is drawn just
// where it's enforced. His middle is at x = 0, and the top of his ears is near y = 0.
import ./geometry { Disc, Point, Segment }
import ./polygon { Polygon }

pub const width = 840
pub const height = 950
pub const tummy = Point(0, 560)

pub const eyes: List<Disc> = [
  Disc { center: Point(-70, 212), radius: 18 },
  Disc { center: Point(70, 212), radius: 18 },
]

// This holds his embroidered nose and mouth.
pub const snout = Disc { center: Point(0, 284), radius: 52 }

const ear = oval(160, 82, 68, 68)
const arm = oval(165, 425, 80, 80) + oval(338, 545, 72, 72)
const leg = oval(165, 785, 88, 88) + oval(300, 835, 94, 102)

// His parts, from the back to the front.
pub const parts: List<Polygon> = [
  part(mirrored(ear)),
  part(ear),
  part(mirrored(arm)),
  part(arm),
  part(oval(0, 460, 168, 160) + oval(0, 630, 222, 200)),
  part(mirrored(leg)),
  part(leg),
  part(oval(0, 190, 185, 152) + oval(0, 245, 202, 128)),
]

// There's a joint wherever one part's edge lies over another part.
pub const joints: List<Segment> = find_joints()

// A joint is a dark line that's this wide.
pub const joint_width = 2

pub fn is_cloth(point: Point) -> Bool { parts.any(shape => shape.contains(point)) }

pub fn within_frame(point: Point) -> Point {
  Point(point.x.clamp(-width / 2, width / 2), point.y.clamp(0, height))
}

fn find_joints() -> List<Segment> {
  var found = List<Segment>()
  for i, front in parts {
    for edge in front.edges {
      if parts[..i].any(back => back.meets(edge)) { found.push(edge) }
    }
  }

  found
}

fn oval(x: Int, y: Int, half_width: Int, half_height: Int) -> List<Point> {
  List.filled_by(45, i => {
    angle = F64(i * 8).to_radians()
    Point(x, y).plus(Point.nearest(F64(half_width) * angle.sin(), F64(half_height) * angle.cos()))
  })
}

fn mirrored(points: [Point]) -> List<Point> { points.map(point => Point(-point.x, point.y)) }

fn part(points: [Point]) -> Polygon { Polygon.around(points) else panic("an oval is never flat") }
