// Routes stitches around a patch. Each is a short segment that straddles the patch's edge.
import ./bear
import ./geometry { Disc, Point, Segment }
import ./polygon { Polygon }

// How far a stitch reaches to each side of the edge.
pub const reach = 6

// The widest spacing of stitches, before any is moved.
const pitch = 18.0

// How far along the edge a stitch may slide to miss something, in order of preference.
const slides = [0.0, 3.0, -3.0, 6.0, -6.0]

pub type Hazard = eye | snout | joint | thin_air | hole

// A place that needs a stitch, and can't have one.
pub data Gap { at: Point, hazard: Hazard }
pub data Seam { stitches: List<Segment> = [], gaps: List<Gap> = [] }

spec fn is_safe(stitch: Segment, holes: [Disc]) -> Bool {
  (every hole in holes { not stitch.touches(hole) })
    and (every eye in bear.eyes { not stitch.touches(eye) })
    and (every joint in bear.joints { not stitch.meets(joint) })
    and not stitch.touches(bear.snout)
    and bear.is_cloth(stitch.from)
    and bear.is_cloth(stitch.to)
}

pub spec fn are_safe(stitches: [Segment], holes: [Disc]) -> Bool {
  every stitch in stitches { is_safe(stitch, holes) }
}

fn hazard_under(stitch: Segment, holes: [Disc]) -> Hazard? {
  claim (result is none) == is_safe(stitch, holes)

  if bear.eyes.any(eye => stitch.touches(eye)) { return :eye }
  if stitch.touches(bear.snout) { return :snout }
  if bear.joints.any(joint => stitch.meets(joint)) { return :joint }
  if not (bear.is_cloth(stitch.from) and bear.is_cloth(stitch.to)) { return :thin_air }
  if holes.any(hole => stitch.touches(hole)) { return :hole }
  none
}

pub fn stitches_needed(outline: Polygon) -> Int {
  claim result >= 3

  max((outline.perimeter() / pitch).ceil().to_int_clamped(), 3)
}

pub fn route(outline: Polygon, holes: [Disc]) -> Seam {
  claim are_safe(result.stitches, holes)
  claim result.stitches.size + result.gaps.size == stitches_needed(outline)

  count = stitches_needed(outline)
  spacing = outline.perimeter() / F64(count)
  var seam = Seam {}
  for i in 0..count {
    stitch = best_stitch_near(outline, spacing * F64(i), holes)
    match hazard_under(stitch, holes) {
      some(hazard) => seam.gaps.push(Gap { at: stitch.middle(), hazard })
      none => seam.stitches.push(stitch)
    }
  }

  seam
}

fn best_stitch_near(outline: Polygon, distance: F64, holes: [Disc]) -> Segment {
  for slide in slides {
    stitch = stitch_at(outline, distance + slide)
    if hazard_under(stitch, holes) is none { return stitch }
  }

  stitch_at(outline, distance)
}

// The stitch is square to a short chord of the outline, so stitches fan out around a corner. It
// runs from the patch out to the bear.
fn stitch_at(outline: Polygon, distance: F64) -> Segment {
  behind = outline.point_along(distance - pitch / 2.0)
  ahead = outline.point_along(distance + pitch / 2.0)
  inward = Point.polar(reach, behind.degrees_to(ahead) + 90)
  middle = outline.point_along(distance)
  Segment { from: middle.plus(inward), to: middle.minus(inward) }
}
