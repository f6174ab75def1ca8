// Routes stitches around a patch. Each is a short segment that straddles the patch's edge.
import ./bear
import ./geometry { Disc, Point, Radius, Segment }
import ./polygon { Polygon }

// How far a stitch reaches to each side of the edge.
pub const reach = 6

// How far it reaches out onto the bear if its thread would touch something, in order of preference.
const outer_reaches = [reach, 4, 2, 1]

// A stitch is painted this wide, with round ends, and all of that has to keep clear.
pub const thread_width = 6
const thread_radius = thread_width.ceil_div(2)
const joint_clearance = (thread_width + bear.joint_width).ceil_div(2)

// The widest spacing of stitches, before any is moved.
const pitch = 18.0

// How far along the edge a stitch may slide to miss something, in order of preference.
const slides = [0.0, 3.0, -3.0, 6.0, -6.0]

pub type Hazard = eye | snout | joint | thin_air | hole

// A place that needs a stitch, and can't have one.
pub data Gap { at: Point, hazard: Hazard }
pub data Seam { stitches: List<Segment> = [], gaps: List<Gap> = [] }

spec fn is_safe(stitch: Segment, holes: [Disc]) -> Bool {
  (every hole in holes { stitch.is_clear_of(hole, thread_radius) })
    and (every eye in bear.eyes { stitch.is_clear_of(eye, thread_radius) })
    and (every joint in bear.joints { stitch.is_apart_from(joint, joint_clearance) })
    and stitch.is_clear_of(bear.snout, thread_radius)
    and bear.is_cloth(stitch.from)
    and bear.is_cloth(stitch.to)
}

pub spec fn are_safe(stitches: [Segment], holes: [Disc]) -> Bool {
  every stitch in stitches { is_safe(stitch, holes) }
}

// What's in the way of a line that has no width.
fn hazard_under(line: Segment, holes: [Disc]) -> Hazard? { hazard_within(line, holes, 0, 0) }

fn hazard_to_thread(stitch: Segment, holes: [Disc]) -> Hazard? {
  claim (result is none) == is_safe(stitch, holes)

  hazard_within(stitch, holes, thread_radius, joint_clearance)
}

fn hazard_within(line: Segment, holes: [Disc], gap: Radius, joint_gap: Radius) -> Hazard? {
  if not bear.eyes.all(eye => line.is_clear_of(eye, gap)) { return :eye }
  if not line.is_clear_of(bear.snout, gap) { return :snout }
  if not bear.joints.all(joint => line.is_apart_from(joint, joint_gap)) { return :joint }
  if not (bear.is_cloth(line.from) and bear.is_cloth(line.to)) { return :thin_air }
  if not holes.all(hole => line.is_clear_of(hole, gap)) { return :hole }
  none
}

pub fn stitches_needed(outline: Polygon) -> Int {
  claim result >= 3

  max((outline.perimeter() / pitch).ceil().to_int_clamped(), 3)
}

pub fn route(outline: Polygon, holes: [Disc]) -> Seam {
  claim are_safe(result.stitches, holes)
  claim result.stitches.size + result.gaps.size == stitches_needed(outline)

  count = stitches_needed(outline)
  spacing = outline.perimeter() / F64(count)
  var seam = Seam {}
  for i in 0..count {
    distance = spacing * F64(i)
    match best_stitch_near(outline, distance, holes) {
      some(stitch) => seam.stitches.push(stitch)
      none => seam.gaps.push(gap_at(outline, distance, holes))
    }
  }

  seam
}

// The cloth has to be sound for a stitch's full reach, even if the stitch is then made shorter.
fn best_stitch_near(outline: Polygon, distance: F64, holes: [Disc]) -> Segment? {
  claim if result is some(stitch) { is_safe(stitch, holes) }

  for slide in slides {
    place = place_at(outline, distance + slide)
    if hazard_under(place.stitch(), holes) is not none { continue }

    for outer in outer_reaches {
      stitch = place.stitch(outer: outer)
      if hazard_to_thread(stitch, holes) is none { return stitch }
    }
  }

  none
}

fn gap_at(outline: Polygon, distance: F64, holes: [Disc]) -> Gap {
  place = place_at(outline, distance)
  hazard = hazard_under(place.stitch(), holes)
    else hazard_to_thread(place.stitch(), holes)
    else panic("a stitch would have gone here")
  Gap { at: place.at, hazard }
}

// A point on a patch's edge, and the direction from there into the patch.
data Place { at: Point, inward: Int }

// A stitch is square to a short chord of the outline, so stitches fan out around a corner.
fn place_at(outline: Polygon, distance: F64) -> Place {
  behind = outline.point_along(distance - pitch / 2.0)
  ahead = outline.point_along(distance + pitch / 2.0)
  Place { at: outline.point_along(distance), inward: behind.degrees_to(ahead) + 90 }
}

// It runs from the patch out to the bear.
fn Place.stitch(self, inner: Int = reach, outer: Int = reach) -> Segment {
  Segment {
    from: @at.plus(Point.polar(inner, @inward)),
    to: @at.minus(Point.polar(outer, @inward)),
  }
}
