// Routes stitches around a patch. Each is a short segment that straddles the patch's edge.
import ./bear
import ./geometry { Disc, Point, Radius, Segment }
import ./polygon { Polygon }

// How far a stitch reaches to each side of the edge.
pub const reach = 6

// A stitch is made shorter if its thread would touch something. These are in order of preference.
const shallow = 2
const reaches = [reach, 4, shallow, 1]

// A stitch is painted this wide, with round ends, and all of that has to keep clear.
pub const thread_width = 6
const thread_radius = thread_width.ceil_div(2)
const joint_clearance = (thread_width + bear.joint_width).ceil_div(2)

// The widest spacing of stitches, before any is moved.
const pitch = 18.0

// How far along the edge a stitch may slide to miss something, in order of preference.
const coarse_slides: List<Int> = [0, 3, -3, 6, -6]
const fine_slides: List<Int> = [0, 1, -1, 2, -2, 3, -3, 4, -4, 5, -5, 6, -6]

// The first mark is fewer than this many units past the first corner.
const starts = 18

// These limit a stitch once it has slid and been rounded to the grid. A span is from the middle of
// one stitch to the middle of the next.
const longest_stitch = 14
const furthest_from_mark = 8
const widest_span = 26

// At a sharp point, the stitches from its two sides would run into each other.
pub type Hazard = eye | snout | joint | thin_air | hole | sharp_point | thread

// A place that needs a stitch, and can't have one.
pub data Gap { at: Point, hazard: Hazard }
pub data Seam { stitches: List<Segment> = [], gaps: List<Gap> = [] }

spec fn is_safe(stitch: Segment, holes: [Disc]) -> Bool {
  (every hole in holes { stitch.is_clear_of(hole, thread_radius) })
    and (every eye in bear.eyes { stitch.is_clear_of(eye, thread_radius) })
    and (every joint in bear.joints { stitch.is_apart_from(joint, joint_clearance) })
    and stitch.is_clear_of(bear.snout, thread_radius)
    and bear.is_cloth(stitch.from)
    and bear.is_cloth(stitch.to)
}

pub spec fn are_safe(stitches: [Segment], holes: [Disc]) -> Bool {
  every stitch in stitches { is_safe(stitch, holes) }
}

// A whole seam has a stitch across the edge at each of its marks, and no two of them touch.
pub spec fn goes_round(stitches: [Segment], outline: Polygon) -> Bool {
  stitches.size == stitches_needed(outline)
    and (any start in 0..starts {
      follows_edge(stitches, outline, marks_round(outline, start: start))
    })
    and are_neighbors(stitches[stitches.size - 1], stitches[0])
}

spec fn follows_edge(stitches: [Segment], outline: Polygon, marks: [Place]) -> Bool {
  stitches.size <= marks.size
    and (every i, stitch in stitches { straddles(stitch, outline, marks[i].at) })
    and (every i in 1..stitches.size { are_neighbors(stitches[i - 1], stitches[i]) })
    and every i, later in stitches {
      every j in 0..i { later.is_apart_from(stitches[j], thread_width) }
    }
}

// No thread of one seam touches any of the other's.
pub spec fn are_apart(stitches: [Segment], others: [Segment]) -> Bool {
  every stitch in stitches {
    every other in others { stitch.is_apart_from(other, thread_width) }
  }
}

spec fn is_sound(stitches: [Segment], outline: Polygon, holes: [Disc], others: [Segment]) -> Bool {
  goes_round(stitches, outline) and are_safe(stitches, holes) and are_apart(stitches, others)
}

// Each mark has a safe stitch or a gap, and a seam that has no gap is whole.
pub spec fn is_routed(routed: Seam, outline: Polygon, holes: [Disc], others: [Segment]) -> Bool {
  are_safe(routed.stitches, holes)
    and are_apart(routed.stitches, others)
    and routed.stitches.size + routed.gaps.size == stitches_needed(outline)
    and if routed.gaps.is_empty() { goes_round(routed.stitches, outline) }
}

// It's a short stitch near the mark, with one end on the patch and the other beyond it.
fn straddles(stitch: Segment, outline: Polygon, near: Point) -> Bool {
  outline.contains(stitch.from)
    and not outline.contains(stitch.to)
    and stitch.length_squared() <= longest_stitch * longest_stitch
    and stitch.touches(Disc { center: near, radius: furthest_from_mark })
}

// Each sum is twice a middle, which keeps this in whole numbers.
fn are_neighbors(a: Segment, b: Segment) -> Bool {
  x = (b.from.x + b.to.x) - (a.from.x + a.to.x)
  y = (b.from.y + b.to.y) - (a.from.y + a.to.y)
  x * x + y * y <= 4 * widest_span * widest_span
}

// What's in the way of a line that has no width.
fn hazard_under(line: Segment, holes: [Disc]) -> Hazard? { hazard_within(line, holes, 0, 0) }

fn hazard_to_thread(stitch: Segment, holes: [Disc]) -> Hazard? {
  claim (result is none) == is_safe(stitch, holes)

  hazard_within(stitch, holes, thread_radius, joint_clearance)
}

fn hazard_within(line: Segment, holes: [Disc], gap: Radius, joint_gap: Radius) -> Hazard? {
  if not bear.eyes.all(eye => line.is_clear_of(eye, gap)) { return :eye }
  if not line.is_clear_of(bear.snout, gap) { return :snout }
  if not bear.joints.all(joint => line.is_apart_from(joint, joint_gap)) { return :joint }
  if not (bear.is_cloth(line.from) and bear.is_cloth(line.to)) { return :thin_air }
  if not holes.all(hole => line.is_clear_of(hole, gap)) { return :hole }
  none
}

// The stitches that are left once these holes have worn through any that they touch.
pub fn survivors(stitches: [Segment], holes: [Disc]) -> List<Segment> {
  claim result == stitches.filter(stitch => is_safe(stitch, holes))
  claim are_safe(result, holes)

  stitches.filter(stitch => hazard_to_thread(stitch, holes) is none)
}

pub fn stitches_needed(outline: Polygon) -> Int {
  claim result >= 3

  max((outline.perimeter() / pitch).ceil().to_int_clamped(), 3)
}

// The marks are evenly spaced round the edge, and there's one for each stitch.
fn marks_round(outline: Polygon, start: Int = 0) -> List<Place> {
  claim result.size == stitches_needed(outline)

  count = stitches_needed(outline)
  spacing = outline.perimeter() / F64(count)
  List.filled_by(count, i => place_at(outline, F64(start) + spacing * F64(i)))
}

// `others` are the stitches of the patches that have already been sewn. `saved` are those that this
// patch had before, which are kept if they break no rule. They may have given way to a neighbor
// that has since been unpicked, so routing them afresh could give other stitches, or a gap.
//
// The marks begin at the first corner.
pub fn route(
  outline: Polygon,
  holes: [Disc],
  others: [Segment] = [],
  saved: [Segment] = [],
) -> Seam {
  claim is_routed(result, outline, holes, others)
  claim if is_sound(saved, outline, holes, others) { result == Seam { stitches: saved } }

  if can_keep(saved, outline, holes, others) { return Seam { stitches: saved } }

  stitch_round(outline, holes, others, 0, coarse_slides)
}

// Moves a seam's marks round the edge until there's no gap, or else as few as there can be.
pub fn shift(routed: Seam, outline: Polygon, holes: [Disc], others: [Segment]) -> Seam {
  proved require is_routed(routed, outline, holes, others)
  claim is_routed(result, outline, holes, others)

  if is_blocked(outline, holes) { return routed }

  var best = copy routed
  for start in 0..starts {
    shifted = stitch_round(outline, holes, others, start, fine_slides)
    if shifted.gaps.is_empty() { return shifted }
    if shifted.gaps.size < best.gaps.size { best = shifted }
  }

  best
}

// Whether a whole span of the edge has no sound cloth, so that no shift of the marks could help.
fn is_blocked(outline: Polygon, holes: [Disc]) -> Bool {
  span = List.filled_by(widest_span + 1, i => F64(i - widest_span / 2))
  marks_round(outline).any(mark => span.all(slide => {
    hazard_under(place_at(outline, mark.distance + slide).stitch(), holes) is not none
  }))
}

fn stitch_round(
  outline: Polygon,
  holes: [Disc],
  others: [Segment],
  start: Int,
  slides: [Int],
) -> Seam {
  require 0 <= start < starts
  claim is_routed(result, outline, holes, others)

  marks = marks_round(outline, start: start)
  stubs = marks.map(place => place.stitch(inner: shallow))
  var seam = Seam {}
  for i, place in marks {
    invariant seam.stitches.size + seam.gaps.size == i and are_safe(seam.stitches, holes)
    invariant if seam.gaps.is_empty() { follows_edge(seam.stitches, outline, marks) }

    match seam.next_stitch(outline, holes, others, place, slides, stubs[i + 1..]) {
      some(stitch) => seam.stitches.push(stitch)
      none => seam.gaps.push(gap_at(place, holes, others))
    }
  }

  seam
}

fn can_keep(stitches: [Segment], outline: Polygon, holes: [Disc], others: [Segment]) -> Bool {
  claim result == is_sound(stitches, outline, holes, others)

  if stitches.size != stitches_needed(outline) { return false }

  for start in 0..starts {
    if keeps_to_marks(stitches, outline, marks_round(outline, start: start)) {
      return are_neighbors(stitches[stitches.size - 1], stitches[0])
        and stitches.all(
          it => hazard_to_thread(it, holes) is none and is_apart_from_all(it, others)
        )
    }
  }

  false
}

fn keeps_to_marks(stitches: [Segment], outline: Polygon, marks: [Place]) -> Bool {
  require stitches.size == marks.size
  claim result == follows_edge(stitches, outline, marks)

  for i, stitch in stitches {
    if not straddles(stitch, outline, marks[i].at)
        or (i > 0 and not are_neighbors(stitches[i - 1], stitch))
        or not is_apart_from_all(stitch, stitches[..i]) {
      return false
    }
  }

  true
}

// `stubs` are shallow stitches at the marks that are still to come. Near a corner, this stitch
// reaches less far into the patch, to leave room for them.
fn Seam.next_stitch(
  self,
  outline: Polygon,
  holes: [Disc],
  others: [Segment],
  wanted: Place,
  slides: [Int],
  stubs: [Segment],
) -> Segment? {
  claim if result is some(stitch) {
    is_safe(stitch, holes)
      and is_apart_from_all(stitch, others)
      and straddles(stitch, outline, wanted.at)
      and @can_take(stitch, stubs.is_empty())
  }

  deepest =
    reaches.first_where(inner => is_apart_from_all(wanted.stitch(inner: inner), stubs)) else shallow
  for slide in slides {
    place = if slide == 0 { wanted } else { place_at(outline, wanted.distance + F64(slide)) }

    // The cloth has to be sound for a stitch's full reach, even if the stitch is then made shorter.
    if hazard_under(place.stitch(), holes) is not none { continue }

    for outer in reaches {
      for inner in reaches {
        stitch = place.stitch(inner: inner, outer: outer)
        if inner <= max(deepest, shallow)
            and straddles(stitch, outline, wanted.at)
            and @can_take(stitch, stubs.is_empty())
            and is_apart_from_all(stitch, others)
            and hazard_to_thread(stitch, holes) is none {
          return stitch
        }
      }
    }
  }

  none
}

// A seam that has a gap will never be sewn, so its spans don't matter.
fn Seam.can_take(self, stitch: Segment, is_last: Bool) -> Bool {
  previous = @stitches.last() else return true
  is_close =
    are_neighbors(previous, stitch) and (not is_last or are_neighbors(stitch, @stitches[0]))
  (is_close or not @gaps.is_empty()) and is_apart_from_all(stitch, @stitches)
}

fn is_apart_from_all(stitch: Segment, others: [Segment]) -> Bool {
  others.all(other => stitch.is_apart_from(other, thread_width))
}

fn gap_at(place: Place, holes: [Disc], others: [Segment]) -> Gap {
  stitch = place.stitch()
  hazard = hazard_under(stitch, holes)
    else hazard_to_thread(stitch, holes)
    else if is_apart_from_all(stitch, others) { Hazard.sharp_point } else { Hazard.thread }
  Gap { at: place.at, hazard }
}

// A point on a patch's edge, how far round that is, and the direction from there into the patch.
data Place { at: Point, distance: F64, inward: Int }

// A stitch is square to a short chord of the outline, so stitches fan out around a corner.
fn place_at(outline: Polygon, distance: F64) -> Place {
  behind = outline.point_along(distance - pitch / 2.0)
  ahead = outline.point_along(distance + pitch / 2.0)
  Place { at: outline.point_along(distance), distance, inward: behind.degrees_to(ahead) + 90 }
}

// It runs from the patch out to the bear.
fn Place.stitch(self, inner: Int = reach, outer: Int = reach) -> Segment {
  Segment {
    from: @at.plus(Point.polar(inner, @inward)),
    to: @at.minus(Point.polar(outer, @inward)),
  }
}
