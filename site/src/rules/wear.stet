// Makes up a visit's holes, scraps and thread. It works backward from an answer: each cluster of
// holes gets a scrap, and is only kept if the real rules let that scrap be sewn over it.
import random { Rng }
import ./bear
import ./geometry { Disc, Point, Segment }
import ./mending { Mending }
import ./polygon { Polygon }
import ./scrap { Fabric, Scrap }

const tries_per_cluster = 3000
const clusters_per_part = 2
const cuts_per_scrap = 3
const endless_thread = 10_000

// The room that the answer leaves beyond the margin, so that nobody has to match it exactly.
const slack = 6

pub data Recipe {
  // How many holes each patch of the answer covers.
  clusters: List<Int>,
  // How much too long a scrap may be. If it's 0, the answer uses them as they come.
  excess: Int,
  // The thread that's given beyond par.
  spare_thread: Int,
}

pub data Puzzle {
  holes: List<Disc>,
  scraps: List<Scrap>,
  spool: Size,
  // One way to mend every hole.
  answer: List<Fitting>,
  // The most thread that earns three hearts.
  par: Int,
}

// A scrap as it's laid over its holes, the cuts to make in it, and what's left after them.
pub data Fitting { holes: List<Disc>, rough: Scrap, cuts: List<Segment>, trimmed: Scrap }

pub fn puzzle(recipe: Recipe, seed: Int) -> Puzzle {
  var rng = random.new(seed), answer = List<Fitting>()
  fabrics = pick_fabrics(edit rng)
  for id, size in recipe.clusters {
    if find_fitting(edit rng, answer, id, fabrics[id], size, recipe.excess) is some(fitting) {
      answer.push(fitting)
    }
  }

  mended = sewn(answer) else panic("each fitting was checked as it was added")

  // Work by hand is never exact, so par allows one more stitch for each scrap that's trimmed.
  par = mended.thread_used() + answer.count(fitting => not fitting.cuts.is_empty())
  Puzzle {
    holes: mended.holes,
    scraps: answer.map(fitting => fitting.rough.moved_to(none).turned(15 * rng.between(2, 10))),
    spool: par + recipe.spare_thread,
    answer,
    par,
  }
}

// The first three are a gingham, a corduroy and a felt, in some order.
fn pick_fabrics(edit rng: Rng) -> List<Fabric> {
  var fabrics = List.filled_by(3, weave => Fabric.all[2 * weave + rng.below(2)])
  rng.shuffle(edit fabrics)
  fabrics + rng.sample(Fabric.all.filter(fabric => not fabrics.has(fabric)), 3)
}

fn sewn(answer: [Fitting]) -> Mending? {
  var work = Mending(answer.flat_map(fitting => fitting.holes), endless_thread)
  for fitting in answer {
    if not work.sew(fitting.trimmed) { return none }
  }

  work
}

fn find_fitting(
  edit rng: Rng,
  others: [Fitting],
  id: Int,
  fabric: Fabric,
  size: Int,
  excess: Int,
) -> Fitting? {
  for _ in 0..tries_per_cluster {
    holes = scatter_holes(edit rng, size) else continue
    if is_too_worn(holes[0].center, others) { continue }

    shape = rough_shape(edit rng, holes, excess)
    rough = Scrap { id, fabric, shape, at: shape.center() }
    fitting = plan_cuts(rough, holes, if excess == 0 { 0 } else { cuts_per_scrap })

    // Most tries end here, which saves routing their stitches.
    if mending.part_under(fitting.trimmed.outline()) is not none { continue }
    if sewn(others + [fitting]) is not none { return fitting }
  }

  none
}

// His tummy has the most room, and without this it would get nearly all of the wear.
fn is_too_worn(place: Point, others: [Fitting]) -> Bool {
  limb = bear.parts.last_where(shape => shape.contains(place)) else return false
  others.count(fitting => limb.contains(fitting.holes[0].center)) >= clusters_per_part
}

// Makes a wandering trail of holes. It's none if the trail runs into something.
fn scatter_holes(edit rng: Rng, count: Int) -> List<Disc>? {
  var center = Point(rng.between(-bear.width / 2, bear.width / 2), rng.below(bear.height))
  var heading = rng.below(360), holes = List<Disc>()
  for _ in 0..count {
    hole = Disc { center, radius: rng.between(12, 19) }
    if not has_room(hole, holes) { return none }
    holes.push(hole)
    center = center.plus(Point.polar(rng.between(48, 72), heading))
    heading += rng.between(-110, 110)
  }

  holes
}

fn has_room(hole: Disc, others: [Disc]) -> Bool {
  border = hole.widened(mending.margin + slack)
  bear.parts.any(shape => shape.covers(border))
    and not bear.joints.any(joint => joint.touches(border))
    and not others.any(other => other.widened(hole.radius + mending.margin).contains(hole.center))
}

// Makes an odd shape with two long sides and a blunt end. The other end is slanted or pointed, and
// has the excess.
fn rough_shape(edit rng: Rng, holes: [Disc], excess: Int) -> Polygon {
  (first, last) = (holes[0].center, holes[holes.size - 1].center)
  far_end: List<Int> = if rng.chance(0.5) { [25] } else { [-45, 45] }
  var shape = Polygon.around(List.filled_by(4, i => first.plus(Point.polar(900, 90 * i))))
  for side in [90, 180, 270] + far_end {
    extra = rng.between(2, 6) + if far_end.has(side) { rng.between(excess / 2, excess) } else { 0 }
    facing = first.degrees_to(last) + side + rng.between(-12, 12)
    shape = shape?.right_of(blade_beside(holes, facing, slack + extra))
  }

  shape else panic("every cut leaves the holes")
}

// Chooses the cuts that a hint shows. Each is the one that saves the most thread.
fn plan_cuts(rough: Scrap, holes: [Disc], cut_count: Int) -> Fitting {
  blades = List.filled_by(18, i => blade_beside(holes, 20 * i, slack))
  var fitting = Fitting { holes, rough, cuts: [], trimmed: rough }
  for _ in 0..cut_count {
    outline = fitting.trimmed.outline()
    blade = blades.min_by(it => (outline.right_of(it) else outline).perimeter()) else break
    fitting.trimmed = (fitting.trimmed.cut(blade, holes) else break).kept
    fitting.cuts.push(blade)
  }

  fitting
}

// A line on the side of the holes that's toward `facing`. It clears their margins by `room`.
fn blade_beside(holes: [Disc], facing: Int, room: Int) -> Segment {
  outward = Point.polar(1000, facing)
  from = holes
      .map(hole => hole.center.plus(Point.polar(hole.radius + mending.margin + room, facing)))
      .max_by(point => point.dot(outward))
    else panic("a cluster has holes")
  Segment { from, to: from.plus(Point.polar(200, facing + 90)) }
}
