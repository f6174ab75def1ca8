// One visit's holes, thread and patches. The brief's rules are claims on this type, so no handler
// can break them.
import ./bear
import ./geometry { Disc, Segment }
import ./polygon { Polygon }
import ./scrap { Scrap }
import ./seam { Hazard, Seam }

// The border of sound cloth that a patch needs all round a hole.
pub const margin = 14

// Patches are kept this far apart, so that none hides another's stitches.
pub const elbow_room = 2 * seam.reach

pub data Patch { scrap: Scrap, outline: Polygon, stitches: List<Segment> }

// Why a scrap can't be sewn where it lies.
pub type Snag = over(Hazard) | thin_margin | crowded | no_holes | short_of_thread(Int)

// What sewing a scrap would do.
pub data Plan { outline: Polygon, seam: Seam, snag: Snag? }

// What the page shows of the thread: the stitches to draw, and what's left on the spool.
pub data Needlework { stitches: List<Segment>, thread_left: Int }

// Thread is measured in stitches.
pub type Mending {
  pub readonly holes: List<Disc>,
  pub readonly spool: Size,
  pub readonly thread_left: Int,
  pub readonly patches: List<Patch> = [],
}
  // The thread that's been charged is the number of stitches, and is never more than there was.
  claim @spool - @thread_left == @patches.sum(patch => patch.stitches.size)
  claim @thread_left >= 0
  // No stitch is in a hole, on an eye, across a joint or off the bear.
  claim every patch in @patches { seam.are_safe(patch.stitches, @holes) }
  // No patch is left with stitches missing.
  claim every patch in @patches { patch.stitches.size == seam.stitches_needed(patch.outline) }
  // They go all the way round its edge, and none touches another.
  claim every patch in @patches { seam.goes_round(patch.stitches, patch.outline) }
  // The outline that the rules judge is that of the cloth that's drawn.
  claim every patch in @patches { patch.outline == patch.scrap.outline() }
  // No patch covers an eye or his nose, stiffens a joint or hides a hole that it doesn't mend.
  claim every patch in @patches { does_no_harm(patch.outline, @holes) }
  // No thread is spent on a patch that mends nothing.
  claim every patch in @patches {
    any hole in @holes { has_margin(patch.outline, hole) }
  }
  // No two patches overlap or crowd each other, and their threads never touch.
  claim every i, later in @patches {
    every j in 0..i {
      not @patches[j].outline.is_near(later.outline, elbow_room)
        and seam.are_apart(later.stitches, @patches[j].stitches)
    }
  }

// The hole, and the margin all round it, are inside every edge.
spec fn has_margin(outline: Polygon, hole: Disc) -> Bool {
  reach = hole.radius + margin
  every edge in outline.edges {
    side = edge.side(hole.center)
    side >= 0 and side * side >= reach * reach * edge.length_squared()
  }
}

spec fn does_no_harm(outline: Polygon, holes: [Disc]) -> Bool {
  spares_him(outline)
    and (every hole in holes { has_margin(outline, hole) or not outline.touches(hole) })
}

pub spec fn spares_him(outline: Polygon) -> Bool {
  (every eye in bear.eyes { not outline.touches(eye) })
    and not outline.touches(bear.snout)
    and (every joint in bear.joints { not outline.meets(joint) })
}

// The part of him that a patch here would hide or stiffen.
pub fn part_under(outline: Polygon) -> Hazard? {
  claim (result is none) == spares_him(outline)

  if bear.eyes.any(eye => outline.touches(eye)) { return :eye }
  if outline.touches(bear.snout) { return :snout }
  if bear.joints.any(joint => outline.meets(joint)) { return :joint }
  none
}

pub fn mends(outline: Polygon, hole: Disc) -> Bool {
  claim result == has_margin(outline, hole)

  outline.covers(hole.widened(margin))
}

pub fn Mending.new(take holes: List<Disc>, spool: Size) -> Mending {
  claim result.holes == holes and result.spool == spool and result.patches.is_empty()

  Mending { holes, spool, thread_left: spool }
}

spec fn Mending.has_patch_for(self, hole: Disc) -> Bool {
  any patch in @patches { has_margin(patch.outline, hole) }
}

pub fn Mending.is_mended(self, hole: Disc) -> Bool {
  claim result == @has_patch_for(hole)

  @patches.any(patch => mends(patch.outline, hole))
}

pub fn Mending.open_holes(self) -> List<Disc> {
  claim result == @holes.filter(hole => not @has_patch_for(hole))

  // A hole that's shown as open has no patch over any part of it.
  claim every hole in result {
    every patch in @patches { not patch.outline.touches(hole) }
  }

  @holes.filter(hole => not @is_mended(hole))
}

// The holes that a patch with this outline mends.
pub fn Mending.holes_under(self, outline: Polygon) -> List<Disc> {
  @holes.filter(hole => mends(outline, hole))
}

pub fn Mending.mended_count(self) -> Int {
  claim result == @holes.count(hole => @has_patch_for(hole))

  @holes.count(hole => @is_mended(hole))
}

pub fn Mending.thread_used(self) -> Int {
  claim result == @patches.sum(patch => patch.stitches.size)

  @spool - @thread_left
}

pub fn Mending.is_done(self) -> Bool {
  claim result == every hole in @holes { @has_patch_for(hole) }

  @holes.all(hole => @is_mended(hole))
}

// `saved` are the stitches that a save has for the scrap.
pub fn Mending.plan(self, scrap: Scrap, saved: [Segment] = []) -> Plan {
  claim @is_plan_for(scrap, result)
  claim result.seam == seam.route(result.outline, @holes, others: @stitches(), saved: saved)

  outline = scrap.outline()
  routed = seam.route(outline, @holes, others: @stitches(), saved: saved)
  Plan { outline, seam: routed, snag: @snag(outline, routed) }
}

// Plans as `plan` does, and then shifts a seam that has a gap. `Bench.plan_on` decides which scraps
// get this.
pub fn Mending.plan_with_shift(self, scrap: Scrap, saved: [Segment] = []) -> Plan {
  spec unshifted = @plan(scrap, saved: saved)
  claim @is_plan_for(scrap, result)
  claim if @lacks_only_stitches(unshifted) {
    result.seam == seam.shift(unshifted.seam, unshifted.outline, @holes, @stitches())
  } else {
    result == unshifted
  }

  // So saved stitches that break no rule are kept here too.
  claim if unshifted.seam.gaps.is_empty() { result == unshifted }

  plan = @plan(scrap, saved: saved)
  if not @lacks_only_stitches(plan) { return plan }

  shifted = seam.shift(plan.seam, plan.outline, @holes, @stitches())
  Plan { outline: plan.outline, seam: shifted, snag: @snag(plan.outline, shifted) }
}

// Shifting is slow, so it isn't tried where no seam would help.
fn Mending.lacks_only_stitches(self, plan: Plan) -> Bool {
  not plan.seam.gaps.is_empty() and @snag(plan.outline, Seam {}) is none
}

// The plan has the scrap's outline and a seam round it, and a snag just if the rules refuse those.
pub spec fn Mending.is_plan_for(self, scrap: Scrap, plan: Plan) -> Bool {
  plan.outline == scrap.outline()
    and seam.is_routed(plan.seam, plan.outline, @holes, @stitches())
    and (every patch in @patches { seam.are_apart(plan.seam.stitches, patch.stitches) })
    and (plan.snag is none) == @allows(plan.outline, plan.seam)
}

// A scrap is refused for nothing but these.
spec fn Mending.allows(self, outline: Polygon, routed: Seam) -> Bool {
  does_no_harm(outline, @holes)
    and (any hole in @holes { has_margin(outline, hole) })
    and (every patch in @patches { not patch.outline.is_near(outline, elbow_room) })
    and routed.gaps.is_empty()
    and routed.stitches.size <= @thread_left
}

fn Mending.snag(self, outline: Polygon, routed: Seam) -> Snag? {
  claim (result is none) == @allows(outline, routed)

  if part_under(outline) is some(part) { return :over(part) }
  if @patches.any(patch => patch.outline.is_near(outline, elbow_room)) { return :crowded }
  if routed.gaps.first() is some(gap) { return :over(gap.hazard) }
  if @holes.any(hole => outline.touches(hole) and not mends(outline, hole)) { return :thin_margin }
  if not @holes.any(hole => mends(outline, hole)) { return :no_holes }

  shortfall = routed.stitches.size - @thread_left
  if shortfall > 0 { :short_of_thread(shortfall) } else { none }
}

// Returns false, and changes nothing, if there's a snag.
pub fn Mending.sew(edit self, scrap: Scrap) -> Bool { @sew_to_plan(scrap, @plan(scrap)) }

pub fn Mending.sew_to_plan(edit self, scrap: Scrap, plan: Plan) -> Bool {
  proved require @is_plan_for(scrap, plan)
  claim result == (plan.snag is none)
  claim @holes == old @holes and @spool == old @spool
  claim if result {
    @patches
      == old @patches + [Patch { scrap, outline: plan.outline, stitches: plan.seam.stitches }]
  } else {
    identical(self, old self)
  }

  if plan.snag is not none { return false }

  @patches.push(Patch { scrap, outline: plan.outline, stitches: plan.seam.stitches })
  @thread_left -= plan.seam.stitches.size
  true
}

// Takes a patch off, and winds its thread back onto the spool.
pub fn Mending.unpick(edit self, id: Int) -> Scrap? {
  claim @holes == old @holes and @spool == old @spool
  claim match (old @patches).find_where(patch => patch.scrap.id == id) {
    some(i) => result == (old @patches)[i].scrap
      and @patches == (old @patches)[..i] + (old @patches)[i + 1..]
    none => result is none and identical(self, old self)
  }

  index = try @patches.find_where(patch => patch.scrap.id == id)
  patch = @patches.remove(index)
  @thread_left += patch.stitches.size
  patch.scrap
}

pub spec fn Mending.others_than(self, id: Int) -> [Patch] {
  @patches.filter(patch => patch.scrap.id != id)
}

// How things would stand with this patch unpicked.
pub fn Mending.without(self, id: Int) -> Mending {
  claim result.holes == @holes and result.spool == @spool
  claim match @patches.find_where(patch => patch.scrap.id == id) {
    some(i) => result.patches == @patches[..i] + @patches[i + 1..]
      and result.thread_left == @thread_left + @patches[i].stitches.size
    none => result == self
  }

  claim result.others_than(id) == @others_than(id)

  var rest = copy self
  _ = rest.unpick(id)
  rest
}

// How things look while the needle still has the last `pending` stitches to make.
pub fn Mending.needlework(self, pending: Size = 0) -> Needlework {
  spec sewn = @patches.flat_map(patch => patch.stitches)
  claim result.stitches == sewn[..max(sewn.size - pending, 0)]
  claim @spool - result.thread_left == result.stitches.size
  claim if pending == 0 { result.thread_left == @thread_left }
  claim seam.are_safe(result.stitches, @holes)

  stitches = @stitches()
  unmade = min(pending, stitches.size)
  Needlework { stitches: stitches[..stitches.size - unmade], thread_left: @thread_left + unmade }
}

fn Mending.stitches(self) -> List<Segment> {
  claim result == @patches.flat_map(patch => patch.stitches)
  claim every patch in @patches {
    every stitch in patch.stitches { result.has(stitch) }
  }

  claim result.size == @patches.sum(patch => patch.stitches.size)
  claim seam.are_safe(result, @holes)

  var all = List<Segment>()
  for patch in @patches { all.extend(patch.stitches) }
  all
}
