// The work in hand: the bear's mending, and the scraps that aren't yet part of it.
import ./geometry { Disc, Point, Segment }
import ./mending { Mending, Patch, Plan }
import ./polygon { Rounding }
import ./scrap { Cut, Scrap }
import ./wear { Puzzle }

// The ways in which a scrap that's dropped may shift to find a fit, with the shortest first.
const shifts: List<Point> = [3, 6, 10]
  .flat_map(distance => List.filled_by(12, i => Point.polar(distance, 30 * i)))
  .sorted_by(shift => shift.dot(shift))

// A cut that passes this far from a ring is never too near it.
const leeway = 3

// How many roundings of a cut are tried for one that can be sewn. Each may take a whole search.
const most_tries = 8

// What cutting a loose scrap or a patch would do. The plan is for sewing the piece that's kept.
pub data CutPreview { pieces: Cut, plan: Plan, is_too_near_hole: Bool, on_patch: PatchCut? }

// Rounding can lengthen an edge, so a very thin cut may save less than nothing.
pub data PatchCut { stitches_saved: Int, holes_uncovered: Int }

// A loose scrap can be cut anywhere, but what's left of a patch has to be sewn on at once.
pub fn CutPreview.is_allowed(self) -> Bool { @on_patch is none or @plan.snag is none }

// The loose scraps are in order from the bottom of the pile to the top.
pub type Bench {
  pub readonly mending: Mending,
  pub readonly loose: List<Scrap>,
  pub readonly dealt: List<Scrap>,
}
  // No scrap grows, or changes its fabric.
  claim every scrap in @loose { comes_from(scrap, @dealt) }
  claim every patch in @mending.patches { comes_from(patch.scrap, @dealt) }
  // No scrap is lost or doubled.
  claim every id: Int {
    @loose.count(scrap => scrap.id == id) + @mending.patches.count(patch => patch.scrap.id == id)
      == @dealt.count(scrap => scrap.id == id)
  }

spec fn comes_from(scrap: Scrap, dealt: [Scrap]) -> Bool {
  any original in dealt { scrap.is_cut_from(original) }
}

spec fn without<T>(items: [T], index: Int) -> [T] { items[..index] + items[index + 1..] }

pub fn Bench.new(take mending: Mending, take dealt: List<Scrap>) -> Bench {
  require mending.patches.is_empty()
  claim result.mending == mending and result.loose == dealt and result.dealt == dealt

  Bench { mending, loose: dealt, dealt }
}

// A visit as it's dealt, with every scrap on the table.
pub fn Bench.of(dealt: Puzzle) -> Bench { Bench(Mending(dealt.holes, dealt.spool), dealt.scraps) }

// The holes, the spool and the scraps that were dealt never change during a visit.
pub spec fn Bench.is_same_visit(self, other: Bench) -> Bool {
  @dealt == other.dealt
    and @mending.holes == other.mending.holes
    and @mending.spool == other.mending.spool
}

pub fn Bench.has_cloth_for(self, scrap: Scrap) -> Bool {
  claim result == comes_from(scrap, @dealt)

  @dealt.any(original => scrap.is_cut_from(original))
}

pub fn Bench.scrap(self, id: Int) -> Scrap? { @loose.first_where(scrap => scrap.id == id) }

pub fn Bench.patch(self, id: Int) -> Patch? {
  @mending.patches.first_where(patch => patch.scrap.id == id)
}

// Puts a loose scrap on top of the pile, in place of its old self. One that's sewn on stays put,
// and one that wasn't cut from what was dealt is refused.
pub fn Bench.lay(edit self, scrap: Scrap) {
  claim @is_same_visit(old self) and @mending == old @mending
  claim match (old @loose).find_where(other => other.id == scrap.id) {
    some(i) if comes_from(scrap, @dealt) => @loose == without(old @loose, i) + [scrap]
    else => identical(self, old self)
  }

  if not @has_cloth_for(scrap) { return }
  index = @loose.find_where(other => other.id == scrap.id) else return
  _ = @loose.remove(index)
  @loose.push(scrap)
}

// What sewing a loose scrap would do.
pub fn Bench.plan(self, scrap: Scrap, saved: [Segment] = []) -> Plan {
  @plan_on(@mending, scrap, saved: saved)
}

// This is the one rule for when a seam may shift: just when the player has cut its scrap. A cut
// moves every mark round the edge, and can put one where there's no room for a stitch.
//
// What doesn't come through here never shifts. That's dealing a visit, since each has to come out
// as it always has, looking for a place to settle, and routing an old patch whose stitches are
// lost.
fn Bench.plan_on(self, work: Mending, scrap: Scrap, saved: [Segment] = []) -> Plan {
  claim work.is_plan_for(scrap, result)

  if @dealt.any(original => original.shape == scrap.shape) {
    work.plan(scrap, saved: saved)
  } else {
    work.plan_with_shift(scrap, saved: saved)
  }
}

pub fn Bench.sew(edit self, id: Int, saved: [Segment] = []) {
  claim @is_same_visit(old self)
  claim match (old @loose).find_where(scrap => scrap.id == id and scrap.at is not none) {
    some(i) => {
      scrap = (old @loose)[i]
      plan = (old self).plan(scrap, saved: saved)
      patch = Patch { scrap, outline: plan.outline, stitches: plan.seam.stitches }
      if plan.snag is none {
        @mending.patches == old @mending.patches + [patch] and @loose == without(old @loose, i)
      } else {
        identical(self, old self)
      }
    }
    none => identical(self, old self)
  }

  index = @loose.find_where(scrap => scrap.id == id and scrap.at is not none) else return
  planned = @plan(@loose[index], saved: saved)
  if @mending.sew_to_plan(@loose[index], planned) { _ = @loose.remove(index) }
}

pub fn Bench.unpick(edit self, id: Int) {
  spec patches = old @mending.patches
  claim @is_same_visit(old self)
  claim match patches.find_where(patch => patch.scrap.id == id) {
    some(i) => @mending.patches == without(patches, i) and @loose == old @loose + [patches[i].scrap]
    none => identical(self, old self)
  }

  if @mending.unpick(id) is some(scrap) { @loose.push(scrap) }
}

// Whether the hole's ring is on the blade's right, with the leeway to spare.
fn clears(blade: Segment, hole: Disc) -> Bool {
  // These are README.md's margin and leeway. The claims about cuts rest on this function, and would
  // go on holding for any numbers if it took them from the code.
  claim result == blade.has_on_right(Disc { ..hole, radius: hole.radius + 14 + 3 })

  blade.has_on_right(hole.widened(mending.margin + leeway))
}

// The holes whose rings the whole scrap covers, and the piece that's kept doesn't.
fn Bench.uncovered(self, whole: Scrap, pieces: Cut) -> List<Disc> {
  (was, now) = (whole.outline(), pieces.kept.outline())
  @mending.holes.filter(hole => mending.mends(was, hole) and not mending.mends(now, hole))
}

// The piece is the same cloth, lying where it did. A ring that was covered still is, if the blade
// clears it on the side that's kept.
spec fn Bench.is_fair_cut(self, whole: Scrap, pieces: Cut) -> Bool {
  pieces.kept.lies_as(whole) and comes_from(pieces.kept, @dealt) and every hole in @mending.holes {
    if mending.mends(whole.outline(), hole) and clears(pieces.blade, hole) {
      mending.mends(pieces.kept.outline(), hole)
    }
  }
}

// Takes roundings off the end of `untried`, until one adds no cloth and uncovers no ring that the
// blade clears.
fn Bench.next_rounding(self, whole: Scrap, cut: Cut, edit untried: List<Rounding>) -> Cut? {
  claim if result is some(pieces) { pieces.blade == cut.blade and @is_fair_cut(whole, pieces) }

  while untried.pop() is some(rounding) {
    pieces = whole.recut(cut, rounding) else continue
    if @has_cloth_for(pieces.kept)
        and not @uncovered(whole, pieces).any(hole => clears(pieces.blade, hole)) {
      return pieces
    }
  }

  none
}

// `rest` is the mending without the scrap that's being cut.
spec fn Bench.is_well_judged(self, preview: CutPreview, id: Int, rest: Mending) -> Bool {
  CutPreview { pieces, plan, is_too_near_hole, on_patch } = preview

  // A cut that's clear of every ring, on one side or the other, is never too near a hole.
  has_reason = any hole in @mending.holes {
    not clears(pieces.blade, hole) and not clears(pieces.blade.reversed(), hole)
  }

  // A patch saves just the stitches that the kept piece does without.
  is_priced = match @patch(id) {
    some(patch) => on_patch?.stitches_saved == patch.stitches.size - plan.seam.stitches.size
    none => on_patch is none
  }

  plan == @plan_on(rest, pieces.kept)
    and rest.is_plan_for(pieces.kept, plan)
    and is_priced
    and (has_reason or not is_too_near_hole)
}

fn Bench.judge(self, whole: Scrap, take pieces: Cut, rest: Mending) -> CutPreview {
  claim result.pieces == pieces and @is_well_judged(result, whole.id, rest)

  plan = @plan_on(rest, pieces.kept)
  uncovered = @uncovered(whole, pieces)
  is_too_near_hole = uncovered.any(
    hole => not clears(pieces.blade, hole) and not clears(pieces.blade.reversed(), hole)
  )
  on_patch = @patch(whole.id).map(patch => PatchCut {
    stitches_saved: patch.stitches.size - plan.seam.stitches.size,
    holes_uncovered: uncovered.size,
  })

  CutPreview { pieces, plan, is_too_near_hole, on_patch }
}

// A snag isn't the rounding's fault if the blade is too near a hole, or if it's cutting a loose
// scrap that didn't fit to begin with.
fn Bench.could_round_better(self, whole: Scrap, preview: CutPreview) -> Bool {
  preview.plan.snag is not none
    and not preview.is_too_near_hole
    and (preview.on_patch is not none or @plan(whole).snag is none)
}

fn Bench.cloth(self, id: Int) -> Scrap? { @patch(id)?.scrap else @scrap(id) }

// What the blade would do to a scrap or a patch. A patch is cut as if it were loose, so the holes
// under it count as open.
//
// Rounding a new corner tilts the whole of the old edge that leads to it, which can uncover a ring
// at the far end, or take up the room for its stitches. So this takes the nearest rounding that
// does neither, or else the nearest that spares the rings.
pub fn Bench.preview_cut(self, id: Int, blade: Segment) -> CutPreview? {
  claim if result is some(CutPreview { pieces, .. }) {
    (pieces.blade == blade or pieces.blade == blade.reversed())
      and pieces.kept.id == id
      and @cloth(id) is some(whole)
      and @is_fair_cut(whole, pieces)
  }

  claim if result is some(preview) { @is_well_judged(preview, id, @mending.without(id)) }

  whole = try @cloth(id)
  rest = @mending.without(id)
  cut = try whole.cut(blade, rest.open_holes())
  var untried = polygon.roundings().reversed()
  nearest = @judge(whole, try @next_rounding(whole, cut, edit untried), rest)
  if @could_round_better(whole, nearest) {
    for _ in 1..most_tries {
      other = @judge(whole, @next_rounding(whole, cut, edit untried) else break, rest)
      if other.plan.snag is none { return other }
    }
  }

  nearest
}

// Cuts a patch where it is, and stitches round its new edge. Nothing changes if the blade misses,
// or if the piece that's kept couldn't be sewn there.
pub fn Bench.cut_patch(edit self, id: Int, blade: Segment) {
  claim @is_same_visit(old self) and @loose == old @loose
  claim match (old self).preview_cut(id, blade) {
    some(CutPreview { pieces, plan, on_patch: some(change), .. }) if plan.snag is none => {
      trimmed = Patch { scrap: pieces.kept, outline: plan.outline, stitches: plan.seam.stitches }
      @mending.patches == (old @mending).without(id).patches + [trimmed]
        and @mending.thread_left == old @mending.thread_left + change.stitches_saved
    }
    else => identical(self, old self)
  }

  // Every other patch is just as it was, stitch for stitch.
  claim @mending.others_than(id) == (old @mending).others_than(id)

  // The patch stays sewn on, and its cloth lies just where it did.
  claim if (old self).patch(id) is some(was) {
    any now in @mending.patches { now.scrap.lies_as(was.scrap) }
  }

  preview = @preview_cut(id, blade) else return
  if preview.on_patch is none { return }

  var next = @mending.without(id)
  spec rest = next
  if not next.sew_to_plan(preview.pieces.kept, preview.plan) { return }

  prove next.thread_left == rest.thread_left - preview.plan.seam.stitches.size
  prove next.patches[next.patches.size - 1].scrap == preview.pieces.kept

  // The patch that came off has the id of the one that went on, so no scrap is lost or doubled.
  prove preview.pieces.kept.id == id
  prove every other: Int {
    rest.patches.count(patch => patch.scrap.id == other) + (if other == id { 1 } else { 0 })
      == @mending.patches.count(patch => patch.scrap.id == other)
  }

  prove every other: Int {
    next.patches.count(patch => patch.scrap.id == other)
      == @mending.patches.count(patch => patch.scrap.id == other)
  }

  @mending = next
}

// Eases a scrap that almost fits into a place where it does, since a finger isn't as exact as the
// rules are. Any other scrap stays where it is. There are too many places to shift the marks in
// each.
pub fn Bench.settled(self, scrap: Scrap) -> Scrap {
  at = scrap.at else return scrap
  if @plan(scrap).snag is none { return scrap }

  nearby = shifts.map(shift => scrap.moved_to(at.plus(shift)))
  nearby.first_where(it => @mending.plan(it).snag is none) else scrap
}
