// Paints a whole picture of the mat. It has two layers, since the bear's fur is slow to paint and
// seldom changes.
import browser
import ../dial { Dial }
import ../layout { Layout }
import ../rules/bench { Bench }
import ../rules/geometry { Disc, Segment }
import ../rules/mending { Patch, Plan }
import ../rules/scrap { Cut, Scrap }
import ../rules/wear { Fitting }
import ../scissors { Falling }
import ./chalk
import ./cloth
import ./holes
import ./paths { Pen }
import ./teddy

// All that the upper layer shows.
pub data Scene {
  layout: Layout,
  bench: Bench,
  held: Scrap?,
  plan: Plan?,
  chosen_patch: Patch?,
  stitches: List<Segment>,
  is_sewing: Bool,
  is_trimming: Bool,
  blade: Segment?,
  cut: Cut?,
  falling: Falling?,
  hint: Fitting?,
}

pub fn draw_bear(pen: Pen, old_patches: [Patch], wear: [Disc]) {
  // Nothing on the lower layer is charged for, so none of it is in bright thread.
  claim cloth.draw_stitches never called

  teddy.draw(pen)
  for patch in old_patches { cloth.draw_old_patch(pen, patch) }
  for hole in wear { holes.draw(pen, hole) }
}

// The bear as he went home.
pub fn draw_portrait(pen: Pen, old_patches: [Patch], new_patches: [Patch]) {
  // Its bright stitches are all those of the new patches, and no others.
  claim cloth.draw_stitches called
  claim before cloth.draw_stitches(_, painted) {
    painted == new_patches.flat_map(patch => patch.stitches)
  }

  draw_bear(pen, old_patches, [])
  teddy.draw_mouth(pen, 1.0)
  draw_sewn(pen, new_patches, new_patches.flat_map(patch => patch.stitches))
}

fn draw_sewn(pen: Pen, patches: [Patch], stitches: [Segment]) {
  for patch in patches {
    cloth.draw_shadow(pen, patch.scrap, 2.5)
    cloth.draw(pen, patch.scrap)
  }

  cloth.draw_stitches(pen, stitches)
}

pub fn Scene.draw(self, pen: Pen) {
  // Its bright stitches are all of the scene's, and no others.
  claim any cloth.draw_stitches(_, painted) returned _ { painted == @stitches }
  claim before cloth.draw_stitches(_, painted) { painted.all(stitch => @stitches.has(stitch)) }

  work = @bench.mending
  teddy.draw_mouth(pen, F64(work.mended_count()) / F64(work.holes.size))
  @draw_patches(pen)
  for scrap in @bench.loose {
    if scrap.id != @held?.id { @draw_loose(pen, scrap) }
  }

  if @held is some(held) { @draw_loose(pen, held) }
  @draw_offcuts(pen)
  @draw_marks(pen)
}

// A patch that's under the blade shows the piece that would be kept. Its stitches stay as they are
// until the cut is made, since they're still charged for.
fn Scene.as_shown(self, patch: Patch) -> Patch {
  if @cut is some(cut) and cut.kept.id == patch.scrap.id {
    Patch { ..patch, scrap: cut.kept, outline: cut.kept.outline() }
  } else {
    patch
  }
}

fn Scene.draw_patches(self, pen: Pen) {
  if @chosen_patch is some(patch) { chalk.draw_halo(pen, @as_shown(patch).outline) }
  draw_sewn(pen, @bench.mending.patches.map(patch => @as_shown(patch)), @stitches)
  if @is_sewing and @stitches.last() is some(latest) { cloth.draw_needle(pen, latest) }
}

// Until a scrap is sewn on, the holes show through it.
fn Scene.draw_loose(self, pen: Pen, scrap: Scrap) {
  if scrap.at is none { @draw_on_table(pen, scrap) } else { cloth.draw(pen, scrap, opacity: 0.72) }
}

fn Scene.draw_offcuts(self, pen: Pen) {
  if @cut is some(cut) { cloth.draw(pen, cut.offcut, opacity: 0.28) }
  if @falling is some(falling) {
    pen.save()
    pen.translate(0, 160.0 * falling.progress * falling.progress)
    cloth.draw(pen, falling.offcut, opacity: 0.72 * (1.0 - falling.progress))
    pen.restore()
  }
}

fn Scene.draw_on_table(self, pen: Pen, scrap: Scrap) {
  home = @layout.home(scrap.id)
  scale = @layout.scale_at_home(scrap)
  pen.save()
  pen.translate(home.center.x, home.center.y)
  pen.scale(scale, scale)
  cloth.draw_shadow(pen, scrap, 5.0)
  if scrap.id == @held?.id { chalk.draw_halo(pen, scrap.outline()) }
  cloth.draw(pen, scrap)
  pen.restore()
}

// On a small mat a ring is wide enough to hide a stitch, so those that are near one go on top.
fn Scene.draw_rings(self, pen: Pen) {
  var ringed = @bench.mending.open_holes(), in_hand = copy @plan?.outline
  if @is_trimming and @chosen_patch is some(patch) {
    ringed.extend(@bench.mending.holes_under(patch.outline))
    in_hand = @as_shown(patch).outline
  }

  chalk.draw_margins(pen, ringed, in_hand)
  nearby = ringed.map(hole => hole.widened(2 * mending.margin))
  cloth.draw_stitches(pen, @stitches.filter(stitch => nearby.any(disc => stitch.touches(disc))))
}

fn Scene.draw_marks(self, pen: Pen) {
  @draw_rings(pen)
  if @hint is some(hint) {
    chalk.draw_hint(pen, hint.rough.outline(), hint.trimmed.outline())
  }

  if @plan is some(plan) { chalk.draw_plan(pen, plan) }

  // The hint and the plan both run along the edge of a patch that's being trimmed, and would hide
  // its stitches.
  if @is_trimming and @chosen_patch is some(patch) {
    cloth.draw_stitches(pen, @stitches.filter(stitch => patch.stitches.has(stitch)))
  }

  if @blade is some(blade) { chalk.draw_blade(pen, blade) }
  if not @is_trimming and @held is some(held) and Dial.around(held) is some(dial) {
    chalk.draw_dial(pen, dial)
  }
}
