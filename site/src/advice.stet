// The sentence under the mat, which says how things stand and what to try.
import ./rules/bench { CutPreview }
import ./rules/mending { Mending, Patch, Plan, Snag }

pub type Tone = plain | good | bad
pub data Advice { text: Text, tone: Tone = :plain }

pub fn on_plan(plan: Plan, work: Mending) -> Advice {
  match plan.snag {
    some(:no_holes) => Advice { text: explain(:no_holes) }
    some(snag) => Advice { text: explain(snag), tone: :bad }
    none => {
      holes = work.holes_under(plan.outline).size.with_noun("hole", "holes")
      Advice {
        text: "It fits! This mends {holes} with {plan.seam.stitches.size} stitches.",
        tone: :good,
      }
    }
  }
}

pub fn on_patch(patch: Patch, has_scissors: Bool) -> Advice {
  (fabric, count) = (patch.scrap.fabric.label, patch.stitches.size)
  Advice {
    text: if has_scissors {
      "The {fabric} has {count} stitches. Cut outside its rings to save some."
    } else {
      "Trim the {fabric}, or unpick it to get back its {count} stitches."
    },
  }
}

pub fn on_cut(preview: CutPreview, work: Mending) -> Advice {
  change = preview.on_patch else return on_plan(preview.plan, work)
  if preview.plan.snag is some(snag) {
    return Advice { text: explain_cut(snag, preview.is_too_near_hole), tone: :bad }
  }

  (saved, opened) = (change.stitches_saved, change.holes_uncovered)
  stitches = if saved == 0 { "no stitches" } else { saved.abs().with_noun("stitch", "stitches") }
  price = if saved < 0 { "This cut costs {stitches}" } else { "This cut saves {stitches}" }
  if opened > 0 {
    Advice { text: "{price}, but uncovers {opened.with_noun("hole", "holes")}.", tone: :bad }
  } else {
    Advice { text: "{price}.", tone: if saved > 0 { :good } else { :plain } }
  }
}

// This is for when no scrap is chosen.
pub fn on_progress(work: Mending, scraps_left: Int) -> Advice {
  if work.is_done() {
    Advice { text: "Every hole is mended. He's ready to go home.", tone: :good }
  } else if scraps_left == 0 {
    Advice {
      text: "You're out of scraps. Choose a patch and unpick it, to cover more.",
      tone: :bad,
    }
  } else {
    Advice { text: "Drag a scrap onto him, and cover as many holes with it as you can." }
  }
}

fn explain(snag: Snag) -> Text {
  match snag {
    :over(:eye) => "Mind his eyes! Move the scrap away, or trim it."
    :over(:snout) => "That's too near his nose. Move the scrap away, or trim it."
    :over(:joint) => "That would sew up a joint. Move, turn or trim the scrap."
    :over(:thin_air) => "It hangs over his edge, where there's nothing to sew into."
    :over(:hole) => "A stitch would land in a hole. Cover its whole ring, or keep clear."
    :over(:sharp_point) => "The stitches would run into each other there. Trim off the sharp point."
    :thin_margin => "A hole is too near the edge. Cover the whole ring around it."
    :crowded | :over(:thread) => "That's too near another new patch. Leave room for the stitches."
    :no_holes => "Slide it over some holes, and drag a white knob to turn it."
    :short_of_thread(count) => "You're {count.with_noun("stitch", "stitches")} short of thread. Trim this, or unpick a patch."
  }
}

// A patch can't be moved, so all that can change is the line.
fn explain_cut(snag: Snag, is_too_near_hole: Bool) -> Text {
  match snag {
    :over(:sharp_point) => "That would leave a point too sharp to sew round. Try another line."
    :short_of_thread(_) => "There isn't the thread to sew round that. Try another line."
    _ if is_too_near_hole => "That cut is too near a hole. Keep it clear of the rings."
    else => "There'd be no room to stitch all round that piece. Try another line."
  }
}
