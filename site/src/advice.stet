// The sentence under the mat, which says how things stand and what to try.
import ./rules/mending { Mending, Plan, Snag }

pub type Tone = plain | good | bad
pub data Advice { text: Text, tone: Tone = :plain }

pub fn on_plan(plan: Plan, work: Mending) -> Advice {
  match plan.snag {
    some(:no_holes) => Advice { text: explain(:no_holes) }
    some(snag) => Advice { text: explain(snag), tone: :bad }
    none => {
      holes = work.holes.count(hole => mending.mends(plan.outline, hole)).with_noun("hole", "holes")
      Advice {
        text: "It fits! This mends {holes} with {plan.seam.stitches.size} stitches.",
        tone: :good,
      }
    }
  }
}

// This is for when no scrap is chosen.
pub fn on_progress(work: Mending, scraps_left: Int) -> Advice {
  if work.is_done() {
    Advice { text: "Every hole is mended. He's ready to go home.", tone: :good }
  } else if scraps_left == 0 {
    Advice {
      text: "You're out of scraps. Choose a patch and unpick it, to cover more.",
      tone: :bad,
    }
  } else {
    Advice { text: "Drag a scrap onto him, and cover as many holes with it as you can." }
  }
}

fn explain(snag: Snag) -> Text {
  match snag {
    :over(:eye) => "Mind his eyes! Move the scrap away, or trim it."
    :over(:snout) => "That's too near his nose. Move the scrap away, or trim it."
    :over(:joint) => "That would sew up a joint. Move, turn or trim the scrap."
    :over(:thin_air) => "It hangs over his edge, where there's nothing to sew into."
    :over(:hole) => "A stitch would land in a hole. Cover its whole ring, or keep clear."
    :over(:sharp_point) => "The stitches would run into each other there. Trim off the sharp point."
    :thin_margin => "A hole is too near the edge. Cover the whole ring around it."
    :crowded | :over(:thread) => "That's too near another new patch. Leave room for the stitches."
    :no_holes => "Slide it over some holes, and drag a white knob to turn it."
    :short_of_thread(count) => "You're {count.with_noun("stitch", "stitches")} short of thread. Trim this, or unpick a patch."
  }
}
