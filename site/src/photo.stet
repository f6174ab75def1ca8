// A snapshot of the bear at the end of a visit.
import browser
import icons { Icon }
import ./paint/paths
import ./paint/scene
import ./rules/geometry { Point }
import ./rules/mending { Patch }
import ./rules/progress { Repair }
import ./rules/story
import ./thimble { Thimble }

// The picture is a square of this many units, with the bear in the middle.
const side = 1060

fn develop(canvas: HTMLCanvasElement, worn: [Patch], repair: Repair) {
  // A photo is tilted, and would blur without pixels to spare.
  pen = paths.fresh_pen(canvas, Point(-side / 2, -55), side, least_ratio: 2.0) else return
  scene.draw_portrait(pen, worn, progress.old_patches([repair], []))
}

pub view Photo(earlier: List<Repair>, repair: Repair, has_thimble: Bool) {
  live year = story.chapter(earlier.size).year
  live worn = progress.old_patches(earlier, [])

  <figure class="photo backdrop-{earlier.size % 4}">
    <canvas
      key={(@worn, copy repair)}
      role="img"
      aria-label="Humphrey in {@year}"
      on.mount={
        // The canvas has no size until its dialog has opened.
        _ = await Window.next_frame()
        develop(element, @worn, repair)
      }
    ></canvas>
    if has_thimble { <Thimble class="thimble"/> }
    <figcaption>
      "{@year} · {repair.thread_used} stitches"
      <span class="hearts" role="img" aria-label="{repair.hearts} of 3 hearts">
        for i in 0..3 {
          <span class.earned={i < repair.hearts}><Icon name={icons.heart}/></span>
        }
      </span>
    </figcaption>
  </figure>
}
