// The cutting mat, with the bear on it.
import browser
import ./game
import ./hand
import ./hints
import ./layout { Layout }
import ./needle
import ./paint/paths { Pen }
import ./paint/scene { Scene }
import ./rules/geometry { Point }
import ./scissors
import ./visits

var mat_size = (0, 0)
var is_landscape = false
var pixel_ratio = window.device_pixel_ratio

// mat.css chooses the mat's shape.
live layout = if @mat_size.0 < @mat_size.1 { Layout.tall } else { Layout.wide }

// A phone on its side can have a mat so narrow that the banner would hide his head.
pub live is_banner_beside = @layout == :tall and @is_landscape

live picture = Scene {
  layout: @layout,
  bench: game.bench,
  held: hand.held,
  plan: hand.plan,
  chosen_patch: game.chosen_patch,
  stitches: needle.work.stitches,
  is_sewing: needle.is_going,
  is_trimming: scissors.is_out,
  blade: scissors.blade,
  cut: scissors.preview?.pieces,
  falling: scissors.falling,
  hint: hints.shown,
}

live description =
  "An old teddy bear with {game.bench.mending.open_holes().size.with_noun("hole", "holes")} to mend"

// A window that's moved to another screen may keep its size.
task follow_screen {
  loop {
    _ = await window.match_media("(resolution: {@pixel_ratio}dppx)").next_change()
    @pixel_ratio = window.device_pixel_ratio
  }
}

task paint_bear {
  restart on visits.puzzle, visits.old_patches, @mat_size, @pixel_ratio

  await next_draw()
  pen = pen_for(document.element("canvas#bear")) else return
  scene.draw_bear(pen, visits.old_patches, visits.puzzle.holes)
}

task paint_work {
  restart on @picture, @mat_size, @pixel_ratio

  await next_draw()
  @picture.draw(pen_for(document.element("canvas#work")) else return)
}

fn pen_for(canvas: HTMLCanvasElement?) -> Pen? {
  paths.fresh_pen(try canvas, Point(@layout.left, @layout.top), @layout.width)
}

fn measure(mat: HTMLElement) {
  ResizeObserver(_ => {
    @mat_size = (mat.client_width, mat.client_height)
    @is_landscape = Window.matches_media("(orientation: landscape)")
  }).observe(mat)
}

fn point_of(event: PointerEvent) -> Point {
  @layout.point_at(event.x / event.width, event.y / event.height)
}

// The wheel is left to scroll the page, unless there's a scrap on the bear to turn.
fn turn_by_wheel(event: PointerEvent) {
  if hand.held?.at is none or event.ctrl { return }

  event.prevent_default()
  degrees = (event.dy.abs() / 20.0).ceil().copysign(event.dy)
  hand.turn(degrees.to_int_clamped(-5, 5))
}

pub view Mat() {
  <div class="mat" on.mount={measure(element)}>
    <canvas id="bear" key={visits.current} aria-hidden="true"></canvas>
    <canvas
      id="work"
      key={visits.current}
      class.trimming={scissors.is_out}
      role="img"
      aria-label={@description}
      on.pointerdown={if event.button == 0 { hand.press(event.id, point_of(event), @layout) }}
      on.pointermove={hand.move(event.id, point_of(event))}
      on.pointerup={hand.release(event.id)}
      on.pointercancel={hand.cancel(event.id)}
      on.wheel={turn_by_wheel(event)}
    ></canvas>
    if not @is_banner_beside { <Banner/> }
  </div>
}

pub view Banner() {
  if scissors.is_out {
    <p class="banner">"Drag a line to cut. Tap the mat when you're done."</p>
  } else if hints.shown is some(hint) {
    <p class="banner">{hints.caption(hint)}</p>
  }
}
