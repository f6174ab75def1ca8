// The cutting mat, with the bear on it.
import browser
import ./layout { Layout }
import ./paint/paths { Pen }
import ./paint/teddy
import ./rules/geometry { Point }

var window_size = Window.size()
var mat_width = 0

live layout = if @window_size.0 < @window_size.1 { Layout.tall } else { Layout.wide }

task follow_window {
  loop {
    await Window.wait_for(["resize"])
    @window_size = Window.size()
  }
}

task paint_bear {
  restart on @mat_width, @window_size

  await next_draw()
  pen = pen_for(document.element("canvas#bear")) else return
  teddy.draw(pen)
  teddy.draw_mouth(pen, 0.0)
}

fn pen_for(canvas: HTMLCanvasElement?) -> Pen? {
  paths.fresh_pen(try canvas, Point(@layout.left, @layout.top), @layout.width)
}

fn measure(mat: HTMLElement) {
  ResizeObserver(_ => @mat_width = mat.client_width).observe(mat)
}

pub view Mat() {
  <div class="mat mat-{@layout.name}" on.mount={measure(element)}>
    <canvas id="bear" role="img" aria-label="An old teddy bear"></canvas>
  </div>
}
