// The shapes that all of the painters use.
import browser
import math { tau }
import ../rules/geometry { Disc, Point, Segment }

pub type Pen = CanvasRenderingContext2D

pub fn trace(pen: Pen, corners: [Point]) {
  pen.begin_path()
  for corner in corners { pen.line_to(corner.x, corner.y) }
  pen.close_path()
}

pub fn trace_disc(pen: Pen, disc: Disc) {
  pen.begin_path()
  pen.arc(disc.center.x, disc.center.y, disc.radius, 0, tau)
}

pub fn fill(pen: Pen, color: Str) {
  pen.fill_style = color
  pen.fill()
}

pub fn stroke(pen: Pen, color: Str, width: F64, dashes: [F64] = []) {
  pen.stroke_style = color
  pen.line_width = width
  pen.line_cap = :round
  pen.line_join = :round
  pen.set_line_dash(dashes)
  pen.stroke()
}

pub fn dot(pen: Pen, center: Point, radius: F64, color: Str) {
  oval(pen, center, radius, radius, color)
}

pub fn oval(pen: Pen, center: Point, across: F64, down: F64, color: Str, tilt: F64 = 0.0) {
  pen.begin_path()
  pen.ellipse(center.x, center.y, across, down, tilt, 0, tau)
  fill(pen, color)
}

pub fn lines(pen: Pen, segments: [Segment], color: Str, width: F64, dashes: [F64] = []) {
  pen.begin_path()
  for segment in segments {
    pen.move_to(segment.from.x, segment.from.y)
    pen.line_to(segment.to.x, segment.to.y)
  }

  stroke(pen, color, width, dashes: dashes)
}

// A spot of color that fades to nothing at its rim. `rgb` is three numbers, such as "255 240 200".
pub fn glow(pen: Pen, center: Point, radius: Int, rgb: Str, strength: F64) {
  fade = pen.create_radial_gradient(center.x, center.y, 0, center.x, center.y, radius)
  fade.add_color_stop(0, "rgb({rgb} / {strength})")
  fade.add_color_stop(1, "rgb({rgb} / 0)")
  pen.fill_style = fade
  pen.fill_rect(center.x - radius, center.y - radius, 2 * radius, 2 * radius)
}

// A canvas measures shadows in pixels whatever its transform, so this scales them to match.
pub fn with_shadow(pen: Pen, color: Str, blur: F64, drop: F64, draw: fn()) {
  transform = pen.get_transform()
  scale = transform.a.hypot(transform.b)
  pen.save()
  pen.shadow_color = color
  pen.shadow_blur = blur * scale
  pen.shadow_offset_y = drop * scale
  draw()
  pen.restore()
}

// How many of the pen's units there are to a CSS pixel.
pub fn pixel(pen: Pen) -> F64 {
  transform = pen.get_transform()
  max(window.device_pixel_ratio, 1.0) / transform.a.hypot(transform.b)
}

// Wipes a canvas, sizes it for the screen, and returns a pen for which it's `width` units across.
pub fn fresh_pen(
  canvas: HTMLCanvasElement,
  top_left: Point,
  width: Int,
  least_ratio: F64 = 1.0,
) -> Pen? {
  ratio = max(window.device_pixel_ratio, least_ratio)
  across = (F64(canvas.client_width) * ratio).round().to_int_clamped()
  down = (F64(canvas.client_height) * ratio).round().to_int_clamped()
  if canvas.width != across { canvas.width = across }
  if canvas.height != down { canvas.height = down }

  pen = try canvas.get_context("2d")
  scale = F64(across) / F64(width)
  pen.reset_transform()
  pen.clear_rect(0, 0, across, down)
  pen.scale(scale, scale)
  pen.translate(-top_left.x, -top_left.y)
  pen
}
