// Paints the bear himself.
import browser
import random { Rng }
import ../rules/bear
import ../rules/geometry { Disc, Point, Segment }
import ../rules/polygon { Polygon }
import ./paths { Pen }

const mohair = "#c48f4b"
const hair_colors = ["rgb(112 66 24 / 0.2)", "rgb(244 205 136 / 0.3)", "rgb(210 158 86 / 0.55)"]
const embroidery = "#38221a"

pub fn draw(pen: Pen) {
  // With a fixed seed, every hair is in the same place each time.
  var rng = random.new(1)
  for shape in bear.parts {
    paths.trace(pen, shape.corners())
    paths.with_shadow(pen, "rgb(20 12 4 / 0.5)", 26.0, 9.0, () => paths.fill(pen, mohair))
    shade(pen, shape)
    draw_fur(pen, shape, edit rng)
  }

  paths.lines(pen, bear.joints, "rgb(84 48 18 / 0.3)", 9.0)
  paths.lines(pen, bear.joints, "#43260f", F64(bear.joint_width))
  for side in [-1, 1] { draw_pads(pen, side) }
  draw_snout(pen)
  draw_glass_eye(pen, bear.eyes[0])
  draw_button_eye(pen, bear.eyes[1])
}

// Makes a part look stuffed: light in the middle, and dark toward its edge.
fn shade(pen: Pen, shape: Polygon) {
  size = shape.area().isqrt()
  is_ear = size < 130
  pen.save()
  paths.trace(pen, shape.corners())
  pen.clip()
  paths.with_shadow(pen, "#5c3410", 42.0, -8.0, () => paths.stroke(pen, "#94622c", 14.0))
  paths.glow(pen, shape.center().minus(Point(12, 22)), size * 6 / 10, "244 208 146", 0.7)
  if is_ear {
    paths.dot(pen, shape.center().plus(Point(0, 5)), 39.0, "rgb(140 76 52 / 0.6)")
  }

  pen.restore()
}

fn draw_fur(pen: Pen, shape: Polygon, edit rng: Rng) {
  center = shape.center()
  for color in hair_colors {
    var hairs = List<Segment>()
    for _ in 0..shape.area() / 70 {
      rim = shape.point_along(rng.float() * shape.perimeter())
      root = Segment { from: center, to: rim }.point_at(rng.float().sqrt())
      lie = center.minus(Point(0, 30)).degrees_to(root) + rng.between(-35, 35)
      hairs.push(Segment { from: root, to: root.plus(Point.polar(rng.between(4, 11), lie)) })
    }

    paths.lines(pen, hairs, color, 1.6)
  }
}

fn draw_pads(pen: Pen, side: Int) {
  velvet = "rgb(140 76 52 / 0.42)"
  paths.oval(pen, Point(side * 308, 856), 50.0, 52.0, velvet)
  paths.oval(pen, Point(side * 350, 554), 36.0, 41.0, velvet, tilt: F64(side) * 0.6)
  for (x, y) in [(276, 781), (316, 774), (353, 794)] {
    paths.dot(pen, Point(side * x, y), 15.0, velvet)
  }
}

fn draw_snout(pen: Pen) {
  center = bear.snout.center
  paths.glow(pen, center, 105, "250 226 178", 0.9)
  paths.with_shadow(pen, "rgb(92 52 16 / 0.6)", 14.0, 5.0, () => {
    paths.dot(pen, center, F64(bear.snout.radius), "#f0d9ab")
  })

  // The nose is satin stitch, in a rounded triangle.
  strands = List.filled_by(13, i => {
    x = 4 * (i - 6)
    Segment { from: Point(x, 250 + x * x / 110), to: Point(x, 280 - x * x / 30) }
  })

  paths.lines(pen, strands, embroidery, 6.0)
  paths.lines(pen, strands, "#5d4034", 1.2)
}

fn draw_glass_eye(pen: Pen, eye: Disc) {
  paths.glow(pen, eye.center, 40, "84 48 18", 0.6)
  paths.dot(pen, eye.center, F64(eye.radius), "#2b160a")
  paths.dot(pen, eye.center.plus(Point(0, 1)), 15.0, "#6d3511")
  paths.dot(pen, eye.center, 11.0, "#120905")
  paths.dot(pen, eye.center.plus(Point(-6, -7)), 4.5, "rgb(255 255 255 / 0.9)")
}

// He lost his other eye long ago, and has had a coat button ever since.
fn draw_button_eye(pen: Pen, eye: Disc) {
  paths.glow(pen, eye.center, 40, "84 48 18", 0.6)
  paths.dot(pen, eye.center, F64(eye.radius), "#231a1c")
  paths.trace_disc(pen, eye.widened(-5))
  paths.stroke(pen, "#54474b", 1.6)
  for degrees in 20..380 by 90 {
    paths.dot(pen, eye.center.plus(Point.polar(6, degrees)), 2.0, "#bfa980")
  }
}

// `cheer` goes from 0.0, when he's glum, to 1.0 when every hole is mended.
pub fn draw_mouth(pen: Pen, cheer: F64) {
  pen.begin_path()
  for side in [-1.0, 1.0] {
    pen.move_to(0, 280)
    pen.line_to(0, 299)
    pen.quadratic_curve_to(
      side * (11.0 + 7.0 * cheer),
      303.0 + 16.0 * cheer,
      side * (22.0 + 9.0 * cheer),
      313.0 - 16.0 * cheer,
    )
  }

  paths.stroke(pen, embroidery, 4.5)
}
