// Paints a whole picture of the mat. It has two layers, since the bear's fur is slow to paint and
// seldom changes.
import browser
import ../layout { Layout }
import ../rules/bench { Bench }
import ../rules/geometry { Disc }
import ../rules/scrap { Scrap }
import ./cloth
import ./holes
import ./paths { Pen }
import ./teddy

// All that the upper layer shows.
pub data Scene { layout: Layout, bench: Bench }

pub fn draw_bear(pen: Pen, wear: [Disc]) {
  teddy.draw(pen)
  for hole in wear { holes.draw(pen, hole) }
}

pub fn Scene.draw(self, pen: Pen) {
  work = @bench.mending
  teddy.draw_mouth(pen, F64(work.mended_count()) / F64(work.holes.size))
  for scrap in @bench.loose {
    if scrap.at is none { @draw_on_table(pen, scrap) }
  }
}

fn Scene.draw_on_table(self, pen: Pen, scrap: Scrap) {
  home = @layout.home(scrap.id)
  scale = @layout.scale_at_home(scrap)
  pen.save()
  pen.translate(home.center.x, home.center.y)
  pen.scale(scale, scale)
  cloth.draw_shadow(pen, scrap, 5.0)
  cloth.draw(pen, scrap)
  pen.restore()
}
