import test_tabs { css }
import ./layout { Layout }
import ./playing { color_at, is_green, open_game }
import ./rules/geometry { Point }
import ./rules/story

with test_tabs

test "the bear arrives with his tag, and the scraps wait beside him" {
  tab = open_game()
  expect tab.texts(css(".tag h2")) == ["Visit 1 · 1961"]
  tummy = color_at(tab, Point(0, 720), layer: "#bear")
  expect tummy.a == 255 and tummy.r > tummy.g > tummy.b
  expect is_green(color_at(tab, Layout.wide.home(0).center))
  expect color_at(tab, Layout.wide.home(1).center).a == 255
  expect color_at(tab, Layout.wide.home(2).center).a == 0
}

test "each hole is drawn where the rules have it" {
  tab = open_game()
  for hole in story.puzzle(0).holes {
    expect color_at(tab, hole.center.minus(Point(0, hole.radius / 2)), layer: "#bear").r < 130
    expect color_at(tab, hole.center.minus(Point(hole.radius + 13, 0)), layer: "#bear").r > 130
  }
}
