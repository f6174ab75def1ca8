import test_tabs { css, wait }
import ./layout { Layout }
import ./playing { color_at, is_green, layout_of, open_game, open_visit, pixel_of }
import ./rules/geometry { Point }
import ./rules/story

with test_tabs

test "the bear arrives with his tag, and the scraps wait beside him" {
  tab = open_game()
  expect tab.texts(css(".tag h2")) == ["Visit 1 · 1961"]
  expect tab.name_of(css("#work")) == "An old teddy bear with 5 holes to mend"
  tummy = color_at(tab, Point(0, 720), layer: "#bear")
  expect tummy.a == 255 and tummy.r > tummy.g > tummy.b
  expect is_green(color_at(tab, Layout.wide.home(0).center))
  expect color_at(tab, Layout.wide.home(1).center).a == 255
  expect color_at(tab, Layout.wide.home(2).center).a == 0
}

test "each hole is drawn where the rules have it" {
  tab = open_game()
  for hole in story.puzzle(0).holes {
    expect color_at(tab, hole.center.minus(Point(0, hole.radius / 2)), layer: "#bear").r < 130
    expect color_at(tab, hole.center.minus(Point(hole.radius + 13, 0)), layer: "#bear").r > 130
  }
}

test "on a phone, the mat and the tools are all in view, and the mat keeps still under a finger" {
  (width, height) = each((390, 760), (844, 390), (568, 320), (667, 375))
  tab = open_game()
  tab.resize(width, height)
  wait(100ms)
  expect not tab.overflows_horizontally(css("html"))
  frame = tab.bounding_box(css("#work"))
  for part in [frame, tab.bounding_box("Sew it on")] { expect part.y + part.height <= F64(height) }

  (from, to) = (pixel_of(tab, layout_of(tab).home(0).center), pixel_of(tab, Point(190, 560)))
  tab.finger_down(css("#work"), from.0, from.1)
  tab.finger_move(css("#work"), to.0, to.1)
  expect tab.bounding_box(css("#work")) == frame
  tab.finger_up()
  wait(100ms)
  expect is_green(color_at(tab, Point(170, 560)))
}

test "no tool is cut off at the side of a window, from the smallest phone's up" {
  set_time_limit(120s)
  tab = open_game()
  for width in [320, 360, 480, 600, 680, 1000] {
    for height in [320, 560, 900] {
      tab.resize(width, height)
      wait(100ms)
      expect not tab.overflows_horizontally(css("html"))
    }
  }
}

test "the mat is painted afresh when the window moves to a screen with other pixels" {
  tab = open_game()
  for ratio in [2.0, 1.1, 3.0, 1.0] {
    tab.resize(1280, 800, pixel_ratio: ratio)
    wait(100ms)
    pixels = (tab.bounding_box(css("#work")).width * ratio).round().to_int_clamped()
    for layer in ["#bear", "#work"] { expect tab.attribute(css(layer), "width") == "{pixels}" }
  }

  expect is_green(color_at(tab, Layout.wide.home(0).center))
}

test "random use breaks nothing" {
  set_time_limit(120s)
  tab = open_visit(1)
  for key in ["n", "p"] { tab.press(key) }
  tab.run_random_steps(60)
}
