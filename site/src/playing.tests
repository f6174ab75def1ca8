// Steps and questions that the page tests share. Points are in the bear's units.
import test_tabs { BrowserTab, TestColor, css, open_tab, wait }
import ./layout { Layout }
import ./rules/geometry { Point }

pub fn open_game() -> BrowserTab {
  tab = open_tab("/")
  wait(100ms)
  tab
}

pub fn pixel_of(tab: BrowserTab, point: Point) -> (F64, F64) {
  frame = tab.bounding_box(css("#work"))
  shape = if frame.width > frame.height { Layout.wide } else { Layout.tall }
  scale = frame.width / F64(shape.width)
  (F64(point.x - shape.left) * scale, F64(point.y - shape.top) * scale)
}

pub fn color_at(tab: BrowserTab, point: Point, layer: Str = "#work") -> TestColor {
  (x, y) = pixel_of(tab, point)
  tab.color_at(css(layer), x, y)
}

pub fn is_green(color: TestColor) -> Bool { color.a > 100 and color.g > max(color.r, color.b) + 20 }

pub fn point_at(tab: BrowserTab, point: Point) {
  (x, y) = pixel_of(tab, point)
  tab.point_at(css("#work"), x, y)
}

pub fn start_drag(tab: BrowserTab, from: Point, to: Point) {
  point_at(tab, from)
  tab.pointer_down()
  point_at(tab, to)
}

pub fn drag(tab: BrowserTab, from: Point, to: Point) {
  start_drag(tab, from, to)
  tab.pointer_up()
}

pub fn click_at(tab: BrowserTab, point: Point) {
  point_at(tab, point)
  tab.pointer_down()
  tab.pointer_up()
}

pub fn home(id: Int) -> Point { Layout.wide.home(id).center }
