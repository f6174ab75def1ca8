import test_tabs { css, open_tab, wait }

with test_tabs

test "the bear is painted in the middle of the mat" {
  tab = open_tab("/")
  wait(100ms)
  frame = tab.bounding_box(css("#bear"))
  tummy = tab.color_at(css("#bear"), frame.width / 2.0, frame.height * 0.45)
  expect tummy.a == 255 and tummy.r > tummy.g > tummy.b
  expect tab.color_at(css("#bear"), 20.0, 20.0).a == 0
}
