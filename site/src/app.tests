import test_tabs { css, open_tab, wait }

with test_tabs

test "the rod starts between the cloths" {
  tab = open_tab("/")
  wait(100ms)
  box = tab.bounding_box(css("#stage"))
  expect tab.color_at(css("#stage"), box.width / 2.0, box.height * 130.0 / 680.0).a == 255
  expect tab.color_at(css("#stage"), box.width / 2.0, box.height / 2.0).a == 0
}
