import test_tabs { css, open_tab }

test "the landscape is painted in a circle" with test_tabs {
  tab = open_tab("/")
  width = tab.bounding_box(css("canvas")).width
  expect tab.color_at(css("canvas"), width / 2.0, width / 2.0).a == 255
  expect tab.color_at(css("canvas"), 5.0, 5.0).a == 0
}
