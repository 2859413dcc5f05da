import test_tabs { css, open_tab, wait }

test "the island is drawn in a blue sea" with test_tabs {
  tab = open_tab("/")
  wait(100ms)
  sea = tab.color_at(css("canvas"), 5.0, tab.bounding_box(css("canvas")).height - 5.0)
  expect sea.b > sea.g > sea.r
}
