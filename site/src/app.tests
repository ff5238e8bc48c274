import test_tabs { css, open_tab, wait }

with test_tabs

test "the bay is painted" {
  tab = open_tab("/")
  wait(100ms)
  expect tab.color_at(css("canvas"), 640.0, 400.0).a == 255
}
