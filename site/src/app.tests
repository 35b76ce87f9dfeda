import test_tabs { css, open_tab, wait }

with test_tabs

test "the water darkens with depth" {
  tab = open_tab("/")
  wait(100ms)
  shallow = tab.color_at(css("#sea"), 640.0, 20.0)
  deep = tab.color_at(css("#sea"), 640.0, 600.0)
  expect shallow.b > deep.b and deep.b > deep.r
}
