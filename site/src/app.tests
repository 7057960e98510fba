import test_tabs { css, open_tab, wait }

with test_tabs

test "the pole star shines in a dark sky" {
  tab = open_tab("/")
  tab.resize(800, 1040)
  wait(100ms)
  expect tab.color_at(css("#seascape"), 400.0, 98.0).r > 240
  expect tab.color_at(css("#seascape"), 440.0, 98.0).r < 20
}
