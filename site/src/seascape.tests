import test_tabs { css, wait }
import ./players { open_page }

with test_tabs

// The window is 400 by 520, so a pixel is 2 cm and the upright masthead is at (200, 80).
test "the pole star shines in a dark sky" {
  tab = open_page()
  wait(100ms)
  expect tab.color_at(css("#seascape"), 200.0, 49.0).r > 240
  expect tab.color_at(css("#seascape"), 220.0, 49.0).r < 20
}
