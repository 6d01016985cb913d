import test_tabs { css, open_tab, wait }

with test_tabs

test "the day is up the screen, and the night is down it" {
  tab = open_tab("/")
  wait(100ms)
  (day, night) =
    (tab.color_at(css(".stage"), 640.0, 200.0), tab.color_at(css(".stage"), 640.0, 790.0))
  expect day.g > 140 and night.b > night.r and night.r < 100
}
