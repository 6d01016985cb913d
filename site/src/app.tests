import test_tabs { css, wait }
import ./helpers { hold, set_out }

with test_tabs

test "the day is up the screen, and the night is down it" {
  tab = set_out()
  day = tab.color_at(css(".stage"), 640.0, 200.0)
  night = tab.color_at(css(".stage"), 640.0, 790.0)
  expect day.g > 140 and night.b > night.r and night.r < 100
}

test "a village that drives into the night is lost, and the next one finds its tracks" {
  tab = set_out()
  meadow = tab.color_at(css(".stage"), 740.0, 417.0)
  hold(tab, "right", 2s)
  hold(tab, "down", 12s)
  expect tab.is_visible("The sunset got away")
  expect tab.is_visible("The village lasted 0 full years, and charted 0 of 9 landmarks.")
  tab.click("Set out again")
  wait(1s)
  expect not tab.is_visible("The sunset got away")
  expect tab.color_at(css(".stage"), 740.0, 417.0).r > meadow.r + 25
}
