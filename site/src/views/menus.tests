import test_tabs { wait }
import ../helpers { hold, set_out, take_up, tap, text_of, voyage_after }

with test_tabs

test "the day catches up with a village that stands still at dawn, and a reload says the same" {
  set_time_limit(2m)
  tab = take_up(voyage_after(97, 20.0))
  tap(tab, "down")
  wait(16s)
  expect text_of(tab, "dialog h2") == "The day caught up with you"
  tab.reload()
  tab.click("Continue the voyage")
  expect text_of(tab, "dialog h2") == "The day caught up with you"
}

test "a village that drives into the night from the dawn side has outrun the dawn" {
  set_time_limit(2m)
  tab = take_up(voyage_after(84, 20.0))
  expect text_of(tab, ".degrees") == "-12 °C"
  tap(tab, "down")
  expect text_of(tab, ".advice p") == "Too cold! Drive toward the sun."
  hold(tab, "down", 25s)
  expect text_of(tab, "dialog h2") == "You outran the dawn"
}

test "a village that drives into the night from the dusk side has let the sunset get away" {
  set_time_limit(2m)
  tab = set_out()
  hold(tab, "down", 14s)
  expect text_of(tab, "dialog h2") == "The sunset got away"
}
