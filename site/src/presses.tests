// Which presses count, when a dialog comes up under the player's hand.
import test_tabs { BoundingBox, BrowserTab, becomes_true, css, wait }
import ./helpers {
  lift, middle_of, near_kiln, press_at, saved_voyage, take_up, take_up_by_touch, tap, text_of,
  voyage_to,
}
import ./rules/fixtures { carrying, having_built }
import ./rules/hauls { Haul }
import ./rules/landmark { Landmark }
import ./rules/planet { Planet, home_seed }
import ./rules/village { Village }
import ./rules/voyage { Voyage }

with test_tabs

fn wait_for_dialog(tab: BrowserTab, within: Duration) {
  expect becomes_true(within, () => tab.count(css("dialog")) == 1)
}

fn is_under(tab: BrowserTab, button: Str, at: (F64, F64)) -> Bool {
  tab.bounding_box(button).overlaps(BoundingBox { x: at.0, y: at.1, width: 1.0, height: 1.0 })
}

// It starves as soon as the sun moves.
fn starving() -> Voyage {
  Voyage { ..voyage_to(20.0, 1), village: Village { health: 1, stores: 0 } }
}

test "a finger that steers until the village freezes doesn't set out again as it lifts" {
  set_time_limit(2m)
  tab = take_up_by_touch(Voyage(Planet(home_seed)), 390, 800)
  press_at(tab, :finger, (195.0, 551.0))
  wait_for_dialog(tab, 15s)
  expect is_under(tab, "Set out again", (195.0, 551.0))
  wait(each(0s, 3s))
  tab.finger_up()
  expect tab.is_visible("The sunset got away") and saved_voyage(tab).lost_to == :cold
  wait(1s)
  tab.tap("Try the year again")
  expect saved_voyage(tab).atlas.draft.is_second_try
}

test "a mouse press just after the loss does nothing, and a click a second after sets out again" {
  set_time_limit(2m)
  tab = take_up(starving())
  tap(tab, "left")
  wait(100ms)
  press_at(tab, :mouse, middle_of(tab.bounding_box("Set out again")))
  wait(each(300ms, 2s))
  tab.pointer_up()
  expect saved_voyage(tab).lost_to == :hunger and tab.is_focused("Try the year again")
  wait(600ms)
  tab.click("Set out again")
  expect tab.count(css("dialog")) == 0 and saved_voyage(tab).elapsed_ms == 0
}

test "Enter tries the year again just after the loss" {
  tab = take_up(starving())
  tap(tab, "left")
  wait(100ms)
  tab.press("enter")
  expect tab.count(css("dialog")) == 0 and saved_voyage(tab).atlas.draft.is_second_try
}

test "a finger that steers to the ninth landmark doesn't give up the load as it lifts" {
  set_time_limit(2m)
  var voyage = carrying(voyage_to(86.0, 30), :plates)
  for landmark in Landmark.all {
    if landmark != :north_spindle { _ = voyage.atlas.chart(landmark) }
  }

  tab = take_up_by_touch(voyage, 844, 390)
  press_at(tab, :finger, (768.0, 267.0))
  wait_for_dialog(tab, 2s)
  expect is_under(tab, "Give it up", (768.0, 267.0))
  wait(each(0s, 3s))
  tab.finger_up()
  expect saved_voyage(tab).hauls.aboard() == :plates
  wait(1s)
  tab.tap("Give it up")
  expect saved_voyage(tab).hauls.errand is none
}
