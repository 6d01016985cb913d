// Which presses count, when a dialog comes up under the player's hand.
import json
import test_tabs { BoundingBox, BrowserTab, becomes_true, css, wait }
import ./helpers {
  Pointer, follow, is_waiting, lift, middle_of, nudge, phone, press_at, saved_voyage, store_voyage,
  take_up, text_of, voyage_to,
}
import ./rules/fixtures { carrying, choosing, having_built, having_charted_all_but }
import ./rules/hauls { Haul }
import ./rules/planet { Planet, home_seed }
import ./rules/village { Village }
import ./rules/voyage { Voyage }

with test_tabs

fn wait_for_dialog(tab: BrowserTab, within: Duration) {
  expect becomes_true(within, () => tab.count(css("dialog")) == 1)
}

fn is_under(tab: BrowserTab, button: Str, at: (F64, F64)) -> Bool {
  tab.bounding_box(button).overlaps(BoundingBox { x: at.0, y: at.1, width: 1.0, height: 1.0 })
}

// It starves as soon as the sun moves.
fn starving() -> Voyage {
  Voyage { ..voyage_to(20.0, 1), village: Village { health: 1, stores: 0 } }
}

test "a finger that steers until the village freezes doesn't set out again as it lifts" {
  set_time_limit(2m)
  tab = take_up(Voyage(Planet(home_seed)), touch_screen: phone)
  press_at(tab, :finger, (195.0, 551.0))
  wait_for_dialog(tab, 15s)
  expect is_under(tab, "Set out again", (195.0, 551.0))
  wait(each(0s, 3s))
  tab.finger_up()
  expect tab.is_visible("The sunset got away") and saved_voyage(tab).lost_to == :cold
  wait(1s)
  tab.tap("Try the year again")
  expect saved_voyage(tab).atlas.draft.is_second_try
}

test "a mouse press just after the loss does nothing, and a click a second after sets out again" {
  set_time_limit(2m)
  tab = take_up(starving())
  nudge(tab, "left")
  wait(100ms)
  press_at(tab, :mouse, middle_of(tab.bounding_box("Set out again")))
  wait(each(300ms, 2s))
  tab.pointer_up()
  expect saved_voyage(tab).lost_to == :hunger and tab.is_focused("Try the year again")
  wait(600ms)
  tab.click("Set out again")
  expect tab.count(css("dialog")) == 0 and saved_voyage(tab).elapsed_ms == 0
}

test "Enter tries the year again just after the loss" {
  tab = take_up(starving())
  nudge(tab, "left")
  wait(100ms)
  tab.press("enter")
  expect tab.count(css("dialog")) == 0 and saved_voyage(tab).atlas.draft.is_second_try
}

test "a finger that steers to the ninth landmark doesn't give up the load as it lifts" {
  set_time_limit(2m)
  voyage = having_charted_all_but(carrying(voyage_to(86.0, 30), :plates), :north_spindle)
  tab = take_up(voyage, touch_screen: (844, 390))
  press_at(tab, :finger, (768.0, 267.0))
  wait_for_dialog(tab, 2s)
  expect is_under(tab, "Give it up", (768.0, 267.0))
  wait(each(0s, 3s))
  tab.finger_up()
  expect saved_voyage(tab).hauls.aboard() == :plates
  wait(1s)
  tab.tap("Give it up")
  expect saved_voyage(tab).hauls.errand is none
}

// The ways in which a dialog opens by itself.
type Interruption = loss | ninth_landmark | fifth_building

// Its next step opens the dialog, whichever way that goes.
fn on_the_brink_of(interruption: Interruption) -> Voyage {
  at_kiln = Voyage { ..voyage_to(3.0, 131), elapsed_ms: 61_000 }
  match interruption {
    :loss => starving()
    :ninth_landmark => choosing(having_charted_all_but(at_kiln, :kiln), :bronze)
    :fifth_building => carrying(having_built(at_kiln, Haul.all[1..]), :plates)
  }
}

// Each button that's in front and in sight, and a corner that's outside any dialog.
fn spots(tab: BrowserTab) -> List<(F64, F64)> {
  buttons = tab.bounding_boxes(css(":is(dialog:last-of-type, .title) button:enabled"))
  [(4.0, 4.0)] + buttons.map(middle_of).filter(spot => spot.1 < 370.0)
}

// All that a press could change.
fn state_of(tab: BrowserTab) -> List<Text> {
  [tab.screen(), json.encode(saved_voyage(tab)), text_of(tab, ":focus")]
}

// Holds a mouse and a finger on each spot that `change` brings up, from before it does.
fn expect_held_presses_do_nothing(tab: BrowserTab, change: fn(), undo: fn()) {
  change()
  for spot in spots(tab) {
    undo()
    wait(1s)
    for pointer in Pointer.all { press_at(tab, pointer, spot) }

    change()
    wait(1s)
    was = state_of(tab)
    for pointer in Pointer.all {
      lift(tab, pointer)
      expect state_of(tab) == was
    }
  }
}

test "a press does nothing in any dialog that opens by itself while it's down" {
  set_time_limit(3m)
  voyage = on_the_brink_of(each(Interruption.all))
  tab = take_up(voyage, touch_screen: (844, 390))
  expect_held_presses_do_nothing(tab, () => nudge(tab, "up"), () => follow(tab, voyage))
}

test "a press does nothing in the first half second of any dialog that opens by itself" {
  set_time_limit(3m)
  pointer = each(Pointer.all)
  tab = take_up(on_the_brink_of(each(Interruption.all)), touch_screen: (844, 390))
  tab.set_frame_rate(60)
  tab.key_down("up")
  wait_for_dialog(tab, 1s)
  was = state_of(tab)
  for pause in [0ms, 450ms] {
    wait(pause)
    for spot in spots(tab) {
      press_at(tab, pointer, spot)
      lift(tab, pointer)
      expect state_of(tab) == was
    }
  }

  // Nor does one that's held for longer, and slides as if to scroll.
  top = tab.bounding_box(css("dialog h2")).y
  press_at(tab, pointer, middle_of(tab.bounding_box(css("dialog"))))
  wait(1s)
  if pointer == :finger { tab.finger_move(css("dialog"), 300.0, 20.0) }
  lift(tab, pointer)
  expect state_of(tab) == was and tab.bounding_box(css("dialog h2")).y == top
}

test "a press steers at once if a key closes an atlas that has only just opened by itself" {
  set_time_limit(2m)
  tab = take_up(on_the_brink_of(:ninth_landmark))
  tab.set_frame_rate(20)
  tab.key_down("up")
  wait_for_dialog(tab, 1s)
  tab.press("m")
  expect is_waiting(tab)
  press_at(tab, :mouse, (640.0, 200.0))
  wait(100ms)
  expect not is_waiting(tab)
}

// Presses a key, or Enter on the button that has this label.
fn use_key(tab: BrowserTab, key: Str) {
  if key is "m" | "p" | "escape" { tab.press(key) } else { tab.press_in(key, "enter") }
}

// The keys that lead to a screen, the one that changes its buttons, and the one that goes back.
table Detour      | before: List<Text>  | change: Str         | back: Str {
  atlas           | []                  | "m"                 | "escape"
  pause           | []                  | "p"                 | "escape"
  question_asked  | ["p"]               | "New planet"        | "escape"
  question_closed | ["p", "New planet"] | "escape"            | "New planet"
  haul_chosen     | ["m", "Give it up"] | "Choose the bronze" | "Give it up"
  haul_given_up   | ["m"]               | "Give it up"        | "Choose the bronze"
}

test "a press does nothing on any screen that a key brings up while it's down" {
  set_time_limit(3m)
  detour = each(Detour.all)
  tab = take_up(choosing(voyage_to(20.0, 1), :bronze), touch_screen: (844, 390))
  for key in detour.before { use_key(tab, key) }

  expect_held_presses_do_nothing(
    tab,
    () => use_key(tab, detour.change),
    () => use_key(tab, detour.back),
  )
}

test "a press does nothing at the title if another tab brings that up while it's down" {
  set_time_limit(2m)
  tab = take_up(voyage_to(20.0, 1), touch_screen: (844, 390))
  expect_held_presses_do_nothing(
    tab,
    () => store_voyage(tab, voyage_to(20.0, 2)),
    () => follow(tab, voyage_to(20.0, 1)),
  )
}
