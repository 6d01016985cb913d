import test_tabs { BrowserTab, css, wait }
import ./helpers {
  Pointer, frozen, hold, hold_at, is_waiting, middle_of, open_title, phone, press_at, saved_voyage,
  set_out, take_up, text_of, voyage_to,
}
import ./rules/planet { Planet, home_seed }
import ./rules/sphere
import ./rules/voyage { Voyage }
import ./rules/fixtures { having_charted }

with test_tabs

test "the crawler drives toward a pointer only while it's held down" {
  tab = set_out()
  tab.point_at(css(".stage"), 300.0, 417.0)
  wait(1s)
  expect text_of(tab, ".degrees") == "15 °C"

  // Turning costs a quarter of a second, which leaves 2.75 at 3.7 degrees a second. South is to the
  // left.
  tab.pointer_down()
  wait(3s)
  tab.pointer_up()
  wait(2s)
  expect text_of(tab, ".latitude") == "10° N"
}

// What the atlas says of the distance that has been driven this year.
fn km_driven(tab: BrowserTab) -> Text {
  tab.press("m")
  text_of(tab, ".years small")
}

test "a pointer that's half as far into the throttle drives half as far" {
  set_time_limit(2m)
  (y, km) = each((307.0, "32 km"), (354.0, "16 km"))
  tab = set_out()
  hold_at(tab, :mouse, (640.0, y), 3s)
  expect km_driven(tab) == km
}

test "a pointer that's held on the village starts the sun, and drives nowhere" {
  tab = set_out()
  hold_at(tab, :mouse, (640.0, 410.0), 2s)
  expect not is_waiting(tab) and text_of(tab, ".degrees") == "6 °C"
  expect km_driven(tab) == "0 km" and saved_voyage(tab).atlas.draft.km < 0.001
}

test "a press on the small map or on a gauge steers toward it" {
  set_time_limit(2m)
  (part, latitude) = each((".strip canvas", "24° N"), (".health", "16° N"))
  tab = set_out()
  hold_at(tab, :mouse, middle_of(tab.bounding_box(css(part))), 2s)
  expect text_of(tab, ".latitude") == latitude
}

test "a press on a notice doesn't steer" {
  set_time_limit(2m)
  tab = take_up(voyage_to(14.0, 30))
  hold(tab, "up", 2s)
  tab.press("p")
  tab.press("p")
  expect tab.has_text(css(".toast"), "First Landfall is charted.")
  hold_at(tab, :mouse, middle_of(tab.bounding_box(css(".toast"))), 2s)
  expect is_waiting(tab)
}

test "two keys steer between their ways, and are no faster than one" {
  tab = set_out()
  tab.key_down("up")
  hold(tab, "right", 3s)
  expect text_of(tab, ".latitude") == "26° N" and text_of(tab, ".degrees") == "17 °C"
  expect km_driven(tab) == "31 km"
}

test "a pointer wins over a key" {
  tab = set_out()
  tab.key_down("down")
  hold_at(tab, :mouse, (640.0, 200.0), 3s)

  // That's 32 of the 1,181 km that it is round the planet here.
  expect text_of(tab, ".circuit b") == "2%" and km_driven(tab) == "32 km"
}

test "a key doesn't steer with Ctrl or Alt, and Command lets go of one that's held" {
  set_time_limit(2m)
  tab = set_out()
  for modifier in ["ctrl", "alt"] {
    tab.key_down(modifier)
    hold(tab, "up", 1s)
    tab.key_up(modifier)
    expect is_waiting(tab) and text_of(tab, ".stores b") == "100%"
  }

  tab.key_down("up")
  wait(2s)
  tab.press("meta")
  wait(3s)
  expect km_driven(tab) == "26 km" and saved_voyage(tab).crawler.speed < 0.001
}

test "W, A, S and D steer as the arrow keys do" {
  set_time_limit(2m)

  // At the start, the sun is to the west.
  (letter, toward) =
    each(("w", (20.0, 90.0)), ("a", (-90.0, 0.0)), ("s", (20.0, 270.0)), ("d", (90.0, 0.0)))
  tab = set_out()
  hold(tab, letter, 1500ms)
  tab.press("p")
  crawler = saved_voyage(tab).crawler
  expect crawler.heading.dot(sphere.tangent(crawler.place, sphere.place_at(toward.0, toward.1)))
    > 0.9
}

test "the keys do nothing at the title" {
  tab = open_title()
  for key in ["m", "p", "escape"] {
    tab.press(key)
    expect tab.count(css("dialog")) == 0 and tab.is_visible("Set out")
  }
}

test "a dialog's key closes it again, but not as part of the browser's own shortcut" {
  key = each("m", "p")
  tab = set_out()
  tab.press(key)
  tab.press("ctrl+{key}")
  expect tab.count(css("dialog")) == 1
  tab.press(key)
  expect tab.count(css("dialog")) == 0
}

test "a finger steers on a phone, where nothing runs off the screen" {
  tab = set_out(touch_screen: phone)
  tab.finger_down(css(".stage"), 20.0, 417.0)
  tab.finger_move(css(".stage"), 370.0, 417.0)
  wait(2s)
  tab.finger_up()
  wait(2s)
  expect text_of(tab, ".latitude") == "26° N"
  for part in [".fortunes", "nav", ".goal", ".thermometer", ".strip"] {
    box = tab.bounding_box(css(part))
    expect box.x >= 0.0 and box.x + box.width <= 390.0 and box.y + box.height <= 800.0
  }
}

test "a finger goes on steering after another has brushed the screen" {
  tab = set_out()
  tab.finger_down(css(".stage"), 1000.0, 417.0)
  wait(1s)
  tab.finger_down(css(".stage"), 900.0, 417.0, finger: 2)
  tab.finger_up(finger: 2)
  wait(2s)
  tab.press("p")
  expect saved_voyage(tab).crawler.speed > 0.05
}

test "whichever fingers are lifted, the crawler goes toward the latest one that's still down" {
  set_time_limit(2m)

  // Each is a point on the screen, and the place that lies that way: south, west and north.
  fingers = [
    ((200.0, 417.0), (-90.0, 0.0)), ((640.0, 200.0), (20.0, 90.0)), ((1080.0, 417.0), (90.0, 0.0)),
  ]
  is_kept = [each(true, false), each(true, false), each(true, false)]
  tab = set_out()
  for i, (at, _) in fingers { tab.finger_down(css(".stage"), at.0, at.1, finger: i + 1) }
  for i, kept in is_kept {
    if not kept { tab.finger_up(finger: i + 1) }
  }

  wait(2s)
  tab.press("p")
  crawler = saved_voyage(tab).crawler
  if is_kept.find_last_where(kept => kept) is some(latest) {
    (north, west) = fingers[latest].1
    expect crawler.speed > 0.05
    expect crawler.heading.dot(sphere.tangent(crawler.place, sphere.place_at(north, west))) > 0.9
  } else {
    expect crawler.speed < 0.005
  }
}

test "an interrupted touch lets go of every finger" {
  tab = set_out()
  for finger in 1..=2 {
    tab.finger_down(css(".stage"), 800.0 + 100.0 * F64(finger), 417.0, finger: finger)
  }

  wait(1s)
  tab.cancel_touch()
  wait(2s)
  tab.press("p")
  expect saved_voyage(tab).crawler.speed < 0.005
}

test "leaving the tab lets go of the keys, and the sun waits" {
  tab = set_out()
  tab.key_down("w")
  wait(1s)
  expect not is_waiting(tab)
  tab.hide()
  wait(1m)
  tab.show()
  wait(5s)
  expect is_waiting(tab) and text_of(tab, ".stores b") == "99%"
}

test "one key drives over the pole to the dawn side, and going back adds no year" {
  set_time_limit(2m)
  tab = take_up(voyage_to(85.0, 100))
  hold(tab, "right", 5s)
  expect text_of(tab, ".tally") == "1 of 9 landmarks charted"

  // Polar scree is crossed at 1.7 degrees a second, so the village has come 7 degrees.
  expect text_of(tab, ".latitude") == "88° N"
  hold(tab, "left", 7s)
  expect text_of(tab, "h1") == "Year 1"
}

test "random clicks and keys break nothing" {
  set_time_limit(3m)
  expect set_out().run_random_steps(40) succeeds
}

// Presses for a twentieth of a second, with a frame in that time.
fn prod(tab: BrowserTab, pointer: Pointer, at: (F64, F64)) { hold_at(tab, pointer, at, 50ms) }

test "a double click or tap on the second try doesn't start the sun" {
  set_time_limit(2m)
  pointer = each(Pointer.all)
  tab = take_up(frozen(), touch_screen: phone)
  tab.set_frame_rate(20)
  button = middle_of(tab.bounding_box("Try the year again"))
  prod(tab, pointer, button)
  wait(100ms)
  prod(tab, pointer, button)
  wait(3s)
  expect is_waiting(tab)
  expect text_of(tab, ".degrees") == "15 °C" and text_of(tab, ".stores b") == "100%"
}

// Every button that returns to the game, after any that lead to it. "" is outside the dialog.
table WayBack    | buttons: List<Text> {
  set_out        | ["Set out"]
  continue_on    | ["Continue the voyage"]
  roll_on        | ["Pause", "Roll on"]
  outside_pause  | ["Pause", ""]
  new_planet     | ["Pause", "New planet", "Leave"]
  close          | ["Atlas", "Close"]
  outside_atlas  | ["Atlas", ""]
  second_try     | ["Try the year again"]
  set_out_again  | ["Set out again"]
  after_question | ["Set out again", "Set out"]
}

fn come_back(way: WayBack, pointer: Pointer) -> BrowserTab {
  voyage = match way {
    :set_out => Voyage(Planet(home_seed))
    :second_try | :set_out_again => frozen()
    :after_question => having_charted(frozen(), [:bell])
    else => voyage_to(20.0, 18)
  }

  tab = take_up(voyage, touch_screen: phone)
  if way is :set_out | :continue_on { tab.reload() }
  for i, button in way.buttons {
    wait(1s)
    if i == way.buttons.size - 1 { tab.set_frame_rate(20) }
    prod(tab, pointer, if button == "" { (4.0, 4.0) } else { middle_of(tab.bounding_box(button)) })
  }

  expect is_waiting(tab)
  tab
}

const ahead = (195.0, 300.0)

test "a press in the half second after any way back steers only if it's still held after that" {
  set_time_limit(2m)
  (way, pointer) = (each(WayBack.all), each(Pointer.all))
  tab = come_back(way, pointer)
  prod(tab, pointer, ahead)
  press_at(tab, pointer, ahead)
  wait(440ms)
  expect is_waiting(tab)
  wait(400ms)
  expect not is_waiting(tab)
}

test "a key steers at once after a button, and a press that's too soon doesn't turn it aside" {
  tab = come_back(:second_try, :mouse)
  press_at(tab, :mouse, (20.0, 417.0))
  wait(100ms)
  hold(tab, "up", 350ms)
  expect not is_waiting(tab)
  tab.press("p")
  crawler = saved_voyage(tab).crawler
  expect crawler.speed > 0.01
    and crawler.heading.dot(Voyage(Planet(home_seed)).crawler.heading) > 0.99
}

test "a press steers at once after a dialog's own key has closed it" {
  set_time_limit(2m)
  (opens, closes) = each(("p", "p"), ("m", "m"), ("p", "escape"))
  tab = take_up(voyage_to(20.0, 18), touch_screen: phone)
  tab.press(opens)
  tab.press(closes)
  press_at(tab, :finger, ahead)
  wait(250ms)
  expect not is_waiting(tab)
}
