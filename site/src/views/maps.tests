import test_tabs { BrowserTab, TestColor, css, wait }
import ../helpers {
  hold, map_color, set_out, store_voyage, take_up, text_of, voyage_after, voyage_to,
}
import ../rules/fixtures { carrying, choosing }
import ../rules/planet { Planet, home_seed }
import ../rules/sphere
import ../rules/voyage { Voyage }

with test_tabs

// On the small map a degree is 150 / 180 of a pixel, and at dusk the village is 160 from the top.
fn strip_color(tab: BrowserTab, x: F64, y: F64) -> TestColor {
  tab.color_at(css(".strip canvas"), x, y)
}

// Which way up the small map is.

test "the map of the way ahead has west at the top and north to the right" {
  tab = set_out()

  // The village is at 20° N, and the Drowned Bell at 30° N, 82° W.
  expect strip_color(tab, 91.0, 159.0) == TestColor { r: 255, g: 255, b: 255, a: 255 }
  expect strip_color(tab, 100.0, 91.0) == TestColor { r: 92, g: 255, b: 224, a: 255 }
}

test "on the dawn side, the map turns round as the picture does" {
  tab = take_up(Voyage { ..voyage_to(20.0, 1), elapsed_ms: 90_500 })
  expect text_of(tab, ".strip span") == "← N | ↓ West | S →"
  expect strip_color(tab, 58.0, 30.0) == TestColor { r: 255, g: 255, b: 255, a: 255 }

  // Turning and getting up to speed take 0.8 seconds, which leaves 1.2 at 3.7 degrees a second.
  hold(tab, "left", 2s)
  expect text_of(tab, ".latitude") == "24° N"
  expect text_of(tab, ".advice p") == "This is the dawn side, so the sun is chasing you."
}

test "the map stays turned round on the dawn side until the village is nearly at a pole" {
  (latitude, caption) = each((84.0, "← N | ↓ West | S →"), (-85.0, "← S | ↑ West | N →"))
  tab = take_up(Voyage { ..voyage_to(latitude, 1), elapsed_ms: 90_500 })
  expect text_of(tab, ".strip span") == caption
}

// The marks of a haul's next stop.

// The middle of the ring on the atlas's map, in whole degrees north and west.
fn ringed(tab: BrowserTab) -> List<(F64, F64)> {
  map = tab.bounding_box(css(".whole-map"))
  tab.bounding_boxes(css(".stop")).map(ring => {
    across = (ring.x + ring.width / 2.0 - map.x) / map.width
    down = (ring.y + ring.height / 2.0 - map.y) / map.height
    ((90.0 - 180.0 * down).round(), (360.0 * (1.0 - across)).round())
  })
}

test "the atlas's map marks the next stop as soon as the choice changes" {
  tab = take_up(carrying(voyage_to(20.0, 1), :bronze))
  tab.press("m")
  expect ringed(tab) == [(-23.0, 178.0)] and text_of(tab, ".name.wanted") == "Singing Stones"
  tab.click("Give it up")
  expect tab.count(css(".stop")) == 0 and text_of(tab, ".name.wanted") == ""
  tab.press_in("Choose the bronze", "enter")
  expect ringed(tab) == [(30.0, 82.0)] and text_of(tab, ".name.wanted") == "Drowned Bell"
}

fn is_pink(color: TestColor) -> Bool { color.r > 200 and color.g < 120 and color.b > 180 }

test "the small map rings the next stop, until the haul is given up" {
  // The Drowned Bell is at (100, 92), and the ring is 7 pixels from it.
  tab = take_up(choosing(voyage_to(20.0, 1), :bronze))
  expect is_pink(strip_color(tab, 107.0, 92.0)) and is_pink(strip_color(tab, 100.0, 84.0))
  tab.press("m")
  tab.click("Give it up")
  expect not is_pink(strip_color(tab, 107.0, 92.0))
}

test "the small map points west to a stop that's beyond it, on either side of the planet" {
  // The Stranded Lighthouse is at 42° S, and 230 degrees to the west.
  (seconds, x, y) = each((1, 40.0, 3.0), (91, 109.0, 186.0))
  tab = take_up(carrying(voyage_after(seconds, 20.0), :jars))
  expect is_pink(strip_color(tab, x, y))
}

// Roads.

// Whether the small map and the atlas's have a road at 20° N, 12° W, for a village at the start.
fn roads_shown(tab: BrowserTab) -> List<Bool> {
  small = strip_color(tab, 91.0, 149.0)
  tab.press("m")
  whole = map_color(tab, 19.7, 12.0)
  tab.press("m")
  [small, whole].map(color => color.r < 160 and (color.r - color.b).abs() < 20)
}

test "an earlier village's road is on both maps before the next has moved, and goes with its planet" {
  set_time_limit(2m)
  tab = set_out()
  expect roads_shown(tab) == [false, false]
  hold(tab, "up", 5s)
  hold(tab, "down", 25s)
  tab.click("Set out again")
  expect roads_shown(tab) == [true, true]
  tab.reload()
  tab.click("Set out")
  expect roads_shown(tab) == [true, true]

  if each(true, false) {
    tab.press("p")
    tab.click("New planet")
    tab.click("Leave")
  } else {
    // Another tab saves a voyage that has no such road.
    store_voyage(tab, Voyage(Planet(home_seed)))
    wait(1s)
    tab.click("Set out")
  }

  expect roads_shown(tab) == [false, false]
}

test "the first try's track is a road on both maps as the second begins" {
  set_time_limit(2m)
  tab = set_out()
  hold(tab, "up", 5s)
  wait(25s)
  tab.click("Try the year again")
  expect roads_shown(tab) == [true, true]
}

test "a road that crosses the map's edge isn't drawn back across the map" {
  var voyage = voyage_to(20.0, 1)
  (from, to) = (sphere.place_at(-5.0, 357.0), sphere.place_at(-5.0, 3.0))
  globe = Planet(home_seed).globe
  for place in [from, to] {
    voyage.roads.lay(globe.tile_at(from), globe.tile_at(place), place)
  }

  tab = take_up(voyage)
  tab.press("m")
  is_road = [358.0, 2.0, 20.0, 200.0].map(west => map_color(tab, -5.0, west).r < 120)
  expect is_road == [true, true, false, false]
}
