import test_tabs { BrowserTab, TestColor, css }
import ../helpers { take_up, text_of, voyage_after, voyage_to }
import ../rules/fixtures { carrying, choosing }

with test_tabs

// The middle of the ring on the atlas's map, in whole degrees north and west.
fn ringed(tab: BrowserTab) -> List<(F64, F64)> {
  map = tab.bounding_box(css(".whole-map"))
  tab.bounding_boxes(css(".stop")).map(ring => {
    across = (ring.x + ring.width / 2.0 - map.x) / map.width
    down = (ring.y + ring.height / 2.0 - map.y) / map.height
    ((90.0 - 180.0 * down).round(), (360.0 * (1.0 - across)).round())
  })
}

test "the atlas's map marks the next stop as soon as the choice changes" {
  tab = take_up(carrying(voyage_to(20.0, 1), :bronze))
  tab.press("m")
  expect ringed(tab) == [(-23.0, 178.0)] and text_of(tab, ".name.wanted") == "Singing Stones"
  tab.click("Give it up")
  expect tab.count(css(".stop")) == 0 and text_of(tab, ".name.wanted") == ""
  tab.press_in("Choose the bronze", "enter")
  expect ringed(tab) == [(30.0, 82.0)] and text_of(tab, ".name.wanted") == "Drowned Bell"
}

// On the small map a degree is 150 / 180 of a pixel, and at dusk the village is 160 from the top.
fn strip_color(tab: BrowserTab, x: F64, y: F64) -> TestColor {
  tab.color_at(css(".strip canvas"), x, y)
}

fn is_pink(color: TestColor) -> Bool { color.r > 200 and color.g < 120 and color.b > 180 }

test "the small map rings the next stop, until the haul is given up" {
  // The Drowned Bell is at (100, 92), and the ring is 7 pixels from it.
  tab = take_up(choosing(voyage_to(20.0, 1), :bronze))
  expect is_pink(strip_color(tab, 107.0, 92.0)) and is_pink(strip_color(tab, 100.0, 84.0))
  tab.press("m")
  tab.click("Give it up")
  expect not is_pink(strip_color(tab, 107.0, 92.0))
}

test "the small map points west to a stop that's beyond it, on either side of the planet" {
  // The Stranded Lighthouse is at 42° S, and 230 degrees to the west.
  (seconds, x, y) = each((1, 40.0, 3.0), (91, 109.0, 186.0))
  tab = take_up(carrying(voyage_after(seconds, 20.0), :jars))
  expect is_pink(strip_color(tab, x, y))
}
