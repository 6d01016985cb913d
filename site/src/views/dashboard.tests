import sim { always }
import test_tabs { BrowserTab, css, wait }
import ../helpers {
  click_in_atlas, hold, near_kiln, reload, set_out, take_up, text_of, voyage_after, voyage_to,
}
import ../rules/fixtures { carrying, choosing, having_charted, having_recorded }
import ../rules/sphere
import ../rules/voyage { Voyage }

with test_tabs

test "the dashboard shows a new voyage, for which the sun waits" {
  tab = set_out()
  wait(20s)
  expect text_of(tab, "h1") == "Year 1"
  expect text_of(tab, ".gauge b") == "0% | 100% | 100%"
  expect text_of(tab, ".thermometer p") == "15 °C | Meadow | 20° N"
  expect tab.attribute(css(".needle"), "style") == "bottom: 50%;"

  // The landmark is at 14° N, 35° W, which is 0.591 radians from the start.
  expect text_of(tab, ".goal > *")
    == "0 of 9 landmarks charted | Next: First Landfall | 118 km away, at 14° N"
  expect tab.has_text(css(".advice"), "The sun waits until you steer.")
}

test "a village that stands still is warned of the cold, and harmed by it" {
  tab = set_out()
  tab.key_down("down")
  hold(tab, "up", 5s)
  tab.key_up("down")
  expect text_of(tab, ".advice p") == "" and tab.count(css(".vignette")) == 0

  // In 8 seconds the sun moves 16 degrees, and 15 - 130 sin 16° cos 20° is -19. The village has
  // then had 0.7 seconds of harm at 1% a second, 1 at 2% and 0.3 at 3%.
  wait(3s)
  expect text_of(tab, ".degrees") == "-19 °C"
  expect tab.attribute(css(".needle"), "style") == "bottom: 7.5%;"
  expect text_of(tab, ".gauge b") == "0% | 97% | 92%"
  expect tab.attribute(css(".stores .bar span"), "style") == "width: 92%;"
  expect text_of(tab, ".advice p") == "Too cold! Drive toward the sun."
  expect tab.count(css(".vignette.cold")) == 1
}

// The thermometer.

// The label of the part of the scale that the middle of the needle is on.
fn zone_at_needle(tab: BrowserTab) -> Text {
  needle = tab.bounding_box(css(".needle"))
  middle = needle.y + needle.height / 2.0
  zones = css(".scale div")
  at = tab.bounding_boxes(zones).find_where(zone => zone.y <= middle < zone.y + zone.height)
  tab.texts(zones)[at else panic("the needle is off the scale")]
}

fn degrees_shown(tab: BrowserTab) -> Int {
  text_of(tab, ".degrees").replace(" °C", "").to_int() else panic("the thermometer has no number")
}

test "in open water, the thermometer doesn't say that ice bears" {
  tab = take_up(Voyage { ..voyage_to(38.0, 63), elapsed_ms: 36_000 })
  expect text_of(tab, ".ground") == "Open water"
  expect degrees_shown(tab) > 0 and zone_at_needle(tab) == "Mild"
}

test "in soft mud, the thermometer doesn't say that mud is firm" {
  tab = take_up(Voyage { ..voyage_to(2.0, 125), elapsed_ms: 59_000 })
  expect text_of(tab, ".ground") == "Soft mud"
  expect degrees_shown(tab) < 30 and zone_at_needle(tab) == "Mild"
}

test "on baked mud, the thermometer still shows heat that's harming the village" {
  tab = take_up(Voyage { ..voyage_to(2.0, 130), elapsed_ms: 59_000 })
  expect text_of(tab, ".ground") == "Baked mud" and tab.count(css(".vignette.heat")) == 1
  expect degrees_shown(tab) > 40 and zone_at_needle(tab) == "Scorching"
}

test "the number and the needle cross their mark in the frame that the ground under them changes" {
  set_time_limit(2m)

  // The village stands still while the ground cools. One of each pair is on the cold side of its
  // tile, and the other on the warm side.
  (latitude, west, elapsed_ms) =
    each((38.0, 63, 35_500), (38.0, 65, 34_500), (2.0, 125, 58_000), (2.0, 127, 59_500))
  tab = take_up(Voyage { ..voyage_to(latitude, west), elapsed_ms })
  tab.key_down("down")
  tab.key_down("up")
  var seen = Set<Text>()
  for _ in 0..10 {
    (under, degrees) = (text_of(tab, ".ground"), degrees_shown(tab))
    expect (degrees <= 0) == (under == "Ice") and (degrees >= 30) == (under == "Baked mud")

    // The scale's 80 degrees begin at -25 °C.
    expect tab.attribute(css(".needle"), "style") == "bottom: {F64(degrees + 25) * 1.25}%;"
    seen.add(under)
    wait(250ms)
  }

  expect seen.size == 2
}

// The Circuit gauge, and its note at a pole.

const clockwise = "Circle the Spindle clockwise to make up lost ground."
const counterclockwise = "Circle the Spindle counterclockwise to make up lost ground."

test "the Circuit gauge goes below zero for a village that has gone east" {
  voyage = voyage_after(1, 20.0)
  tab = take_up(having_recorded(voyage, voyage.crawler.place, sphere.place_at(20.0, 323.0)))
  expect text_of(tab, "h1") == "Year 1" and text_of(tab, ".circuit b") == "-10%"
  expect tab.attribute(css(".circuit .bar span"), "style") == "width: 0%;"
}

test "going past the North Spindle and back costs a turn, and the note says how to make it up" {
  set_time_limit(2m)
  tab = take_up(voyage_to(84.0, 90))
  expect text_of(tab, ".circuit b") == "25%" and text_of(tab, ".circling") == ""
  hold(tab, "right", 5s)
  hold(tab, "left", 5s)
  expect text_of(tab, ".circuit b") == "-69%" and text_of(tab, ".circling") == clockwise
  expect text_of(tab, ".advice p") == "A crag is in the way. Go round."

  hold(tab, "up", 1500ms)
  hold(tab, "right", 5s)
  hold(tab, "down", 2500ms)
  hold(tab, "left", 6s)
  expect text_of(tab, ".circuit b") == "32%" and text_of(tab, ".circling") == ""
}

test "at the South Spindle the note says counterclockwise, even after a reload or on a phone" {
  set_time_limit(2m)
  tab = take_up(voyage_to(-84.0, 90))
  hold(tab, "left", 5s)
  hold(tab, "right", 6s)
  expect text_of(tab, ".circuit b") == "-70%" and text_of(tab, ".circling") == counterclockwise
  reload(tab)
  for (width, height) in [(1280, 800), (390, 800), (800, 360)] {
    tab.resize(width, height)
    expect tab.is_visible(counterclockwise)
  }
}

test "a village that turns back short of the pole never gets the note" {
  set_time_limit(2m)
  tab = take_up(voyage_to(84.0, 90))
  always(
    () => tab.count(css(".circling")) == 0,
    () => {
      hold(tab, "right", 3s)
      hold(tab, "left", 3s)
    },
  )

  expect text_of(tab, ".circuit b") == "28%"
}

test "a tight turn westward round a pole is still a year, and gets no note" {
  set_time_limit(2m)
  tab = take_up(voyage_to(84.0, 10))
  hold(tab, "up", 500ms)
  hold(tab, "right", 5s)
  hold(tab, "down", 1500ms)
  hold(tab, "left", 6s)
  expect text_of(tab, "h1") == "Year 2" and text_of(tab, ".circling") == ""
}

// The advice for a village that's too hot.

test "too hot at dusk, the advice is to stop" {
  tab = set_out()
  hold(tab, "up", 9s)
  expect text_of(tab, ".degrees") == "47 °C"
  expect text_of(tab, ".advice p") == "Too hot! Stop, or drive away from the sun."
}

test "too hot at dawn, the advice is to drive away from the sun, and that works" {
  set_time_limit(2m)
  tab = take_up(voyage_after(97, 20.0))
  expect text_of(tab, ".degrees") == "42 °C"
  tab.key_down("down")
  wait(250ms)
  expect text_of(tab, ".advice p") == "Too hot! Drive away from the sun."
  wait(3750ms)
  expect text_of(tab, ".degrees") == "31 °C" and tab.count(css(".vignette")) == 0
}

test "too hot near a pole, where the sun rises slowly, the advice is still to drive away" {
  tab = take_up(voyage_after(123, 77.0))
  expect text_of(tab, ".degrees") == "42 °C"

  // Opposite keys set the sun going, and leave the village where it is.
  tab.key_down("down")
  tab.key_down("up")
  wait(250ms)
  expect text_of(tab, ".advice p") == "Too hot! Drive away from the sun."

  // Twelve seconds cost just under 18%, and the gauge rounds up.
  wait(11_750ms)
  expect text_of(tab, ".health b") == "83%"
  expect text_of(tab, ".advice p") == "Too hot! Drive away from the sun."

  // Noon passes.
  wait(1s)
  expect text_of(tab, ".advice p") == "Too hot! Stop, or drive away from the sun."
}

// A haul's goal.

// A voyage that's 24 km short of First Landfall, and can choose the hull plates.
fn near_landfall() -> Voyage { having_charted(voyage_to(14.0, 28), [:landfall, :kiln]) }

test "the goal says to fetch the chosen load, and then to deliver it, even after a reload" {
  set_time_limit(2m)
  tab = take_up(near_landfall())
  click_in_atlas(tab, "Choose the hull plates")
  expect text_of(tab, ".goal > *")
    == "2 of 9 landmarks charted | Fetch the hull plates at First Landfall | 24 km away, at 14° N"
  hold(tab, "up", 1s)
  expect text_of(tab, ".goal h2") == "Fetch the hull plates at First Landfall"
  hold(tab, "up", 1s)
  expect text_of(tab, ".goal h2") == "Deliver the hull plates to Old Kiln"
  reload(tab)
  expect text_of(tab, ".goal h2") == "Deliver the hull plates to Old Kiln"
  expect text_of(tab, ".goal > :last-child").ends_with("km away, at 3° N")
  click_in_atlas(tab, "Give it up")
  expect text_of(tab, ".goal h2") == "Next: Drowned Bell"
  click_in_atlas(tab, "Choose the hull plates")
  expect text_of(tab, ".goal h2") == "Fetch the hull plates at First Landfall"
}

test "with no haul chosen, passing a load leaves it there" {
  tab = take_up(near_landfall())
  hold(tab, "up", 2s)
  expect text_of(tab, ".goal h2") == "Next: Drowned Bell" and tab.count(css(".toast")) == 0
}

test "reaching a haul's second landmark ends it only if its load was fetched" {
  (voyage, goal) = each(
    (choosing(near_kiln([]), :plates), "Fetch the hull plates at First Landfall"),
    (carrying(near_kiln([]), :plates), "Next: Singing Stones"),
  )
  tab = take_up(voyage)
  hold(tab, "up", 2s)
  expect text_of(tab, ".goal h2") == goal
}
