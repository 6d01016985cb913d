import sim { always }
import test_tabs { BoundingBox, BrowserTab, TestColor, css, wait }
import ../helpers {
  click_in_atlas, follow, hold, near_kiln, nudge, open_title, phone, reload, set_out, take_up,
  text_of, voyage_after, voyage_to,
}
import ../rules/fixtures { carrying, choosing, having_charted, having_recorded }
import ../rules/hauls { Haul }
import ../rules/planet { Planet, home_seed }
import ../rules/sphere
import ../rules/voyage { Voyage }

with test_tabs

test "the dashboard shows a new voyage, for which the sun waits" {
  tab = set_out()
  wait(20s)
  expect text_of(tab, "h1") == "Year 1"
  expect text_of(tab, ".gauge b") == "0% | 100% | 100%"
  expect text_of(tab, ".thermometer p") == "15 °C | Meadow | 20° N"
  expect tab.attribute(css(".needle"), "style") == "bottom: 50%;"

  // The landmark is at 14° N, 35° W, which is 0.591 radians from the start.
  expect text_of(tab, ".goal > *")
    == "0 of 9 landmarks charted | Next: First Landfall | 118 km away, at 14° N"
  expect tab.has_text(css(".advice"), "The sun waits until you steer.")
}

test "a village that stands still is warned of the cold, and harmed by it" {
  tab = set_out()
  tab.key_down("down")
  hold(tab, "up", 5s)
  tab.key_up("down")
  expect text_of(tab, ".advice p") == "" and tab.count(css(".vignette")) == 0

  // In 8 seconds the sun moves 16 degrees, and 15 - 130 sin 16° cos 20° is -19. The village has
  // then had 0.7 seconds of harm at 1% a second, 1 at 2% and 0.3 at 3%.
  wait(3s)
  expect text_of(tab, ".degrees") == "-19 °C"
  expect tab.attribute(css(".needle"), "style") == "bottom: 7.5%;"
  expect text_of(tab, ".gauge b") == "0% | 97% | 92%"
  expect tab.attribute(css(".stores .bar span"), "style") == "width: 92%;"
  expect text_of(tab, ".advice p") == "Too cold! Drive toward the sun."
  expect tab.count(css(".vignette.cold")) == 1
}

// The label of the part of the scale that the middle of the needle is on.
fn zone_at_needle(tab: BrowserTab) -> Text {
  needle = tab.bounding_box(css(".needle"))
  middle = needle.y + needle.height / 2.0
  zones = css(".scale div")
  at = tab.bounding_boxes(zones).find_where(zone => zone.y <= middle < zone.y + zone.height)
  tab.texts(zones)[at else panic("the needle is off the scale")]
}

fn degrees_shown(tab: BrowserTab) -> Int {
  text_of(tab, ".degrees").replace(" °C", "").to_int() else panic("the thermometer has no number")
}

test "in open water, the thermometer doesn't say that ice bears" {
  tab = take_up(Voyage { ..voyage_to(38.0, 63), elapsed_ms: 36_000 })
  expect text_of(tab, ".ground") == "Open water"
  expect degrees_shown(tab) > 0 and zone_at_needle(tab) == "Mild"
}

test "in soft mud, the thermometer doesn't say that mud is firm" {
  tab = take_up(Voyage { ..voyage_to(2.0, 125), elapsed_ms: 59_000 })
  expect text_of(tab, ".ground") == "Soft mud"
  expect degrees_shown(tab) < 30 and zone_at_needle(tab) == "Mild"
}

test "on baked mud, the thermometer still shows heat that's harming the village" {
  tab = take_up(Voyage { ..voyage_to(2.0, 130), elapsed_ms: 59_000 })
  expect text_of(tab, ".ground") == "Baked mud" and tab.count(css(".vignette.heat")) == 1
  expect degrees_shown(tab) > 40 and zone_at_needle(tab) == "Scorching"
}

test "the number and the needle cross their mark in the frame that the ground under them changes" {
  set_time_limit(2m)

  // The village stands still while the ground cools. One of each pair is on the cold side of its
  // tile, and the other on the warm side.
  (latitude, west, elapsed_ms) =
    each((38.0, 63, 35_500), (38.0, 65, 34_500), (2.0, 125, 58_000), (2.0, 127, 59_500))
  tab = take_up(Voyage { ..voyage_to(latitude, west), elapsed_ms })
  tab.key_down("down")
  tab.key_down("up")
  var seen = Set<Text>()
  for _ in 0..10 {
    (under, degrees) = (text_of(tab, ".ground"), degrees_shown(tab))
    expect (degrees <= 0) == (under == "Ice") and (degrees >= 30) == (under == "Baked mud")

    // The scale's 80 degrees begin at -25 °C.
    expect tab.attribute(css(".needle"), "style") == "bottom: {F64(degrees + 25) * 1.25}%;"
    seen.add(under)
    wait(250ms)
  }

  expect seen.size == 2
}

test "the Circuit gauge goes below zero for a village that has gone east" {
  voyage = voyage_after(1, 20.0)
  tab = take_up(having_recorded(voyage, voyage.crawler.place, sphere.place_at(20.0, 323.0)))
  expect text_of(tab, "h1") == "Year 1" and text_of(tab, ".circuit b") == "-10%"
  expect tab.attribute(css(".circuit .bar span"), "style") == "width: 0%;"
}

const clockwise = "Circle the Spindle clockwise to make up lost ground."
const counterclockwise = "Circle the Spindle counterclockwise to make up lost ground."

test "going past the North Spindle and back costs a turn, and the note says how to make it up" {
  set_time_limit(2m)
  tab = take_up(voyage_to(84.0, 90))
  expect text_of(tab, ".circuit b") == "25%" and text_of(tab, ".circling") == ""
  hold(tab, "right", 5s)
  hold(tab, "left", 5s)
  expect text_of(tab, ".circuit b") == "-69%" and text_of(tab, ".circling") == clockwise
  expect text_of(tab, ".advice p") == "A crag is in the way. Go round."

  hold(tab, "up", 1500ms)
  hold(tab, "right", 5s)
  hold(tab, "down", 2500ms)
  hold(tab, "left", 6s)
  expect text_of(tab, ".circuit b") == "32%" and text_of(tab, ".circling") == ""
}

test "at the South Spindle the note says counterclockwise, even after a reload or on a phone" {
  set_time_limit(2m)
  tab = take_up(voyage_to(-84.0, 90))
  hold(tab, "left", 5s)
  hold(tab, "right", 6s)
  expect text_of(tab, ".circuit b") == "-70%" and text_of(tab, ".circling") == counterclockwise
  reload(tab)
  for (width, height) in [(1280, 800), (390, 800), (800, 360)] {
    tab.resize(width, height)
    expect tab.is_visible(counterclockwise)
  }
}

test "a village that turns back short of the pole never gets the note" {
  set_time_limit(2m)
  tab = take_up(voyage_to(84.0, 90))
  always(
    () => tab.count(css(".circling")) == 0,
    () => {
      hold(tab, "right", 3s)
      hold(tab, "left", 3s)
    },
  )

  expect text_of(tab, ".circuit b") == "28%"
}

test "a tight turn westward round a pole is still a year, and gets no note" {
  set_time_limit(2m)
  tab = take_up(voyage_to(84.0, 10))
  hold(tab, "up", 500ms)
  hold(tab, "right", 5s)
  hold(tab, "down", 1500ms)
  hold(tab, "left", 6s)
  expect text_of(tab, "h1") == "Year 2" and text_of(tab, ".circling") == ""
}

test "the map of the way ahead has west at the top and north to the right" {
  tab = set_out()

  // A degree is 150 / 180 of a pixel. The village is at 20° N, and the Drowned Bell at 30° N, 82°
  // W.
  expect tab.color_at(css(".strip canvas"), 91.0, 159.0)
    == TestColor { r: 255, g: 255, b: 255, a: 255 }
  expect tab.color_at(css(".strip canvas"), 100.0, 91.0)
    == TestColor { r: 92, g: 255, b: 224, a: 255 }
}

test "on the dawn side, the map turns round as the picture does" {
  tab = take_up(Voyage { ..voyage_to(20.0, 1), elapsed_ms: 90_500 })
  expect text_of(tab, ".strip span") == "← N | ↓ West | S →"
  expect tab.color_at(css(".strip canvas"), 58.0, 30.0)
    == TestColor { r: 255, g: 255, b: 255, a: 255 }

  // Turning and getting up to speed take 0.8 seconds, which leaves 1.2 at 3.7 degrees a second.
  hold(tab, "left", 2s)
  expect text_of(tab, ".latitude") == "24° N"
  expect text_of(tab, ".advice p") == "This is the dawn side, so the sun is chasing you."
}

test "the map stays turned round on the dawn side until the village is nearly at a pole" {
  (latitude, caption) = each((84.0, "← N | ↓ West | S →"), (-85.0, "← S | ↑ West | N →"))
  tab = take_up(Voyage { ..voyage_to(latitude, 1), elapsed_ms: 90_500 })
  expect text_of(tab, ".strip span") == caption
}

test "too hot at dawn, the advice is to drive away from the sun, and that works" {
  set_time_limit(2m)
  tab = take_up(voyage_after(97, 20.0))
  expect text_of(tab, ".degrees") == "42 °C"
  tab.key_down("down")
  wait(250ms)
  expect text_of(tab, ".advice p") == "Too hot! Drive away from the sun."
  wait(3750ms)
  expect text_of(tab, ".degrees") == "31 °C" and tab.count(css(".vignette")) == 0
}

test "too hot near a pole, where the sun rises slowly, the advice is still to drive away" {
  tab = take_up(voyage_after(123, 77.0))
  expect text_of(tab, ".degrees") == "42 °C"

  // Opposite keys set the sun going, and leave the village where it is.
  tab.key_down("down")
  tab.key_down("up")
  wait(250ms)
  expect text_of(tab, ".advice p") == "Too hot! Drive away from the sun."

  // Twelve seconds cost just under 18%, and the gauge rounds up.
  wait(11_750ms)
  expect text_of(tab, ".health b") == "83%"
  expect text_of(tab, ".advice p") == "Too hot! Drive away from the sun."

  // Noon passes.
  wait(1s)
  expect text_of(tab, ".advice p") == "Too hot! Stop, or drive away from the sun."
}

test "too hot at dusk, the advice is to stop" {
  tab = set_out()
  hold(tab, "up", 9s)
  expect text_of(tab, ".degrees") == "47 °C"
  expect text_of(tab, ".advice p") == "Too hot! Stop, or drive away from the sun."
}

test "on a phone, news of a landmark leaves the Pause button and the village's health in sight" {
  set_time_limit(2m)
  tab = take_up(voyage_to(14.0, 30))
  tab.resize(390, 800)
  hold(tab, "up", 2s)
  news = tab.bounding_box(css(".toast"))
  expect not news.overlaps(tab.bounding_box("Pause"))
  expect not news.overlaps(tab.bounding_box(css(".health")))
}

const windows = [
  (1280, 800), (900, 600), (768, 1024), (844, 390), (667, 375), (640, 360), (568, 320), (600, 900),
  (390, 800), (360, 640), (320, 570),
]

fn village_in(width: Int, height: Int) -> BoundingBox {
  BoundingBox {
    x: F64(width) * 0.5 - 20.0,
    y: F64(height) * 0.52 - 20.0,
    width: 40.0,
    height: 40.0,
  }
}

test "in any window, the title fits, and nothing covers the village or what's needed to drive it" {
  set_time_limit(2m)

  // The Blind Observatory has the longest news, which is longer still if it opens a haul, and a
  // waiting sun has the longest advice.
  observatory = Planet(home_seed).sites[6].place
  west = sphere.longitude_of(observatory).to_int_clamped(0, 360)
  charted = each(List<Landmark>(), [Landmark.north_spindle])
  tab = take_up(having_charted(voyage_to(54.0, west), charted), touch_screen: phone)
  nudge(tab, "up")
  tab.press("p")
  tab.press("p")
  for (width, height) in windows {
    tab.resize(width, height)
    village = village_in(width, height)
    parts = [".toast", ".advice p", ".fortunes", "nav", ".thermometer"].map(
      part => tab.bounding_box(css(part))
    )
    for part in parts {
      expect not part.overlaps(village) and parts.count(other => other.overlaps(part)) == 1
      expect part.x >= 0.0 and part.x + part.width <= F64(width)
      expect part.y >= 0.0 and part.y + part.height <= F64(height)
    }

    // News passes, so it may lie over these two. Advice may not.
    for part in [".goal", ".strip"] { expect not tab.bounding_box(css(part)).overlaps(parts[1]) }
  }

  tab.reload()
  for (width, height) in windows {
    tab.resize(width, height)
    expect not tab.overflows_horizontally(css(".title"))
  }
}

test "in any window, the note is by the Circuit gauge, and neither covers anything nor is covered" {
  set_time_limit(2m)

  // The South Spindle has the longer note. Its news is still up, and the advice is at its longest.
  tab = take_up(voyage_to(-84.0, 90), touch_screen: phone)
  hold(tab, "left", 5s)
  hold(tab, "right", 2s)
  tab.press("p")
  tab.press("p")
  for (width, height) in windows[..] + [(800, 360), (932, 430), (740, 481), (1024, 460)] {
    tab.resize(width, height)
    parts = [
      ".circling", ".advice p", "h1", ".circuit", ".health", ".stores", "nav", ".thermometer",
    ].map(part => tab.bounding_box(css(part)))
    passing = [".toast", ".goal", ".strip"].map(part => tab.bounding_box(css(part)))
    for part in parts {
      expect parts.count(other => other.overlaps(part)) == 1
      expect not part.overlaps(village_in(width, height))
      expect not passing.any(other => other.overlaps(part))
    }

    note = parts[0]
    around = BoundingBox {
      x: note.x - 12.0,
      y: note.y - 12.0,
      width: note.width + 24.0,
      height: note.height + 24.0,
    }

    expect around.overlaps(tab.bounding_box(css(".circuit")))
    expect note.x >= 0.0 and note.x + note.width <= F64(width) and note.y >= 0.0
    expect not tab.overflows_horizontally(css(".circling"))
  }
}

// A voyage that's 24 km short of First Landfall, and can choose the hull plates.
fn near_landfall() -> Voyage { having_charted(voyage_to(14.0, 28), [:landfall, :kiln]) }

test "the goal says to fetch the chosen load, and then to deliver it, even after a reload" {
  set_time_limit(2m)
  tab = take_up(near_landfall())
  click_in_atlas(tab, "Choose the hull plates")
  expect text_of(tab, ".goal > *")
    == "2 of 9 landmarks charted | Fetch the hull plates at First Landfall | 24 km away, at 14° N"
  hold(tab, "up", 1s)
  expect text_of(tab, ".goal h2") == "Fetch the hull plates at First Landfall"
  hold(tab, "up", 1s)
  expect text_of(tab, ".goal h2") == "Deliver the hull plates to Old Kiln"
  reload(tab)
  expect text_of(tab, ".goal h2") == "Deliver the hull plates to Old Kiln"
  expect text_of(tab, ".goal > :last-child").ends_with("km away, at 3° N")
  click_in_atlas(tab, "Give it up")
  expect text_of(tab, ".goal h2") == "Next: Drowned Bell"
  click_in_atlas(tab, "Choose the hull plates")
  expect text_of(tab, ".goal h2") == "Fetch the hull plates at First Landfall"
}

test "with no haul chosen, passing a load leaves it there" {
  tab = take_up(near_landfall())
  hold(tab, "up", 2s)
  expect text_of(tab, ".goal h2") == "Next: Drowned Bell" and tab.count(css(".toast")) == 0
}

test "reaching a haul's second landmark ends it only if its load was fetched" {
  (voyage, goal) = each(
    (choosing(near_kiln([]), :plates), "Fetch the hull plates at First Landfall"),
    (carrying(near_kiln([]), :plates), "Next: Singing Stones"),
  )
  tab = take_up(voyage)
  hold(tab, "up", 2s)
  expect text_of(tab, ".goal h2") == goal
}

test "in any window, no haul's goal covers anything, with the note at a pole or without it" {
  set_time_limit(5m)

  // The atlas is complete, the advice is at its longest, and the South Spindle has the longer note.
  var voyage = having_charted(voyage_to(-84.0, 90), Landmark.all)
  has_note = each(true, false)
  if has_note {
    voyage = having_recorded(voyage, copy voyage.crawler.place, sphere.place_at(-84.0, 330.0))
  }

  tab = open_title(touch_screen: phone)
  tab.set_frame_rate(1)
  for hauling in Haul.all.flat_map(haul => [choosing(voyage, haul), carrying(voyage, haul)]) {
    follow(tab, hauling, pointer: :finger)
    expect tab.count(css(".errand")) == 1 and tab.is_visible(counterclockwise) == has_note
    for (width, height) in windows[3..] + [(800, 360), (932, 430)] {
      tab.resize(width, height)
      goal = tab.bounding_box(css(".goal"))
      others = css(".circling, .advice p, h1, .gauge, nav, .thermometer, .strip")
      for other in tab.bounding_boxes(others) + [village_in(width, height)] {
        expect not goal.overlaps(other)
      }

      expect not tab.bounding_box(css(".advice p")).overlaps(village_in(width, height))
      expect not tab.overflows_horizontally(css(".goal"))
    }
  }
}
