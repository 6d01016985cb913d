import test_tabs { BoundingBox, BrowserTab, css, wait }
import ../helpers {
  Attempt, hold, lost_at, lost_with, map_color, near_kiln, phone, set_out, take_up, text_of,
  voyage_to,
}
import ../rules/fixtures { carrying, having_built, having_charted_all_but }
import ../rules/hauls { Haul }
import ../rules/landmark { Landmark }
import ../rules/planet { Planet, home_seed }
import ../rules/sphere { Vector }
import ../rules/voyage { Voyage }

with test_tabs

fn is_red_at(tab: BrowserTab, north: F64, west: F64) -> Bool {
  color = map_color(tab, north, west)
  color.r > 180 and color.g < 80
}

test "a circuit adds a line to the atlas, and doubling back over its end adds no other" {
  set_time_limit(2m)
  tab = take_up(voyage_to(20.0, 357))
  expect text_of(tab, "h1") == "Year 1" and text_of(tab, ".circuit b") == "99%"
  hold(tab, "up", 2s)
  expect text_of(tab, "h1") == "Year 2"

  // The tile where the voyage began is a road.
  expect tab.is_visible("The Steady Year goes into the atlas: 1,181 km · 2 on road")

  hold(tab, "down", 3s)
  hold(tab, "up", 4s)
  tab.click("Atlas")
  expect text_of(tab, ".years b") == "Year 1: The Steady Year | Year 2: Under way"
  expect text_of(tab, ".years li:first-child small") == "1,181 km · 2 on road"
  expect is_red_at(tab, 20.0, 100.0) and not is_red_at(tab, -20.0, 100.0)
}

test "the year that's under way is drawn as far as the village has come" {
  tab = take_up(voyage_to(20.0, 35))
  tab.press("m")
  expect is_red_at(tab, 20.0, 10.0) and not is_red_at(tab, 20.0, 350.0)
}

test "the map shades the half that's east of the sunset" {
  tab = take_up(voyage_to(20.0, 35))
  tab.press("m")

  // It's all scree this near to the pole.
  is_shaded = [30.0, 40.0, 210.0, 220.0].map(west => map_color(tab, 88.0, west).r < 200)
  expect is_shaded == [true, false, false, true]
}

test "six years in a row each have a color of their own, and the seventh has the first's" {
  tab = take_up(voyage_to(20.0, 6 * 360 + 5))
  tab.press("m")
  colors = List.filled_by(7, i => tab.attribute(css(".years li:nth-child({i + 1})"), "style"))
  expect Set.of(colors[..6]).size == 6 and colors[6] == colors[0]
}

test "the atlas says how to reach each landmark that isn't charted" {
  tab = set_out()
  tab.press("m")
  (meadow, island) = ("In open meadow.", "On an island. Cross at the cold edge.")
  (mud, scree) = ("Ringed by mud. Cross at the warm edge.", "Out on the scree. Bring full stores.")
  names = tab.texts(css(".landmarks b")).map(heading => "{heading.cut(',').0}")
  hints = tab.texts(css(".landmarks small"))
  expect List.filled_by(names.size, i => (names[i][..], hints[i][..])) == [
    ("First Landfall", meadow), ("Drowned Bell", island), ("Old Kiln", mud),
    ("Singing Stones", meadow), ("Stranded Lighthouse", island), ("Giant's Ribs", mud),
    ("Blind Observatory", scree), ("North Spindle", scree), ("South Spindle", scree),
  ]
}

test "reaching a landmark charts it, and the next one is named" {
  tab = take_up(voyage_to(14.0, 30))
  hold(tab, "up", 2s)
  expect tab.has_text(css(".toasts"), "First Landfall is charted.")
  expect text_of(tab, ".tally") == "1 of 9 landmarks charted"
    and tab.is_visible("Next: Drowned Bell")
  tab.press("m")
  expect text_of(tab, ".charted b") == "First Landfall, 14° N ✓"
  expect tab.is_visible("Charted: First Landfall") and tab.count(css(".landmarks li")) == 9
}

test "the last landmark completes the atlas, and the village can roll on" {
  tab = take_up(having_charted_all_but(voyage_to(14.0, 30), :landfall))
  hold(tab, "up", 2s)
  expect tab.is_visible("The atlas is complete")

  // It opens in place of a notice, so only its list says that the last hauls are open.
  expect tab.texts(css(".hauls .state")) == List.filled(5, "Open")
  tab.click("Close")
  expect tab.count(css(".toast")) == 0
  hold(tab, "up", 1s)
  expect not tab.is_visible("The atlas is complete")
  expect text_of(tab, ".goal > *") == "9 of 9 landmarks charted"
}

test "a lost village's complete atlas says nothing of rolling on, until its second try" {
  set_time_limit(2m)
  tab = take_up(lost_with(9))
  tab.click("Read its atlas")
  expect text_of(tab, ".triumph") == "Every landmark is charted."
  tab.click("Close")
  tab.click("Try the year again")
  tab.press("m")
  expect text_of(tab, ".triumph")
    == "Every landmark is charted, and the village will tell of you for as long as it rolls."
      + " The sunset still needs following, if you'd like to go on."
}

test "whatever a lost village had finished, its atlas says just that, and that its year never was" {
  set_time_limit(2m)
  (charted, built) = (each(8, 9), each(4, 5))
  tab = take_up(lost_at(each(Attempt.all), lost_with(charted, built: built)), touch_screen: phone)
  tab.click("Read its atlas")
  var said = List<Text>()
  if built == 5 { said.push("The village is finished.") }
  if charted == 9 { said.push("Every landmark is charted.") }
  expect tab.texts(css(".triumph")) == said and text_of(tab, ".years b") == "Year 1: Never finished"
}

test "the sun waits while the atlas is open, and a key let go in there isn't stuck" {
  tab = set_out()
  tab.key_down("up")
  wait(1s)
  tab.press("m")
  tab.key_up("up")
  wait(10s)
  tab.press("m")
  wait(10s)
  expect tab.count(css("dialog")) == 0 and text_of(tab, ".stores b") == "99%"
}

test "no button lies over the map on a phone" {
  tab = set_out()
  tab.resize(390, 800)
  tab.press("m")
  map = tab.bounding_box(css(".whole-map"))
  for button in tab.bounding_boxes(css("dialog button")) { expect not button.overlaps(map) }
}

test "each name on the map is large enough to read on a phone" {
  tab = set_out()
  tab.resize(390, 800)
  tab.press("m")
  expect tab.texts(css(".zoomable .name")) == Landmark.all.map(landmark => "{landmark.title}")
  for name in tab.bounding_boxes(css(".zoomable .name")) { expect name.height >= 12.0 }
}

// The square that reaches this many pixels each way from a place on the map.
fn around(map: BoundingBox, place: Vector, reach: F64) -> BoundingBox {
  north = sphere.latitude_of(place)
  west = if north.abs() > 89.9 { 180.0 } else { sphere.longitude_of(place) }
  BoundingBox {
    x: map.x + map.width * (1.0 - west / 360.0) - reach,
    y: map.y + map.height * (90.0 - north) / 180.0 - reach,
    width: 2.0 * reach,
    height: 2.0 * reach,
  }
}

// Layout is rounded to a small part of a pixel.
fn is_within(inner: BoundingBox, outer: BoundingBox) -> Bool {
  outer.x - 0.1 < inner.x < outer.x + outer.width - inner.width + 0.1
    and outer.y - 0.1 < inner.y < outer.y + outer.height - inner.height + 0.1
}

test "in any window, each name is whole, clear and by its landmark, and no button is on the map" {
  set_time_limit(2m)
  planet = Planet(each(home_seed, 2, 3))
  tab = take_up(Voyage { ..Voyage(planet), elapsed_ms: 1 })
  tab.press("m")
  for (width, height) in [
    (1280, 800), (800, 390), (568, 320), (600, 900), (390, 800), (360, 740), (320, 570),
  ] {
    tab.resize(width, height)
    map = tab.bounding_box(css(".whole-map"))
    key = tab.bounding_box(css(".key"))
    expect not tab.overflows_horizontally(css("dialog"))
    for button in tab.bounding_boxes(css("dialog button")) {
      expect not button.overlaps(map) and not button.overlaps(key)
    }

    names = tab.bounding_boxes(css(".zoomable .name"))
    for i, site in planet.sites {
      expect names[i].height >= 12.0 and is_within(names[i], map)
      expect names[i].overlaps(around(map, site.place, 10.0))
      expect names.count(other => other.overlaps(names[i])) == 1
      expect not names.any(name => name.overlaps(around(map, site.place, 1.5)))
    }
  }
}

test "in any window, the atlas opens with the whole map, its buttons and the hauls in sight" {
  set_time_limit(3m)

  // The fifth building opens it. With the South Spindle charted, it has the most to say.
  charted = each(List<Landmark>(), [Landmark.south_spindle])
  voyage = carrying(having_built(near_kiln(charted), Haul.all[1..]), :plates)
  tab = take_up(voyage, touch_screen: (800, 360))
  hold(tab, "up", 2s)
  for (width, height) in [
    (800, 360), (390, 800), (844, 390), (932, 430), (667, 375), (568, 320), (360, 640), (320, 570),
    (740, 481), (768, 1024), (1280, 600), (1280, 800),
  ] {
    tab.resize(width, height)
    tab.press("m")
    tab.press("m")
    dialog = tab.bounding_box(css("dialog"))
    parts = [
      css(".whole-map"),
      "Zoom in",
      "Zoom out",
      "Show all",
      "Close",
      css("h3", text: "Hauls"),
      css(".triumph", text: "The village is finished."),
    ].map(part => tab.bounding_box(part))
    for part in parts {
      expect is_within(part, dialog) and parts.count(other => other.overlaps(part)) == 1
    }

    expect not tab.overflows_horizontally(css("dialog"))
  }
}

test "on a touch screen, the buttons stay clear of a map that's zoomed in" {
  tab = set_out(touch_screen: phone)
  tab.tap("Atlas")
  whole = tab.bounding_box(css(".whole-map"))
  tab.tap("Zoom in")
  frame = tab.bounding_box(css(".zoomable-frame"))
  expect frame == whole and tab.bounding_box(css(".whole-map")).width == 2.0 * whole.width
  for button in tab.bounding_boxes(css("dialog button")) { expect not button.overlaps(frame) }
}

test "zooming in enlarges the names less than the land" {
  tab = set_out()
  tab.press("m")
  name = css(".name", text: "Old Kiln")
  height = tab.bounding_box(name).height
  tab.click("Zoom in")
  tab.click("Zoom in")
  expect tab.bounding_box(name).height.is_near(2.0 * height, 0.1)
}

test "the village's dot is where the village is, and no name hides it" {
  voyage = voyage_to(12.0, 131)
  tab = take_up(voyage)
  tab.resize(390, 800)
  tab.press("m")
  (map, dot) = (tab.bounding_box(css(".whole-map")), tab.bounding_box(css(".village")))
  expect is_within(dot, around(map, voyage.crawler.place, 4.0))
  expect dot.overlaps(tab.bounding_box(css(".name", text: "Old Kiln")))

  // This fails if anything else is on top.
  tab.point_at(css(".village"), 4.0, 4.0)
}

test "the whole of the village's dot shows at a pole" {
  tab = take_up(voyage_to(each(89.9, -89.9), 60))
  tab.press("m")
  expect is_within(tab.bounding_box(css(".village")), tab.bounding_box(css(".whole-map")))
}
