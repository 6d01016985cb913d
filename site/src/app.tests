import test_tabs { BrowserTab, becomes_true, css, wait }
import ./helpers { click_in_atlas, hold, set_out, take_up, text_of, voyage_to }
import ./rules/fixtures { carrying, having_charted }
import ./rules/landmark { Landmark }
import ./rules/voyage { Voyage }

with test_tabs

test "README.md's first drive charts First Landfall unharmed, even with a slow hand" {
  set_time_limit(2m)
  tab = set_out()
  expect text_of(tab, ".goal > *")
    == "0 of 9 landmarks charted | Next: First Landfall | 118 km away, at 14° N"
  tab.key_down("left")
  expect becomes_true(2s, () => text_of(tab, ".latitude") == "17° N")
  wait(each(0ms, 250ms, 500ms))
  tab.key_up("left")
  tab.key_down("up")
  expect becomes_true(10s, () => tab.count(css(".toast")) == 1)
  tab.key_up("up")
  expect tab.is_visible(
    "First Landfall is charted. The ship that brought us. It stood still for one night."
  )
  expect text_of(tab, ".health b") == "100%"
  tab.press("m")
  expect tab.is_visible("Charted: First Landfall")
}

test "the day is up the screen, and the night is down it" {
  tab = set_out()
  day = tab.color_at(css(".stage"), 640.0, 200.0)
  night = tab.color_at(css(".stage"), 640.0, 790.0)
  expect day.g > 140 and night.b > night.r and night.r < 100
}

test "the dashed lines are at the edges of the band" {
  // Each edge is asin(25 / 130) radians from the village, which the camera puts at these heights.
  tab = set_out()
  hot_edge = tab.color_at(css(".stage"), 642.0, 267.0)
  cold_edge = tab.color_at(css(".stage"), 642.0, 634.0)
  expect hot_edge.r > 170 and hot_edge.g < 110
  expect cold_edge.g > 160 and cold_edge.b > 200
}

test "a beam stands over each landmark until it's charted, even from beyond the horizon" {
  set_time_limit(2m)
  charted = each(Landmark.landfall, Landmark.bell)
  tab = take_up(having_charted(voyage_to(14.0, 26), [charted]))

  // A beam is green against the red sky. First Landfall's is straight ahead.
  is_lit = [(647.0, 60.0), (940.0, 174.0)].map(((x, y)) => {
    color = tab.color_at(css(".stage"), x, y)
    color.g > color.r - 20
  })

  expect is_lit == [charted != :landfall, charted != :bell]
}

// Whether the sky is pink over First Landfall, and over the Drowned Bell.
fn pink_beams(tab: BrowserTab) -> List<Bool> {
  wait(250ms)
  [(647.0, 60.0), (940.0, 174.0)].map(((x, y)) => {
    color = tab.color_at(css(".stage"), x, y)
    color.b > color.g + 60 and color.r > 180
  })
}

test "a pink beam stands over the chosen haul's next stop, even before the sun moves again" {
  set_time_limit(2m)
  voyage = having_charted(voyage_to(14.0, 26), [:landfall, :bell, :kiln, :stones])

  // The bones go to First Landfall.
  tab = take_up(carrying(voyage, :bones))
  expect pink_beams(tab) == [true, false]
  click_in_atlas(tab, "Give it up")
  expect pink_beams(tab) == [false, false]
  click_in_atlas(tab, "Choose the bronze")
  expect pink_beams(tab) == [false, true]
}

test "a village that drives into the night is lost, and the next one finds its tracks" {
  tab = set_out()
  meadow = tab.color_at(css(".stage"), 740.0, 417.0)
  hold(tab, "right", 2s)
  hold(tab, "down", 12s)
  expect tab.is_visible("The sunset got away")
  expect tab.is_visible("The village lasted 0 full years, and charted 0 of 9 landmarks.")
  tab.click("Set out again")
  wait(1s)
  expect not tab.is_visible("The sunset got away")
  expect tab.color_at(css(".stage"), 740.0, 417.0).r > meadow.r + 25
}

test "a lake is drawn as ice behind and water ahead, and the crawler stops where the ice does" {
  // This is the near shore of the Drowned Bell's lake, when the sunset is 10 degrees ahead.
  tab = take_up(Voyage { ..voyage_to(25.0, 78), elapsed_ms: 44_000 })
  ice = tab.color_at(css(".stage"), 780.0, 425.0)
  water = tab.color_at(css(".stage"), 610.0, 320.0)
  expect ice.r > 140 and ice.b > 200
  expect water.r < 80 and water.b > 120

  hold(tab, "up", 2500ms)
  expect text_of(tab, ".ground") == "Ice" and text_of(tab, ".health b") == "100%"
  expect text_of(tab, ".advice p") == "Open water ahead. It's only frozen near the cold edge."
}

test "mud that cools under the village mires it" {
  // This is the mud round the Old Kiln, when the sunset is 9 degrees behind.
  tab = take_up(Voyage { ..voyage_to(3.0, 126), elapsed_ms: 58_500 })
  expect text_of(tab, ".ground") == "Baked mud"
  hold(tab, "left", 250ms)
  wait(2s)
  expect text_of(tab, ".ground") == "Soft mud"
  expect text_of(tab, ".advice p") == "The ground has given way! Wade to firm ground."
}
