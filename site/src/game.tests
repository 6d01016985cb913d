import test_tabs { open_blank_tab, wait }
import ./helpers {
  follow, hold, near_kiln, nudge, open_title, reload, saved_voyage, set_out, take_up, text_of,
  voyage_to,
}
import ./rules/crawler { Crawler }
import ./rules/fixtures {
  carrying, choosing, having_built, having_charted, having_left_a_road, lost_to,
}
import ./rules/lookout
import ./rules/village { Village }

with test_tabs

test "a voyage goes on from where it was after a reload" {
  tab = set_out()
  hold(tab, "up", 2s)
  tab.press("p")
  expect saved_voyage(tab).elapsed_ms == 2000
  reload(tab)
  hold(tab, "up", 4s)
  expect 5000 <= saved_voyage(tab).elapsed_ms < 5250
}

test "a grove that was picked is still bare after a reload" {
  tab = take_up(Voyage { ..voyage_to(25.0, 25), village: Village { stores: 50_000 } })
  nudge(tab, "up")
  expect text_of(tab, ".stores b") == "65%"
  tab.press("p")
  expect saved_voyage(tab).picked.size == 1
  reload(tab)
  nudge(tab, "up")
  expect text_of(tab, ".stores b") == "65%"
}

test "every part of a saved voyage goes on after a reload, or after another tab's save" {
  set_time_limit(2m)

  // No part is as a new voyage has it, apart from `lost_to`, which menus.tests reloads.
  world = Planet(2)
  trip = having_left_a_road(having_charted(voyage_to(20.0, 365), [:bell]))
  groves = world.globe.tiles[trip.crawler.tile].neighbors[..2]
  var was = Voyage {
    seed: 2,
    elapsed_ms: trip.elapsed_ms,
    crawler: Crawler { ..trip.crawler, speed: 0.01 },
    village: Village { health: 60_000, stores: 40_000 },
    atlas: trip.atlas,
    roads: trip.roads,
    is_on_road: true,
    picked: Map.of(groves, tile => (tile, 170_000)),
    hauls: carrying(having_built(trip, [:jars, :plates]), :bones).hauls,
    year_start: trip.year_start,
  }

  is_from_another_tab = each(false, true)
  tab = if is_from_another_tab { set_out() } else { take_up(was) }
  if is_from_another_tab { follow(tab, was) }

  // Only a voyage that's under way is saved, so opposite keys let one frame pass.
  tab.key_down("down")
  tab.key_down("up")
  wait(250ms)
  tab.press("p")
  _ = was.advance(world, Vector.zero(), 250)
  expect saved_voyage(tab) == was
}

test "leaving the tab saves the voyage" {
  tab = set_out()
  hold(tab, "up", 1s)
  tab.hide()
  expect saved_voyage(tab).elapsed_ms == 1000
}

test "a voyage on another planet is taken up on that planet" {
  km = [home_seed, 2].map(seed => {
    world = Planet(seed)
    lookout.km_to(world.sites[0], Voyage(world))
  })

  tab = take_up(Voyage { ..Voyage(Planet(2)), elapsed_ms: 1 })
  expect km[0] != km[1] and tab.is_visible("{km[1]} km away, at 14° N")
}

test "a frame that's a second late costs the village only a quarter of a second" {
  tab = set_out()
  tab.set_frame_rate(1)
  wait(2s)
  hold(tab, "up", 4s)
  tab.press("p")
  expect saved_voyage(tab).elapsed_ms == 1000
}

test "a second tab follows the first one's voyage" {
  idle = open_title()
  tab = set_out()
  expect idle.is_visible("Set out")
  hold(tab, "up", 1s)
  tab.press("p")
  wait(100ms)
  expect idle.is_visible("Continue the voyage")
}

test "a tab that's left in the atlas can't choose over the load that another tab has fetched" {
  set_time_limit(2m)
  idle = take_up(choosing(near_kiln([:landfall]), :jars))
  idle.press("m")
  expect idle.is_enabled("Choose the hull plates")
  tab = open_title()
  tab.click("Continue the voyage")
  hold(tab, "up", 2s)
  tab.press("p")
  wait(100ms)
  idle.click("Continue the voyage")
  idle.press("m")
  expect idle.is_disabled("Choose the hull plates") and saved_voyage(idle).hauls.aboard() == :jars
}

test "once storage is full, a notice says so, play goes on, and a reload finds the last good save" {
  tab = set_out()
  hold(tab, "up", 1s)
  tab.press("p")
  tab.set_storage_full(true)
  tab.click("Roll on")
  hold(tab, "up", 5s)
  expect tab.screen().contains("couldn't be saved") and text_of(tab, ".stores b") == "94%"
  reload(tab)
  expect text_of(tab, ".stores b") == "99%"
}

test "a save that can't be read gives a new voyage" {
  tab = open_blank_tab()
  tab.store(:local, "voyage", `{"seed": 1, "crawler": 7}`)
  tab.visit("/")
  expect tab.is_visible("Set out")
}

test "sound stays off after a reload" {
  tab = set_out()
  expect tab.attribute("Sound", "aria-pressed") == "true"
  tab.click("Sound")
  tab.reload()
  tab.click("Set out")
  expect tab.attribute("Sound", "aria-pressed") == "false"
}

test "a new village starts on the road that the lost one left, and inherits nothing else" {
  lost = lost_to(having_left_a_road(having_charted(voyage_to(20.0, 400), [:bell])), :hunger)
  tab = take_up(lost)
  tab.click("Set out again")
  tab.click("Set out")
  expect saved_voyage(tab).roads == lost.roads
  expect text_of(tab, "h1") == "Year 1" and text_of(tab, ".gauge b") == "0% | 100% | 100%"
  expect text_of(tab, ".tally") == "0 of 9 landmarks charted"
  expect text_of(tab, ".thermometer p") == "15 °C | Meadow road | 20° N"
}
