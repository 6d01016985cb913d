// "Try the year again", as a player meets it.
import json
import test_tabs { BrowserTab, css, wait }
import ./helpers {
  frozen, hold, near_kiln, nudge, open_title, reload, saved_voyage, set_out, store_voyage, take_up,
  text_of, voyage_to,
}
import ./rules/fixtures { choosing, having_built, lost_to }
import ./rules/planet { Planet, home_seed }
import ./rules/sphere { Vector }
import ./rules/village { Village, percent }
import ./rules/voyage { Voyage, YearStart }

with test_tabs

const try_again = "Try the year again"
const spent = "This year has had its second try."

fn freeze(tab: BrowserTab) {
  wait(30s)
  expect text_of(tab, "dialog h2") == "The sunset got away"
}

fn readings(tab: BrowserTab) -> Text { text_of(tab, "h1, .gauge b, .thermometer p") }

// What the atlas says of each year.
fn lines(tab: BrowserTab) -> List<Text> {
  if tab.is_visible("Read its atlas") { tab.click("Read its atlas") } else { tab.press("m") }
  said = List.filled_by(
    tab.count(css(".years li")),
    i => text_of(tab, ".years li:nth-child({i + 1}) > *"),
  )
  if tab.is_visible("Read its atlas") { tab.click("Read its atlas") } else { tab.press("m") }
  said
}

test "the first year can be tried again once, and so can the next village's" {
  set_time_limit(3m)
  tab = set_out()
  hold(tab, "up", 5s)
  freeze(tab)
  expect 28_500 < saved_voyage(tab).elapsed_ms < 29_500
  expect tab.is_focused(try_again) and not tab.is_visible(spent)
  tab.press("enter")
  for _ in 0..2 {
    expect readings(tab) == "Year 1 | 0% | 100% | 100% | 15 °C | Meadow road | 20° N"
    expect tab.has_text(css(".advice"), "The sun waits until you steer.")
    wait(3s)
  }

  expect lines(tab) == ["Year 1: Under way | 0 km | Second try"]
  hold(tab, "up", 3s)
  expect lines(tab) == ["Year 1: Under way | 46 km · 45 on road | Second try"]
  nudge(tab, "down")
  freeze(tab)
  for _ in 0..2 {
    expect tab.is_visible(spent) and not tab.is_visible(try_again)
    expect tab.is_focused("Set out again")
    reload(tab)
  }

  tab.click("Set out again")
  expect lines(tab) == ["Year 1: Under way | 0 km"]
  nudge(tab, "down")
  freeze(tab)
  expect tab.is_focused(try_again) and not tab.is_visible(spent)
}

fn near_new_year() -> Voyage {
  Voyage {
    ..voyage_to(20.0, 358),
    elapsed_ms: 176_000,
    village: Village { health: 50_000, stores: 50_000 },
  }
}

test "the second year goes back to its own start, whether or not the first had a second try" {
  set_time_limit(3m)
  (mark, ending) =
    each((`"is_second_try":false`, " on road"), (`"is_second_try":true`, " | Second try"))
  text = json.encode(near_new_year()).replace(`"is_second_try":false`, mark)
  tab = take_up(json.decode<Voyage>(text))
  hold(tab, "up", 3s)
  freeze(tab)
  expect 202_500 < saved_voyage(tab).elapsed_ms < 203_500
  first_line = copy lines(tab)[0]
  expect first_line.starts_with("Year 1: The Steady Year") and first_line.ends_with(ending)
  reload(tab)
  tab.click(try_again)
  expect readings(tab) == "Year 2 | 0% | 100% | 100% | 28 °C | Meadow road | 20° N"
  expect lines(tab) == [first_line, "Year 2: Under way | 0 km | Second try"]
}

test "a second try can begin in the heat, which does no harm until the village is steered" {
  set_time_limit(2m)
  tab = take_up(Voyage { ..voyage_to(20.0, 358), elapsed_ms: 172_000 })
  hold(tab, "up", 1500ms)
  expect text_of(tab, "h1") == "Year 2"
  freeze(tab)
  tab.click(try_again)
  wait(3s)
  expect text_of(tab, ".degrees") == "45 °C" and text_of(tab, ".health b") == "100%"
  nudge(tab, "up")
  expect text_of(tab, ".advice p") == "Too hot! Stop, or drive away from the sun."
}

test "a grove that was picked has its fruit back" {
  set_time_limit(2m)
  tab = take_up(voyage_to(25.0, 25))
  hold(tab, "up", 2s)
  freeze(tab)
  [grove] = saved_voyage(tab).picked.keys() else panic("just one grove is on the way")
  planet = Planet(home_seed)
  expect not saved_voyage(tab).is_ripe(planet, grove)
  tab.click(try_again)
  expect saved_voyage(tab).is_ripe(planet, grove)
}

test "fruit is drawn again even for a village that was lost in the step that began its year" {
  var lost = voyage_to(25.0, 25)
  _ = lost.advance(Planet(home_seed), Vector.zero(), 2000)
  lost.year_start = YearStart { elapsed_ms: lost.elapsed_ms, crawler: lost.crawler, aboard: none }
  tab = take_up(lost_to(lost, :cold))
  expect tab.color_at(css(".stage"), 690.0, 396.0).r < 100
  tab.click(try_again)
  wait(250ms)
  expect tab.color_at(css(".stage"), 690.0, 396.0).r > 220
}

test "the year's landmarks, its building and the chosen haul are kept, even after a reload" {
  set_time_limit(2m)
  village = choosing(having_built(near_kiln([]), [:plates]), :jars)
  tab = take_up(lost_to(village, :heat))
  tab.click(try_again)
  for _ in 0..2 {
    expect text_of(tab, ".goal > *")
      == "3 of 9 landmarks charted | Fetch the jars at Old Kiln | 444 km away, at 3° N"
    expect lines(tab) == [
      "Year 1: Under way | 0 km | Second try"
        + " | Charted: First Landfall, Old Kiln, Stranded Lighthouse | Built: Sunshade",
    ]
    reload(tab)
  }
}

test "a save from before there were second tries gets the button from its next new year on" {
  set_time_limit(2m)
  tab = take_up(Voyage { ..near_new_year(), year_start: none })
  is_driven = each(false, true)
  if is_driven { hold(tab, "up", 3s) } else { nudge(tab, "down") }
  freeze(tab)
  others = "New planet | Read its atlas | Set out again"
  expect text_of(tab, "dialog button")
    == (if is_driven { "{try_again} | {others}" } else { others })
  expect tab.is_focused(if is_driven { try_again } else { "Set out again" })
  expect tab.count(css("dialog p")) == 2
}

test "a second try that's taken in one tab is gone from another" {
  set_time_limit(2m)
  idle = take_up(frozen())
  tab = open_title()
  tab.click("Continue the voyage")
  expect idle.is_visible(try_again)
  tab.click(try_again)
  wait(100ms)
  expect not idle.is_visible(try_again)
  nudge(tab, "down")
  freeze(tab)
  idle.click("Continue the voyage")
  expect idle.is_visible(spent) and not idle.is_visible(try_again)
}

test "a tab that hasn't yet heard of another's second try takes that up, and doesn't make a third" {
  set_time_limit(2m)
  var other = frozen()
  other.try_again()
  _ = other.advance(Planet(home_seed), Vector.zero(), each(1000, 30_000))
  tab = take_up(frozen())
  store_voyage(tab, other, is_heard: false)
  tab.click(try_again)
  wait(100ms)
  expect saved_voyage(tab) == other
  tab.click("Continue the voyage")
  expect tab.is_visible(spent) == (other.lost_to is not none)
  expect text_of(tab, ".stores b") == "{percent(other.village.stores)}%"
}

test "a year has just one second try even while nothing can be saved" {
  set_time_limit(2m)
  tab = take_up(voyage_to(20.0, 18))
  tab.set_storage_full(true)
  nudge(tab, "down")
  freeze(tab)
  tab.click(try_again)
  expect readings(tab) == "Year 1 | 0% | 100% | 100% | 15 °C | Meadow road | 20° N"
  nudge(tab, "down")
  freeze(tab)
  expect tab.is_visible(spent) and not tab.is_visible(try_again)
}

test "a second try that couldn't be saved is offered again after a reload" {
  set_time_limit(2m)
  tab = take_up(frozen())
  tab.set_storage_full(true)
  tab.click(try_again)
  expect not tab.is_visible(try_again)
  reload(tab)
  expect tab.is_focused(try_again) and not tab.is_visible(spent)
}
