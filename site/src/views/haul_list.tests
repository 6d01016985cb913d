import test_tabs { BrowserTab, css, wait }
import ../helpers {
  click_in_atlas, hold, near_kiln, nudge, reload, saved_voyage, take_up, text_of, voyage_to,
}
import ../rules/fixtures { carrying, choosing, having_built, having_left_a_road, lost_to }
import ../rules/village { Village }

with test_tabs

fn choices(tab: BrowserTab) -> List<Haul> {
  Haul.all.filter(haul => {
    button = css("[aria-label='Choose the {haul.load}']")
    tab.count(button) == 1 and tab.is_enabled(button)
  })
}

fn states(tab: BrowserTab) -> List<Text> { tab.texts(css(".hauls .state")) }

test "the atlas lists five hauls, and charting the second end of one opens it" {
  set_time_limit(2m)
  tab = take_up(near_kiln([:landfall]))
  tab.press("m")
  expect tab.texts(css(".hauls .ends")) == [
    "The hull plates, from First Landfall to Old Kiln",
    "The bronze, from Drowned Bell to Singing Stones",
    "The jars, from Old Kiln to Stranded Lighthouse",
    "The bones, from Giant's Ribs to First Landfall",
    "The lenses, from Blind Observatory to North Spindle",
  ]
  expect tab.texts(css(".hauls .prize")) == [
    "Sunshade Halves heat's harm",
    "Stove Halves cold's harm",
    "Granary Each grove gives 25%",
    "Pontoons Halves wading's harm",
    "Sunroom Health recovers 4% a second",
  ]
  expect states(tab)[..2] == ["Chart Old Kiln to open it", "Chart both to open it"]
  expect choices(tab).is_empty()

  tab.press("m")
  hold(tab, "up", 2s)
  expect tab.is_visible(
    "Old Kiln is charted. Leave clay here at dusk, and it's pottery by the next. A haul is open in the atlas."
  )
  tab.press("m")
  expect choices(tab) == [:plates] and saved_voyage(tab).hauls == hauls.Hauls()
  expect states(tab)[..3]
    == ["Open", "Chart both to open it", "Chart Stranded Lighthouse to open it"]
}

test "charting says nothing of hauls unless it opens one, even if another is open" {
  tab = take_up(near_kiln([:bell, :stones]))
  hold(tab, "up", 2s)
  expect tab.is_visible(
    "Old Kiln is charted. Leave clay here at dusk, and it's pottery by the next."
  )
}

test "a choice can be changed or given up, and each change is saved at once" {
  set_time_limit(2m)
  tab = take_up(near_kiln([:landfall, :kiln, :lighthouse]))
  tab.press("m")
  tab.click("Choose the hull plates")
  tab.click("Choose the jars")
  reload(tab)
  tab.press("m")
  expect (states(tab)[0], states(tab)[2]) == ("Open", "Chosen") and choices(tab) == [:plates]
  tab.click("Give it up")
  reload(tab)
  tab.press("m")
  expect choices(tab) == [:plates, :jars] and not tab.is_visible("Give it up")
}

test "a load that's delivered is built for good, and the next can come aboard at once" {
  set_time_limit(2m)
  tab = take_up(carrying(near_kiln([:lighthouse]), :plates))
  hold(tab, "up", 2s)
  expect tab.is_visible("The village has built the Sunshade. Halves heat's harm.")
  for _ in 0..2 {
    tab.press("m")
    expect tab.is_visible("Built: Sunshade") and states(tab)[0] == "Built in Year 1 ✓"
    expect choices(tab) == [:jars] and not tab.is_visible("Give it up")
    expect not tab.is_visible("The village is finished.")
    reload(tab)
  }

  click_in_atlas(tab, "Choose the jars")
  expect saved_voyage(tab).hauls.aboard() is none
  nudge(tab, "up")
  expect tab.is_visible("The village has taken the jars aboard.")
  tab.press("m")
  expect states(tab)[2] == "Aboard"
}

test "with a load aboard no other can be chosen, and giving it up sends it back" {
  set_time_limit(2m)
  tab = take_up(carrying(near_kiln([:lighthouse]), :plates))
  tab.press("m")
  expect choices(tab).is_empty() and states(tab)[0] == "Aboard"

  // The second click mustn't land on "Choose", which takes this button's place.
  tab.double_click("Give it up")
  tab.press("m")
  hold(tab, "up", 2s)
  tab.press("m")
  expect saved_voyage(tab).elapsed_ms == 60_000 and saved_voyage(tab).hauls == hauls.Hauls()
  tab.click("Choose the hull plates")
  expect states(tab)[0] == "Chosen"
}

test "each year's line lists what was built in it, in order" {
  first_year = having_built(voyage_to(20.0, 5), [:jars, :plates])
  tab = take_up(having_built(Voyage { ..voyage_to(20.0, 725), hauls: first_year.hauls }, [:bronze]))
  tab.press("m")
  lines = [1, 2, 3].map(year => {
    tab.texts(css(".years li:nth-child({year}) small")).filter(text => text.starts_with("Built"))
  })

  expect lines == [["Built: Granary, Sunshade"], [], ["Built: Stove"]]
  expect states(tab)[..2] == ["Built in Year 1 ✓", "Built in Year 3 ✓"]
}

test "the Granary and the Sunroom show on the gauges" {
  (built, gauges) = each((List<Haul>(), "54% | 63%"), ([:jars, :lenses], "58% | 73%"))
  village = Village { health: 50_000, stores: 50_000 }
  tab = take_up(having_built(Voyage { ..voyage_to(25.0, 25), village }, built))
  hold(tab, "up", 2s)
  expect text_of(tab, ".health b, .stores b") == gauges
}

test "the fifth building opens the atlas and finishes the village, which can roll on" {
  set_time_limit(2m)
  tab = take_up(carrying(having_built(near_kiln([]), Haul.all[1..]), :plates))
  hold(tab, "up", 2s)
  expect tab.is_visible("The village is finished.") and not tab.is_visible("The atlas is complete")
  expect tab.is_visible("Built: Stove, Granary, Pontoons, Sunroom, Sunshade")
  finished_at = saved_voyage(tab).elapsed_ms
  wait(1s)
  tab.click("Close")
  hold(tab, "up", 1s)
  expect tab.count(css("dialog")) == 0
  tab.press("p")
  expect saved_voyage(tab).elapsed_ms == finished_at + 1000
}

test "a lost village can't choose or give up, and the next has its roads but no haul or building" {
  set_time_limit(2m)
  village = choosing(having_built(near_kiln([:lighthouse, :bell]), [:plates, :bones]), :bronze)
  lost = lost_to(having_left_a_road(village), :heat)
  tab = take_up(lost)
  tab.click("Read its atlas")
  expect states(tab)[2] == "Open" and choices(tab).is_empty() and tab.is_disabled("Give it up")
  tab.click("Close")
  tab.click("Set out again")
  tab.click("Set out")
  tab.press("m")
  expect states(tab) == List.filled(5, "Chart both to open it") and choices(tab).is_empty()
  expect saved_voyage(tab).roads == lost.roads and saved_voyage(tab).hauls == hauls.Hauls()
}
