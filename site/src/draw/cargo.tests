import test_tabs { BrowserTab, TestColor, css, wait }
import ../helpers { click_in_atlas, follow, open_title, take_up, voyage_to }
import ../rules/fixtures { carrying, choosing, having_built, lost_to }
import ../rules/voyage { Voyage }

with test_tabs

// Where each building is on the screen, in the table's order, and then the load.
const spots = [
  (630.0, 355.0), (668.0, 386.0), (613.0, 393.0), (605.0, 421.0), (662.0, 417.0), (641.0, 436.0),
]

fn colors(tab: BrowserTab) -> List<TestColor> {
  spots.map(((x, y)) => tab.color_at(css(".stage"), x, y))
}

// The color at each spot, for each of these voyages.
fn pictures(voyages: [Voyage]) -> List<List<TestColor>> {
  tab = open_title()
  tab.set_reduced_motion(true)
  tab.set_frame_rate(2)
  voyages.map(voyage => {
    follow(tab, voyage)
    colors(tab)
  })
}

fn differ(a: TestColor, b: TestColor) -> Bool {
  (a.r - b.r).abs() + (a.g - b.g).abs() + (a.b - b.b).abs() > 40
}

fn changed_spots(was: [TestColor], now: [TestColor]) -> List<Int> {
  List.filled_by(spots.size, i => i).filter(i => differ(was[i], now[i]))
}

test "each building is drawn in a place of its own" {
  set_time_limit(2m)
  bare = voyage_to(20.0, 5)
  seen = pictures([bare] + Haul.all.map(haul => having_built(bare, [haul])))
  expect seen[1..].map(picture => changed_spots(seen[0], picture)) == [[0], [1], [2], [3], [4]]
}

test "each load is drawn aboard in a color of its own, but not before it's fetched" {
  set_time_limit(2m)
  bare = voyage_to(20.0, 5)
  seen = pictures([bare, choosing(bare, :jars)] + Haul.all.map(haul => carrying(bare, haul)))
  expect seen[1..].map(picture => changed_spots(seen[0], picture)) == [[], [5], [5], [5], [5], [5]]
  loads = seen[2..].map(picture => picture[5])
  for load in loads { expect loads.count(other => differ(load, other)) == 4 }
}

test "a load that's given up leaves the picture at once" {
  tab = take_up(carrying(voyage_to(20.0, 5), :lenses))
  laden = colors(tab)
  click_in_atlas(tab, "Give it up")
  wait(250ms)
  expect changed_spots(laden, colors(tab)) == [5]
}

test "a building is still drawn in a second try at the year that built it" {
  set_time_limit(2m)
  bare = voyage_to(20.0, 5)
  seen = [bare, having_built(bare, [:plates])].map(voyage => {
    tab = take_up(lost_to(voyage, :cold))
    tab.click("Try the year again")
    wait(250ms)
    picture = colors(tab)
    tab.close()
    picture
  })

  expect changed_spots(seen[0], seen[1]) == [0]
}
