// What fits in each size of window. The atlas's own layout is in atlas_page.tests.
import test_tabs { BoundingBox, BrowserTab, css }
import ../helpers {
  Attempt, follow, frozen, hold, is_waiting, lost_at, lost_with, nudge, open_title, phone, set_out,
  store_voyage, take_up, voyage_after, voyage_to,
}
import ../rules/fixtures { carrying, choosing, having_charted, having_recorded, lost_to }
import ../rules/hauls { Haul }
import ../rules/landmark { Landmark }
import ../rules/planet { Planet, home_seed }
import ../rules/sphere

with test_tabs

const large_windows = [(1280, 800), (900, 600), (768, 1024)]

const small_windows = [
  (844, 390), (667, 375), (640, 360), (568, 320), (600, 900), (390, 800), (360, 640), (320, 570),
]

const windows: List<(Int, Int)> = large_windows[..] + small_windows

// The dashboard leaves the village and its own parts in sight.

fn village_in(width: Int, height: Int) -> BoundingBox {
  BoundingBox {
    x: F64(width) * 0.5 - 20.0,
    y: F64(height) * 0.52 - 20.0,
    width: 40.0,
    height: 40.0,
  }
}

test "in any window, nothing covers the village or what's needed to drive it" {
  set_time_limit(2m)

  // The Blind Observatory has the longest news, which is longer still if it opens a haul, and a
  // waiting sun has the longest advice.
  observatory = Planet(home_seed).sites[Int(Landmark.observatory)].place
  west = sphere.longitude_of(observatory).to_int_clamped(0, 360)
  charted = each(List<Landmark>(), [Landmark.north_spindle])
  tab = take_up(having_charted(voyage_to(54.0, west), charted), touch_screen: phone)
  nudge(tab, "up")
  tab.press("p")
  tab.press("p")
  for (width, height) in windows {
    tab.resize(width, height)
    village = village_in(width, height)
    parts = [".toast", ".advice p", ".fortunes", "nav", ".thermometer"].map(
      part => tab.bounding_box(css(part))
    )
    for part in parts {
      expect not part.overlaps(village) and parts.count(other => other.overlaps(part)) == 1
      expect part.x >= 0.0 and part.x + part.width <= F64(width)
      expect part.y >= 0.0 and part.y + part.height <= F64(height)
    }

    // News passes, so it may lie over these two. Advice may not.
    advice = tab.bounding_box(css(".advice p"))
    for part in [".goal", ".strip"] { expect not tab.bounding_box(css(part)).overlaps(advice) }
  }
}

test "on a phone, news of a landmark leaves the Pause button and the village's health in sight" {
  set_time_limit(2m)
  tab = take_up(voyage_to(14.0, 30))
  tab.resize(390, 800)
  hold(tab, "up", 2s)
  news = tab.bounding_box(css(".toast"))
  expect not news.overlaps(tab.bounding_box("Pause"))
  expect not news.overlaps(tab.bounding_box(css(".health")))
}

test "in any window, the note is by the Circuit gauge, and neither covers anything nor is covered" {
  set_time_limit(2m)

  // The South Spindle has the longer note. Its news is still up, and the advice is at its longest.
  tab = take_up(voyage_to(-84.0, 90), touch_screen: phone)
  hold(tab, "left", 5s)
  hold(tab, "right", 2s)
  tab.press("p")
  tab.press("p")
  for (width, height) in windows[..] + [(800, 360), (932, 430), (740, 481), (1024, 460)] {
    tab.resize(width, height)
    parts = [
      ".circling", ".advice p", "h1", ".circuit", ".health", ".stores", "nav", ".thermometer",
    ].map(part => tab.bounding_box(css(part)))
    passing = [".toast", ".goal", ".strip"].map(part => tab.bounding_box(css(part)))
    for part in parts {
      expect parts.count(other => other.overlaps(part)) == 1
      expect not part.overlaps(village_in(width, height))
      expect not passing.any(other => other.overlaps(part))
    }

    note = tab.bounding_box(css(".circling"))
    around = BoundingBox {
      x: note.x - 12.0,
      y: note.y - 12.0,
      width: note.width + 24.0,
      height: note.height + 24.0,
    }

    expect around.overlaps(tab.bounding_box(css(".circuit")))
    expect note.x >= 0.0 and note.x + note.width <= F64(width) and note.y >= 0.0
    expect not tab.overflows_horizontally(css(".circling"))
  }
}

test "in any window, no haul's goal covers anything, with the note at a pole or without it" {
  set_time_limit(5m)

  // The atlas is complete, the advice is at its longest, and the South Spindle has the longer note.
  var voyage = having_charted(voyage_to(-84.0, 90), Landmark.all)
  has_note = each(true, false)
  if has_note {
    voyage = having_recorded(voyage, copy voyage.crawler.place, sphere.place_at(-84.0, 330.0))
  }

  tab = open_title(touch_screen: phone)
  tab.set_frame_rate(1)
  for hauling in Haul.all.flat_map(haul => [choosing(voyage, haul), carrying(voyage, haul)]) {
    follow(tab, hauling, pointer: :finger)
    expect tab.count(css(".errand")) == 1
    expect tab.is_visible("Circle the Spindle counterclockwise to make up lost ground.") == has_note
    for (width, height) in small_windows[..] + [(800, 360), (932, 430)] {
      tab.resize(width, height)
      goal = tab.bounding_box(css(".goal"))
      others = css(".circling, .advice p, h1, .gauge, nav, .thermometer, .strip")
      for other in tab.bounding_boxes(others) + [village_in(width, height)] {
        expect not goal.overlaps(other)
      }

      expect not tab.bounding_box(css(".advice p")).overlaps(village_in(width, height))
      expect not tab.overflows_horizontally(css(".goal"))
    }
  }
}

// The title and the dialogs open with what matters in sight.

test "in any window, the title fits" {
  tab = open_title(saved: voyage_to(20.0, 1), touch_screen: phone)
  for (width, height) in windows {
    tab.resize(width, height)
    expect not tab.overflows_horizontally(css(".title"))
  }
}

test "the pause screen fits on a phone either way up" {
  tab = set_out()
  for (width, height) in [(390, 800), (800, 360)] {
    tab.resize(width, height)
    tab.press("p")
    dialog = tab.bounding_box(css("dialog"))
    for part in tab.bounding_boxes(css("dialog h2, .hauling, dialog button")) {
      expect dialog.y < part.y and part.y + part.height < dialog.y + dialog.height
    }

    tab.press("p")
  }
}

fn expect_all_in_sight(tab: BrowserTab, width: Int, height: Int) {
  dialog = tab.bounding_box(css("dialog"))
  expect 0.0 < dialog.x and dialog.x + dialog.width < F64(width)
  expect 0.0 < dialog.y and dialog.y + dialog.height < F64(height)
  for part in tab.bounding_boxes(css("dialog :is(h2, p, button)")) {
    expect dialog.x < part.x and part.x + part.width < dialog.x + dialog.width
    expect dialog.y < part.y and part.y + part.height < dialog.y + dialog.height
  }
}

test "the dialog of a loss opens with its heading and all its buttons in sight on a small phone" {
  set_time_limit(3m)
  tab = if each(true, false) { open_title(touch_screen: phone) } else { open_title() }
  tab.set_frame_rate(2)

  // These are the commonest heading and the longest.
  burned = lost_to(voyage_after(97, 20.0), :heat)
  var buttons = List<Int>()
  for lost in [frozen()] + Attempt.all.map(attempt => lost_at(attempt, burned)) {
    follow(tab, lost)
    for (width, height) in [(320, 570), (568, 320)] {
      tab.click("Read its atlas")
      tab.resize(width, height)
      tab.click("Close")
      expect_all_in_sight(tab, width, height)
    }

    buttons.push(tab.count(css("dialog button")))
  }

  expect buttons == [4, 4, 3, 3]
}

fn starts_at_its_heading(tab: BrowserTab, screen: Str) -> Bool {
  top = tab.bounding_box(css(screen)).y
  0.0 <= top < tab.bounding_box(css("{screen} :is(h1, h2)")).y
}

test "every screen opens at its heading on a small phone, and Enter still rolls on from a pause" {
  set_time_limit(2m)
  (width, height) = each((320, 570), (568, 320), (360, 640), (667, 375))
  tab = take_up(voyage_to(20.0, 1), touch_screen: (width, height))
  var scrolled = List<Text>()
  for button in ["Atlas", "Pause"] {
    tab.click(button)
    if not starts_at_its_heading(tab, "dialog") { scrolled.push(button) }
    tab.press("escape")
  }

  // "Roll on" has the focus, even where it's out of sight.
  tab.tap("Pause")
  if not starts_at_its_heading(tab, "dialog") { scrolled.push("Pause, by a finger") }
  tab.press("enter")
  expect tab.count(css("dialog")) == 0 and is_waiting(tab)

  store_voyage(tab, lost_with(1))
  if not starts_at_its_heading(tab, ".title") { scrolled.push("the title") }
  for button in ["Continue the voyage", "Set out again", "Keep it", "New planet"] {
    tab.press_in(button, "enter")
    if button != "Keep it" and not starts_at_its_heading(tab, "dialog:last-of-type") {
      scrolled.push(button)
    }
  }

  expect scrolled == []
}
