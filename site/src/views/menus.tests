import test_tabs { css, wait }
import ../helpers {
  hold, nudge, press_at, reload, set_out, take_up, text_of, voyage_after, voyage_to,
}
import ../rules/fixtures { having_charted, lost_to, warming }
import ../rules/landmark { Landmark }
import ../rules/village { Village }
import ../rules/voyage { Voyage }

with test_tabs

// The title and the pause screen.

test "the title, the pause screen and the finished atlas speak of the village's own side" {
  set_time_limit(2m)
  voyage = having_charted(voyage_after(each(91, 1), each(20.0, -89.0)), Landmark.all)
  tab = take_up(voyage)
  tab.press("p")
  paused = tab.screen()
  paused_hints = tab.texts(css(".primer li"))
  tab.click("Roll on")
  tab.click("Atlas")
  atlas = tab.screen()
  tab.reload()
  title = tab.screen()

  (here, far_side) = if warming(voyage) > 0.0 {
    ("sunrise", "sunset")
  } else {
    ("sunset", "sunrise")
  }

  for screen in [title, paused, atlas] { expect not screen.contains(far_side) }

  expect title.contains("don't let the {here} get away")
  expect atlas.contains("The {here} still needs following")

  // The edges swap places at dawn, but ice is always at the cold one, and baked mud at the warm.
  for hints in [tab.texts(css(".primer li")), paused_hints] {
    expect hints == [
      "Lakes freeze solid at 0 °C, so cross one at the cold edge.",
      "Mud bakes firm at 30 °C, so cross it at the warm edge.",
      "Fruit trees fill your stores as you pass close by.",
      "Your tracks are fast roads on the next lap.",
      "The poles are the short way round, but rough and bare.",
    ]
  }
}

test "the pause screen explains hauls" {
  tab = set_out()
  tab.press("p")
  expect tab.has_text(css(".hauling"), "choose it in the atlas")
  expect tab.has_text(css(".hauling"), "A load slows you to 70%, except on a firm road.")
}

// The dialog of a loss.

test "the dialog of a loss counts full years, and only its buttons close it" {
  set_time_limit(2m)
  tab = take_up(lost_to(voyage_to(20.0, 400), :cold))
  summary = "The village lasted 1 full year, and charted 0 of 9 landmarks."
  for key in ["escape", "m", "p"] {
    tab.press(key)
    expect tab.is_visible(summary) and tab.count(css("dialog")) == 1
  }

  press_at(tab, :mouse, (4.0, 4.0))
  tab.pointer_up()
  expect tab.is_visible(summary) and tab.count(css("dialog")) == 1
}

test "each loss to the weather is headed by what the sun was doing there" {
  set_time_limit(2m)

  // These times are on either side of midnight and of noon.
  var voyage = voyage_after(each(44, 47, 134, 137), each(5.0, -78.0))
  voyage.village.health = 1
  tab = take_up(voyage)
  nudge(tab, "left")
  heading = match (voyage.degrees() > 40, warming(voyage) > 0.0) {
    (true, true) => "The day caught up with you"
    (true, false) => "You caught up with the day"
    (false, true) => "You outran the dawn"
    (false, false) => "The sunset got away"
  }

  expect text_of(tab, "dialog h2") == heading
}

test "the day catches up with a village that stands still at dawn, and a reload says the same" {
  set_time_limit(2m)
  tab = take_up(voyage_after(97, 20.0))
  nudge(tab, "down")
  wait(16s)
  expect text_of(tab, "dialog h2") == "The day caught up with you"
  reload(tab)
  expect text_of(tab, "dialog h2") == "The day caught up with you"
}

test "a village that drives into the night from the dawn side has outrun the dawn" {
  set_time_limit(2m)
  tab = take_up(voyage_after(84, 20.0))
  expect text_of(tab, ".degrees") == "-12 °C"
  nudge(tab, "down")
  expect text_of(tab, ".advice p") == "Too cold! Drive toward the sun."
  hold(tab, "down", 25s)
  expect text_of(tab, "dialog h2") == "You outran the dawn"
}

test "a village that drives into the night from the dusk side has let the sunset get away" {
  set_time_limit(2m)
  tab = set_out()
  hold(tab, "down", 14s)
  expect text_of(tab, "dialog h2") == "The sunset got away"
}

test "a village that starves or sinks is told so" {
  set_time_limit(2m)

  // The second is in the Drowned Bell's lake. Each is at sunset.
  (latitude, west, heading) =
    each((20.0, 1, "The stores ran out"), (25.0, 82, "The ground gave way"))
  tab = take_up(Voyage { ..voyage_to(latitude, west), village: Village { health: 1, stores: 0 } })
  nudge(tab, "left")
  expect text_of(tab, "dialog h2") == heading
}
