import test_tabs { BrowserTab, css, wait }
import ../helpers {
  follow, frozen, hold, is_waiting, lost_with, middle_of, nudge, open_title, phone, press_at,
  reload, saved_voyage, set_out, store_voyage, take_up, text_of, voyage_after, voyage_to,
}
import ../rules/fixtures { having_charted, lost_to, warming }
import ../rules/landmark { Landmark }
import ../rules/planet { Planet, home_seed }
import ../rules/village { Village }
import ../rules/voyage { Voyage }

with test_tabs

test "the day catches up with a village that stands still at dawn, and a reload says the same" {
  set_time_limit(2m)
  tab = take_up(voyage_after(97, 20.0))
  nudge(tab, "down")
  wait(16s)
  expect text_of(tab, "dialog h2") == "The day caught up with you"
  reload(tab)
  expect text_of(tab, "dialog h2") == "The day caught up with you"
}

test "a village that drives into the night from the dawn side has outrun the dawn" {
  set_time_limit(2m)
  tab = take_up(voyage_after(84, 20.0))
  expect text_of(tab, ".degrees") == "-12 °C"
  nudge(tab, "down")
  expect text_of(tab, ".advice p") == "Too cold! Drive toward the sun."
  hold(tab, "down", 25s)
  expect text_of(tab, "dialog h2") == "You outran the dawn"
}

test "a village that drives into the night from the dusk side has let the sunset get away" {
  set_time_limit(2m)
  tab = set_out()
  hold(tab, "down", 14s)
  expect text_of(tab, "dialog h2") == "The sunset got away"
}

test "each loss to the weather is headed by what the sun was doing there" {
  set_time_limit(2m)

  // These times are on either side of midnight and of noon.
  var voyage = voyage_after(each(44, 47, 134, 137), each(5.0, -78.0))
  voyage.village.health = 1
  tab = take_up(voyage)
  nudge(tab, "left")
  heading = match (voyage.degrees() > 40, warming(voyage) > 0.0) {
    (true, true) => "The day caught up with you"
    (true, false) => "You caught up with the day"
    (false, true) => "You outran the dawn"
    (false, false) => "The sunset got away"
  }

  expect text_of(tab, "dialog h2") == heading
}

test "a village that starves or sinks is told so" {
  set_time_limit(2m)

  // The second is in the Drowned Bell's lake. Each is at sunset.
  (latitude, west, heading) =
    each((20.0, 1, "The stores ran out"), (25.0, 82, "The ground gave way"))
  tab = take_up(Voyage { ..voyage_to(latitude, west), village: Village { health: 1, stores: 0 } })
  nudge(tab, "left")
  expect text_of(tab, "dialog h2") == heading
}

test "the dialog of a loss counts full years, and only its buttons close it" {
  set_time_limit(2m)
  tab = take_up(lost_to(voyage_to(20.0, 400), :cold))
  summary = "The village lasted 1 full year, and charted 0 of 9 landmarks."
  for key in ["escape", "m", "p"] {
    tab.press(key)
    expect tab.is_visible(summary) and tab.count(css("dialog")) == 1
  }

  press_at(tab, :mouse, (4.0, 4.0))
  tab.pointer_up()
  expect tab.is_visible(summary) and tab.count(css("dialog")) == 1
}

test "a lost village can leave for a new planet, which has none of its years or roads" {
  set_time_limit(2m)
  tab = take_up(lost_to(voyage_to(20.0, 400), :cold))
  tab.click("New planet")
  expect tab.is_visible("Leave this planet?")
  expect tab.is_visible("Its roads and its atlas will be lost.")
  tab.click("Leave")
  wait(2s)
  expect text_of(tab, "h1") == "Year 1" and text_of(tab, ".ground") == "Meadow"
  expect saved_voyage(tab).seed != home_seed and saved_voyage(tab).roads.ruts.size == 1
  expect is_waiting(tab)
}

test "a pause at dawn doesn't say to hang back for a lake or to run ahead for mud" {
  tab = take_up(voyage_after(97, 20.0))
  tab.press("p")
  hints = text_of(tab, ".primer li")
  expect hints.contains("Lakes") and not hints.contains("hang back")
  expect hints.contains("Mud") and not hints.contains("run ahead")
}

test "the pause screen explains hauls, and fits on a phone either way up" {
  tab = set_out()
  for (width, height) in [(390, 800), (800, 360)] {
    tab.resize(width, height)
    tab.press("p")
    dialog = tab.bounding_box(css("dialog"))
    for part in tab.bounding_boxes(css("dialog h2, .hauling, dialog button")) {
      expect dialog.y < part.y and part.y + part.height < dialog.y + dialog.height
    }

    expect tab.has_text(css(".hauling"), "choose it in the atlas")
    expect tab.has_text(css(".hauling"), "A load slows you to 70%, except on a firm road.")
    tab.press("p")
  }
}

test "the title, the pause screen and the finished atlas speak of the village's own side" {
  set_time_limit(2m)
  voyage = having_charted(voyage_after(each(91, 1), each(20.0, -89.0)), Landmark.all)
  tab = take_up(voyage)
  tab.press("p")
  paused = tab.screen()
  tab.click("Roll on")
  tab.click("Atlas")
  atlas = tab.screen()
  tab.reload()
  title = tab.screen()

  (here, far_side) = if warming(voyage) > 0.0 {
    ("sunrise", "sunset")
  } else {
    ("sunset", "sunrise")
  }

  for screen in [title, paused, atlas] { expect not screen.contains(far_side) }

  expect title.contains("don't let the {here} get away")
  expect atlas.contains("The {here} still needs following")

  // The edges swap places at dawn, but ice is always at the cold one, and baked mud at the warm.
  for screen in [title, paused] {
    expect screen.contains("freeze solid at 0 °C, so cross one at the cold edge.")
    expect screen.contains("bakes firm at 30 °C, so cross it at the warm edge.")
  }
}

const question = "Give up the finished atlas?"

test "a finished atlas that's kept is still there, even after a reload" {
  set_time_limit(2m)
  tab = take_up(lost_with(9))
  tab.click("Set out again")
  expect tab.is_visible(question)
  if each(true, false) { tab.click("Keep it") } else { tab.press("escape") }
  expect not tab.is_visible(question) and tab.is_focused("Set out again")
  expect saved_voyage(tab) == lost_with(9)
  reload(tab)
  tab.click("Read its atlas")
  expect tab.count(css(".landmarks .charted")) == 9
}

test "a finished atlas that's given up leaves a new village with just the old roads" {
  tab = take_up(lost_with(9))
  tab.click("Set out again")
  tab.click("Set out")
  expect tab.count(css("dialog")) == 0 and text_of(tab, ".tally") == "0 of 9 landmarks charted"
  expect saved_voyage(tab).atlas.charted_count() == 0
  expect saved_voyage(tab).roads == lost_with(9).roads
}

test "an unfinished atlas is said to go with its village, and goes unasked after a second try" {
  tab = take_up(each_kind_of(lost_with(8))[1])
  expect tab.is_visible(
    "Its tracks remain, as roads for whoever sets out next. Its atlas will be lost when they do."
  )
  tab.click("Set out again")
  expect tab.count(css("dialog")) == 0 and text_of(tab, ".tally") == "0 of 9 landmarks charted"
}

const village_question = "Give up the finished village?"

test "a finished village with the South Spindle uncharted is given up only after a yes" {
  set_time_limit(2m)
  lost = lost_with(8, built: 5)
  tab = take_up(lost)
  tab.click("Set out again")
  expect tab.is_visible(village_question) and not tab.is_visible(question)
  if each(true, false) { tab.click("Keep it") } else { tab.press("escape") }
  expect not tab.is_visible(village_question) and saved_voyage(tab) == lost
  tab.click("Set out again")
  tab.click("Set out")
  expect tab.count(css("dialog")) == 0 and saved_voyage(tab).hauls.built.is_empty()
}

test "a finished village with a finished atlas is asked about the atlas alone" {
  tab = take_up(lost_with(9, built: 5))
  tab.click("Set out again")
  expect tab.is_visible(question) and not tab.is_visible(village_question)
  tab.click("Set out")
  expect tab.count(css("dialog")) == 0 and saved_voyage(tab).hauls.built.is_empty()
}

test "a second try asks nothing, whatever is finished" {
  set_time_limit(2m)
  (charted, built) = each((8, 5), (9, 5), (8, 4))
  tab = take_up(lost_with(charted, built: built))
  tab.click("Try the year again")
  expect tab.count(css("dialog")) == 0 and saved_voyage(tab).hauls.built.size == built
  expect text_of(tab, ".tally") == "{charted} of 9 landmarks charted"
}

const savable_question = "Give up this village?"

test "a village that can try its year again is given up only after a yes" {
  set_time_limit(2m)
  lost = each(lost_with(8, built: 4), lost_with(1))
  tab = take_up(lost)
  for decline in ["enter", "escape", "click"] {
    tab.click("Set out again")
    expect tab.is_visible(savable_question) and tab.is_focused("Keep it")
    if decline == "click" { tab.click("Keep it") } else { tab.press(decline) }
    expect not tab.is_visible(savable_question) and saved_voyage(tab) == lost
  }

  tab.click("Set out again")
  tab.click("Set out")
  expect tab.count(css("dialog")) == 0
  expect saved_voyage(tab) == lost.successor(Planet(home_seed))
}

test "an unfinished village goes without a question if it has no landmark or no second try" {
  set_time_limit(2m)
  kinds = each_kind_of(lost_with(8, built: 4))
  lost = each(lost_with(0), kinds[1], kinds[2])
  tab = take_up(lost)
  tab.click("Set out again")
  expect tab.count(css("dialog")) == 0
  expect saved_voyage(tab) == lost.successor(Planet(home_seed))
}

test "a held Enter asks about a finished atlas, and doesn't answer" {
  tab = take_up(lost_with(9))
  tab.focus("Set out again")
  tab.key_down("enter")
  for _ in 0..5 {
    expect tab.is_visible(question)
    wait(500ms)
    tab.key_repeat("enter")
  }

  tab.key_up("enter")
  expect tab.is_visible(question) and saved_voyage(tab) == lost_with(9)

  // A new press does answer, and in the way that loses nothing.
  tab.press("enter")
  expect not tab.is_visible(question) and saved_voyage(tab) == lost_with(9)
}

// The same loss at a year's first try, at its second, and in a save from before there were two.
fn each_kind_of(lost: Voyage) -> List<Voyage> {
  var again = copy lost
  again.try_again()
  [lost, Voyage { ..lost, atlas: again.atlas }, Voyage { ..lost, year_start: none }]
}

test "a double click asks about a finished or savable village, and doesn't answer" {
  set_time_limit(3m)
  (lost, asked) = each(
    each_kind_of(lost_with(9)).map(lost => (lost, question))
      + each_kind_of(lost_with(8, built: 5)).map(lost => (lost, village_question))
      + [(lost_with(1), savable_question)]
  )
  tab = take_up(lost)
  for (width, height) in [(1280, 800), (390, 800), (320, 570), (800, 360), (568, 320)] {
    tab.resize(width, height)
    button = tab.bounding_box("Set out again")
    tab.double_click("Set out again")
    expect tab.is_visible(asked) and saved_voyage(tab) == lost

    // Nor would a slow one, since neither answer comes up under the pointer.
    for answer in ["Set out", "Keep it"] { expect not tab.bounding_box(answer).overlaps(button) }

    tab.press("escape")
  }
}

test "a question about the atlas goes if another tab moves on, so it can't be about that tab's" {
  set_time_limit(2m)
  tab = take_up(lost_with(9))
  tab.click("Set out again")
  expect tab.is_visible(question)
  other = open_title()
  other.click("Continue the voyage")
  other.click("Set out again")
  other.click("Set out")
  wait(100ms)
  expect not tab.is_visible(question) and tab.is_visible(css(".title"))
}

fn expect_all_in_sight(tab: BrowserTab, width: Int, height: Int) {
  dialog = tab.bounding_box(css("dialog"))
  expect 0.0 < dialog.x and dialog.x + dialog.width < F64(width)
  expect 0.0 < dialog.y and dialog.y + dialog.height < F64(height)
  for part in tab.bounding_boxes(css("dialog :is(h2, p, button)")) {
    expect dialog.x < part.x and part.x + part.width < dialog.x + dialog.width
    expect dialog.y < part.y and part.y + part.height < dialog.y + dialog.height
  }
}

test "the dialog of a loss opens with its heading and all its buttons in sight on a small phone" {
  set_time_limit(3m)
  tab = if each(true, false) { open_title(touch_screen: phone) } else { open_title() }
  tab.set_frame_rate(2)

  // These are the commonest heading and the longest.
  burned = lost_to(voyage_after(97, 20.0), :heat)
  var buttons = List<Int>()
  for lost in [frozen()] + each_kind_of(burned) {
    follow(tab, lost)
    for (width, height) in [(320, 570), (568, 320)] {
      tab.click("Read its atlas")
      tab.resize(width, height)
      tab.click("Close")
      expect_all_in_sight(tab, width, height)
    }

    buttons.push(tab.count(css("dialog button")))
  }

  expect buttons == [4, 4, 3, 3]
}

test "a second tap where the title's button was doesn't discard a village that can try again" {
  set_time_limit(2m)
  lost = lost_with(8, built: 4)
  tab = take_up(lost, touch_screen: phone)
  tab.reload()
  spot = middle_of(tab.bounding_box("Continue the voyage"))
  for _ in 0..2 {
    press_at(tab, :finger, spot)
    tab.finger_up()
    wait(600ms)
  }

  expect saved_voyage(tab) == lost
  expect tab.is_visible(savable_question) and tab.is_visible("It can still try the year again.")
}

test "the question about leaving the planet goes if another tab drives on" {
  set_time_limit(2m)
  tab = set_out()
  tab.press("p")
  tab.click("New planet")
  expect tab.is_visible("Leave this planet?")
  other = open_title()
  other.click("Set out")
  hold(other, "up", 2s)
  other.press("p")
  wait(100ms)
  expect tab.count(css("dialog")) == 0 and tab.is_visible(css(".title"))
  expect saved_voyage(tab).seed == home_seed
}

test "whichever question is open goes unanswered if another tab changes the voyage" {
  set_time_limit(2m)
  (voyage, button) = each(
    (lost_with(9), "Set out again"),
    (lost_with(8, built: 5), "Set out again"),
    (lost_with(1), "Set out again"),
    (lost_with(1), "New planet"),
    (voyage_to(20.0, 40), "New planet"),
  )
  tab = take_up(voyage, touch_screen: phone)
  if voyage.lost_to is none { tab.press("p") }
  tab.click(button)
  expect tab.count(css("dialog")) == 2

  // This is lost too, so the question could come back with its dialog.
  other = lost_with(2)
  store_voyage(tab, other)
  wait(1s)
  expect tab.count(css("dialog")) == 0 and tab.is_visible(css(".title"))
  tab.click("Continue the voyage")
  expect tab.count(css("dialog")) == 1 and saved_voyage(tab) == other
}

test "a lost village's complete atlas says nothing of rolling on, until its second try" {
  set_time_limit(2m)
  tab = take_up(lost_with(9))
  tab.click("Read its atlas")
  expect text_of(tab, ".triumph") == "Every landmark is charted."
  tab.click("Close")
  tab.click("Try the year again")
  tab.press("m")
  expect text_of(tab, ".triumph")
    == "Every landmark is charted, and the village will tell of you for as long as it rolls."
      + " The sunset still needs following, if you'd like to go on."
}

test "whatever a lost village had finished, its atlas says just that, and that its year never was" {
  set_time_limit(2m)
  (charted, built) = (each(8, 9), each(4, 5))
  tab = take_up(each_kind_of(lost_with(charted, built: built))[each(0..2)], touch_screen: phone)
  tab.click("Read its atlas")
  var said = List<Text>()
  if built == 5 { said.push("The village is finished.") }
  if charted == 9 { said.push("Every landmark is charted.") }
  expect tab.texts(css(".triumph")) == said and text_of(tab, ".years b") == "Year 1: Never finished"
}

test "the pause screen opens at its heading on a small phone, and Enter still rolls on" {
  set_time_limit(2m)
  (width, height) = each((320, 570), (568, 320))
  tab = take_up(voyage_to(20.0, 1), touch_screen: (width, height))
  tab.tap("Pause")
  expect tab.bounding_box(css("dialog h2")).y > tab.bounding_box(css("dialog")).y
  tab.press("enter")
  expect tab.count(css("dialog")) == 0 and is_waiting(tab)
}

fn starts_at_its_heading(tab: BrowserTab, screen: Str) -> Bool {
  top = tab.bounding_box(css(screen)).y
  0.0 <= top <= tab.bounding_box(css("{screen} :is(h1, h2)")).y
}

test "every screen opens at its heading on a small phone" {
  set_time_limit(2m)
  (width, height) = each((320, 570), (568, 320), (360, 640), (667, 375))
  tab = take_up(voyage_to(20.0, 1), touch_screen: (width, height))
  var scrolled = List<Text>()
  for button in ["Atlas", "Pause"] {
    tab.click(button)
    if not starts_at_its_heading(tab, "dialog") { scrolled.push(button) }
    tab.press("escape")
  }

  store_voyage(tab, lost_with(1))
  if not starts_at_its_heading(tab, ".title") { scrolled.push("the title") }
  for button in ["Continue the voyage", "Set out again", "Keep it", "New planet"] {
    tab.press_in(button, "enter")
    if button != "Keep it" and not starts_at_its_heading(tab, "dialog:last-of-type") {
      scrolled.push(button)
    }
  }

  expect scrolled == []
}
