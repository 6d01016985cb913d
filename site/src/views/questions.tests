// The questions that are asked before a village or a planet is given up.
import test_tabs { css, wait }
import ../helpers {
  Attempt, hold, is_waiting, lost_at, lost_with, middle_of, open_title, phone, press_at, reload,
  saved_voyage, set_out, store_voyage, take_up, text_of, voyage_to,
}
import ../rules/fixtures { lost_to }
import ../rules/planet { Planet, home_seed }

with test_tabs

const atlas_question = "Give up the finished atlas?"
const village_question = "Give up the finished village?"
const savable_question = "Give up this village?"

// "New planet" always asks.

test "leaving for a new planet has to be confirmed" {
  tab = set_out()
  hold(tab, "up", 2s)
  tab.press("escape")
  tab.click("New planet")
  tab.click("Stay")
  expect saved_voyage(tab).seed == home_seed and saved_voyage(tab).roads.ruts.size > 1
  tab.click("New planet")
  tab.click("Leave")
  expect saved_voyage(tab).seed != home_seed and saved_voyage(tab).roads.ruts.size == 1
}

test "a lost village can leave for a new planet, which has none of its years or roads" {
  set_time_limit(2m)
  tab = take_up(lost_to(voyage_to(20.0, 400), :cold))
  tab.click("New planet")
  expect tab.is_visible("Leave this planet?")
  expect tab.is_visible("Its roads and its atlas will be lost.")
  tab.click("Leave")
  wait(2s)
  expect text_of(tab, "h1") == "Year 1" and text_of(tab, ".ground") == "Meadow"
  expect saved_voyage(tab).seed != home_seed and saved_voyage(tab).roads.ruts.size == 1
  expect is_waiting(tab)
}

// "Set out again" asks only about a village that has much to lose.

test "a finished atlas that's kept is still there, even after a reload" {
  set_time_limit(2m)
  tab = take_up(lost_with(9))
  tab.click("Set out again")
  expect tab.is_visible(atlas_question)
  if each(true, false) { tab.click("Keep it") } else { tab.press("escape") }
  expect not tab.is_visible(atlas_question) and tab.is_focused("Set out again")
  expect saved_voyage(tab) == lost_with(9)
  reload(tab)
  tab.click("Read its atlas")
  expect tab.count(css(".landmarks .charted")) == 9
}

test "a finished atlas that's given up leaves a new village with just the old roads" {
  tab = take_up(lost_with(9))
  tab.click("Set out again")
  tab.click("Set out")
  expect tab.count(css("dialog")) == 0 and text_of(tab, ".tally") == "0 of 9 landmarks charted"
  expect saved_voyage(tab).atlas.charted_count() == 0
  expect saved_voyage(tab).roads == lost_with(9).roads
}

test "a finished village with the South Spindle uncharted is given up only after a yes" {
  set_time_limit(2m)
  lost = lost_with(8, built: 5)
  tab = take_up(lost)
  tab.click("Set out again")
  expect tab.is_visible(village_question) and not tab.is_visible(atlas_question)
  if each(true, false) { tab.click("Keep it") } else { tab.press("escape") }
  expect not tab.is_visible(village_question) and saved_voyage(tab) == lost
  tab.click("Set out again")
  tab.click("Set out")
  expect tab.count(css("dialog")) == 0 and saved_voyage(tab).hauls.built.is_empty()
}

test "a finished village with a finished atlas is asked about the atlas alone" {
  tab = take_up(lost_with(9, built: 5))
  tab.click("Set out again")
  expect tab.is_visible(atlas_question) and not tab.is_visible(village_question)
  tab.click("Set out")
  expect tab.count(css("dialog")) == 0 and saved_voyage(tab).hauls.built.is_empty()
}

test "a village that can try its year again is given up only after a yes" {
  set_time_limit(2m)
  lost = each(lost_with(8, built: 4), lost_with(1))
  tab = take_up(lost)
  for decline in ["enter", "escape", "click"] {
    tab.click("Set out again")
    expect tab.is_visible(savable_question) and tab.is_focused("Keep it")
    if decline == "click" { tab.click("Keep it") } else { tab.press(decline) }
    expect not tab.is_visible(savable_question) and saved_voyage(tab) == lost
  }

  tab.click("Set out again")
  tab.click("Set out")
  expect tab.count(css("dialog")) == 0
  expect saved_voyage(tab) == lost.successor(Planet(home_seed))
}

test "an unfinished village goes without a question if it has no landmark or no second try" {
  set_time_limit(2m)
  lost = each(
    lost_with(0),
    lost_at(:second_try, lost_with(8)),
    lost_at(:second_try, lost_with(8, built: 4)),
    lost_at(:old_save, lost_with(8, built: 4)),
  )
  tab = take_up(lost)

  // This is all the warning that it gets.
  expect tab.is_visible(
    "Its tracks remain, as roads for whoever sets out next. Its atlas will be lost when they do."
  )
  tab.click("Set out again")
  expect tab.count(css("dialog")) == 0 and text_of(tab, ".tally") == "0 of 9 landmarks charted"
  expect saved_voyage(tab) == lost.successor(Planet(home_seed))
}

test "a second try asks nothing, whatever is finished" {
  set_time_limit(2m)
  (charted, built) = each((8, 5), (9, 5), (8, 4))
  tab = take_up(lost_with(charted, built: built))
  tab.click("Try the year again")
  expect tab.count(css("dialog")) == 0 and saved_voyage(tab).hauls.built.size == built
  expect text_of(tab, ".tally") == "{charted} of 9 landmarks charted"
}

// No question is answered by accident.

test "a held Enter asks about a finished atlas, and doesn't answer" {
  tab = take_up(lost_with(9))
  tab.focus("Set out again")
  tab.key_down("enter")
  for _ in 0..5 {
    expect tab.is_visible(atlas_question)
    wait(500ms)
    tab.key_repeat("enter")
  }

  tab.key_up("enter")
  expect tab.is_visible(atlas_question) and saved_voyage(tab) == lost_with(9)

  // A new press does answer, and in the way that loses nothing.
  tab.press("enter")
  expect not tab.is_visible(atlas_question) and saved_voyage(tab) == lost_with(9)
}

test "a double click asks about a finished or savable village, and doesn't answer" {
  set_time_limit(3m)
  (lost, asked) = each(
    Attempt.all.map(attempt => (lost_at(attempt, lost_with(9)), atlas_question))
      + Attempt.all.map(attempt => (lost_at(attempt, lost_with(8, built: 5)), village_question))
      + [(lost_with(1), savable_question)]
  )
  tab = take_up(lost)
  for (width, height) in [(1280, 800), (390, 800), (320, 570), (800, 360), (568, 320)] {
    tab.resize(width, height)
    button = tab.bounding_box("Set out again")
    tab.double_click("Set out again")
    expect tab.is_visible(asked) and saved_voyage(tab) == lost

    // Nor would a slow one, since neither answer comes up under the pointer.
    for answer in ["Set out", "Keep it"] { expect not tab.bounding_box(answer).overlaps(button) }

    tab.press("escape")
  }
}

test "a second tap where the title's button was doesn't discard a village that can try again" {
  set_time_limit(2m)
  lost = lost_with(8, built: 4)
  tab = take_up(lost, touch_screen: phone)
  tab.reload()
  spot = middle_of(tab.bounding_box("Continue the voyage"))
  for _ in 0..2 {
    press_at(tab, :finger, spot)
    tab.finger_up()
    wait(600ms)
  }

  expect saved_voyage(tab) == lost
  expect tab.is_visible(savable_question) and tab.is_visible("It can still try the year again.")
}

// No question outlasts the voyage that it's about.

test "whichever question is open goes unanswered if another tab changes the voyage" {
  set_time_limit(2m)
  (voyage, button) = each(
    (lost_with(9), "Set out again"),
    (lost_with(8, built: 5), "Set out again"),
    (lost_with(1), "Set out again"),
    (lost_with(1), "New planet"),
    (voyage_to(20.0, 40), "New planet"),
  )
  tab = take_up(voyage, touch_screen: phone)
  if voyage.lost_to is none { tab.press("p") }
  tab.click(button)
  expect tab.count(css("dialog")) == 2

  // This is lost too, so the question could come back with its dialog.
  other = lost_with(2)
  store_voyage(tab, other)
  wait(1s)
  expect tab.count(css("dialog")) == 0 and tab.is_visible(css(".title"))
  tab.click("Continue the voyage")
  expect tab.count(css("dialog")) == 1 and saved_voyage(tab) == other
}

test "a question about the atlas goes if another tab moves on, so it can't be about that tab's" {
  set_time_limit(2m)
  tab = take_up(lost_with(9))
  tab.click("Set out again")
  expect tab.is_visible(atlas_question)
  other = open_title()
  other.click("Continue the voyage")
  other.click("Set out again")
  other.click("Set out")
  wait(100ms)
  expect not tab.is_visible(atlas_question) and tab.is_visible(css(".title"))
}

test "the question about leaving the planet goes if another tab drives on" {
  set_time_limit(2m)
  tab = set_out()
  tab.press("p")
  tab.click("New planet")
  expect tab.is_visible("Leave this planet?")
  other = open_title()
  other.click("Set out")
  hold(other, "up", 2s)
  other.press("p")
  wait(100ms)
  expect tab.count(css("dialog")) == 0 and tab.is_visible(css(".title"))
  expect saved_voyage(tab).seed == home_seed
}
