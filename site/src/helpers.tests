import json
import test_tabs { BoundingBox, BrowserTab, TestColor, css, open_blank_tab, wait }
import ./rules/crawler { Crawler }
import ./rules/fixtures {
  having_built, having_charted, having_left_a_road, having_recorded, lost_to,
}
import ./rules/hauls { Haul }
import ./rules/landmark { Landmark }
import ./rules/planet { Planet, home_seed }
import ./rules/sphere
import ./rules/sun
import ./rules/voyage { Voyage, YearStart, read_saved }

// A voyage that has come `west` degrees over meadow, and is at this latitude at sunset. It kept to
// 20° N until its last degree.
pub fn voyage_to(latitude: F64, west: Size) -> Voyage {
  planet = Planet(home_seed)
  var voyage = Voyage { ..Voyage(planet), elapsed_ms: west * 500 }
  var from = voyage.crawler.place
  for degree in 1..=west {
    to = sphere.place_at(if degree == west { latitude } else { 20.0 }, F64(degree % 360))
    voyage = having_recorded(voyage, from, to)
    if degree % 360 == 0 {
      crawler = Crawler(planet, to, sun.position(degree * 500))
      voyage.year_start = YearStart { elapsed_ms: degree * 500, crawler, aboard: none }
    }

    from = to
  }

  voyage.crawler = Crawler(planet, from, voyage.sun())
  voyage
}

// A voyage that's at this latitude and 1° W, facing west, this long after it began. The sun rises
// there from midnight at 45.5 seconds, through dawn at 90.5, until noon at 135.5.
pub fn voyage_after(seconds: Size, latitude: F64) -> Voyage {
  Voyage { ..voyage_to(latitude, 1), elapsed_ms: seconds * 1000 }
}

// A voyage on the baked mud that rings the Old Kiln, two seconds' drive from the kiln itself.
pub fn near_kiln(charted: [Landmark]) -> Voyage {
  having_charted(Voyage { ..voyage_to(3.0, 125), elapsed_ms: 58_000 }, charted)
}

// A village that froze early in its first year, and had charted nothing.
pub fn frozen() -> Voyage { lost_to(voyage_to(20.0, 18), :cold) }

// A village that starved with this many landmarks and buildings, and left a road. No haul needs the
// South Spindle, which is the ninth landmark.
pub fn lost_with(charted: Size, built: Size = 0) -> Voyage {
  voyage = having_left_a_road(voyage_to(20.0, 40))
  hauls = having_built(voyage, Haul.all[..built]).hauls
  lost_to(having_charted(Voyage { ..voyage, hauls }, Landmark.all[..charted]), :hunger)
}

// Which try at its year a lost village was on. A save from before there were two doesn't say.
pub type Attempt = first_try | second_try | old_save

pub fn lost_at(attempt: Attempt, lost: Voyage) -> Voyage {
  match attempt {
    :first_try => lost
    :second_try => {
      var again = copy lost
      again.try_again()
      Voyage { ..lost, atlas: again.atlas }
    }
    :old_save => Voyage { ..lost, year_start: none }
  }
}

// The size of an upright phone's screen.
pub const phone = (390, 800)

pub type Pointer = mouse | finger

// Opens a tab at the title, which shares its storage with any others. It's 1280 by 800, unless it's
// given the size of a touch screen.
pub fn open_title(saved: Voyage? = none, touch_screen: (Int, Int)? = none) -> BrowserTab {
  tab = open_blank_tab()
  if touch_screen is some((width, height)) {
    tab.add_touch_screen()
    tab.resize(width, height)
  }

  if saved is some(voyage) { store_voyage(tab, voyage) }
  tab.visit("/")
  tab.set_frame_rate(4)
  tab
}

// Presses the title's button, and waits for the camera to come down to the village.
fn leave_title(tab: BrowserTab, is_new: Bool, pointer: Pointer) {
  button = if is_new { "Set out" } else { "Continue the voyage" }
  if pointer == :finger { tab.tap(button) } else { tab.click(button) }
  wait(2s)
}

// Opens the game on a voyage that was saved earlier, or on a new one.
pub fn take_up(saved: Voyage?, touch_screen: (Int, Int)? = none) -> BrowserTab {
  tab = open_title(saved: saved, touch_screen: touch_screen)
  pointer: Pointer = if touch_screen is none { :mouse } else { :finger }
  leave_title(tab, (saved?.elapsed_ms else 0) == 0, pointer)
  tab
}

pub fn set_out(touch_screen: (Int, Int)? = none) -> BrowserTab {
  take_up(none, touch_screen: touch_screen)
}

// Reloads the page, and goes on with the voyage.
pub fn reload(tab: BrowserTab) {
  tab.reload()
  leave_title(tab, false, :mouse)
}

// An open page takes this for another tab's save, and goes back to its title.
pub fn store_voyage(tab: BrowserTab, voyage: Voyage, is_heard: Bool = true) {
  tab.store(:local, "voyage", json.encode(voyage), is_heard: is_heard)
}

// Another tab saves this voyage, and this one goes on with it.
pub fn follow(tab: BrowserTab, voyage: Voyage, pointer: Pointer = :mouse) {
  store_voyage(tab, voyage)

  // Any sooner, and the press could count as a double of the last.
  wait(1s)
  leave_title(tab, voyage.elapsed_ms == 0, pointer)
}

// Presses a button in the atlas, and goes back to the game.
pub fn click_in_atlas(tab: BrowserTab, button: Str) {
  tab.press("m")
  tab.click(button)
  tab.press("m")
}

// Presses on whatever is at this point of the window, until `lift`.
pub fn press_at(tab: BrowserTab, pointer: Pointer, at: (F64, F64)) {
  front = css(if tab.count(css("dialog")) == 0 { "main" } else { "dialog:last-of-type" })
  box = tab.bounding_box(front)
  match pointer {
    :finger => tab.finger_down(front, at.0 - box.x, at.1 - box.y)
    :mouse => {
      tab.point_at(front, at.0 - box.x, at.1 - box.y)
      tab.pointer_down()
    }
  }
}

pub fn lift(tab: BrowserTab, pointer: Pointer) {
  match pointer {
    :finger => tab.finger_up()
    :mouse => tab.pointer_up()
  }
}

pub fn hold_at(tab: BrowserTab, pointer: Pointer, at: (F64, F64), time: Duration) {
  press_at(tab, pointer, at)
  wait(time)
  lift(tab, pointer)
}

pub fn middle_of(box: BoundingBox) -> (F64, F64) {
  (box.x + box.width / 2.0, box.y + box.height / 2.0)
}

pub fn hold(tab: BrowserTab, key: Str, time: Duration) {
  tab.key_down(key)
  wait(time)
  tab.key_up(key)
}

// Holds a key for one frame, which is enough to set the sun going.
pub fn nudge(tab: BrowserTab, key: Str) { hold(tab, key, 250ms) }

pub fn text_of(tab: BrowserTab, selector: Str) -> Text { tab.texts(css(selector)).join(" | ") }

pub fn is_waiting(tab: BrowserTab) -> Bool { tab.has_text(css(".advice"), "The sun waits") }

pub fn map_color(tab: BrowserTab, north: F64, west: F64) -> TestColor {
  map = tab.bounding_box(css(".whole-map"))
  tab.color_at(
    css(".whole-map"),
    map.width * (1.0 - west / 360.0),
    map.height * (90.0 - north) / 180.0,
  )
}

pub fn saved_voyage(tab: BrowserTab) -> Voyage {
  read_saved(tab.stored(:local, "voyage") else "") else panic("no voyage was saved")
}
