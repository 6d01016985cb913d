// The state of the game, and all the ways in which it changes.
import storage
import widgets/toasts
import ./chimes
import ./controls
import ./presses
import ./rules/hauls { Haul }
import ./rules/landmark { Landmark, note }
import ./rules/planet { Planet, home_seed }
import ./rules/sphere { Vector }
import ./rules/voyage { Event, Voyage, read_saved }

const ms_between_saves = 5000
const alarm = [-3, -9]

// Time passes only while driving. After any break, the game is `waiting` until the player steers.
pub type Phase = title | waiting | driving | paused | atlas | lost

pub var planet = Planet(home_seed)
pub var voyage = Voyage(@planet)
pub var phase = Phase.title

// How many times a saved voyage has been taken up. Only then can a planet lose a road.
pub var loads = 0

live saved =
  storage.slot("voyage", Voyage(@planet), from_text: read_saved, on.outside_change: load())

task load_at_start { load() }

// This also follows another tab, which would otherwise lose its progress when this one next saved.
fn load() {
  // The whole voyage is taken up, just as it was saved.
  claim if old @saved.found is some(found) { identical(@voyage, found) }

  @voyage = @saved.found else return
  @loads += 1
  if @planet.seed != @voyage.seed { @planet = Planet(@voyage.seed) }

  // `show` would save it again, which could overwrite what the other tab has saved since.
  change_screen(:title)
}

pub fn show(next: Phase) {
  if @phase == :driving { @saved.set(@voyage) }
  change_screen(next)
}

// Nothing that's held carries over to the next screen. A key that's let go in a dialog is never
// reported, and a press would work whichever button came up under it.
fn change_screen(next: Phase) {
  controls.let_go()
  presses.drop_held()
  @phase = next
}

// Opens a dialog that the player didn't ask for.
fn interrupt(next: Phase) {
  show(next)
  presses.drop_until_noticed()
}

pub fn resume() {
  show(if @voyage.lost_to is none { :waiting } else { :lost })
}

task wait_while_away {
  loop {
    await Window.wait_for(["blur", "visibilitychange", "pagehide"])

    // A game that's waiting may have a key down already, which the next frame would act on.
    if @phase is :waiting | :driving { show(:waiting) }
  }
}

pub fn advance(wish: Vector, ms: Int) {
  // The sun waits at the title and in every dialog.
  claim if old @phase is not (:waiting | :driving) { identical(@voyage, old @voyage) }

  if @phase == :waiting and controls.is_steering { @phase = :driving }
  if @phase != :driving { return }

  was_safe = @voyage.peril(@planet) is none
  events = @voyage.advance(@planet, wish, ms)
  if was_safe and @voyage.peril(@planet) is not none { chimes.ring(alarm) }
  for event in events { announce(event) }

  if @voyage.lost_to is not none {
    interrupt(:lost)
  } else if @voyage.elapsed_ms % ms_between_saves < ms {
    @saved.set(@voyage)
  }
}

table tune_for(event: Event) -> List<Int> {
  :harvested(_) => [16, 21]
  :charted(_)   => [7, 12, 16, 19, 24]
  :new_year     => [12, 7, 9, 4, 7, 12]
  :loaded(_)    => [0, 7, 12]
  :built(_)     => [12, 16, 19, 16, 24]
}

fn news_of(charted: Landmark) -> Text {
  news = "{charted.title} is charted. {note(charted)}"
  opens_a_haul = Haul.all.any(haul => [haul.from, haul.to].has(charted) and @voyage.is_open(haul))
  if opens_a_haul { "{news} A haul is open in the atlas." } else { news }
}

fn announce(event: Event) {
  chimes.ring(tune_for(event))
  match event {
    :harvested(_) => {}
    :charted(_) if @voyage.atlas.is_complete() => interrupt(:atlas)
    :charted(landmark) => toasts.show(news_of(landmark), duration: 7s)
    :new_year => if @voyage.atlas.lines.last() is some(line) {
      toasts.show("{line.title()} goes into the atlas: {line.summary()}", duration: 7s)
    }
    :loaded(haul) => toasts.show("The village has taken the {haul.load} aboard.", duration: 7s)
    :built(haul) => {
      toasts.show(
        "The village has built the {haul.builds.title}. {haul.builds.effect}.",
        duration: 7s,
      )
      if @voyage.hauls.is_finished() { interrupt(:atlas) }
    }
  }
}

pub fn choose(haul: Haul) {
  @voyage.choose(haul)
  show_changed_hauls()
}

pub fn give_up() {
  @voyage.give_up()
  show_changed_hauls()
}

// The atlas stays open, so no frame would save the change. Its list now has other buttons.
fn show_changed_hauls() {
  @saved.set(@voyage)
  change_screen(:atlas)
}

pub fn try_again() {
  // Another tab may have had this try already, and this one may not have heard yet.
  @saved.read_again()
  if @phase != :lost { return }

  @voyage.try_again()
  @saved.set(@voyage)
  resume()
}

fn begin(take next: Voyage) {
  @voyage = next
  @saved.set(@voyage)
  resume()
}

pub fn set_out_again() {
  claim before begin(next) { identical(next.roads, old @voyage.roads) }

  begin(@voyage.successor(@planet))
}

pub fn settle_new_planet() {
  @planet = Planet(u32(Random.below(1 << 32)))
  begin(Voyage(@planet))
}
