// Which presses of a mouse or a finger count, whether on a button or on the planet. Keys always do.
//
// A new button owes nothing to this file, so long as it changes the screen through game.stet, and
// asks any question through views/questions.stet. Those two call `drop_held`.
import browser

// The time counts from the next frame, since a new screen may take a while to make.
helper half_second() {
  pub live is_running = start.running

  pub action start() {
    restart if running

    _ = await Window.next_frame()
    await sleep(500ms)
  }
}

// A player who's steering needs a moment to see that a dialog has opened by itself.
live noticing = half_second()

// If a click returns to the game, the second half of a double click lands on the planet.
live double_click = half_second()

// A pinch's fingers neither land nor lift together.
live pinching = half_second()

task watch_presses {
  window.on_pointerdown(event => note_press(event), capture: true)
  window.on_pointerup(event => @latest = event.pointer_id, capture: true)

  // These would scroll, move the focus and work a button.
  window.on_touchstart(event => drop_if_stray(event), capture: true, passive: false)
  window.on_mousedown(event => drop_if_stray(event), capture: true)
  window.on_click(event => note_click(event), capture: true)
  await sleep(forever)
}

// A press works a button only if it began while that button was up, since a finger clicks whatever
// is under it as it lifts. These are the pointers whose latest press did.
var heeded = Set<Int>()

// The last pointer to go down or up. Any touch or mouse events that follow are its own.
var latest = 0

// Other buttons are coming up, and no press that's down now may work one.
pub fn drop_held() { @heeded.clear() }

// A dialog is opening by itself, and no press may work it until the player has had time to see it.
pub fn drop_until_noticed() { @noticing.start() }

fn note_press(event: browser.PointerEvent) {
  @latest = event.pointer_id
  if @noticing.is_running { @heeded.swap_remove(@latest) } else { @heeded.add(@latest) }

  // The planet has to hear of it, since a press that's held there steers.
  if event.target_element?.closest("dialog") is not none { drop_if_stray(event) }
}

fn note_click(event: MouseEvent) {
  // A click that a key made has a count of 0.
  if event.detail > 0 { drop_if_stray(event) }
  if event.target_element?.closest("dialog, .title") is not none { @double_click.start() }
}

fn drop_if_stray(event: Event) {
  if @heeded.has(@latest) { return }
  event.prevent_default()
  event.stop_immediate_propagation()
}

// A press on the planet is never dropped. It steers whenever this allows, for as long as it's held.
pub fn may_steer(pointers_down: Int) -> Bool {
  is_pinch = @pinching.is_running or (@is_enlarged and pointers_down > 1)
  not (is_pinch or @double_click.is_running)
}

// Whether a pinch has left the page enlarged. Two fingers are then for undoing that.
pub var is_enlarged = false

task watch_zoom {
  in_sight = window.visual_viewport else return
  loop {
    // The page's width is rounded, so it may be a little more than what's in sight.
    @is_enlarged = F64(document.document_element.client_width) - in_sight.width > 1.0
    _ = await in_sight.next_resize()
  }
}

// A finger has landed on the planet, or lifted from it.
pub fn note_finger() {
  if @is_enlarged { @pinching.start() }
}
