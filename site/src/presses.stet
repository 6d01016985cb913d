// Drops the presses that weren't meant for what they'd work. A finger clicks whatever is under it
// as it lifts, and a player who's steering needs a moment to see that a dialog has opened.
import browser
import ./controls

const time_to_notice = 500ms

// The pointers whose latest press began on the screen that's showing now, once that was noticed.
var heeded = Set<Int>()

// The last pointer to go down or up. Any touch or mouse events that follow are its own.
var latest = 0

// This is for whenever other buttons come up.
pub fn drop_held() { @heeded.clear() }

// This is for a dialog that opens by itself, and the time counts from when that's drawn.
pub action drop_until_noticed() {
  restart if running

  _ = await Window.next_frame()
  await sleep(time_to_notice)
}

task watch_presses {
  window.on_pointerdown(event => note_press(event), capture: true)
  window.on_pointerup(event => @latest = event.pointer_id, capture: true)

  // These would scroll, move the focus and work a button.
  window.on_touchstart(event => drop_if_stray(event), capture: true, passive: false)
  window.on_mousedown(event => drop_if_stray(event), capture: true)
  window.on_click(event => note_click(event), capture: true)
  await sleep(forever)
}

fn note_press(event: browser.PointerEvent) {
  @latest = event.pointer_id
  if drop_until_noticed.running { @heeded.swap_remove(@latest) } else { @heeded.add(@latest) }

  // The planet has to hear of it, since a press that's held there steers.
  if event.target_element?.closest("dialog") is not none { drop_if_stray(event) }
}

fn note_click(event: MouseEvent) {
  // A click that a key made has a count of 0.
  if event.detail > 0 { drop_if_stray(event) }

  // If this returns to the game, the second half of a double click will land on the planet.
  if event.target_element?.closest("dialog, .title") is not none { controls.hesitate() }
}

fn drop_if_stray(event: Event) {
  if @heeded.has(@latest) { return }
  event.prevent_default()
  event.stop_immediate_propagation()
}
