// Which way the player is steering, by the keys or by a pointer that's held down.
import browser
import vectors { vec2 }
import ./draw/camera { Point }

// A pointer gives no throttle this near to the village, and full throttle this far from it.
const idle_pixels = 16.0
const full_pixels = 110.0

data Hold { pointer: Int, at: Point }

var held_keys = Set<Text>()

// The pointers that are down, in the order that they were pressed. The latest one steers.
var holds = List<Hold>()

// Whether a pinch has left the page enlarged. Two fingers are then for undoing that.
pub var is_enlarged = false

live steering_hold = if hesitate.running or (@is_enlarged and @holds.size > 1) {
  none
} else {
  @holds.last()
}

pub live is_steering = not @held_keys.is_empty() or @steering_hold is not none

task watch_zoom {
  in_sight = window.visual_viewport else return
  loop {
    // The page's width is rounded, so it may be a little more than what's in sight.
    @is_enlarged = F64(document.document_element.client_width) - in_sight.width > 1.0
    _ = await in_sight.next_resize()
  }
}

// No pointer steers until this ends, and then one that's still held does. The time counts from the
// next frame, since a new planet may take a while to make.
pub action hesitate() {
  restart if running

  _ = await Window.next_frame()
  await sleep(500ms)
}

// These go by where a key is, so the same four letters' places work on any keyboard.
table push_of(code: Str) -> Point? {
  "ArrowUp" or "KeyW"    => vec2(0.0, -1.0)
  "ArrowDown" or "KeyS"  => vec2(0.0, 1.0)
  "ArrowLeft" or "KeyA"  => vec2(-1.0, 0.0)
  "ArrowRight" or "KeyD" => vec2(1.0, 0.0)
  else                   => none
}

pub fn press_key(event: KeyEvent) {
  // A Mac doesn't report keys that are let go while Command is down.
  if event.meta { let_go() }
  if push_of(event.code) is none or event.ctrl or event.meta or event.alt { return }
  event.prevent_default()
  @held_keys.add(event.code)
}

pub fn lift_key(event: KeyEvent) { @held_keys.swap_remove(event.code) }

pub fn press_pointer(event: PointerEvent) {
  if event.button != 0 { return }

  // A mouse keeps its id from one press to the next, and its last release may have been missed.
  lift_pointer(event)
  @holds.push(Hold { pointer: event.id, at: vec2(event.x, event.y) })
  wait_for_pinch(event)
}

pub fn move_pointer(event: PointerEvent) {
  if @holds.find_where(hold => hold.pointer == event.id) is some(i) {
    @holds[i].at = vec2(event.x, event.y)
  }
}

pub fn lift_pointer(event: PointerEvent) {
  @holds.retain(hold => hold.pointer != event.id)
  wait_for_pinch(event)
}

// A pinch's fingers neither land nor lift together.
fn wait_for_pinch(event: PointerEvent) {
  if event.touch and @is_enlarged { hesitate() }
}

pub fn let_go() {
  @held_keys = Set<Text>()
  @holds = []
}

// A direction on the screen, whose length is the throttle.
pub fn push(village_at: Point) -> Point {
  if @steering_hold is some(hold) {
    offset = hold.at - village_at
    throttle = (offset.length() - idle_pixels) / (full_pixels - idle_pixels)
    return offset.normalize_or_zero() * throttle.clamp(0.0, 1.0)
  }

  var sum = Point.zero()
  for code in @held_keys { sum += push_of(code) else Point.zero() }

  sum.normalize_or_zero()
}
