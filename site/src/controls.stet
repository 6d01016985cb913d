// Which way the player is steering, by the keys or by a pointer that's held down.
import vectors { vec2 }
import ./draw/camera { Point }
import ./presses

// A pointer gives no throttle this near to the village, and full throttle this far from it.
const idle_pixels = 16.0
const full_pixels = 110.0

data Hold { pointer: Int, at: Point }

var held_keys = Set<Text>()

// The pointers that are down, in the order that they were pressed. The latest one steers.
var holds = List<Hold>()

live steering_hold = if presses.may_steer(@holds.size) { @holds.last() } else { none }

pub live is_steering = not @held_keys.is_empty() or @steering_hold is not none

// These go by where a key is, so the same four letters' places work on any keyboard.
table push_of(code: Str) -> Point? {
  "ArrowUp" or "KeyW"    => vec2(0.0, -1.0)
  "ArrowDown" or "KeyS"  => vec2(0.0, 1.0)
  "ArrowLeft" or "KeyA"  => vec2(-1.0, 0.0)
  "ArrowRight" or "KeyD" => vec2(1.0, 0.0)
  else                   => none
}

pub fn press_key(event: KeyEvent) {
  // A Mac doesn't report keys that are let go while Command is down.
  if event.meta { let_go() }
  if push_of(event.code) is none or event.ctrl or event.meta or event.alt { return }
  event.prevent_default()
  @held_keys.add(event.code)
}

pub fn lift_key(event: KeyEvent) { @held_keys.swap_remove(event.code) }

pub fn press_pointer(event: PointerEvent) {
  if event.button != 0 { return }

  // A mouse keeps its id from one press to the next, and its last release may have been missed.
  lift_pointer(event)
  @holds.push(Hold { pointer: event.id, at: vec2(event.x, event.y) })
  if event.touch { presses.note_finger() }
}

pub fn move_pointer(event: PointerEvent) {
  if @holds.find_where(hold => hold.pointer == event.id) is some(i) {
    @holds[i].at = vec2(event.x, event.y)
  }
}

pub fn lift_pointer(event: PointerEvent) {
  @holds.retain(hold => hold.pointer != event.id)
  if event.touch { presses.note_finger() }
}

pub fn let_go() {
  @held_keys = Set<Text>()
  @holds = []
}

// A direction on the screen, whose length is the throttle.
pub fn push(village_at: Point) -> Point {
  if @steering_hold is some(hold) {
    offset = hold.at - village_at
    throttle = (offset.length() - idle_pixels) / (full_pixels - idle_pixels)
    return offset.normalize_or_zero() * throttle.clamp(0.0, 1.0)
  }

  var sum = Point.zero()
  for code in @held_keys { sum += push_of(code) else Point.zero() }

  sum.normalize_or_zero()
}
