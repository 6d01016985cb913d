// The canvas that fills the window.
import browser
import vectors { vec2 }
import viewport
import ./controls
import ./draw/camera { Camera, Point, driving_shot, orbit_shot }
import ./draw/scene { Scene }
import ./draw/world
import ./game
import ./presses
import ./rules/sphere { Vector }

// A hidden tab gets no frames, so a long gap counts as a short one.
const longest_frame_ms = 250

const descent_seconds = 1.4

// How far the camera has come down from orbit, from 0 to 1.
var descent = 0.0

// How many times the browser has handed a canvas back blank, as it does after a restart of its
// graphics. Whatever was painted before then has to be painted again.
pub var wipes = 0

task count_wipes {
  window.on_contextrestored(_ => @wipes += 1, capture: true)
  await sleep(forever)
}

live size = vec2(F64(viewport.width), F64(viewport.height))

// Gives the canvas as many pixels as the screen has there, within reason, and returns a pen that
// measures in CSS pixels.
pub fn fit(canvas: HTMLCanvasElement, extent: Point) -> CanvasRenderingContext2D? {
  ratio = min(window.device_pixel_ratio, 2.0)
  (width, height) = ((extent.x * ratio).to_int_clamped(), (extent.y * ratio).to_int_clamped())
  if canvas.width != width { canvas.width = width }
  if canvas.height != height { canvas.height = height }
  pen = try canvas.get_context("2d")
  pen.set_transform(ratio, 0, 0, ratio, 0, 0)
  pen.line_cap = :round
  pen.line_join = :round
  pen
}

fn current_camera() -> Camera {
  shot = orbit_shot(@size).blended(driving_shot(@size), @descent)
  Camera(shot, @size, game.voyage.crawler.place, game.voyage.sun())
}

fn move_camera(seconds: F64) {
  goal = if game.phase == :title { 0.0 } else { 1.0 }
  most = if Window.matches_media("(prefers-reduced-motion: reduce)") {
    1.0
  } else {
    seconds / descent_seconds
  }

  @descent += (goal - @descent).clamp(-most, most)
}

// Turns the player's push on the screen into a direction along the ground.
fn wish() -> Vector {
  (camera, place) = (current_camera(), game.voyage.crawler.place)
  push = controls.push(camera.project(place))
  camera.right * push.x + camera.right.cross(place) * push.y
}

fn paint(canvas: HTMLCanvasElement) {
  pen = fit(canvas, @size) else return
  seconds = F64(game.voyage.elapsed_ms) / 1000.0
  world.draw(
    Scene { pen, camera: current_camera(), sun: game.voyage.sun(), seconds },
    game.planet,
    game.voyage,
  )
}

// The picture is the same for as long as these are, so a game that's at rest isn't painted again.
live picture_key = (
  game.planet.seed,
  game.voyage.elapsed_ms,
  game.voyage.lost_to,
  game.voyage.hauls.errand,
  @descent,
  @size,
  @wipes,
)

fn animate(canvas: HTMLCanvasElement) {
  paint(canvas)
  var painted = @picture_key
  var last_frame = (await Window.next_frame()).to_int_clamped()
  loop {
    now = (await Window.next_frame()).to_int_clamped()
    ms = min(now - last_frame, longest_frame_ms)
    last_frame = now
    move_camera(F64(ms) / 1000.0)
    game.advance(wish(), ms)
    if painted != @picture_key { paint(canvas) }
    painted = @picture_key
  }
}

pub view Stage() {
  <canvas
    class="stage"
    class.enlarged={presses.is_enlarged}
    role="img"
    aria-label="The planet"
    on.mount={await animate(element)}
    on.pointerdown={controls.press_pointer(event)}
    on.pointermove={controls.move_pointer(event)}
    on.pointerup={controls.lift_pointer(event)}
    on.pointercancel={controls.lift_pointer(event)}
    on.contextmenu={event.prevent_default()}
  ></canvas>
}
