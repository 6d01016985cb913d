// The canvas that fills the window.
import browser
import vectors { vec2 }
import viewport
import ./canvases
import ./controls
import ./draw/camera { Camera, driving_shot, orbit_shot }
import ./draw/scene { Scene }
import ./draw/world
import ./game
import ./presses
import ./rules/sphere { Vector }

// A hidden tab gets no frames, so a long gap counts as a short one.
const longest_frame_ms = 250

const descent_seconds = 1.4

// How far the camera has come down from orbit, from 0 to 1.
var descent = 0.0

live size = vec2(F64(viewport.width), F64(viewport.height))

fn current_camera() -> Camera {
  shot = orbit_shot(@size).blended(driving_shot(@size), @descent)
  Camera(shot, @size, game.voyage.crawler.place, game.voyage.sun())
}

fn move_camera(seconds: F64) {
  goal = if game.phase == :title { 0.0 } else { 1.0 }
  most = if Window.matches_media("(prefers-reduced-motion: reduce)") {
    1.0
  } else {
    seconds / descent_seconds
  }

  @descent += (goal - @descent).clamp(-most, most)
}

// Turns the player's push on the screen into a direction along the ground.
fn wish() -> Vector {
  (camera, place) = (current_camera(), game.voyage.crawler.place)
  push = controls.push(camera.project(place))
  camera.right * push.x + camera.right.cross(place) * push.y
}

fn paint(canvas: HTMLCanvasElement) {
  pen = canvases.fit(canvas, @size) else return
  seconds = F64(game.voyage.elapsed_ms) / 1000.0
  world.draw(
    Scene { pen, camera: current_camera(), sun: game.voyage.sun(), seconds },
    game.planet,
    game.voyage,
  )
}

// The picture is the same for as long as these are, so a game that's at rest isn't painted again.
// `lost_to` is for a village that's lost in the step that begins its year. Its second try goes back
// to that same moment, but ripens the groves.
live picture_key = (
  game.planet.seed,
  game.voyage.elapsed_ms,
  game.voyage.lost_to,
  game.voyage.hauls.errand,
  @descent,
  @size,
  canvases.wipes,
)

fn animate(canvas: HTMLCanvasElement) {
  paint(canvas)
  var painted = @picture_key
  var last_frame = (await Window.next_frame()).to_int_clamped()
  loop {
    now = (await Window.next_frame()).to_int_clamped()
    ms = min(now - last_frame, longest_frame_ms)
    last_frame = now
    move_camera(F64(ms) / 1000.0)
    game.advance(wish(), ms)
    if painted != @picture_key { paint(canvas) }
    painted = @picture_key
  }
}

pub view Stage() {
  <canvas
    class="stage"
    class.enlarged={presses.is_enlarged}
    role="img"
    aria-label="The planet"
    on.mount={await animate(element)}
    on.pointerdown={controls.press_pointer(event)}
    on.pointermove={controls.move_pointer(event)}
    on.pointerup={controls.lift_pointer(event)}
    on.pointercancel={controls.lift_pointer(event)}
    on.contextmenu={event.prevent_default()}
  ></canvas>
}
