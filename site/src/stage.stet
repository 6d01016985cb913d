// The canvas that fills the window.
import browser
import vectors { vec2 }
import viewport
import ./draw/camera { Camera, Point, driving_shot }
import ./draw/scene { Scene }
import ./draw/world
import ./game

live size = vec2(F64(viewport.width), F64(viewport.height))

// Gives the canvas as many pixels as the screen has there, within reason, and returns a pen that
// measures in CSS pixels.
pub fn fit(canvas: HTMLCanvasElement, extent: Point) -> CanvasRenderingContext2D? {
  ratio = min(window.device_pixel_ratio, 2.0)
  (width, height) = ((extent.x * ratio).to_int_clamped(), (extent.y * ratio).to_int_clamped())
  if canvas.width != width { canvas.width = width }
  if canvas.height != height { canvas.height = height }
  pen = try canvas.get_context("2d")
  pen.set_transform(ratio, 0, 0, ratio, 0, 0)
  pen.line_cap = :round
  pen.line_join = :round
  pen
}

fn paint(canvas: HTMLCanvasElement, seconds: F64) {
  pen = fit(canvas, @size) else return
  sun = game.voyage.sun()
  camera = Camera(driving_shot(@size), @size, game.voyage.crawler.place, sun)
  world.draw(Scene { pen, camera, sun, seconds }, game.planet, game.voyage)
}

fn animate(canvas: HTMLCanvasElement) {
  loop { paint(canvas, await Window.next_frame() / 1000.0) }
}

pub view Stage() {
  <canvas
    class="stage"
    role="img"
    aria-label="The planet"
    on.mount={await animate(element)}
  ></canvas>
}
