// What the planet's canvas and the maps' have in common.
import browser
import ./draw/camera { Point }

// How many times the browser has handed a canvas back blank, as it does after a restart of its
// graphics. Whatever was painted before then has to be painted again.
pub var wipes = 0

task count_wipes {
  window.on_contextrestored(_ => @wipes += 1, capture: true)
  await sleep(forever)
}

// Gives the canvas as many pixels as the screen has there, within reason, and returns a pen that
// measures in CSS pixels.
pub fn fit(canvas: HTMLCanvasElement, extent: Point) -> CanvasRenderingContext2D? {
  ratio = min(window.device_pixel_ratio, 2.0)
  (width, height) = ((extent.x * ratio).to_int_clamped(), (extent.y * ratio).to_int_clamped())
  if canvas.width != width { canvas.width = width }
  if canvas.height != height { canvas.height = height }
  pen = try canvas.get_context("2d")
  pen.set_transform(ratio, 0, 0, ratio, 0, 0)
  pen.line_cap = :round
  pen.line_join = :round
  pen
}
