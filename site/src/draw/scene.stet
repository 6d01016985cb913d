// What every part of a picture is drawn with.
import browser
import math { tau }
import ../rules/sphere { Vector }
import ./camera { Camera, Point }
import ./color { Color }

// `seconds` drives whatever flickers or drifts.
pub data Scene { pen: CanvasRenderingContext2D, camera: Camera, sun: Vector, seconds: F64 }

// Adds a line through these points to the pen's path.
pub fn Scene.trace(self, points: [Vector]) {
  for i, point in points {
    at = @camera.project(point)
    if i == 0 { @pen.move_to(at.x, at.y) } else { @pen.line_to(at.x, at.y) }
  }
}

pub fn Scene.fill(self, corners: [Vector], style: Str) {
  @pen.fill_style = style
  @pen.begin_path()
  @trace(corners)
  @pen.fill()
}

// Strokes the path that has been traced.
pub fn Scene.stroke(self, style: Str, width: F64) {
  @pen.stroke_style = style
  @pen.line_width = width
  @pen.stroke()
}

pub fn Scene.disc(self, at: Point, radius: F64, style: Str) {
  @pen.fill_style = style
  @pen.begin_path()
  @pen.arc(at.x, at.y, radius, 0, tau)
  @pen.fill()
}

pub fn Scene.glow(self, at: Point, radius: F64, color: Color, opacity: F64) {
  light = @pen.create_radial_gradient(at.x, at.y, 0, at.x, at.y, radius)
  light.add_color_stop(0, color.faded(opacity))
  light.add_color_stop(0.4, color.faded(opacity * 0.35))
  light.add_color_stop(1, color.faded(0.0))
  @pen.fill_style = light
  @pen.fill_rect(at.x - radius, at.y - radius, radius * 2.0, radius * 2.0)
}

// Writes outlined text, centered on a point.
pub fn write(pen: CanvasRenderingContext2D, text: Str, at: Point, style: Str) {
  pen.font = "italic 15px Georgia, serif"
  pen.text_align = :center
  pen.stroke_style = "rgba(24,16,48,0.85)"
  pen.line_width = 4
  pen.stroke_text(text, at.x, at.y)
  pen.fill_style = style
  pen.fill_text(text, at.x, at.y)
}
