// The landmarks, and the beams of light that lead to those which aren't charted yet, or to a haul's
// next stop.
import browser
import vectors { vec2 }
import ../rules/landmark { Landmark }
import ../rules/planet { Site }
import ../rules/sphere
import ./blocks { Block, Stand, box, room, tower }
import ./color { rgb }
import ./scene { Scene, write }

const pale = 0xe8dcd0
const gray = 0x8c84a0
const brass = 0xd8a440
const brick = 0xb04c38

fn model_of(landmark: Landmark) -> List<Block> {
  match landmark {
    :landfall => [
      tower((0.0, 0.0, 0.0), (6.0, 6.0, 3.0), brick, 0.5),
      room((0.0, 0.0, 3.0), (3.0, 3.0, 6.0), pale),
      tower((0.0, 0.0, 9.0), (3.0, 3.0, 4.0), brick, 0.0),
    ]
    :bell => [
      box((0.0, 2.8, 0.0), (1.0, 1.0, 8.0), gray),
      box((0.0, -2.8, 0.0), (1.0, 1.0, 8.0), gray),
      tower((0.0, 0.0, 2.5), (3.4, 3.4, 4.5), brass, 0.4),
      box((0.0, 0.0, 8.0), (1.4, 7.6, 1.0), brick),
    ]
    :kiln => [
      room((0.0, 0.0, 0.0), (6.0, 6.0, 2.5), brick),
      tower((0.0, 0.0, 2.5), (6.0, 6.0, 4.0), brick, 0.3),
      box((0.0, 0.0, 6.5), (1.8, 1.8, 4.0), gray),
    ]
    :stones => List.filled_by(7, i => {
      angle = F64(i) * 0.9
      tower((4.5 * angle.cos(), 4.5 * angle.sin(), 0.0), (1.7, 1.7, 4.0 + F64(i) * 0.6), pale, 0.7)
    })
    :lighthouse => [
      tower((0.0, 0.0, 0.0), (4.5, 4.5, 9.0), pale, 0.6),
      room((0.0, 0.0, 9.0), (3.0, 3.0, 2.5), gray),
      tower((0.0, 0.0, 11.5), (3.8, 3.8, 2.0), brick, 0.0),
    ]
    :ribs => List.filled_by(10, i => {
      along = F64(i / 2) - 2.0
      tower((along * 2.4, F64(i % 2) * 5.0 - 2.5, 0.0), (1.1, 1.4, 9.0 - along * along), pale, 0.2)
    })
    :observatory => [
      room((0.0, 0.0, 0.0), (6.0, 6.0, 4.0), pale),
      tower((0.0, 0.0, 4.0), (6.4, 6.4, 3.0), 0x3f9c98, 0.45),
      tower((0.0, 0.0, 7.0), (1.0, 1.0, 4.0), brass, 1.7),
    ]
    :north_spindle | :south_spindle => [
      tower((0.0, 0.0, 0.0), (6.0, 6.0, 1.5), gray, 0.7),
      tower((0.0, 0.0, 1.5), (0.8, 0.8, 6.0), brass, 4.5),
      tower((0.0, 0.0, 7.5), (3.6, 3.6, 9.0), pale, 0.0),
    ]
  }
}

pub fn draw(scene: Scene, site: Site) {
  forward = sphere.turned(site.place, sphere.tangent(site.place, sphere.north_pole), 1.1)
  unit = 0.005 * scene.camera.emergence(site.place)
  blocks.draw(scene, Stand { place: site.place, forward, unit }, model_of(site.landmark))
}

pub table Beam | color: Int | opacity: F64 {
  uncharted    | 0x96ffeb   | 0.5
  haul         | 0xff5ce1   | 0.8
}

pub fn draw_beam(scene: Scene, site: Site, beam: Beam) {
  (foot, top) = (scene.camera.project(site.place), scene.camera.project(site.place * 1.3))
  light = scene.pen.create_linear_gradient(foot.x, foot.y, top.x, top.y)
  light.add_color_stop(0, rgb(beam.color).faded(beam.opacity))
  light.add_color_stop(1, rgb(beam.color).faded(0.0))
  scene.pen.stroke_style = light
  scene.pen.begin_path()
  scene.trace([site.place, site.place * 1.3])
  for width in [0.022, 0.007] {
    scene.pen.line_width = width * scene.camera.scale_at(site.place)
    scene.pen.stroke()
  }
}

pub fn draw_name(scene: Scene, site: Site, is_charted: Bool) {
  at = scene.camera.project(site.place)
  below = at + vec2(0.0, 12.0 + 0.02 * scene.camera.scale_at(site.place))
  write(scene.pen, site.landmark.title, below, if is_charted { "#fff1dc" } else { "#a8ffee" })
}
