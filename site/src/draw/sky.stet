// The stars, the sun and the air round the planet.
import browser
import math { tau }
import random
import vectors { vec2 }
import ../rules/sphere { Vector }
import ./color { rgb }
import ./scene { Scene }

// `x` and `y` are shares of the screen.
data Star { x: F64, y: F64, size: F64 }

const stars = scatter_stars()

fn scatter_stars() -> List<Star> {
  var rng = random.new(5)
  List.filled_by(150, _ => Star { x: rng.float(), y: rng.float(), size: 0.7 + 1.3 * rng.float() })
}

// The sun is drawn as it looks from `viewpoint`, so it sinks as the village falls behind.
pub fn draw(scene: Scene, viewpoint: Vector) {
  (pen, size, shot) = (scene.pen, scene.camera.size, scene.camera.shot)
  pen.fill_style = "#100e26"
  pen.fill_rect(0, 0, size.x, size.y)
  pen.fill_style = "#7d78ac"
  for star in stars {
    pen.fill_rect(star.x * size.x, star.y * size.y, star.size, star.size)
  }

  height = viewpoint.dot(scene.sun).clamp(-0.5, 0.4)
  sun = shot.center - vec2(0.0, shot.radius * (1.01 + height * 0.42))
  pen.save()
  clip_to_sky(scene)
  draw_air(scene)
  scene.glow(sun, shot.radius * 0.85, rgb(0xff8a4c), 0.9 + height * 1.6)
  scene.glow(sun, shot.radius * 0.24, rgb(0xffe2a0), 1.0 + height * 2.0)
  scene.disc(sun, shot.radius * 0.07, "#fff6dc")
  pen.restore()
}

// Large gradients are slow without a GPU, so they're kept from where the planet will cover them.
fn clip_to_sky(scene: Scene) {
  (pen, size, shot) = (scene.pen, scene.camera.size, scene.camera.shot)
  pen.begin_path()
  pen.arc(shot.center.x, shot.center.y, shot.radius * 0.99, 0, tau)
  pen.rect(0, 0, size.x, size.y)
  pen.clip(fill_rule: :evenodd)
}

fn draw_air(scene: Scene) {
  (center, radius) = (scene.camera.shot.center, scene.camera.shot.radius)
  air = scene.pen.create_radial_gradient(
    center.x,
    center.y,
    radius * 0.99,
    center.x,
    center.y - radius * 0.14,
    radius * 1.2,
  )
  air.add_color_stop(0, "rgba(240,140,140,0.75)")
  air.add_color_stop(0.3, "rgba(150,76,150,0.42)")
  air.add_color_stop(1, "rgba(60,44,130,0)")
  scene.pen.fill_style = air
  scene.pen.fill_rect(0, 0, scene.camera.size.x, scene.camera.size.y)
}
