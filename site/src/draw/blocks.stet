// Draws small solid models, which are made of tapering blocks.
import browser
import ../rules/sphere { Vector }
import ./color { Color, rgb }
import ./scene { Scene }

pub type Triple = (F64, F64, F64)

// A model's axes are forward, left and up. `at` is the middle of a block's base, and `taper` is how
// much of its length and its width are left at the top.
pub data Block {
  at: Triple,
  size: Triple,
  color: Int,
  taper: (F64, F64) = (1.0, 1.0),
  has_windows: Bool = false,
}

pub fn box(at: Triple, size: Triple, color: Int) -> Block { Block { at, size, color } }

pub fn roof(at: Triple, size: Triple, color: Int) -> Block {
  Block { at, size, color, taper: (1.0, 0.0) }
}

pub fn tower(at: Triple, size: Triple, color: Int, taper: F64) -> Block {
  Block { at, size, color, taper: (taper, taper) }
}

pub fn room(at: Triple, size: Triple, color: Int) -> Block {
  Block { at, size, color, has_windows: true }
}

// Where a model stands, which way it faces, and the length of one of its units.
pub data Stand { place: Vector, forward: Vector, unit: F64 }

pub fn Stand.point(self, at: Triple) -> Vector {
  @place + (@forward * at.0 + @place.cross(@forward) * at.1 + @place * at.2) * @unit
}

// The corners of a block's base or top, counterclockwise from above.
fn Stand.corners(self, block: Block, is_top: Bool) -> List<Vector> {
  (taper, rise) = if is_top { (block.taper, block.size.2) } else { ((1.0, 1.0), 0.0) }
  [(0.5, 0.5), (-0.5, 0.5), (-0.5, -0.5), (0.5, -0.5)].map(((along, across)) => {
    @point(
      (
        block.at.0 + along * block.size.0 * taper.0,
        block.at.1 + across * block.size.1 * taper.1,
        block.at.2 + rise,
      )
    )
  })
}

// The camera looks down, so a block can only be hidden by one that's higher or nearer.
pub fn draw(scene: Scene, stand: Stand, model: [Block]) {
  eye = scene.camera.eye()
  for block in model.sorted_by(block => (block.at.2, stand.point(block.at).dot(eye))) {
    (base, top) = (stand.corners(block, false), stand.corners(block, true))
    for i in 0..4 {
      next = (i + 1) % 4
      wall = [base[i], base[next], top[next], top[i]]
      draw_face(scene, wall, rgb(block.color))
      if block.has_windows { draw_window(scene, wall) }
    }

    draw_face(scene, top, rgb(block.color))
  }
}

// The corners go counterclockwise as seen from outside. It's none for a face that's turned away.
fn visible_normal(scene: Scene, corners: [Vector]) -> Vector? {
  normal = (corners[1] - corners[0]).cross(corners[2] - corners[0])
  if normal.dot(scene.camera.eye() - corners[0]) > 0.0 { normal.normalize() } else { none }
}

pub fn draw_face(scene: Scene, corners: [Vector], color: Color) {
  normal = visible_normal(scene, corners) else return
  scene.fill(corners, lit(scene, color, corners[0], normal).css())
}

fn draw_window(scene: Scene, wall: [Vector]) {
  if visible_normal(scene, wall) is none { return }
  middle = wall[0].mix(wall[2], 0.5)
  scene.fill(wall.map(corner => middle.mix(corner, 0.45)), "#ffe27a")
}

// A surface is golden where it faces the sun, violet where it doesn't, and dim by night.
pub fn lit(scene: Scene, color: Color, place: Vector, normal: Vector) -> Color {
  // The camera faces the sun, so a true light would leave it nothing but silhouettes to see.
  light = scene.sun * 0.45 + place * 0.45 - scene.camera.right * 0.7
  facing = normal.dot(light)
  shaded = color.mixed(rgb(if facing > 0.0 { 0xffd29a } else { 0x2a2050 }), facing.abs() * 0.5)
  daylight = place.dot(scene.sun)
  if daylight < 0.0 {
    shaded.mixed(rgb(0x1c1f4c), min(-daylight * 2.2, 0.85))
  } else {
    shaded.mixed(rgb(0xffc484), min(daylight * 1.1, 0.7))
  }
}

// Adds the outline of a long evening shadow to the pen's path.
pub fn trace_shadow(scene: Scene, place: Vector, width: F64, height: F64) {
  daylight = place.dot(scene.sun) + 0.2
  if daylight <= 0.0 { return }

  // A shadow lengthens as the sun sinks, and then draws in as the light goes.
  away = sphere.tangent(place, scene.sun) * -1.0
  tip = place + away * (height * min(0.55 / daylight, daylight * 18.0))
  side = place.cross(away) * (width / 2.0)
  scene.trace([place - side, tip - side * 0.35, tip + side * 0.35, place + side])
}

pub fn fill_shadows(scene: Scene) {
  scene.pen.fill_style = "rgba(36,20,72,0.26)"
  scene.pen.fill()
}
