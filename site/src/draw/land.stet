// The ground, colored by its material and its temperature.
import browser
import math { tau }
import ../rules/globe { Tile, TileId }
import ../rules/ground { Ground, coldest_safe, hottest_safe }
import ../rules/planet { Planet }
import ../rules/sphere
import ../rules/sun
import ./color { Color, ramp }
import ./scene { Scene }

// A tile that's in the picture.
pub data Patch { id: TileId, ground: Ground }

pub fn patches_in_view(scene: Scene, planet: Planet) -> List<Patch> {
  var patches = List<Patch>()
  for id, tile in planet.globe.tiles {
    if scene.camera.sees(tile.center) {
      patches.push(Patch { id, ground: planet.ground(id, scene.sun) })
    }
  }

  patches
}

const meadow = [
  (-80, 0x1a1d45), (-28, 0x323a72), (-10, 0x45588a), (2, 0x457478), (15, 0x6a935c), (30, 0xa8ad52),
  (42, 0xe0b455), (65, 0xf8c474), (120, 0xffeec4),
]

const stone = [
  (-80, 0x1c1b40), (-28, 0x37376b), (-5, 0x5c5584), (15, 0x93748a), (40, 0xd29c80), (70, 0xf0b584),
  (120, 0xffdfb4),
]

const soft_mud = [(-80, 0x151230), (-20, 0x2b2145), (10, 0x472c3c), (29, 0x5e3534)]
const baked_mud = [(30, 0xd67c4c), (60, 0xec9456), (120, 0xffc48c)]
const ice = [(-80, 0x2d3c74), (-30, 0x6a88c0), (0, 0xbfdff2)]
const water = [(1, 0x1f4584), (20, 0x27649a), (45, 0x3e97a8), (80, 0x84c8bc), (120, 0xc8ecd8)]

// The color jumps just where the ground starts to bear the crawler, since that's what a driver has
// to see.
pub fn color_of(ground: Ground) -> Color {
  match ground.material {
    :meadow => ramp(meadow, ground.degrees)
    :scree | :crag => ramp(stone, ground.degrees)
    :mud if ground.bears() => ramp(baked_mud, ground.degrees)
    :mud => ramp(soft_mud, ground.degrees)
    :lake if ground.bears() => ramp(ice, ground.degrees)
    :lake => ramp(water, ground.degrees)
  }
}

pub fn draw(scene: Scene, planet: Planet, patches: [Patch]) {
  draw_grout(scene)
  for patch in patches {
    brightness = 0.96 + 0.08 * planet.terrain[patch.id].variety
    scene.fill(
      planet.globe.tiles[patch.id].corners,
      color_of(patch.ground).scaled(brightness).css(),
    )
  }
}

// This shows faintly between the tiles.
fn draw_grout(scene: Scene) {
  (pen, center, radius) = (scene.pen, scene.camera.shot.center, scene.camera.shot.radius)
  grout = pen.create_linear_gradient(0, center.y - radius, 0, center.y)
  grout.add_color_stop(0, "#ffd090")
  grout.add_color_stop(0.4, "#80605c")
  grout.add_color_stop(1, "#1c1c44")
  pen.fill_style = grout
  pen.begin_path()
  pen.arc(center.x, center.y, radius, 0, tau)
  pen.fill()
}

// Dashes the two edges of the twilight band.
pub fn draw_edges(scene: Scene) {
  scene.pen.save()
  scene.pen.set_line_dash([7.0, 7.0])
  for (degrees, style) in [
    (coldest_safe, "rgba(170,215,255,0.8)"),
    (hottest_safe, "rgba(190,50,30,0.75)"),
  ] {
    scene.pen.begin_path()
    trace_isotherm(scene, degrees)
    scene.stroke(style, 1.0 + scene.camera.shot.radius / 800.0)
  }

  scene.pen.restore()
}

// Each half is traced from the middle of the picture outward, which keeps the dashes still.
fn trace_isotherm(scene: Scene, degrees: Int) {
  middle = sphere.tangent(scene.sun, scene.camera.out)
  distance = sun.distance_for(degrees)
  for stride in [-0.03, 0.03] {
    half = List.filled_by(60, step => {
      sphere.moved(scene.sun, sphere.turned(scene.sun, middle, F64(step) * stride), distance)
    })

    scene.trace(half.filter(place => scene.camera.clearance(place) > 0.0))
  }
}
