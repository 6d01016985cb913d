// The crawler, and the village on its back.
import browser
import math { pi, tau }
import ../rules/planet { Planet }
import ../rules/sphere { Vector }
import ../rules/voyage { Voyage }
import ./blocks { Block, Stand, Triple, box, roof, room, tower }
import ./cargo
import ./color { rgb }
import ./scene { Scene }

const hull = [
  tower((0.0, 3.6, 0.0), (13.0, 2.6, 1.8), 0x2f2838, 0.94),
  tower((0.0, -3.6, 0.0), (13.0, 2.6, 1.8), 0x2f2838, 0.94),
  box((0.0, 0.0, 1.9), (11.0, 7.2, 1.1), 0x9a6a48),
  tower((6.0, 0.0, 1.9), (1.6, 4.0, 1.1), 0xc89a50, 0.7),
  tower((4.2, -2.2, 3.0), (1.3, 1.3, 6.0), 0x40343f, 0.75),
]

const funnel_top: Triple = (4.2, -2.2, 9.0)

// Where each house stands, and the color of its roof. The village has three, and adds one a year.
const plots: List<(Triple, Int)> = [
  ((-3.6, 1.8, 3.0), 0xd0503c),
  ((0.2, -1.8, 3.0), 0x2f8f96),
  ((3.6, 1.7, 3.0), 0xe0a030),
  ((-3.6, -1.8, 3.0), 0x8a5cc0),
  ((0.0, 1.8, 3.0), 0x5a9a48),
  ((0.2, -1.8, 5.6), 0xd8628a),
  ((3.6, 1.7, 5.6), 0x3f74c8),
]

fn house(at: Triple, color: Int) -> List<Block> {
  (x, y, z) = at
  [room(at, (2.8, 2.6, 2.5), 0xb08c84), roof((x, y, z + 2.5), (3.1, 3.1, 1.9), color)]
}

// The cleats on the tracks move with the distance that has been driven.
fn cleats(km: F64) -> List<Block> {
  var model = List<Block>()
  for i in 0..8 {
    x = (F64(i) * 1.5 + km * 0.6).floor_mod(12.0) - 6.0
    for y in [3.6, -3.6] { model.push(box((x, y, 1.8), (0.5, 2.5, 0.1), 0x7a6c78)) }
  }

  model
}

pub fn draw(scene: Scene, planet: Planet, voyage: Voyage) {
  if not voyage.ground(planet).bears() { draw_wallowing(scene, voyage.crawler.place) }

  stand = Stand { place: voyage.crawler.place, forward: voyage.crawler.heading, unit: 0.0042 }
  built = plots[..min(3 + voyage.atlas.lines.size, plots.size)]

  scene.glow(
    scene.camera.project(stand.place),
    0.075 * scene.camera.scale_at(stand.place),
    rgb(0xffc070),
    0.5,
  )
  blocks.draw(
    scene,
    stand,
    cleats(voyage.atlas.draft.km)
      + hull
      + built.flat_map(((at, color)) => house(at, color))
      + cargo.model_of(voyage.hauls),
  )
  draw_smoke(scene, stand, voyage.crawler.speed)
  for tile, picked_at in voyage.picked {
    draw_harvest(scene, planet.globe.tiles[tile].center, stand.place, voyage.elapsed_ms - picked_at)
  }
}

// Rings spread from a crawler whose ground has given way.
fn draw_wallowing(scene: Scene, place: Vector) {
  at = scene.camera.project(place)
  for i in 0..3 {
    age = (scene.seconds * 0.8 + F64(i) / 3.0).floor_mod(1.0)
    radius = (0.025 + 0.035 * age) * scene.camera.scale_at(place)
    scene.pen.begin_path()
    scene.pen.ellipse(at.x, at.y, radius, radius * 0.78, 0, 0, tau)
    scene.stroke(rgb(0xe8c8b8).faded(0.7 * (1.0 - age)), 3.0)
  }
}

// Three fruits are tossed aboard, one after another.
fn draw_harvest(scene: Scene, tree: Vector, deck: Vector, ms_ago: Int) {
  for i in 0..3 {
    flown = F64(ms_ago - 140 * i) / 550.0
    if not (0.0 <= flown < 1.0) { continue }
    fruit = tree.mix(deck, flown) * (1.02 + 0.04 * (flown * pi).sin())
    scene.disc(scene.camera.project(fruit), 0.0038 * scene.camera.scale_at(fruit), "#ffb63c")
  }
}

fn draw_smoke(scene: Scene, stand: Stand, speed: F64) {
  for i in 0..7 {
    age = (scene.seconds * 0.5 + F64(i) / 7.0).floor_mod(1.0)
    (x, y, z) = funnel_top
    puff = stand.point(
      (x - age * speed * 130.0, y - age * 3.0 + (age * 5.0 + F64(i)).sin() * age, z + age * 10.0)
    )
    radius = (0.6 + age * 1.9) * stand.unit * scene.camera.scale_at(puff)
    scene.disc(scene.camera.project(puff), radius, rgb(0xffeee0).faded(0.55 * (1.0 - age)))
  }
}
