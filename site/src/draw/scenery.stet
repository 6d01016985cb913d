// What stands on the ground, and the marks that tell one kind of ground from another.
import browser
import vectors { vec2 }
import ../rules/globe { Tile }
import ../rules/ground { Ground }
import ../rules/planet { Planet }
import ../rules/sphere { Vector }
import ./blocks
import ./color { rgb }
import ./land { Patch }
import ./scene { Scene }

// With these, nobody has to tell the ground by its color alone.
table Texture | style: Str {
  tufts       | "rgba(24,52,48,0.3)"
  stones      | "rgba(40,24,56,0.35)"
  cracks      | "rgba(112,44,28,0.55)"
  bubbles     | "rgba(190,140,130,0.3)"
  glints      | "rgba(255,255,255,0.6)"
  ripples     | "rgba(190,230,255,0.4)"
}

fn texture_of(ground: Ground) -> Texture {
  match ground.material {
    :meadow => :tufts
    :scree | :crag => :stones
    :mud => if ground.bears() { :cracks } else { :bubbles }
    :lake => if ground.bears() { :glints } else { :ripples }
  }
}

pub fn draw_textures(scene: Scene, planet: Planet, patches: [Patch]) {
  near = patches.filter(patch => scene.camera.clearance(planet.globe.tiles[patch.id].center) > 0.16)
  for texture in Texture.all {
    scene.pen.begin_path()
    for patch in near {
      if texture_of(patch.ground) != texture { continue }
      trace_texture(scene, texture, planet.globe.tiles[patch.id], planet.terrain[patch.id].variety)
    }

    scene.stroke(texture.style, scene.camera.shot.radius / 520.0)
  }
}

fn trace_texture(scene: Scene, texture: Texture, tile: Tile, variety: F64) {
  spot = tile.center.mix(tile.corners[(variety * 997.0).to_int_clamped() % tile.corners.size], 0.35)
  (across, up) = (scene.camera.right * 0.004, scene.camera.up * 0.004)
  swell = (scene.seconds * 1.6 + variety * 40.0).sin()
  match texture {
    :tufts => if variety < 0.35 {
      scene.trace([spot - across * 0.6 + up, spot, spot + across * 0.5 + up * 1.4])
    }
    :stones => if variety < 0.7 {
      scene.trace([
        spot - across,
        spot - across * 0.3 + up,
        spot + across * 0.5 + up * 0.8,
        spot + across,
      ])
    }
    :cracks => for i in 0..tile.corners.size by 2 { scene.trace([spot, tile.corners[i]]) }
    :bubbles =>
      scene.trace([spot - across * 0.7, spot + up * (0.5 + swell * 0.4), spot + across * 0.7])
    :glints => if variety < 0.6 { scene.trace([spot - across - up, spot + across + up]) }
    :ripples => if variety < 0.6 {
      scene.trace([spot + across * (swell * 0.6 - 1.2), spot + across * (swell * 0.6 + 1.2)])
    }
  }
}

pub fn crag_height(variety: F64) -> F64 { 0.024 + 0.026 * variety }

pub fn draw_crag(scene: Scene, tile: Tile, variety: F64) {
  peak = tile.center * (1.0 + crag_height(variety) * scene.camera.emergence(tile.center))
  for i, corner in tile.corners {
    blocks.draw_face(
      scene,
      [corner, tile.corners[(i + 1) % tile.corners.size], peak],
      rgb(0x6e5474),
    )
  }
}

pub const tree_height = 0.022

pub fn draw_grove(scene: Scene, place: Vector, is_ripe: Bool) {
  growth = scene.camera.emergence(place)
  crown = place * (1.0 + tree_height * growth)
  (at, radius) = (scene.camera.project(crown), 0.011 * growth * scene.camera.scale_at(crown))
  scene.pen.begin_path()
  scene.trace([place, crown])
  scene.stroke(blocks.lit(scene, rgb(0x4a2c34), place, scene.camera.right).css(), radius * 0.3)

  if is_ripe { scene.disc(at, radius * 1.7, "rgba(255,200,110,0.16)") }
  scene.disc(at, radius, blocks.lit(scene, rgb(0x1f6454), place, scene.camera.right).css())
  scene.disc(
    at - vec2(0.2, 0.22) * radius,
    radius * 0.72,
    blocks.lit(scene, rgb(0x1f7050), place, place).css(),
  )
  if not is_ripe { return }
  for offset in [vec2(-0.5, 0.15), vec2(0.1, -0.5), vec2(0.42, 0.35)] {
    scene.disc(at + offset * radius, radius * 0.24, "#ffb63c")
  }
}
