// Makes a planet from a seed. The noise is sampled in three dimensions, so it has no seam either.
import random
import extra/perlin
import ./globe { Globe, TileId }
import ./ground { Ground, Material }
import ./landmark { Landmark }
import ./sphere { Vector }
import ./sun { degrees_at }

// The planet on which everyone's first voyage is made.
pub const home_seed: u32 = 1

pub const start = sphere.place_at(20.0, 0.0)

// Nothing grows nearer to a pole than this, so a village can't shelter there for good.
pub const tree_line = 55.0

const grove_chance = 0.035
const start_clearing = 0.22
const setting_radius = 0.14
const island_radius = 0.045

// `variety` is a number from 0 to 1, which keeps tiles from all being drawn alike.
pub data Terrain { material: Material, has_grove: Bool = false, variety: F64 = 0.5 }

pub data Site { landmark: Landmark, tile: TileId, place: Vector }

// `terrain` has an entry for each of the globe's tiles.
pub data Planet { seed: u32, globe: Globe, terrain: List<Terrain>, sites: List<Site> }

pub fn Planet.new(seed: u32) -> Planet {
  globe = Globe()
  var rng = random.new(seed)
  sites = choose_sites(globe, edit rng)
  var materials = globe.tiles.map(tile => material_at(tile.center, seed, sites))
  for site in sites { cut_pass(globe, site, edit materials) }

  var terrain = List<Terrain>()
  for id, material in materials {
    is_fertile =
      material == :meadow and sphere.latitude_of(globe.tiles[id].center).abs() < tree_line
    terrain.push(Terrain {
      material,
      has_grove: is_fertile and rng.chance(grove_chance),
      variety: rng.float(),
    })
  }

  Planet { seed, globe, terrain, sites }
}

// What a tile is like while the sun is over `sun`.
pub fn Planet.ground(self, tile: TileId, sun: Vector) -> Ground {
  Ground { material: @terrain[tile].material, degrees: degrees_at(@globe.tiles[tile].center, sun) }
}

// The landmarks come in the table's order, some way apart.
fn choose_sites(globe: Globe, edit rng: random.Rng) -> List<Site> {
  var sites = List<Site>()
  for order, landmark in Landmark.all {
    longitude = 26.0 + 49.0 * F64(order) + 14.0 * rng.float()
    tile = globe.tile_at(sphere.place_at(landmark.latitude, longitude))
    sites.push(Site { landmark, tile, place: globe.tiles[tile].center })
  }

  sites
}

fn material_at(place: Vector, seed: u32, sites: [Site]) -> Material {
  if (place - start).length() < start_clearing { return :meadow }
  for site in sites {
    distance = (place - site.place).length()
    if distance < island_radius and site.landmark.setting != :scree { return :meadow }
    if distance < setting_radius { return site.landmark.setting }
  }

  wild_material_at(place, seed)
}

fn wild_material_at(place: Vector, seed: u32) -> Material {
  polar = place.z * place.z
  wetness = noise(place, 0.62, u64(seed) * 3) - 0.2 * polar
  clay = noise(place, 0.58, u64(seed) * 3 + 1) - 0.3 * polar
  stone = noise(place, 0.24, u64(seed) * 3 + 2)

  if wetness > 0.24 { return :lake }
  if clay > 0.2 { return :mud }
  if stone > 0.46 - 0.3 * polar { return :crag }
  if stone > 0.36 - 1.2 * polar * polar { :scree } else { :meadow }
}

fn noise(place: Vector, grid_spacing: F64, seed: u64) -> F64 {
  perlin.Noise { grid_spacing, seed, octaves: 3 }.sample_3d(place.x, place.y, place.z)
}

// Clears a way through any crags between a landmark and the start, so that none is walled in.
fn cut_pass(globe: Globe, site: Site, edit materials: [Material]) {
  for id in globe.walk(site.tile, start) {
    if materials[id] == :crag { materials[id] = :scree }
  }
}
