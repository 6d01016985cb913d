import ./ground { Material }
import ./planet { Planet, Terrain, home_seed }
import ./sphere { Vector }

// The home planet with no groves, and with whatever ground a test needs.
pub fn paved(material_at: fn(Vector) -> Material) -> Planet {
  var planet = Planet(home_seed)
  planet.terrain = planet.globe.tiles.map(tile => Terrain { material: material_at(tile.center) })
  planet
}

// All meadow, but for a belt from pole to pole between 20 and 50 degrees west.
pub fn belted(material: Material) -> Planet {
  paved(place => if 20.0 < sphere.longitude_of(place) < 50.0 { material } else { :meadow })
}
