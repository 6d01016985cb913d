import ./crawler { Crawler }
import ./ground { Material }
import ./planet { Planet, Terrain, home_seed }
import ./sphere { Vector }
import ./sun
import ./voyage { Voyage }

// The home planet with no groves, and with whatever ground a test needs.
pub fn paved(material_at: fn(Vector) -> Material) -> Planet {
  var planet = Planet(home_seed)
  planet.terrain = planet.globe.tiles.map(tile => Terrain { material: material_at(tile.center) })
  planet
}

// All meadow, but for a belt from pole to pole between 20 and 50 degrees west.
pub fn belted(material: Material) -> Planet {
  paved(place => if 20.0 < sphere.longitude_of(place) < 50.0 { material } else { :meadow })
}

// A voyage on each of the planet's tiles, at one moment.
pub fn voyages_everywhere(planet: Planet, elapsed_ms: Size) -> List<Voyage> {
  List.filled_by(planet.globe.tiles.size, tile => {
    place = planet.globe.tiles[tile].center
    crawler = Crawler { place, tile, heading: sphere.tangent(place, sphere.north_pole) }
    Voyage { ..Voyage(planet), crawler, elapsed_ms }
  })
}

// How much higher the sun would get over a village that stood still for a millisecond. The
// temperature follows that height.
pub fn warming(voyage: Voyage) -> F64 {
  voyage.crawler.place.dot(sun.position(voyage.elapsed_ms + 1) - voyage.sun())
}
