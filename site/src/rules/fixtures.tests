import ./crawler { Crawler }
import ./ground { Material }
import ./hauls { Haul }
import ./planet { Planet, Terrain, home_seed }
import ./sphere { Vector }
import ./sun
import ./voyage { Voyage }

// The home planet with no groves, and with whatever ground a test needs.
pub fn paved(material_at: fn(Vector) -> Material) -> Planet {
  var planet = Planet(home_seed)
  planet.terrain = planet.globe.tiles.map(tile => Terrain { material: material_at(tile.center) })
  planet
}

// All meadow, but for a belt from pole to pole between 20 and 50 degrees west.
pub fn belted(material: Material) -> Planet {
  paved(place => if 20.0 < sphere.longitude_of(place) < 50.0 { material } else { :meadow })
}

// A voyage on each of the planet's tiles, at one moment.
pub fn voyages_everywhere(planet: Planet, elapsed_ms: Size) -> List<Voyage> {
  List.filled_by(planet.globe.tiles.size, tile => {
    place = planet.globe.tiles[tile].center
    crawler = Crawler { place, tile, heading: sphere.tangent(place, sphere.north_pole) }
    Voyage { ..Voyage(planet), crawler, elapsed_ms }
  })
}

// How much higher the sun would get over a village that stood still for a millisecond. The
// temperature follows that height.
pub fn warming(voyage: Voyage) -> F64 {
  voyage.crawler.place.dot(sun.position(voyage.elapsed_ms + 1) - voyage.sun())
}

// The same voyage, once it has charted both ends of a haul and chosen it.
pub fn choosing(take voyage: Voyage, haul: Haul) -> Voyage {
  for landmark in [haul.from, haul.to] { _ = voyage.atlas.chart(landmark) }

  voyage.choose(haul)
  voyage
}

pub fn carrying(voyage: Voyage, haul: Haul) -> Voyage {
  var laden = choosing(voyage, haul)
  laden.hauls.arrive(laden.atlas.lines.size)
  laden
}

pub fn having_built(take voyage: Voyage, hauls: [Haul]) -> Voyage {
  for haul in hauls {
    voyage = carrying(voyage, haul)
    voyage.hauls.arrive(voyage.atlas.lines.size)
  }

  voyage
}
