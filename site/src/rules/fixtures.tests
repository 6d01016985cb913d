import ./atlas { Stretch }
import ./crawler { Crawler }
import ./ground { Ground, Material }
import ./hauls { Haul }
import ./landmark { Landmark }
import ./planet { Planet, Terrain, home_seed }
import ./sphere { Vector }
import ./sun
import ./village { Peril }
import ./voyage { Voyage }

// The home planet with no groves, and with whatever ground a test needs.
pub fn paved(material_at: fn(Vector) -> Material) -> Planet {
  var planet = Planet(home_seed)
  planet.terrain = planet.globe.tiles.map(tile => Terrain { material: material_at(tile.center) })
  planet
}

// All meadow, but for a belt from pole to pole between 20 and 50 degrees west.
pub fn belted(material: Material) -> Planet {
  paved(place => if 20.0 < sphere.longitude_of(place) < 50.0 { material } else { :meadow })
}

// A voyage on each of the planet's tiles, at one moment.
pub fn voyages_everywhere(planet: Planet, elapsed_ms: Size) -> List<Voyage> {
  List.filled_by(planet.globe.tiles.size, tile => {
    place = planet.globe.tiles[tile].center
    crawler = Crawler { place, tile, heading: sphere.tangent(place, sphere.north_pole) }
    Voyage { ..Voyage(planet), crawler, elapsed_ms }
  })
}

// How much higher the sun would get over a village that stood still for a millisecond. The
// temperature follows that height.
pub fn warming(voyage: Voyage) -> F64 {
  voyage.crawler.place.dot(sun.position(voyage.elapsed_ms + 1) - voyage.sun())
}

// Each of the rest gives the same voyage, once something more has happened to it.

pub fn having_charted(take voyage: Voyage, landmarks: [Landmark]) -> Voyage {
  for landmark in landmarks { _ = voyage.atlas.chart(landmark) }

  voyage
}

pub fn having_charted_all_but(voyage: Voyage, last: Landmark) -> Voyage {
  having_charted(voyage, Landmark.all.filter(landmark => landmark != last))
}

// The atlas records a move over meadow, though the crawler stays where it is.
pub fn having_recorded(take voyage: Voyage, from: Vector, to: Vector) -> Voyage {
  ground = Ground { material: :meadow, degrees: 15 }
  voyage.atlas.record(Stretch { from, to, ground, is_road: false })
  voyage
}

// The crawler's tile is a road. Away from the start, a new village could only have inherited it.
pub fn having_left_a_road(take voyage: Voyage) -> Voyage {
  voyage.roads.lay(voyage.crawler.tile, voyage.crawler.tile, voyage.crawler.place)
  voyage
}

pub fn lost_to(take voyage: Voyage, peril: Peril) -> Voyage {
  voyage.village.health = 0
  if peril == :hunger { voyage.village.stores = 0 }
  voyage.lost_to = peril
  voyage
}

// It has charted both ends of the haul, and chosen it.
pub fn choosing(voyage: Voyage, haul: Haul) -> Voyage {
  var chosen = having_charted(voyage, [haul.from, haul.to])
  chosen.choose(haul)
  chosen
}

pub fn carrying(voyage: Voyage, haul: Haul) -> Voyage {
  var laden = choosing(voyage, haul)
  laden.hauls.arrive(laden.atlas.lines.size)
  laden
}

pub fn having_built(take voyage: Voyage, hauls: [Haul]) -> Voyage {
  for haul in hauls {
    voyage = carrying(voyage, haul)
    voyage.hauls.arrive(voyage.atlas.lines.size)
  }

  voyage
}
