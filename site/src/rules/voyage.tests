import ./fixtures { belted, paved }
import ./ground { Material }
import ./planet { home_seed }

// Follows the parallel at 20 degrees north, and waits whenever it's warmer than `degrees`.
fn Voyage.follow_dusk(edit self, planet: Planet, degrees: Int, seconds: Int) -> List<Event> {
  var events = List<Event>()
  for _ in 0..seconds * 10 {
    ahead = sphere.place_at(20.0, sphere.longitude_of(@crawler.place) + 2.0)
    throttle = if @degrees() < degrees { 1.0 } else { 0.0 }
    events.append(@advance(planet, sphere.tangent(@crawler.place, ahead) * throttle, 100))
  }

  events
}

// The claim that a voyage stays sound rests on this.
test "a voyage begins on its own track, on a meadow and on the first meridian" {
  planet = Planet(each(home_seed, 0, 2, u32.max_value()))
  voyage = Voyage(planet)
  expect voyage.roads.ruts.keys() == [voyage.crawler.tile] and not voyage.is_on_road
  expect voyage.ground(planet).material == :meadow and voyage.peril(planet) is none
  expect atlas.longitude_of(voyage.crawler.place) == 0 and voyage.atlas.calendar.progress == 0
}

test "a village that keeps up with dusk makes a year in a day, unharmed" {
  planet = paved(_ => :meadow)
  var voyage = Voyage(planet), new_years = List<Int>()
  for second in 1..=370 {
    voyage.village.take_in_harvest([])
    if voyage.follow_dusk(planet, 14, 1).has(:new_year) { new_years.push(second) }
  }

  expect new_years == [181, 361]
  expect voyage.village.health == 100_000

  // The parallel is 1,181 km long, and the second lap is made in the tracks of the first.
  expect voyage.atlas.lines.all(line => line.km.is_near(1181.0, 2.0))
  expect voyage.atlas.lines[0].road_km < 10.0 and voyage.atlas.lines[1].road_km > 1170.0
}

test "a voyage remembers the step that began its year, even if it comes that way again" {
  planet = paved(_ => :meadow)
  var voyage = Voyage(planet)
  first = YearStart { elapsed_ms: 0, crawler: voyage.crawler, aboard: none }
  for _ in 0..179 {
    voyage.village.take_in_harvest([])
    _ = voyage.follow_dusk(planet, 14, 1)
  }

  while voyage.atlas.lines.is_empty() {
    expect voyage.year_start == first
    _ = voyage.advance(planet, copy voyage.crawler.heading, 25)
  }

  second = YearStart { elapsed_ms: voyage.elapsed_ms, crawler: voyage.crawler, aboard: none }
  for (west, ms) in [(-10.0, 3000), (10.0, 5000)] {
    _ = voyage.advance(planet, sphere.tangent(start, sphere.place_at(20.0, west)), ms)
    expect (voyage.atlas.calendar.progress > 360_000) == (west > 0.0)
    expect voyage.year_start == second
  }
}

test "a road is faster than the meadow that it crosses" {
  planet = paved(_ => :meadow)
  var first = Voyage(planet), second = Voyage(planet)
  _ = first.follow_dusk(planet, 99, 8)
  second.roads = first.roads
  _ = second.follow_dusk(planet, 99, 5)
  expect first.crawler.speed.is_near(0.064, 0.001)
  expect second.crawler.speed.is_near(0.064 * 1.45, 0.002)
}

// Each of these is a kind of ground, and a temperature at which it can be crossed.
const crossings = [
  (Material.meadow, 15),
  (Material.scree, 15),
  (Material.lake, -6),
  (Material.mud, 37),
]

test "the crawler leaves an unbroken track on every kind of ground, and nowhere else" {
  (material, degrees) = crossings[each(0..4)]
  planet = belted(material)
  var voyage = Voyage(planet)
  _ = voyage.follow_dusk(planet, degrees, 32)
  expect sphere.longitude_of(voyage.crawler.place) > 52.0
  expect voyage.atlas.draft.route.all(place => voyage.roads.has(planet.globe.tile_at(place)))

  for tile, rut in voyage.roads.ruts {
    expect planet.globe.tile_at(rut.place) == tile
      and sphere.latitude_of(rut.place).is_near(20.0, 0.1)
    expect rut.links.all(
      from => voyage.roads.has(from) and planet.globe.tiles[tile].neighbors.has(from)
    )
    expect rut.links.is_empty() == (rut.place == start)
  }
}

test "a road's speed ends where the road does" {
  planet = paved(_ => :meadow)
  var first = Voyage(planet), second = Voyage(planet)
  _ = first.follow_dusk(planet, 99, 4)
  second.roads = first.roads
  _ = second.follow_dusk(planet, 99, 2)
  expect second.is_on_road and second.crawler.speed > 0.08
  _ = second.follow_dusk(planet, 99, 5)
  expect not second.is_on_road and second.crawler.speed.is_near(0.064, 0.001)
}

test "a drive over a lake or over mud goes into the atlas as ice or as baked mud" {
  (material, degrees) = crossings[each(0..4)]
  planet = belted(material)
  var voyage = Voyage(planet)
  _ = voyage.follow_dusk(planet, degrees, 32)

  // The belt is 98 km wide at this latitude, give or take a tile.
  expect voyage.atlas.draft.ice_km.is_near(if material == :lake { 98.0 } else { 0.0 }, 6.0)
  expect voyage.atlas.draft.baked_km.is_near(if material == :mud { 98.0 } else { 0.0 }, 6.0)
}

test "a village that stands still freezes, and then nothing more happens" {
  planet = Planet(home_seed)
  var voyage = Voyage(planet)
  _ = voyage.advance(planet, Vector.zero(), 25_000)
  expect voyage.lost_to == :cold
  lost = voyage
  expect voyage.follow_dusk(planet, 15, 1).is_empty() and voyage == lost
}

test "a village that outruns the dusk burns" {
  planet = paved(_ => :meadow)
  var voyage = Voyage(planet)
  _ = voyage.follow_dusk(planet, 200, 30)
  expect voyage.lost_to == :heat
}

test "a village that shelters at a pole starves" {
  planet = Planet(home_seed)
  var voyage = Voyage(planet)
  voyage.crawler = Crawler(planet, sphere.north_pole, start)
  expect voyage.advance(planet, Vector.zero(), 140_000) == [:charted(:north_spindle)]
  expect voyage.lost_to == :hunger
}

test "mud is crossed unharmed at the warm edge of the band, and a lake at the cold edge" {
  (material, degrees) = each((Material.mud, 37), (Material.lake, -6))
  planet = belted(material)
  var voyage = Voyage(planet)
  for _ in 0..32 {
    _ = voyage.follow_dusk(planet, degrees, 1)
    expect voyage.village.health == 100_000
  }

  expect sphere.longitude_of(voyage.crawler.place) > 52.0
}

test "baked mud gives way under a village that lingers" {
  planet = belted(:mud)
  var voyage = Voyage(planet)
  _ = voyage.follow_dusk(planet, 37, 15)
  expect voyage.ground(planet).label() == "Baked mud"
  _ = voyage.advance(planet, Vector.zero(), 4000)
  expect voyage.peril(planet) == :wading and voyage.village.health < 100_000
}

test "an old track over open water or soft mud is no help, and the village is harmed there" {
  material = each(Material.lake, Material.mud)
  planet = paved(_ => material)
  var voyage = Voyage { ..Voyage(planet), is_on_road: true }
  _ = voyage.advance(planet, Vector.zero(), 1000)
  expect voyage.is_on_road and voyage.peril(planet) == :wading and voyage.village.health == 94_000
  voyage.village.health = 1
  _ = voyage.advance(planet, Vector.zero(), 1000)
  expect voyage.lost_to == :wading and voyage.elapsed_ms == 1025
}

test "a slow frame does just what quick ones would" {
  planet = Planet(home_seed)
  var slow = Voyage(planet), quick = Voyage(planet)
  wish = copy slow.crawler.heading
  _ = slow.advance(planet, wish, 3010)
  for ms in List.filled(120, 25) + [10, 0, -5] { _ = quick.advance(planet, wish, ms) }

  expect slow == quick and slow.elapsed_ms == 3010
}

test "a grove is picked once, and ripens again in half a day" {
  var planet = paved(_ => :meadow), voyage = Voyage(planet)
  grove = planet.globe.tiles[voyage.crawler.tile].neighbors[0]
  planet.terrain[grove].has_grove = true
  voyage.village.stores = 50_000
  expect voyage.advance(planet, Vector.zero(), 1000) == [:harvested(grove)]
  expect voyage.village.stores == 64_000
  voyage.elapsed_ms = 89_000
  expect not voyage.is_ripe(planet, grove)
  voyage.elapsed_ms = 91_000
  expect voyage.is_ripe(planet, grove)
}

test "the grove underfoot and those next to it are all picked, but none beyond" {
  var planet = paved(_ => :meadow), voyage = Voyage(planet)
  for edit terrain in planet.terrain { terrain.has_grove = true }

  voyage.village.stores = 0
  reach = planet.globe.tiles[voyage.crawler.tile].neighbors + [voyage.crawler.tile]
  expect voyage.advance(planet, Vector.zero(), 25) == reach.map(tile => Event.harvested(tile))
  expect voyage.village == Village { health: 100_000, stores: 99_975 }
}

test "a landmark is charted from within 10 km, and only once" {
  planet = paved(_ => :meadow)
  for site in planet.sites {
    var voyage = Voyage(planet), events = List<List<Event>>()
    for km in [10.1, 9.9, 0.0] {
      place = sphere.moved(site.place, sphere.tangent(site.place, start), km / 200.0)
      voyage.crawler = Crawler(planet, place, site.place)
      events.push(voyage.advance(planet, Vector.zero(), 25))
    }

    expect events == [[], [:charted(site.landmark)], []]
  }
}

test "a saved voyage reads back, unless it has been tampered with" {
  planet = Planet(home_seed)
  var voyage = Voyage(planet)
  fresh = json.encode(voyage)
  expect read_saved(fresh.replace(`"farthest":0`, `"farthest":360000`)) is none

  _ = voyage.follow_dusk(planet, 15, 10)
  expect read_saved(json.encode(voyage)) == voyage
  if each(true, false) {
    voyage.crawler.place = Vector.zero()
  } else {
    voyage.crawler.heading = Vector.zero()
  }

  expect read_saved(json.encode(voyage)) is none
}

test "a saved voyage whose year began nowhere, or facing no way, isn't read" {
  var voyage = Voyage(Planet(home_seed))
  crawler = each(
    Crawler { ..voyage.crawler, place: Vector.zero() },
    Crawler { ..voyage.crawler, heading: Vector.zero() },
  )
  voyage.year_start = YearStart { elapsed_ms: 0, crawler, aboard: none }
  expect read_saved(json.encode(voyage)) is none
}

test "a saved voyage with an impossible speed isn't read" {
  var voyage = Voyage(Planet(home_seed))
  voyage.crawler.speed = 1e9
  expect read_saved(json.encode(voyage)) is none
}

// Each copy of `text` that has one of its fields' numbers replaced.
fn damaged(text: Str, number: Str) -> List<Text> {
  numeric = ascii_set("0123456789+-.e")
  var copies = List<Text>()
  for at in 1..text.size {
    end = text.bytes.skip(at, numeric)
    if text[at - 1] == ':' and end > at { copies.push("{text[..at]}{number}{text[end..]}") }
  }

  copies
}

test "whichever number in a save is damaged, it's refused or the crawler still moves as one can" {
  planet = Planet(home_seed)
  var played = Voyage(planet)
  _ = played.follow_dusk(planet, 15, 3)
  number = each("1000000000", "-1000000000", "0", "1", "-1", `"NaN"`, `"Infinity"`)
  copies = damaged(json.encode(played), number)
  expect copies.size > 30
  for text in copies {
    var voyage = read_saved(text) else continue
    from = copy voyage.crawler.place
    _ = voyage.advance(planet, copy voyage.crawler.heading, 25)
    expect 0.0 <= voyage.crawler.speed <= 0.064 * 1.45
    expect (voyage.crawler.place - from).length() <= 0.064 * 1.45 * 0.025
  }
}

test "whichever number in a lost village's save is damaged, its second try moves as a crawler can" {
  planet = Planet(home_seed)
  number = each("1000000000", "-1000000000", "0", "1", "-1", `"NaN"`, `"Infinity"`)
  for text in damaged(json.encode(Voyage { ..Voyage(planet), lost_to: :cold }), number) {
    var voyage = read_saved(text) else continue
    voyage.try_again()
    from = copy voyage.crawler.place
    _ = voyage.advance(planet, copy voyage.crawler.heading, 25)
    expect voyage.lost_to is none and 0.0 < voyage.crawler.speed <= 0.064 * 1.45
    expect (voyage.crawler.place - from).length() <= 0.064 * 1.45 * 0.025
  }
}

test "a voyage that's saved at full speed on a road reads back" {
  planet = paved(_ => :meadow)
  var voyage = Voyage(planet)
  for _ in 0..2000 {
    voyage.crawler.drive(planet, sphere.north_pole, copy voyage.crawler.heading, true, false, 0.025)
    expect read_saved(json.encode(voyage)) is not none
  }

  expect voyage.crawler.speed.is_near(0.064 * 1.45, 1e-12)
}
