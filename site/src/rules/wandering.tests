// Random drives over real planets. The claims take the geometry on trust, so these check it after
// every step, by plainer means than the game's.
import json
import math { tau }
import random
import ./crawler { Crawler }
import ./fixtures { paved }
import ./globe { Tile }
import ./ground { Material }
import ./landmark { Landmark }
import ./lookout { Warning }
import ./planet { Planet, Site, home_seed }
import ./sphere { Vector }
import ./village { Village }
import ./voyage { Voyage, read_saved }

// Takes one step with a village that's been restored, so that the drive can go anywhere.
fn Voyage.wander(edit self, planet: Planet, turn: F64) {
  @village = Village {}
  _ = @advance(planet, sphere.turned(@crawler.place, @crawler.heading, turn), 25)
}

fn is_inside(tile: Tile, place: Vector) -> Bool {
  var before = tile.corners[tile.corners.size - 1]
  for corner in tile.corners {
    if before.cross(corner).dot(place) < -1e-12 { return false }
    before = corner
  }

  true
}

test "however it's steered, the crawler moves smoothly from each tile to the next" {
  set_time_limit(2m)
  seed = each(u32(1), 2, u32.max_value())
  planet = Planet(seed)
  var rng = random.new(seed), steps_mired = 0, stops = 0
  for site in planet.sites {
    // It sets out ten seconds before dusk or dawn, when the ground there is about to give way.
    dusk_ms = (sphere.longitude_of(site.place) * 500.0).to_int_clamped()
    elapsed_ms = dusk_ms + (if site.landmark.setting == :lake { 80_000 } else { 170_000 })
    var voyage = Voyage { ..Voyage(planet), elapsed_ms }, turn = 0.0
    voyage.crawler = Crawler(planet, site.place, voyage.sun())
    for step in 0..2000 {
      if step % 20 == 0 {
        turn = if rng.chance(0.3) { rng.float() * 2.0 - 1.0 } else { 0.0 }
      }

      was = copy voyage.crawler
      voyage.wander(planet, turn)
      (now, tile) = (voyage.crawler, planet.globe.tiles[voyage.crawler.tile])
      expect is_inside(tile, now.place)
      expect now.tile == was.tile or tile.neighbors.has(was.tile)
      expect (now.place - was.place).length() <= 0.064 * 1.45 * 0.025
      expect (now.heading - was.heading).length() <= 0.061
      expect now.place.length().is_near(1.0, 1e-12) and now.heading.length().is_near(1.0, 1e-12)
      expect now.place.dot(now.heading).abs() < 1e-12

      // The air round the crawler is never more than a few degrees from the tile.
      expect (voyage.degrees() - voyage.ground(planet).degrees).abs() <= 4
      if not voyage.ground(planet).bears() { steps_mired += 1 }
      if now.speed == 0.0 { stops += 1 }
    }

    expect read_saved(json.encode(voyage)) == voyage
  }

  // The drives did meet soft ground, and ways that were shut.
  expect steps_mired > 100 and stops > 100
}

// The crawler is steered in loops near a pole, where its longitude changes fastest.
test "the years match a count of the turns that the crawler has made round the axis" {
  set_time_limit(2m)
  planet = paved(_ => :meadow)
  pole = sphere.north_pole * each(1.0, -1.0)
  var rng = random.new(1), years = 0, least = 0.0
  for _ in 0..6 {
    var voyage = Voyage(planet), turns = 0.0, most = 0.0, bias = 0.0
    voyage.crawler = Crawler(planet, sphere.place_at(88.0 * pole.z, 0.0), pole)
    for step in 0..3000 {
      if step % 400 == 0 { bias = rng.float() * 3.0 - 1.5 }
      from = copy voyage.crawler.place
      voyage.wander(planet, sphere.angle_between(from, voyage.crawler.heading, pole) + bias)

      // Seen from the north, west is clockwise.
      to = voyage.crawler.place
      turns += (from.y * to.x - from.x * to.y).atan2(from.x * to.x + from.y * to.y) / tau
      (most, least) = (max(most, turns), min(least, turns))
      expect F64(voyage.atlas.lines.size) == most.floor()
      expect (F64(voyage.atlas.calendar.progress) / 360_000.0).is_near(turns, 1e-5)
    }

    years += voyage.atlas.lines.size
  }

  // The drives did go round both ways.
  expect years >= 3 and least < -1.0
}

table warning_of(material: Material) -> Warning? {
  :lake             => :water_ahead
  :mud              => :mud_ahead
  :crag             => :crag_ahead
  :meadow or :scree => none
}

// The warnings that would be true of the ground that the crawler's nose is against. In a notch,
// that may be of two kinds.
fn fair_warnings(planet: Planet, voyage: Voyage) -> List<Warning> {
  (place, heading) = (voyage.crawler.place, voyage.crawler.heading)
  [-1.0, -0.5, 0.0, 0.5, 1.0].filter_map(angle => {
    nose = sphere.moved(place, sphere.turned(place, heading, angle), 0.003)
    ground = planet.ground(planet.globe.tile_at(nose, near: voyage.crawler.tile), voyage.sun())
    if ground.bears() { none } else { warning_of(ground.material) }
  })
}

test "wherever the crawler is brought to a halt, the lookout names what stopped it" {
  set_time_limit(2m)
  seed = each(u32(1), 2)
  planet = Planet(seed)
  var rng = random.new(seed), said = Set<Warning>()
  for _ in 0..500 {
    // It sets out at sunset, and drives straight on for four seconds.
    var voyage = Voyage { ..Voyage(planet), elapsed_ms: rng.below(180_000) }
    place = sphere.place_at(rng.float() * 150.0 - 75.0, F64(voyage.elapsed_ms) / 500.0)
    voyage.crawler = Crawler(planet, place, sphere.turned(place, voyage.sun(), rng.float() * tau))
    for _ in 0..160 {
      voyage.wander(planet, 0.0)
      if voyage.peril(planet) is not none { break }
      if voyage.crawler.speed > 0.0 { continue }
      warning = lookout.warning(planet, voyage)
      expect warning is some(named) and fair_warnings(planet, voyage).has(named)
      if warning is some(named) { said.add(named) }
    }
  }

  // The drives did meet water, mud and crags.
  expect said.size == 3
}

// Drives at random for two minutes, and sums up how the village fared. It's restored whenever it's
// nearly lost. Every landmark is charted, so that there's nothing that it couldn't choose to do.
fn fortunes_from(planet: Planet, site: Site) -> (Int, Int, Int, Int) {
  dusk_ms = (sphere.longitude_of(site.place) * 500.0).to_int_clamped()
  var voyage = Voyage { ..Voyage(planet), elapsed_ms: dusk_ms }, rng = random.new(site.tile)
  voyage.crawler = Crawler(planet, site.place, voyage.sun())
  for landmark in Landmark.all { _ = voyage.atlas.chart(landmark) }

  var health = 0, stores = 0
  for _ in 0..240 {
    if voyage.village.health < 30_000 { voyage.village.health = 90_000 }
    place = copy voyage.crawler.place
    sunward = sphere.tangent(place, voyage.sun())
    _ = voyage.advance(planet, sphere.turned(place, sunward, rng.float() * 3.6 - 1.8), 500)
    health += voyage.village.health
    stores += voyage.village.stores
  }

  (health, stores, voyage.atlas.calendar.progress, voyage.roads.ruts.size)
}

// The figures were taken from the game as it was before it had hauls.
test "a village that never chooses a haul drives and fares as it always has" {
  set_time_limit(2m)
  planet = Planet(home_seed)
  expect planet.sites.map(site => fortunes_from(planet, site)) == [
    (14_632_100, 16_558_400, 112_575, 109),
    (16_961_125, 14_516_225, 158_105, 60),
    (14_801_325, 10_545_000, 93_887, 59),
    (15_990_800, 18_304_975, 315_359, 114),
    (15_884_475, 9_950_000, -71_155, 78),
    (14_127_550, 9_950_000, -94_073, 13),
    (18_774_450, 14_186_250, 14_590, 38),
    (17_442_825, 9_950_000, 249_129, 43),
    (16_559_700, 13_290_000, 232_760, 80),
  ]
}
