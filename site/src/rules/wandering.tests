// Random drives over real planets. The claims take the geometry on trust, so these check it after
// every step, by plainer means than the game's.
import json
import math { tau }
import random
import ./crawler { Crawler }
import ./fixtures { paved }
import ./globe { Tile }
import ./planet { Planet }
import ./sphere { Vector }
import ./village { Village }
import ./voyage { Voyage, read_saved }

// Takes one step with a village that's been restored, so that the drive can go anywhere.
fn Voyage.wander(edit self, planet: Planet, turn: F64) {
  @village = Village {}
  _ = @advance(planet, sphere.turned(@crawler.place, @crawler.heading, turn), 25)
}

fn is_inside(tile: Tile, place: Vector) -> Bool {
  var before = tile.corners[tile.corners.size - 1]
  for corner in tile.corners {
    if before.cross(corner).dot(place) < -1e-12 { return false }
    before = corner
  }

  true
}

test "however it's steered, the crawler moves smoothly from each tile to the next" {
  set_time_limit(2m)
  seed = each(u32(1), 2, u32.max_value())
  planet = Planet(seed)
  var rng = random.new(seed), steps_mired = 0, stops = 0
  for site in planet.sites {
    // It sets out ten seconds before dusk or dawn, when the ground there is about to give way.
    dusk_ms = (sphere.longitude_of(site.place) * 500.0).to_int_clamped()
    elapsed_ms = dusk_ms + (if site.landmark.setting == :lake { 80_000 } else { 170_000 })
    var voyage = Voyage { ..Voyage(planet), elapsed_ms }, turn = 0.0
    voyage.crawler = Crawler(planet, site.place, voyage.sun())
    for step in 0..2000 {
      if step % 20 == 0 {
        turn = if rng.chance(0.3) { rng.float() * 2.0 - 1.0 } else { 0.0 }
      }

      was = copy voyage.crawler
      voyage.wander(planet, turn)
      (now, tile) = (voyage.crawler, planet.globe.tiles[voyage.crawler.tile])
      expect is_inside(tile, now.place)
      expect now.tile == was.tile or tile.neighbors.has(was.tile)
      expect (now.place - was.place).length() <= 0.064 * 1.45 * 0.025
      expect (now.heading - was.heading).length() <= 0.061
      expect now.place.length().is_near(1.0, 1e-12) and now.heading.length().is_near(1.0, 1e-12)
      expect now.place.dot(now.heading).abs() < 1e-12

      // The thermometer is never more than a few degrees from the tile.
      expect (voyage.degrees() - voyage.ground(planet).degrees).abs() <= 4
      if not voyage.ground(planet).bears() { steps_mired += 1 }
      if now.speed == 0.0 { stops += 1 }
    }

    expect read_saved(json.encode(voyage)) == voyage
  }

  // The drives did meet soft ground, and ways that were shut.
  expect steps_mired > 100 and stops > 100
}

// The crawler is steered in loops near a pole, where its longitude changes fastest.
test "the years match a count of the turns that the crawler has made round the axis" {
  set_time_limit(2m)
  planet = paved(_ => :meadow)
  pole = sphere.north_pole * each(1.0, -1.0)
  var rng = random.new(1), years = 0, least = 0.0
  for _ in 0..6 {
    var voyage = Voyage(planet), turns = 0.0, most = 0.0, bias = 0.0
    voyage.crawler = Crawler(planet, sphere.place_at(88.0 * pole.z, 0.0), pole)
    for step in 0..3000 {
      if step % 400 == 0 { bias = rng.float() * 3.0 - 1.5 }
      from = copy voyage.crawler.place
      voyage.wander(planet, sphere.angle_between(from, voyage.crawler.heading, pole) + bias)

      // Seen from the north, west is clockwise.
      to = voyage.crawler.place
      turns += (from.y * to.x - from.x * to.y).atan2(from.x * to.x + from.y * to.y) / tau
      (most, least) = (max(most, turns), min(least, turns))
      expect F64(voyage.atlas.lines.size) == most.floor()
      expect (F64(voyage.atlas.calendar.progress) / 360_000.0).is_near(turns, 1e-5)
    }

    years += voyage.atlas.lines.size
  }

  // The drives did go round both ways.
  expect years >= 3 and least < -1.0
}
