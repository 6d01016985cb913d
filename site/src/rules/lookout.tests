import math { tau }
import vectors { vec2 }
import ../draw/camera { Camera, driving_shot }
import ./atlas { Stretch }
import ./crawler { Crawler }
import ./fixtures { belted, paved, voyages_everywhere, warming }
import ./ground { Material }
import ./planet { home_seed }
import ./village { Village }

// A voyage that faces west from here, when it's sunset at 18 degrees west.
fn voyage_at(planet: Planet, latitude: F64, longitude: F64) -> Voyage {
  place = sphere.place_at(latitude, longitude)
  crawler = Crawler(planet, place, sphere.place_at(0.0, longitude + 90.0))
  Voyage { ..Voyage(planet), crawler, elapsed_ms: 9000 }
}

fn warning_at(planet: Planet, longitude: F64) -> Warning? {
  warning(planet, voyage_at(planet, 0.0, longitude))
}

test "the lookout names what's in the way" {
  expect warning_at(belted(:lake), 19.0) == :water_ahead
  expect warning_at(belted(:mud), 19.0) == :mud_ahead
  expect warning_at(belted(:crag), 19.0) == :crag_ahead
  expect warning_at(belted(:scree), 19.0) is none
  expect warning_at(belted(:lake), 23.0) == :wading
}

test "the lookout names a lone crag that has stopped the crawler, and not the mud behind it" {
  var planet = belted(each(Material.meadow, Material.mud))
  var voyage = voyage_at(planet, 0.0, 16.0)
  planet.terrain[planet.globe.tile_at(sphere.place_at(0.0, 19.0))].material = :crag
  for _ in 0..60 { _ = voyage.advance(planet, copy voyage.crawler.heading, 25) }

  expect voyage.crawler.speed < 0.01
  expect warning(planet, voyage) == :crag_ahead
}

test "mud that's still baked isn't in the way" {
  planet = belted(:mud)
  expect warning(planet, Voyage { ..voyage_at(planet, 0.0, 19.0), elapsed_ms: 7000 }) is none
}

test "the lookout warns of the day, the night and the dawn" {
  planet = paved(_ => :meadow)
  expect warning_at(planet, 30.0) == :heat
  expect warning_at(planet, 0.0) == :cold
  expect warning_at(planet, 195.0) == :dawn
}

test "anywhere on the planet, an overheated village is told to stop just if that would cool it" {
  planet = Planet(home_seed)
  everywhere = voyages_everywhere(planet, each(700, 97_000, 123_000, 4_000_000_000))
  overheated = everywhere.filter(voyage => voyage.degrees() > 40)
  expect overheated.size > 4000
  for voyage in overheated {
    expect warning(planet, voyage)?.text
      == if warming(voyage) > 0.0 {
        "Too hot! Drive away from the sun."
      } else {
        "Too hot! Stop, or drive away from the sun."
      }
  }
}

test "the dawn side is noticed as far as 84° from the equator, and the dusk side never is" {
  planet = paved(_ => :meadow)
  side = each(1.0, -1.0)
  for latitude in [0.0, 55.0, 70.0, 84.0] {
    expect warning(planet, voyage_at(planet, latitude * side, 198.0)) == :dawn
    expect warning(planet, voyage_at(planet, latitude * side, 18.0)) is none
  }

  expect warning(planet, voyage_at(planet, 84.5 * side, 198.0)) is none
}

test "a tile is on the dawn side if the sun climbs at a tenth of its fastest or more" {
  for voyage in voyages_everywhere(Planet(home_seed), each(700, 97_000)) {
    share = warming(voyage) * 180_000.0 / tau
    expect is_dawn(voyage) == (share > 0.1) or share.is_near(0.1, 0.0001)
  }
}

test "the lookout warns before the stores run out" {
  planet = paved(_ => :meadow)
  var voyage = voyage_at(planet, 0.0, 15.0)
  voyage.village.stores = 25_001
  expect warning(planet, voyage) is none
  voyage.village.stores = 25_000
  expect warning(planet, voyage) == :low_stores
  voyage.village.stores = 0
  expect warning(planet, voyage) == :hunger
}

// A voyage that went `west` degrees, and then came `back` some of them to reach this latitude.
fn doubled_back(planet: Planet, latitude: F64, west: Int, back: F64) -> Voyage {
  var voyage = Voyage(planet)
  for share in [1.0, 2.0, 3.0, 4.0] { voyage.jump_to(planet, 0.0, F64(west) * share / 4.0) }
  for share in [1.0, 2.0, 3.0, 4.0] {
    voyage.jump_to(planet, latitude, F64(west) - back * share / 4.0)
  }

  voyage
}

fn Voyage.jump_to(edit self, planet: Planet, latitude: F64, longitude: F64) {
  (from, to) = (@crawler.place, sphere.place_at(latitude, longitude))
  @atlas.record(Stretch { from, to, ground: @ground(planet), is_road: false })
  @crawler = Crawler(planet, to, @sun())
}

test "the note needs more than 75° of latitude, and more than a quarter turn of lost ground" {
  planet = Planet(home_seed)

  // The Circuit gauge may be below zero or above it, and in any year.
  west = each(0, 300, 400)
  expect circling(doubled_back(planet, 75.1, west, 90.1)) == :clockwise
  expect circling(doubled_back(planet, -75.1, west, 90.1)) == :counterclockwise
  for side in [1.0, -1.0] {
    expect circling(doubled_back(planet, 74.9 * side, west, 360.0)) is none
    expect circling(doubled_back(planet, 89.0 * side, west, 89.9)) is none
  }
}

// The way round is judged on the screen, as a player would judge it.
test "circling a Spindle as the note says raises the Circuit, until the note goes" {
  set_time_limit(2m)
  planet = paved(_ => :meadow)
  latitude = each(80.0, 88.5) * each(1.0, -1.0)
  var voyage = doubled_back(planet, latitude, 300, 400.0)
  voyage.elapsed_ms = each(0, 50_000, 110_000)
  spindle = planet.sites[if latitude > 0.0 { 7 } else { 8 }].place
  expect spindle.z.abs().is_near(1.0, 1e-12)

  (size, first) = (vec2(1280.0, 800.0), voyage.atlas.calendar.percent())
  for step in 0..4000 {
    way = circling(voyage) else break
    place = copy voyage.crawler.place
    camera = Camera(driving_shot(size), size, place, voyage.sun())

    // The screen's y goes down, so a hand that points right goes clockwise by going down.
    hand = camera.project(place) - camera.project(spindle)
    push = vec2(-hand.y, hand.x) * (if way == :clockwise { 1.0 } else { -1.0 })
    along = (camera.right * push.x + camera.right.cross(place) * push.y).normalize_or_zero()
    if step == 0 { voyage.crawler.heading = along }

    was = copy voyage.atlas.calendar
    voyage.village = Village {}
    _ = voyage.advance(planet, along, 25)
    expect voyage.atlas.calendar.progress > was.progress
    expect voyage.atlas.calendar.percent() >= was.percent()
  }

  // It had lost 400°, and the note goes with 90° left to make up.
  expect circling(voyage) is none and voyage.atlas.calendar.percent() - first >= 85
}

test "the next landmark is the first uncharted one to the west, or a pole that's near" {
  planet = Planet(home_seed)
  expect next_site(planet, voyage_at(planet, 0.0, 60.0))?.landmark == :bell
  expect next_site(planet, voyage_at(planet, -70.0, 60.0))?.landmark == :south_spindle
  var voyage = voyage_at(planet, 0.0, 355.0)
  expect next_site(planet, voyage)?.landmark == :landfall
  for site in planet.sites { _ = voyage.atlas.chart(site.landmark) }

  expect next_site(planet, voyage) is none
}

test "a landmark that's just been passed is still the next, and a far pole isn't" {
  planet = Planet(home_seed)
  bell = sphere.longitude_of(planet.sites[1].place)
  expect next_site(planet, voyage_at(planet, 0.0, bell + 9.0))?.landmark == :bell
  expect next_site(planet, voyage_at(planet, 0.0, bell + 11.0))?.landmark == :kiln
  expect next_site(planet, voyage_at(planet, 59.0, bell))?.landmark == :bell
  expect next_site(planet, voyage_at(planet, 61.0, bell))?.landmark == :north_spindle
}

// A tile's corners are where the air differs most from its center.
test "at each corner of each tile, the thermometer is true of the ground and of the air" {
  material = each(Material.lake, Material.mud, Material.scree)
  planet = paved(_ => material)
  for centered in voyages_everywhere(planet, each(700, 97_000)) {
    var voyage = copy centered
    for corner in planet.globe.tiles[centered.crawler.tile].corners {
      voyage.crawler.place = corner
      (reading, under) = (thermometer(planet, voyage), voyage.ground(planet))
      expect (voyage.degrees() - under.degrees).abs() <= 4
      expect (reading > 40) == (voyage.peril(planet) == :heat)
      expect (reading < -10) == (voyage.peril(planet) == :cold)
      expect match material {
        :lake => (reading <= 0) == under.bears()
        :mud => (reading >= 30) == under.bears()
        else => reading == voyage.degrees()
      }
    }
  }
}

test "the ground is called a road only if the crawler gains by it" {
  planet = belted(:lake)
  expect ground_label(planet, Voyage(planet)) == "Meadow"
  on_road = Voyage { ..voyage_at(planet, 0.0, 23.0), is_on_road: true }
  expect ground_label(planet, on_road) == "Open water"
  expect ground_label(planet, Voyage { ..on_road, elapsed_ms: 20_000 }) == "Ice road"
}

expect [-41.6, -0.2, 90.0].map(north => latitude_label(sphere.place_at(north, 7.0)))
  == ["42° S", "0°", "90° N"]
