import ./fixtures { belted, paved }
import ./ground { Material }

// Drives straight on under a sun that stands still.
fn driven(planet: Planet, from: Vector, toward: Vector, sun: Vector, seconds: Int) -> Crawler {
  var crawler = Crawler(planet, from, toward)
  for _ in 0..seconds * 20 {
    ahead = crawler.heading
    crawler.drive(planet, sun, ahead, false, false, 0.05)
  }

  crawler
}

fn gets_across(material: Material, sun: Vector) -> Bool {
  crawler =
    driven(belted(material), sphere.place_at(0.0, 10.0), sphere.place_at(0.0, 90.0), sun, 20)
  longitude = sphere.longitude_of(crawler.place)
  expect longitude > 50.0 or longitude.is_near(20.0, 1.5)
  longitude > 50.0
}

test "a lake is crossed only when it's cold, mud only when it's hot, and a crag never" {
  cold_mild_hot = [sphere.place_at(0.0, 215.0), sphere.north_pole, sphere.place_at(0.0, 35.0)]
  expect cold_mild_hot.map(sun => gets_across(:lake, sun)) == [true, false, false]
  expect cold_mild_hot.map(sun => gets_across(:mud, sun)) == [false, false, true]
  expect cold_mild_hot.map(sun => gets_across(:crag, sun)) == [false, false, false]
}

test "the crawler drives straight over a pole, and down the other side" {
  side = each(1.0, -1.0)
  from = sphere.place_at(80.0 * side, 40.0)
  crawler = driven(paved(_ => :meadow), from, sphere.north_pole * side, from, 10)
  expect sphere.longitude_of(crawler.place).is_near(220.0, 0.001)

  // It's at full speed for 9.5 of the seconds, and the pace there is about 68%.
  expect sphere.arc(from, crawler.place).is_near(9.5 * 0.064 * 0.68, 0.01)
}

test "the crawler coasts to a stop" {
  planet = paved(_ => :meadow)
  var crawler = driven(planet, sphere.place_at(0.0, 0.0), sphere.north_pole, sphere.north_pole, 3)
  let_go_at = crawler.place
  for _ in 0..100 {
    crawler.drive(planet, sphere.north_pole, Vector.zero(), false, false, 0.05)
  }

  expect crawler.speed < 0.0001
  expect sphere.arc(let_go_at, crawler.place).is_near(0.064 * 0.55, 0.003)
}

// Under a sun that's over the pole, the whole equator is at 15 °C.
test "a mired crawler wades on to the far shore, at 35% of its speed on a meadow" {
  planet = belted(each(Material.mud, Material.lake))
  (from, west) = (sphere.place_at(0.0, 30.0), sphere.place_at(0.0, 120.0))
  wading = driven(planet, from, west, sphere.north_pole, 10)
  expect not planet.ground(wading.tile, sphere.north_pole).bears()
  expect sphere.arc(from, wading.place).is_near(9.5 * 0.064 * 0.35, 0.002)

  ashore = driven(planet, from, west, sphere.north_pole, 20)
  expect sphere.longitude_of(ashore.place) > 52.0
}

test "a crawler that's mired in mud can't wade into a lake or onto a crag" {
  beyond = each(Material.lake, Material.crag)
  planet = paved(place => if sphere.longitude_of(place) < 35.0 { :mud } else { beyond })
  crawler =
    driven(planet, sphere.place_at(0.0, 30.0), sphere.place_at(0.0, 120.0), sphere.north_pole, 10)
  expect planet.terrain[crawler.tile].material == :mud
  expect sphere.longitude_of(crawler.place).is_near(35.0, 1.5)
}

// It meets the crags at 13° N or S. At a steeper slant, it would lodge in a notch between two of
// them.
test "a crawler that meets crags at a shallow slant scrapes along them" {
  from = sphere.place_at(0.0, 18.0)
  side = each(1.0, -1.0)
  crawler = driven(belted(:crag), from, sphere.place_at(40.0 * side, 25.0), sphere.north_pole, 8)
  expect sphere.longitude_of(crawler.place).is_near(20.0, 1.5)
  expect sphere.latitude_of(crawler.place) * side > 20.0
}

// The speed that's held on this ground, as a percentage of the top speed on a meadow at the
// equator.
fn settled_speed(
  material: Material,
  latitude: F64,
  sun: Vector,
  throttle: F64,
  is_on_road: Bool,
  is_laden: Bool,
) -> F64 {
  planet = paved(_ => material)
  var crawler = Crawler(planet, sphere.place_at(latitude, 0.0), sphere.place_at(0.0, 90.0))
  (place, tile, heading) = (copy crawler.place, crawler.tile, copy crawler.heading)
  for _ in 0..100 {
    crawler = Crawler { place, tile, heading, speed: crawler.speed }
    crawler.drive(planet, sun, heading * throttle, is_on_road, is_laden, 0.1)
  }

  crawler.speed / 0.064 * 100.0
}

fn settled_pace(
  material: Material,
  latitude: F64,
  sun: Vector,
  throttle: F64,
  is_on_road: Bool,
) -> Int {
  settled_speed(material, latitude, sun, throttle, is_on_road, false).round().to_int_clamped()
}

const noon = sphere.place_at(0.0, 0.0)
const midnight = sphere.place_at(0.0, 180.0)

test settled_pace {
  :meadow, 0.0, noon, 1.0, false   => 100
  :meadow, 0.0, noon, 0.5, false   => 50
  :meadow, 0.0, noon, 3.0, false   => 100
  :meadow, 60.5, noon, 1.0, false  => 80
  :meadow, -60.5, noon, 1.0, false => 80
  :scree, -60.5, noon, 1.0, false  => 60
  :scree, -60.5, noon, 1.0, true   => 145
  :mud, 0.0, noon, 1.0, false      => 125
  :mud, 0.0, midnight, 1.0, true   => 35
  :lake, 0.0, midnight, 1.0, false => 125
  :lake, 0.0, noon, 1.0, true      => 35
}

fn laden_pace(material: Material, latitude: F64, sun: Vector, is_on_road: Bool) -> Text {
  settled_speed(material, latitude, sun, 1.0, is_on_road, true).to_fixed(1)
}

test laden_pace {
  :meadow, 0.0, noon, false  => "70.0"
  :meadow, 0.0, noon, true   => "145.0"
  :scree, -60.5, noon, false => "42.0"
  :scree, -60.5, noon, true  => "145.0"
  :mud, 0.0, noon, false     => "87.5"
  :mud, 0.0, noon, true      => "145.0"
  :mud, 0.0, midnight, false => "24.5"
  :mud, 0.0, midnight, true  => "24.5"
  :lake, 0.0, midnight, true => "145.0"
  :lake, 0.0, noon, true     => "24.5"
}

test "the crawler takes 1.3 seconds to turn about, and waits until it's halfway round to set off" {
  planet = paved(_ => :meadow)
  var crawler = Crawler(planet, sphere.place_at(0.0, 0.0), sphere.north_pole)
  south = sphere.north_pole * -1.0
  for tenths in 1..=14 {
    crawler.drive(planet, sphere.north_pole, south, false, false, 0.1)
    expect if tenths <= 7 { crawler.speed == 0.0 } else { crawler.speed > 0.0 }
    still_to_turn = sphere.angle_between(crawler.place, crawler.heading, south).abs()
    expect (still_to_turn < 0.01) == (tenths == 14)
  }
}
