import ./fixtures { belted, paved }
import ./ground { Material }

// Drives straight on under a sun that stands still.
fn driven(planet: Planet, from: Vector, toward: Vector, sun: Vector, seconds: Int) -> Crawler {
  var crawler = Crawler(planet, from, toward)
  for _ in 0..seconds * 20 {
    ahead = crawler.heading
    crawler.drive(planet, sun, ahead, false, 0.05)
  }

  crawler
}

fn gets_across(material: Material, sun: Vector) -> Bool {
  crawler =
    driven(belted(material), sphere.place_at(0.0, 10.0), sphere.place_at(0.0, 90.0), sun, 20)
  longitude = sphere.longitude_of(crawler.place)
  expect longitude > 50.0 or longitude.is_near(20.0, 1.5)
  longitude > 50.0
}

test "a lake is crossed only when it's cold, mud only when it's hot, and a crag never" {
  cold_mild_hot = [sphere.place_at(0.0, 215.0), sphere.north_pole, sphere.place_at(0.0, 35.0)]
  expect cold_mild_hot.map(sun => gets_across(:lake, sun)) == [true, false, false]
  expect cold_mild_hot.map(sun => gets_across(:mud, sun)) == [false, false, true]
  expect cold_mild_hot.map(sun => gets_across(:crag, sun)) == [false, false, false]
}

test "the crawler drives straight over a pole, and down the other side" {
  side = each(1.0, -1.0)
  from = sphere.place_at(80.0 * side, 40.0)
  crawler = driven(paved(_ => :meadow), from, sphere.north_pole * side, from, 10)
  expect sphere.longitude_of(crawler.place).is_near(220.0, 0.001)

  // It's at full speed for 9.5 of the seconds, and the pace there is about 68%.
  expect sphere.arc(from, crawler.place).is_near(9.5 * 0.064 * 0.68, 0.01)
}

test "the crawler coasts to a stop" {
  planet = paved(_ => :meadow)
  var crawler = driven(planet, sphere.place_at(0.0, 0.0), sphere.north_pole, sphere.north_pole, 3)
  let_go_at = crawler.place
  for _ in 0..100 {
    crawler.drive(planet, sphere.north_pole, Vector.zero(), false, 0.05)
  }

  expect crawler.speed < 0.0001
  expect sphere.arc(let_go_at, crawler.place).is_near(0.064 * 0.55, 0.003)
}
