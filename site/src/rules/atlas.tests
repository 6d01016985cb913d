const meadow = Ground { material: :meadow, degrees: 15 }

// Goes along a parallel a degree at a time, either west or east.
fn Atlas.travel(
  edit self,
  latitude: F64,
  from: Int,
  to: Int,
  ground: Ground = meadow,
  is_road: Bool = false,
) {
  step = if to > from { 1 } else { -1 }
  var longitude = from
  while longitude != to {
    here = sphere.place_at(latitude, F64(longitude))
    longitude += step
    @record(Stretch { from: here, to: sphere.place_at(latitude, F64(longitude)), ground, is_road })
  }
}

test "a circuit adds a line with its distances" {
  var atlas = Atlas(sphere.place_at(0.0, 0.0))
  atlas.travel(0.0, 0, 90, ground: Ground { material: :lake, degrees: -5 })
  atlas.travel(0.0, 90, 100, ground: Ground { material: :lake, degrees: 5 }, is_road: true)
  atlas.travel(0.0, 100, 120, ground: Ground { material: :mud, degrees: 35 })
  atlas.travel(0.0, 120, 130, is_road: true)
  atlas.travel(0.0, 130, 359)
  expect atlas.lines.is_empty()

  // A degree of the equator is 3.49 km.
  atlas.travel(0.0, -1, 0)
  expect atlas.lines.map(line => line.summary())
    == ["1,257 km · 35 on road · 314 on ice · 70 on baked mud"]
  expect atlas.lines[0].title() == "The Year of Thin Ice"
  expect atlas.draft.summary() == "0 km"
}

test "a circuit nearer a pole is shorter" {
  var atlas = Atlas(sphere.place_at(60.0, 0.0))
  atlas.travel(60.0, -360, 0)
  atlas.travel(85.0, -360, 0)
  expect atlas.lines.map(line => line.summary()) == ["628 km", "110 km"]
  expect atlas.lines[0].title() == "The Steady Year" and atlas.lines[1].title() == "The Dizzy Year"
}

test "doubling back over the year's end adds no line" {
  var atlas = Atlas(sphere.place_at(0.0, 0.0))
  atlas.travel(0.0, 0, 365)
  atlas.travel(0.0, 365, 350)
  atlas.travel(0.0, 350, 365)
  expect atlas.lines.size == 1
}

test "a landmark is charted once, in the year that it's first reached" {
  var atlas = Atlas(sphere.place_at(0.0, 0.0))
  expect atlas.chart(:bell) and not atlas.chart(:bell)
  atlas.travel(0.0, 0, 365)
  expect not atlas.chart(:bell) and atlas.chart(:kiln)
  expect atlas.lines[0].landmarks == [:bell] and atlas.draft.landmarks == [:kiln]
  expect atlas.charted_count() == 2 and not atlas.is_complete()
}

test "the calendar's longitude is in thousandths of a degree west, at any latitude" {
  latitude = each(-89.9, -40.0, 0.0, 20.0, 89.9)

  // The last is too near to the first meridian for a float to tell them apart.
  degrees_west = [0.0, 0.0015, 90.2505, 180.0005, -1e-9, -1e-15]
  expect degrees_west.map(west => longitude_of(sphere.place_at(latitude, west)))
    == [0, 1, 90_250, 180_000, 359_999, 0]
}

test "a year is named for the first thing that stood out in it" {
  plain = Line { route: [sphere.place_at(74.0, 0.0)], km: 1000.0 }
  wonders = Line { ..plain, landmarks: [:bell, :kiln, :ribs] }
  clay = Line { ..wonders, baked_km: 101.0, ice_km: 100.5 }
  ice = Line { ..clay, ice_km: 101.0 }
  roads = Line { ..ice, road_km: 501.0 }
  pole = Line { ..roads, route: [sphere.place_at(each(76.0, -76.0), 0.0)] }
  expect [wonders, clay, ice, roads, pole, Line { ..pole, km: 249.0 }].map(line => "{line.title()}")
    == [
      "The Year of Wonders",
      "The Year of Hot Clay",
      "The Year of Thin Ice",
      "The Year of Old Roads",
      "The Year of the Pole",
      "The Dizzy Year",
    ]

  // This one falls just short of each of them.
  nearly = Line {
    ..plain,
    km: 250.0,
    road_km: 125.0,
    ice_km: 100.0,
    baked_km: 100.0,
    landmarks: [:bell, :kiln],
  }

  expect nearly.title() == "The Steady Year"
}

test "a line's route runs unbroken from one new year to the next" {
  var atlas = Atlas(sphere.place_at(0.0, 0.0))
  atlas.travel(0.0, 0, 725)
  expect atlas.lines.size == 2
  for line in atlas.lines {
    for end in [line.route[0], line.route[line.route.size - 1]] {
      expect sphere.arc(end, sphere.place_at(0.0, 0.0)).to_degrees() < 1.01
    }

    for i in 1..line.route.size {
      expect sphere.arc(line.route[i - 1], line.route[i]).to_degrees() < 2.01
    }

    // It keeps every second degree, so that a long voyage fits in the browser's storage.
    expect 180 <= line.route.size <= 183
  }
}

expect Line { route: [], km: 9.5, road_km: 0.4, ice_km: 0.5 }.summary() == "10 km · 1 on ice"
