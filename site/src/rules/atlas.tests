const meadow = Ground { material: :meadow, degrees: 15 }

// Goes along a parallel a degree at a time, either west or east.
fn Atlas.travel(
  edit self,
  latitude: F64,
  from: Int,
  to: Int,
  ground: Ground = meadow,
  is_road: Bool = false,
) {
  step = if to > from { 1 } else { -1 }
  var longitude = from
  while longitude != to {
    here = sphere.place_at(latitude, F64(longitude))
    longitude += step
    @record(Stretch { from: here, to: sphere.place_at(latitude, F64(longitude)), ground, is_road })
  }
}

test "a circuit adds a line with its distances" {
  var atlas = Atlas(sphere.place_at(0.0, 0.0))
  atlas.travel(0.0, 0, 90, ground: Ground { material: :lake, degrees: -5 })
  atlas.travel(0.0, 90, 100, ground: Ground { material: :lake, degrees: 5 }, is_road: true)
  atlas.travel(0.0, 100, 120, ground: Ground { material: :mud, degrees: 35 })
  atlas.travel(0.0, 120, 130, is_road: true)
  atlas.travel(0.0, 130, 359)
  expect atlas.lines.is_empty()

  // A degree of the equator is 3.49 km.
  atlas.travel(0.0, -1, 0)
  expect atlas.lines.map(line => line.summary())
    == ["1,257 km · 35 on road · 314 on ice · 70 on baked mud"]
  expect atlas.lines[0].title() == "The Year of Thin Ice"
  expect atlas.draft.summary() == "0 km"
}

test "a circuit nearer a pole is shorter" {
  var atlas = Atlas(sphere.place_at(60.0, 0.0))
  atlas.travel(60.0, -360, 0)
  atlas.travel(85.0, -360, 0)
  expect atlas.lines.map(line => line.summary()) == ["628 km", "110 km"]
  expect atlas.lines[0].title() == "The Steady Year" and atlas.lines[1].title() == "The Dizzy Year"
}

test "doubling back over the year's end adds no line" {
  var atlas = Atlas(sphere.place_at(0.0, 0.0))
  atlas.travel(0.0, 0, 365)
  atlas.travel(0.0, 365, 350)
  atlas.travel(0.0, 350, 365)
  expect atlas.lines.size == 1
}

test "a landmark is charted once, in the year that it's first reached" {
  var atlas = Atlas(sphere.place_at(0.0, 0.0))
  expect atlas.chart(:bell) and not atlas.chart(:bell)
  atlas.travel(0.0, 0, 365)
  expect not atlas.chart(:bell) and atlas.chart(:kiln)
  expect atlas.lines[0].landmarks == [:bell] and atlas.draft.landmarks == [:kiln]
  expect atlas.charted_count() == 2 and not atlas.is_complete()
}
