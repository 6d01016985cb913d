fn after_ten_seconds(take village: Village, degrees: Int, is_borne: Bool) -> (Int, Int) {
  for _ in 0..400 { village.endure(degrees, is_borne, 25) }

  (percent(village.health), percent(village.stores))
}

test "harm grows with the distance from the band" {
  expect after_ten_seconds(Village {}, each(-10, 40), true) == (100, 90)
  expect after_ten_seconds(Village {}, each(-11, 41), true) == (90, 90)
  expect after_ten_seconds(Village {}, each(-30, 60), true) == (40, 90)
}

test "wading and hunger add up" {
  expect after_ten_seconds(Village {}, 15, false) == (40, 90)
  expect after_ten_seconds(Village { stores: 0 }, 15, true) == (70, 0)
  expect after_ten_seconds(Village { stores: 0 }, 15, false) == (10, 0)
}

test "a safe village mends" {
  expect after_ten_seconds(Village { health: 30_000 }, 15, true) == (50, 90)
}

test "a harvest fills the stores, but no further than the brim" {
  var village = Village { stores: 80_000 }
  village.take_in_harvest()
  expect percent(village.stores) == 95
  village.take_in_harvest()
  expect percent(village.stores) == 100
}

expect [percent(0), percent(1)] == [0, 1]
