fn after_ten_seconds(take village: Village, degrees: Int, is_borne: Bool) -> (Int, Int) {
  for _ in 0..400 { village.endure(degrees, is_borne, [], 25) }

  (percent(village.health), percent(village.stores))
}

test "harm grows with the distance from the band" {
  expect after_ten_seconds(Village {}, each(-10, 40), true) == (100, 90)
  expect after_ten_seconds(Village {}, each(-11, 41), true) == (90, 90)
  expect after_ten_seconds(Village {}, each(-30, 60), true) == (40, 90)
}

test "wading and hunger add up" {
  expect after_ten_seconds(Village {}, 15, false) == (40, 90)
  expect after_ten_seconds(Village { stores: 0 }, 15, true) == (70, 0)
  expect after_ten_seconds(Village { stores: 0 }, 15, false) == (10, 0)
}

test "a safe village mends" {
  expect after_ten_seconds(Village { health: 30_000 }, 15, true) == (50, 90)
}

test "a harvest fills the stores, but no further than the brim" {
  var village = Village { stores: 80_000 }
  village.take_in_harvest([])
  expect percent(village.stores) == 95
  village.take_in_harvest([])
  expect percent(village.stores) == 100
}

// In percent a second.
fn harm(degrees: Int, is_borne: Bool, stores: Meter, buildings: [Building]) -> Int {
  var village = Village { health: 50_000, stores }
  for _ in 0..40 { village.endure(degrees, is_borne, buildings, 25) }

  50 - percent(village.health)
}

test harm {
  41, true, full, []                                       => 1
  41, true, full, [:sunshade]                              => 1
  56, true, full, []                                       => 5
  56, true, full, [:sunshade]                              => 3
  56, true, full, [:stove, :granary, :pontoons, :sunroom]  => 5
  -22, true, full, []                                      => 4
  -22, true, full, [:stove]                                => 2
  -22, true, full, [:sunshade]                             => 4
  -11, true, full, [:stove]                                => 1
  56, false, 0, []                                         => 14
  56, false, 0, [:sunshade, :pontoons]                     => 9
  15, true, 0, Building.all                                => 3
  15, true, full, [:sunroom]                               => -4
  15, true, full, [:sunshade, :stove, :granary, :pontoons] => -2
}

test "a grove gives 25% with the Granary, but still no further than the brim" {
  var village = Village { stores: 60_000 }
  village.take_in_harvest([:granary])
  expect percent(village.stores) == 85
  village.take_in_harvest([:granary])
  expect percent(village.stores) == 100
}

expect [percent(0), percent(1)] == [0, 1]
