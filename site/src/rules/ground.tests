expect Ground { material: :lake, degrees: 0 }.label() == "Ice"
expect Ground { material: :lake, degrees: 1 }.label() == "Open water"
expect Ground { material: :mud, degrees: 29 }.label() == "Soft mud"
expect Ground { material: :mud, degrees: 30 }.label() == "Baked mud"
expect Ground { material: :scree, degrees: 15 }.label() == "Scree"

expect [-11, -10, 40, 41].map(is_twilight) == [false, true, true, false]

test "a mired crawler can wade through mud, but not into a lake" {
  mud = Ground { material: :mud, degrees: 15 }
  expect may_cross(mud, mud)
  expect not may_cross(mud, Ground { material: :lake, degrees: 15 })
}

test "a road smooths rough ground, but is no help where the ground has given way" {
  scree = Ground { material: :scree, degrees: 15 }
  expect [pace(scree, 0, false), pace(scree, 80, false), pace(scree, 80, true)] == [80, 50, 145]
  expect pace(Ground { material: :mud, degrees: 15 }, 0, true) == 35
}
