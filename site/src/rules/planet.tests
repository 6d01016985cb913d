import ./voyage { landmark_range }

fn reachable(planet: Planet, is_open: fn(Material) -> Bool) -> Set<TileId> {
  var seen = Set<TileId>(), frontier: List<TileId> = [planet.globe.tile_at(start)]
  while frontier.pop() is some(id) {
    if seen.has(id) or not is_open(planet.terrain[id].material) { continue }
    seen.add(id)
    frontier.extend(planet.globe.tiles[id].neighbors)
  }

  seen
}

// The share of the tiles between two latitudes, north or south, that pass a test.
fn share(planet: Planet, low: F64, high: F64, counts: fn(Terrain) -> Bool) -> F64 {
  var all = 0.0, counted = 0.0
  for id, tile in planet.globe.tiles {
    if low <= sphere.latitude_of(tile.center).abs() <= high {
      all += 1.0
      if counts(planet.terrain[id]) { counted += 1.0 }
    }
  }

  counted / all
}

test "a seed always makes the same planet" {
  expect Planet(7).terrain == Planet(7).terrain
  expect Planet(7).terrain != Planet(8).terrain
}

test "no landmark is walled in by crags" {
  planet = Planet(u32(each(0..20)))
  open = reachable(planet, material => material != :crag)
  expect planet.sites.size == 9 and planet.sites.all(site => open.has(site.tile))
}

test "the landmarks in lakes and mud can't be reached without a shortcut" {
  planet = Planet(each(home_seed, 2, 3))
  dry = reachable(planet, material => material is :meadow | :scree)
  for site in planet.sites {
    if site.landmark.setting is :lake | :mud { expect not dry.has(site.tile) }
  }
}

test "the poles are rougher than the equator, and have no groves" {
  planet = Planet(each(home_seed, 2, 3))
  expect share(planet, 0.0, 30.0, terrain => terrain.material is :scree | :crag) < 0.2
  expect share(planet, 60.0, 90.0, terrain => terrain.material is :scree | :crag) > 0.6
  expect share(planet, 0.0, 30.0, terrain => terrain.has_grove) > 0.01
  expect share(planet, 55.0, 90.0, terrain => terrain.has_grove) == 0.0
}

// A new planet's seed is random, so these try any.
test "on any planet, each landmark stands on open ground, with a pass to it from the start" (
  seed: u32,
) {
  set_time_limit(2m)
  planet = Planet(seed)
  for site in planet.sites {
    expect planet.terrain[site.tile].material is :meadow | :scree
    expect planet.globe.walk(site.tile, start).all(id => planet.terrain[id].material != :crag)
  }

  open = reachable(planet, material => material != :crag)
  expect planet.sites.all(site => open.has(site.tile))
}

test "on any planet, groves grow only on meadow, and no island can be charted from the shore" (
  seed: u32,
) {
  set_time_limit(2m)
  planet = Planet(seed)
  expect planet.terrain.all(terrain => terrain.material == :meadow or not terrain.has_grove)
  islands = planet.sites.filter(site => site.landmark.setting is :lake | :mud)
  for id in reachable(planet, material => material is :meadow | :scree) {
    for corner in planet.globe.tiles[id].corners {
      expect islands.all(site => (corner - site.place).length() > landmark_range)
    }
  }
}

// The lakes and mud round the landmarks each cover under 2% of this band.
test "there are lakes and mud to take shortcuts over, away from the landmarks too" {
  planet = Planet(each(home_seed, 2, 3))
  material = each(Material.lake, Material.mud)
  expect 0.05 < share(planet, 0.0, 45.0, terrain => terrain.material == material) < 0.3
}
