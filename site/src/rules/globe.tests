import random

test "every edge of every tile is shared with a neighbor, corner to corner" {
  globe = Globe()
  for tile in globe.tiles {
    for i, corner in tile.corners {
      for id in [tile.neighbors[i], tile.neighbors[(i + 1) % tile.neighbors.size]] {
        expect globe.tiles[id].corners.count(other => (other - corner).length() < 1e-12) == 1
      }
    }
  }
}

fn area_of(tile: Tile) -> F64 {
  var area = 0.0
  for i, corner in tile.corners {
    area += corner.cross(tile.corners[(i + 1) % tile.corners.size]).dot(tile.center) / 2.0
  }

  area
}

test "the tiles cover the sphere once" { expect Globe().tiles.sum(area_of).is_near(4.0 * pi, 0.01) }

test "all but six tiles are hexagons, and none of those is twice the size of another" {
  areas = Globe().tiles.filter(tile => tile.corners.size == 6).map(area_of)
  expect areas.size == lattice.cell_count - 6
  expect (areas.max() else 0.0) < 2.0 * (areas.min() else 0.0)
}

test "a place is found on the tile that's drawn there, wherever the search begins" {
  globe = Globe()
  var rng = random.new(1)
  for _ in 0..2000 {
    place = sphere.place_at(rng.float() * 180.0 - 90.0, rng.float() * 360.0)
    found = globe.tile_at(place, near: rng.below(lattice.cell_count))
    expect globe.tiles[found].depth_of(place) >= 0.0
  }
}

test "each pole is the middle of a tile" {
  globe = Globe()
  for pole in [sphere.north_pole, sphere.north_pole * -1.0] {
    expect globe.tiles[globe.tile_at(pole, near: 6000)].center == pole
  }
}
