// The lattice, blown up into a ball of tiles.
import math { pi }
import vectors { vec3 }
import ./lattice { Cell }
import ./sphere { Vector }

pub type TileId = Int where 0 <= it < lattice.cell_count

// Both lists go counterclockwise. Neighbors share their corners, so the tiles leave no gaps.
pub data Tile { center: Vector, neighbors: List<TileId>, corners: List<Vector> }

pub type Globe { pub readonly tiles: List<Tile> }

pub fn Globe.new() -> Globe {
  cells = lattice.cells()
  centers = cells.map(center_of)
  var ids = Map<Cell, TileId>()
  for id, cell in cells { ids[cell] = id }

  tiles = List.filled_by(cells.size, id => {
    neighbors = cells[id].neighbors().map(cell => ids.get(cell) else panic("a cell has no id"))
    tile_around(centers[id], neighbors, centers)
  })

  Globe { tiles }
}

// The sine spreads out the cells that would otherwise crowd round the octahedron's tips.
fn center_of(cell: Cell) -> Vector {
  vec3(F64(cell.x), F64(cell.y), F64(cell.z))
    .map(steps => (steps / F64(lattice.reach) * pi / 2.0).sin())
    .normalize_or_zero()
}

fn tile_around(center: Vector, unsorted: [TileId], centers: [Vector]) -> Tile {
  first = centers[unsorted[0]] - center
  neighbors = unsorted.sorted_by(id => sphere.angle_between(center, first, centers[id] - center))
  corners = List.filled_by(neighbors.size, i => {
    next = neighbors[(i + 1) % neighbors.size]
    (center + centers[neighbors[i]] + centers[next]).normalize_or_zero()
  })

  Tile { center, neighbors, corners }
}

// How far a place is inside the tile's nearest edge. It's negative for a place outside.
fn Tile.depth_of(self, place: Vector) -> F64 {
  var depth = F64.infinity()
  for i, corner in @corners {
    inward = corner.cross(@corners[(i + 1) % @corners.size]).normalize_or_zero()
    depth = min(depth, place.dot(inward))
  }

  depth
}

// The tile that a place is on. The search is quicker if it begins `near` there.
pub fn Globe.tile_at(self, place: Vector, near: TileId = 0) -> TileId {
  nearest = @walk(near, place).last() else near
  var best = nearest
  for id in @tiles[nearest].neighbors {
    if @tiles[id].depth_of(place) > @tiles[best].depth_of(place) { best = id }
  }

  best
}

// The tiles that lead on from `from`, as far as the one whose center is nearest to `goal`.
pub fn Globe.walk(self, from: TileId, goal: Vector) -> List<TileId> {
  var path = List<TileId>(), here = from
  loop {
    next = @tiles[here].neighbors.max_by(id => @tiles[id].center.dot(goal)) else return path
    if not (@tiles[next].center.dot(goal) > @tiles[here].center.dot(goal)) { return path }
    path.push(next)
    here = next
  }
}
