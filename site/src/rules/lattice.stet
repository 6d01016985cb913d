// How the planet's tiles join up. Each is a whole-numbered point on the surface of an octahedron,
// so there are no rows or columns to wrap around, and the poles need no rule of their own.

// The number of steps from the equator to a pole.
pub const reach = 56

pub type Coordinate = Int where -reach <= it <= reach

pub data Cell { x: Coordinate, y: Coordinate, z: Coordinate } where is_on_surface(x, y, z)

fn is_on_surface(x: Int, y: Int, z: Int) -> Bool { x.abs() + y.abs() + z.abs() == reach }

pub const cell_count = 4 * reach * reach + 2

pub fn cells() -> List<Cell> {
  var all = List<Cell>()
  for z in -reach..=reach {
    girth = reach - z.abs()
    for x in -girth..=girth {
      y = girth - x.abs()
      all.push(Cell { x, y, z })
      if y > 0 { all.push(Cell { x, y: -y, z }) }
    }
  }

  all
}

// A step changes two of the coordinates by one each.
const steps = [
  (1, 1, 0), (1, -1, 0), (-1, 1, 0), (-1, -1, 0),
  (1, 0, 1), (1, 0, -1), (-1, 0, 1), (-1, 0, -1),
  (0, 1, 1), (0, 1, -1), (0, -1, 1), (0, -1, -1),
]

fn Cell.after(self, step: (Int, Int, Int)) -> Cell? {
  (x, y, z) = (@x + step.0, @y + step.1, @z + step.2)
  if is_on_surface(x, y, z) { Cell { x, y, z } } else { none }
}

pub fn Cell.neighbors(self) -> List<Cell> { steps.filter_map(step => @after(step)) }

// Wherever a step leads, another leads back.
pub proof fn borders_go_both_ways(a: Cell, b: Cell) {
  claim a.neighbors().has(b) == b.neighbors().has(a)

  neighbors_are_a_step_apart(a, b)
  neighbors_are_a_step_apart(b, a)
}

proof fn neighbors_are_a_step_apart(a: Cell, b: Cell) {
  spec step = (b.x - a.x, b.y - a.y, b.z - a.z)
  claim a.neighbors().has(b) == steps.has(step)

  prove a.after(step) == b
}

// No cell is short of neighbors, as one on the edge of a map would be. The octahedron's six tips,
// two of which are the poles, are squares. The other cells are hexagons.
pub proof fn every_cell_is_surrounded(cell: Cell) {
  spec is_tip = cell.x.abs() == reach or cell.y.abs() == reach or cell.z.abs() == reach
  claim cell.neighbors().size == (if is_tip { 4 } else { 6 })
}

expect cells().size == cell_count and Set.of(cells()).size == cell_count
