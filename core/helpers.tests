// Short ways for tests to write cells, regions and scenes, and to search a small grid.

import ./scene { Scene }
import ./space { Cell, GridSize, Region }

pub fn cell(x: Int, y: Int, z: Int) -> Cell { Cell { x: i32(x), y: i32(y), z: i32(z) } }

pub fn box(low: Cell, high: Cell) -> Region { Region { low, high } }

pub fn spot(x: Int, y: Int, z: Int) -> Region { box(cell(x, y, z), cell(x, y, z)) }

pub fn around(x: Int, y: Int, z: Int) -> Region { cell(x, y, z).around(1) }

// An empty grid, with the origin in the middle of its top, and the ground as its target.
pub fn sky(x: u16, y: u16, z: u16) -> Scene {
  Scene {
    size: GridSize { x, y, z },
    origin: cell(x / 2, y - 1, z / 2),
    targets: [box(cell(0, 0, 0), cell(x - 1, 0, z - 1))],
  }
}

pub fn cells_of(region: Region) -> List<Cell> {
  var cells = List<Cell>()
  for z in region.low.z..=region.high.z {
    for y in region.low.y..=region.high.y {
      for x in region.low.x..=region.high.x { cells.push(Cell { x, y, z }) }
    }
  }

  cells
}

// The plain way to tell whether a chain of cells that share faces leads from the origin into any of
// the goals, around the obstacles.
pub fn has_way(scene: Scene, goals: [Region]) -> Bool {
  var found: List<Cell> = [scene.origin], next = 0
  while next < found.size {
    at = found[next]
    if goals.any(goal => goal.has(at)) { return true }

    for (x, y, z) in [(1, 0, 0), (-1, 0, 0), (0, 1, 0), (0, -1, 0), (0, 0, 1), (0, 0, -1)] {
      to = cell(at.x + x, at.y + y, at.z + z)
      if scene.size.region().has(to) and not scene.obstacles.any(each => each.has(to)) {
        _ = found.push_unique(to)
      }
    }

    next += 1
  }

  false
}

// A generated region that's near a small grid, and may hang over its edge.
pub data SmallRegion { x: Near, y: Near, z: Near, width: Extra, height: Extra, depth: Extra }
pub type Near = Int where -1 <= it <= 6
pub type Extra = Int where 0 <= it <= 3

pub fn SmallRegion.region(self) -> Region {
  box(cell(@x, @y, @z), cell(@x + @width, @y + @height, @z + @depth))
}

// A generated list of no more than this many.
pub type Few<most> = List<SmallRegion> where it.size <= most

// Leaves out the regions that have the origin, as a scene's obstacles and targets must.
pub fn clear_of(origin: Cell, drawn: [SmallRegion]) -> List<Region> {
  drawn.map(each => each.region()).filter(region => not region.has(origin))
}
