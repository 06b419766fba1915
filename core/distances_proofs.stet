// What a way is, and why the search finds every one. It's all for claims, and none of it runs.

part of distances

// Whether no way leads from the origin into a region.
pub spec fn is_cut_off(origin: Cell, region: Region, size: GridSize, walls: [Region]) -> Bool {
  every way: List<Cell> {
    if is_way(way, origin, size, walls) { not region.has(way[way.size - 1]) }
  }
}

// Whether a chain of cells starts at the origin, and goes across faces through cells of the grid
// that are in no wall.
pub spec fn is_way(way: [Cell], origin: Cell, size: GridSize, walls: [Region]) -> Bool {
  way.size > 0 and way[0] == origin and every at in 1..way.size {
    share_a_face(way[at - 1], way[at]) and is_vacant(way[at], size, walls)
  }
}

spec fn is_reached(cell: Cell, size: GridSize, steps: [Int]) -> Bool {
  size.region().has(cell) and steps.get(size.position(cell)) is some(count) and count != unreachable
}

// Whether all of a cell's open neighbors have been reached.
spec fn is_explored(cell: Cell, space: Space, steps: [Int]) -> Bool {
  every next: Cell {
    if share_a_face(cell, next) and is_vacant(next, space.size, space.obstacles) {
      is_reached(next, space.size, steps)
    }
  }
}

// Whether each cell that has been reached is explored, or is still waiting in a wave.
spec fn is_under_way(
  space: Space,
  origin: Cell,
  steps: [Int],
  wave: [Cell],
  next_wave: [Cell],
) -> Bool {
  is_reached(origin, space.size, steps) and every cell: Cell {
    if is_reached(cell, space.size, steps) {
      wave.has(cell) or next_wave.has(cell) or is_explored(cell, space, steps)
    }
  }
}

// Whether none of a region's cells that `to` visits before `next` has been reached.
spec fn Distances.has_none_before(self, next: Cell, region: Region) -> Bool {
  every cell: Cell {
    not (cell.is_before(next) and region.has(cell) and is_reached(cell, @size, @steps))
  }
}
