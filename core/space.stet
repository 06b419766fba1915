// The caller's grid, and which of its cells are solid.

// How many cells the grid has along each axis. A flat bolt has a size of 1 on one of them.
pub data GridSize { x: u16, y: u16, z: u16 }

// A cell of the grid, counted from 0 along each axis.
pub data Cell { x: i32, y: i32, z: i32 }

// A box of cells, which includes both `low` and `high`. It may hang over the grid's edge.
pub data Region { low: Cell, high: Cell }

pub fn Region.has(self, cell: Cell) -> Bool {
  @low.x <= cell.x <= @high.x and @low.y <= cell.y <= @high.y and @low.z <= cell.z <= @high.z
}

pub fn Region.is_empty(self) -> Bool { @low.x > @high.x or @low.y > @high.y or @low.z > @high.z }

// Whether two regions share no cell, however near or far they are. Neither may be inverted.
pub fn Region.is_apart_from(self, other: Region) -> Bool {
  @low.x > other.high.x
    or @high.x < other.low.x
    or @low.y > other.high.y
    or @high.y < other.low.y
    or @low.z > other.high.z
    or @high.z < other.low.z
}

// Returns the cells that are in both regions.
pub fn Region.overlap(self, other: Region) -> Region {
  Region { low: highest(@low, other.low), high: lowest(@high, other.high) }
}

// Returns the smallest region that has both.
pub fn Region.joined(self, other: Region) -> Region {
  Region { low: lowest(@low, other.low), high: highest(@high, other.high) }
}

// Adds this many cells on every side of a part of the grid.
pub fn Region.widened(self, margin: i32) -> Region {
  Region { low: @low.around(margin).low, high: @high.around(margin).high }
}

// Returns regions that have all of this one's cells between them, except for a cell of the grid.
pub fn Region.without(self, cell: Cell) -> List<Region> {
  if not @has(cell) { return [self] }

  [
    Region { ..self, high: Cell { ..@high, x: cell.x - 1 } },
    Region { ..self, high: Cell { ..@high, y: cell.y - 1 } },
    Region { ..self, high: Cell { ..@high, z: cell.z - 1 } },
    Region { ..self, low: Cell { ..@low, x: cell.x + 1 } },
    Region { ..self, low: Cell { ..@low, y: cell.y + 1 } },
    Region { ..self, low: Cell { ..@low, z: cell.z + 1 } },
  ].filter(side => not side.is_empty())
}

// How many cells a part of the grid has.
pub fn Region.cell_count(self) -> Int {
  Cell { x, y, z } = @high.minus(@low)
  (Int(x) + 1) * (Int(y) + 1) * (Int(z) + 1)
}

pub fn Region.nearest_to(self, cell: Cell) -> Cell { highest(@low, lowest(@high, cell)) }

// The straight distance between the corner cells of a part of the grid.
pub fn Region.diagonal(self) -> F64 {
  Cell { x, y, z } = @high.minus(@low)
  F64(Int(x) * x + Int(y) * y + Int(z) * z).sqrt()
}

pub inline fn Region.each_cell(self, visit: fn(Cell)) {
  for z in @low.z..=@high.z {
    for y in @low.y..=@high.y {
      for x in @low.x..=@high.x { visit(Cell { x, y, z }) }
    }
  }
}

pub fn Cell.plus(self, other: Cell) -> Cell {
  Cell { x: @x + other.x, y: @y + other.y, z: @z + other.z }
}

pub fn Cell.minus(self, other: Cell) -> Cell {
  Cell { x: @x - other.x, y: @y - other.y, z: @z - other.z }
}

// Returns the cube that reaches this far from a cell of the grid.
pub fn Cell.around(self, radius: i32) -> Region {
  Region {
    low: Cell { x: @x - radius, y: @y - radius, z: @z - radius },
    high: Cell { x: @x + radius, y: @y + radius, z: @z + radius },
  }
}

// Returns the cells that share a face with a cell of the grid.
pub inline fn Cell.faces(self) -> [Cell; 6] {
  [
    Cell { ..self, x: @x - 1 },
    Cell { ..self, x: @x + 1 },
    Cell { ..self, y: @y - 1 },
    Cell { ..self, y: @y + 1 },
    Cell { ..self, z: @z - 1 },
    Cell { ..self, z: @z + 1 },
  ]
}

pub spec fn share_a_face(a: Cell, b: Cell) -> Bool {
  (x, y, z) = (a.x - b.x, a.y - b.y, a.z - b.z)
  max(x, -x) + max(y, -y) + max(z, -z) == 1
}

// Returns the smallest region that has both cells.
pub fn span(a: Cell, b: Cell) -> Region { Region { low: lowest(a, b), high: highest(a, b) } }

fn lowest(a: Cell, b: Cell) -> Cell {
  Cell { x: min(a.x, b.x), y: min(a.y, b.y), z: min(a.z, b.z) }
}

fn highest(a: Cell, b: Cell) -> Cell {
  Cell { x: max(a.x, b.x), y: max(a.y, b.y), z: max(a.z, b.z) }
}

pub fn GridSize.region(self) -> Region {
  // The claims that the bolt stays in the grid are in terms of this, and so is the code.
  claim every cell: Cell {
    result.has(cell) == (0 <= cell.x < @x and 0 <= cell.y < @y and 0 <= cell.z < @z)
  }

  Region {
    low: Cell { x: 0, y: 0, z: 0 },
    high: Cell { x: i32(@x) - 1, y: i32(@y) - 1, z: i32(@z) - 1 },
  }
}

pub fn GridSize.cell_count(self) -> Int { Int(@x) * Int(@y) * Int(@z) }

// Returns a cell's position in a list that has an item for each cell.
pub fn GridSize.index(self, cell: Cell) -> Int {
  Int(cell.x) + Int(@x) * (Int(cell.y) + Int(@y) * Int(cell.z))
}

// Like `index`, but exact for any cell, so that claims can use it.
pub spec fn GridSize.position(self, cell: Cell) -> Int { cell.x + @x * (cell.y + @y * cell.z) }

// Each cell of the grid has a place of its own in such a list.
pub proof fn positions_differ(size: GridSize, cell: Cell) {
  require size.region().has(cell)

  claim every other: Cell {
    if size.region().has(other) and size.position(other) == size.position(cell) { other == cell }
  }
}

pub type Space {
  pub readonly size: GridSize,
  pub readonly obstacles: List<Region>,
  solid: List<Bool>,
}
  claim every obstacle in @obstacles { is_marked(@solid, @size, obstacle) }
  claim every cell: Cell {
    if is_vacant(cell, @size, @obstacles) { @solid.get(@size.position(cell)) != true }
  }

// Whether all of a region's cells that are in the grid are marked.
spec fn is_marked(marks: [Bool], size: GridSize, region: Region) -> Bool {
  every cell: Cell {
    if region.has(cell) and size.region().has(cell) { marks.get(size.index(cell)) == true }
  }
}

pub spec fn is_vacant(cell: Cell, size: GridSize, obstacles: [Region]) -> Bool {
  size.region().has(cell) and every obstacle in obstacles { not obstacle.has(cell) }
}

pub fn Space.new(size: GridSize, obstacles: [Region]) -> Space {
  claim result.size == size and result.obstacles == obstacles

  var solid = List.filled(size.cell_count(), false)
  for obstacle in obstacles { mark(edit solid, size, obstacle) }

  Space { size, obstacles, solid }
}

fn mark(edit marks: [Bool], size: GridSize, region: Region) {
  claim is_marked(marks, size, region)
  claim every at in 0..marks.size {
    if (old marks)[at] { marks[at] }
  }

  claim is_same_outside(marks, old marks, size, region)

  Region { low, high } = region.overlap(size.region())
  for z in low.z..high.z + 1 {
    invariant is_marked_before(marks, size, region, Cell { ..low, z })

    for y in low.y..high.y + 1 {
      for x in low.x..high.x + 1 { marks[size.index(Cell { x, y, z })] = true }
    }
  }
}

spec fn is_same_outside(marks: [Bool], before: [Bool], size: GridSize, region: Region) -> Bool {
  every cell: Cell {
    if size.region().has(cell) and not region.has(cell) {
      marks.get(size.position(cell)) == before.get(size.position(cell))
    }
  }
}

// Whether a cell comes first in loops over z, then y, then x.
pub spec fn Cell.is_before(self, next: Cell) -> Bool {
  @z < next.z or (@z == next.z and (@y < next.y or (@y == next.y and @x < next.x)))
}

// Like `is_marked`, but only for the cells that `mark` visits before `next`.
spec fn is_marked_before(marks: [Bool], size: GridSize, region: Region, next: Cell) -> Bool {
  every cell: Cell {
    if cell.is_before(next) and region.has(cell) and size.region().has(cell) {
      marks.get(size.index(cell)) == true
    }
  }
}

// Whether a cell is in the grid, and in no obstacle.
pub fn Space.is_open(self, cell: Cell) -> Bool {
  claim result == is_vacant(cell, @size, @obstacles)

  @size.region().has(cell) and not @solid[@size.index(cell)]
}

// Whether the bolt may go from a cell to one that touches it. A diagonal step needs every cell
// around it to be open, so that it can't cut a corner, or slip between two obstacles that touch.
pub fn Space.can_step(self, from: Cell, to: Cell) -> Bool {
  claim if result { @is_clear(from, to) }

  are_touching(from, to)
    and @is_open(from)
    and @is_open(to)
    and @is_open(Cell { ..from, x: to.x })
    and @is_open(Cell { ..from, y: to.y })
    and @is_open(Cell { ..from, z: to.z })
    and @is_open(Cell { ..to, x: from.x })
    and @is_open(Cell { ..to, y: from.y })
    and @is_open(Cell { ..to, z: from.z })
}

pub fn are_touching(a: Cell, b: Cell) -> Bool {
  (Int(a.x) - b.x).abs() <= 1 and (Int(a.y) - b.y).abs() <= 1 and (Int(a.z) - b.z).abs() <= 1
}

// Whether no obstacle has a cell of the box that two cells span.
pub spec fn Space.is_clear(self, a: Cell, b: Cell) -> Bool {
  every obstacle in @obstacles { span(a, b).overlap(obstacle).is_empty() }
}
