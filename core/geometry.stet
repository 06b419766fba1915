// Points and lines, and whether they meet a box of cells. The claims about obstacles and targets
// are in these terms.

import ./space { Cell, Region }

// Positions are whole numbers, so that no rounding can move one into an obstacle.
export const units_per_cell = 1000

// A position in the grid. The cell at x reaches from `x * units_per_cell` to the next multiple.
pub data Point { x: Int, y: Int, z: Int }

pub fn Point.distance_squared(self, other: Point) -> Int {
  (x, y, z) = (@x - other.x, @y - other.y, @z - other.z)
  x * x + y * y + z * z
}

pub spec fn middle_of(cell: Cell) -> Point {
  half = units_per_cell / 2
  Point {
    x: Int(cell.x) * units_per_cell + half,
    y: Int(cell.y) * units_per_cell + half,
    z: Int(cell.z) * units_per_cell + half,
  }
}

// Whether a point is in a region, and off its surface.
pub spec fn is_inside(point: Point, region: Region) -> Bool {
  is_between(point.x, region.low.x, region.high.x)
    and is_between(point.y, region.low.y, region.high.y)
    and is_between(point.z, region.low.z, region.high.z)
}

spec fn is_between(position: Int, low: Int, high: Int) -> Bool {
  low * units_per_cell < position < (high + 1) * units_per_cell
}

// Whether no point of the line between two points is in a region or on its surface.
pub spec fn misses(from: Point, to: Point, region: Region) -> Bool {
  every part: Int, whole: Int { not meets_at(from, to, region, part, whole) }
}

// Whether the point that's `part / whole` of the way along a line is in a region or on its surface.
// Everything is scaled by `whole` to keep it exact.
pub spec fn meets_at(from: Point, to: Point, region: Region, part: Int, whole: Int) -> Bool {
  0 <= part <= whole
    and whole > 0
    and not region.is_empty()
    and is_within(from.x, to.x, part, whole, region.low.x, region.high.x)
    and is_within(from.y, to.y, part, whole, region.low.y, region.high.y)
    and is_within(from.z, to.z, part, whole, region.low.z, region.high.z)
}

pub spec fn is_within(from: Int, to: Int, part: Int, whole: Int, low: Int, high: Int) -> Bool {
  scaled = from * (whole - part) + to * part
  low * units_per_cell * whole <= scaled <= (high + 1) * units_per_cell * whole
}

// Whether the line between two points is wholly to one side of a region, and off its surface.
pub spec fn passes_by(from: Point, to: Point, region: Region) -> Bool {
  stays_to_one_side(from.x, to.x, region.low.x, region.high.x)
    or stays_to_one_side(from.y, to.y, region.low.y, region.high.y)
    or stays_to_one_side(from.z, to.z, region.low.z, region.high.z)
    or region.is_empty()
}

spec fn stays_to_one_side(from: Int, to: Int, low: Int, high: Int) -> Bool {
  max(from, to) < low * units_per_cell or min(from, to) > (high + 1) * units_per_cell
}

// **Never in an obstacle.** Not one point of a line that passes by a region is in it or on it.
pub proof fn no_point_enters(from: Point, to: Point, region: Region, part: Int, whole: Int) {
  require passes_by(from, to, region)

  claim not meets_at(from, to, region, part, whole)
}
