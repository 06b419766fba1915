import ./helpers { SmallRegion, box, cell, cells_of, spot }

const small = GridSize { x: 5, y: 6, z: 4 }

test "a cell is open just when it's in the grid and in no obstacle" (drawn: List<SmallRegion>) {
  obstacles = drawn.map(each => each.region())
  space = Space.new(small, obstacles)
  for at in cells_of(box(cell(-1, -1, -1), cell(6, 6, 6))) {
    is_inside = 0 <= at.x < 5 and 0 <= at.y < 6 and 0 <= at.z < 4
    expect space.is_open(at) == (is_inside and not obstacles.any(obstacle => obstacle.has(at)))
  }
}

test "an obstacle may be far larger than the grid" {
  floor = box(cell(-2147483648, -2147483648, -2147483648), cell(2147483647, 0, 2147483647))
  space = Space.new(small, [floor])
  expect not space.is_open(cell(4, 0, 3))
  expect space.is_open(cell(4, 1, 3))
}

test "a diagonal step can't cut any corner" {
  (from, to) = (cell(1, 1, 1), cell(2, 2, 2))
  expect Space.new(small, [spot(3, 2, 2)]).can_step(from, to)
  for corner in cells_of(box(from, to)) {
    expect not Space.new(small, [box(corner, corner)]).can_step(from, to)
  }
}

test "a step can't jump a wall, or leave the grid" {
  space = Space.new(small, [spot(1, 0, 0)])
  expect not space.can_step(cell(0, 0, 0), cell(2, 0, 0))
  expect not space.can_step(cell(0, 0, 0), cell(-1, 0, 0))
}

test "a region without a cell has just its other cells" (drawn: SmallRegion, hole: SmallRegion) {
  (region, gone) = (drawn.region(), hole.region().low)
  sides = region.without(gone)
  for at in cells_of(region.widened(1)) {
    expect sides.any(side => side.has(at)) == (region.has(at) and at != gone)
  }
}
