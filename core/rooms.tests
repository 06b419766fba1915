import ./helpers { Few, SmallRegion, box, cell, clear_of, has_way, spot }
import ./scene { Scene }
import ./space { GridSize }

// A wall across a flat grid has three doors, at x = 0, 2 and 4.
fn doors() -> Space {
  Space.new(GridSize { x: 5, y: 3, z: 1 }, [spot(1, 1, 0), spot(3, 1, 0)])
}

test "the last door is left open, and what comes after it is still picked" {
  regions = [spot(2, 1, 0), spot(0, 1, 0), spot(4, 1, 0), spot(0, 0, 0)]
  picked = avoidable(regions, cell(2, 2, 0), spot(2, 0, 0), doors())
  expect picked == [regions[0], regions[1], regions[3]]
}

test "a region that isn't picked doesn't open one that it overlaps" {
  regions = [box(cell(0, 1, 0), cell(2, 1, 0)), box(cell(0, 1, 0), cell(4, 1, 0)), spot(4, 1, 0)]
  expect avoidable(regions, cell(2, 2, 0), spot(2, 0, 0), doors()) == [regions[0]]
}

test "it picks what a search of the grid for each region would" (
  walls: Few<8>,
  drawn: Few<8>,
  end: SmallRegion,
  is_flat: Bool,
) {
  (origin, goal) = (cell(1, 0, 0), end.region())
  size = GridSize { x: 6, y: 5, z: if is_flat { 1 } else { 3 } }
  obstacles = clear_of(origin, walls)
  regions = drawn.map(each => each.region())

  var picked = List<Region>()
  for region in regions {
    shut = (picked + [region]).flat_map(each => each.without(origin))
    if has_way(Scene { size, origin, obstacles: obstacles + shut }, [goal]) { picked.push(region) }
  }

  expect avoidable(regions, origin, goal, Space.new(size, obstacles)) == picked
}
