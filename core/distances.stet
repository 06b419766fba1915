// How far each cell is from the bolt's origin, going around the obstacles.

part distances_proofs

import ./space { Cell, GridSize, Region, Space, is_vacant, positions_differ, share_a_face }

const unreachable = -1

pub type Distances { size: GridSize, steps: List<Int> }

// Counts steps across faces. A bolt can reach just the same cells, since it only takes a diagonal
// step where it could have gone around by faces.
pub fn Distances.new(space: Space, origin: Cell) -> Distances {
  require space.size.region().has(origin)

  claim result.size == space.size and is_reached(origin, space.size, result.steps)
  claim every cell: Cell {
    if is_reached(cell, space.size, result.steps) { is_explored(cell, space, result.steps) }
  }

  proof positions_differ(space.size, origin)
  var steps = List.filled(space.size.cell_count(), unreachable)
  steps[space.size.index(origin)] = 0

  var wave: List<Cell> = [origin], next_wave = List<Cell>(), distance = 0
  while not wave.is_empty() {
    invariant distance >= 0
      and next_wave.is_empty()
      and is_under_way(space, origin, steps, wave, [])

    distance += 1
    for at, cell in wave {
      invariant is_under_way(space, origin, steps, wave[at..], next_wave)

      spec faces = cell.faces()
      for side, next in cell.faces() {
        invariant every done in 0..side {
          if is_vacant(faces[done], space.size, space.obstacles) {
            is_reached(faces[done], space.size, steps)
          }
        }

        if space.is_open(next) and steps[space.size.index(next)] == unreachable {
          proof positions_differ(space.size, next)
          steps[space.size.index(next)] = distance
          next_wave.push(next)
        }
      }
    }

    swap(edit wave, edit next_wave)
    next_wave.clear()
  }

  Distances { size: space.size, steps }
}

// Returns the distance to a region's nearest cell, or none if there's no way there.
pub fn Distances.to(self, region: Region) -> Int? {
  claim if result is none {
    every cell: Cell { not (region.has(cell) and is_reached(cell, @size, @steps)) }
  }

  Region { low, high } = region.overlap(@size.region())
  var nearest: Int? = none
  for z in low.z..high.z + 1 {
    for y in low.y..high.y + 1 {
      invariant nearest is not none or @has_none_before(Cell { ..low, y, z }, region)

      for x in low.x..high.x + 1 {
        steps = @steps[@size.index(Cell { x, y, z })]
        if steps != unreachable { nearest = min(steps, nearest else steps) }
      }
    }
  }

  nearest
}

// Returns the length of the shortest way from the origin into a region, or none if there's no way.
pub fn distance_between(origin: Cell, region: Region, space: Space) -> Int? {
  claim if result is none { is_cut_off(origin, region, space.size, space.obstacles) }

  distances = Distances.new(space, origin)
  prove every way: List<Cell> {
    if is_way(way, origin, space.size, space.obstacles) {
      is_reached(way[way.size - 1], space.size, distances.steps)
    }
  }

  distances.to(region)
}
