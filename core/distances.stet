// How far each cell is from the bolt's origin, going around the obstacles.

import ./space { Cell, GridSize, Region, Space }

const unreachable = -1

pub type Distances { size: GridSize, steps: List<Int> }

// Counts steps across faces. A bolt can reach just the same cells, since it only takes a diagonal
// step where it could have gone around by faces.
pub fn Distances.new(space: Space, origin: Cell) -> Distances {
  var steps = List.filled(space.size.cell_count(), unreachable)
  steps[space.size.index(origin)] = 0

  var wave: List<Cell> = [origin], next_wave = List<Cell>(), distance = 0
  while not wave.is_empty() {
    distance += 1
    for cell in wave {
      for next in cell.faces() {
        if space.is_open(next) and steps[space.size.index(next)] == unreachable {
          steps[space.size.index(next)] = distance
          next_wave.push(next)
        }
      }
    }

    swap(edit wave, edit next_wave)
    next_wave.clear()
  }

  Distances { size: space.size, steps }
}

// Returns the distance to a region's nearest cell, or none if there's no way there.
pub fn Distances.to(self, region: Region) -> Int? {
  var nearest: Int? = none
  region.overlap(@size.region()).each_cell(cell => {
    steps = @steps[@size.index(cell)]
    if steps != unreachable { nearest = min(steps, nearest else steps) }
  })

  nearest
}
