import ./helpers { SmallRegion, box, cell, cells_of, spot }
import ./space { GridSize }

data Held { cell: Cell, potential: F64 }

// The plain version, which averages each cell with its neighbors until nothing changes.
fn plain_field(space: Space, reach: Int, held: [Held]) -> Map<Cell, F64> {
  var potentials = Map<Cell, F64>()
  for at in cells_of(space.size.region()) {
    if space.is_open(at) { potentials[at] = 0.0 }
  }

  for each in held { potentials[each.cell] = each.potential }
  free = potentials.keys().filter(at => not held.any(each => each.cell == at))
  steps = [(1, 0, 0), (-1, 0, 0), (0, 1, 0), (0, -1, 0), (0, 0, 1), (0, 0, -1)]
  loop {
    var is_settled = true
    for at in free {
      var sum = 0.0, share = 64.0 / F64(reach * reach)
      for (x, y, z) in steps {
        if potentials.get(cell(at.x + x, at.y + y, at.z + z)) is some(potential) {
          sum += potential
          share += 1.0
        }
      }

      if sum / share > potentials[at] * 1.00001 { is_settled = false }
      potentials[at] = sum / share
    }

    if is_settled { return potentials }
  }
}

fn settled(space: Space, reach: Int, held: [Held]) -> Field {
  var field = Field.new(space, reach)
  for each in held { field.hold(each.cell, each.potential) }
  field.settle()
  field
}

type Side = u16 where 1 <= it <= 5

test "it settles where the plain version does" (x: Side, y: Side, z: Side, drawn: SmallRegion) {
  space = Space.new(GridSize { x, y, z }, [drawn.region()])
  ends = [
    Held { cell: cell(0, 0, 0), potential: 0.0 },
    Held { cell: space.size.region().high, potential: 1.0 },
  ]
  held = ends.filter(each => space.is_open(each.cell))
  reach = Int(x) + y + z

  field = settled(space, reach, held)
  for at, potential in plain_field(space, reach, held) {
    expect (field.at(at) - potential).abs() <= 0.01 * potential
  }
}

test "no field gets through a wall" {
  space = Space.new(GridSize { x: 4, y: 7, z: 3 }, [box(cell(0, 3, 0), cell(3, 3, 2))])
  field = settled(space, 7, [Held { cell: cell(1, 0, 1), potential: 1.0 }])
  expect field.at(cell(3, 2, 2)) > 0.0
  for at in cells_of(box(cell(0, 3, 0), cell(3, 6, 2))) { expect field.at(at) == 0.0 }
}

test "a local update gives nearly the true field around a new tip" {
  space = Space.new(GridSize { x: 11, y: 20, z: 11 }, [spot(7, 13, 5)])
  var held =
    cells_of(box(cell(0, 0, 0), cell(10, 0, 10))).map(at => Held { cell: at, potential: 1.0 })
  held.push(Held { cell: cell(5, 19, 5), potential: 0.0 })
  var field = settled(space, 19, held)

  for y in reverse 12..19 {
    held.push(Held { cell: cell(5, y, 5), potential: 0.0 })
    field.hold(cell(5, y, 5), 0.0)
    field.relax_near(cell(5, y, 5))
  }

  exact = plain_field(space, 19, held)
  for at in cells_of(cell(5, 12, 5).around(1)) {
    expect (field.at(at) - exact[at]).abs() <= 0.05 * exact[at]
  }
}
