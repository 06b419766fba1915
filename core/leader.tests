import random
import ./helpers { cell }
import ./space { GridSize, Space }
import ./tree { Joint, Offset }

// A bolt along the middle of a flat grid, from x = 1 to x = 3, in a field that's 0 everywhere.
fn setup() -> (Tree, Field) {
  space = Space.new(GridSize { x: 5, y: 3, z: 1 }, [])
  var tree = Tree.new(space, cell(1, 1, 0)) else panic("the grid is empty")
  for parent in 0..2 {
    offset = Offset { x: 500, y: 500, z: 500 }
    _ = tree.extend(Joint { cell: cell(parent + 2, 1, 0), offset, parent })
  }

  (tree, Field.new(space, 5))
}

test "a step's chance follows the power of the field along it" {
  var (tree, field) = setup(), rng = random.new(1), ups = 0
  field.hold(cell(3, 2, 0), 1.1)
  field.hold(cell(3, 0, 0), 1.0)
  for _ in 0..1000 {
    ups += Int(choose_step(tree, field, 2, edit rng) == cell(3, 2, 0))
  }

  odds = 1.1.powi(exponent)
  expect (F64(ups) / 1000.0 - odds / (odds + 1.0)).abs() < 0.04
}

test "with no field at all, a tip still steps to a free cell" (seed: u8) {
  var (tree, field) = setup(), rng = random.new(seed)
  expect choose_step(tree, field, 2, edit rng) is some(to) and tree.is_free(to)
}

test "the strongest tip moves, and one that's far weaker dies" (seed: u8) {
  var (tree, field) = setup(), rng = random.new(seed), leader = Leader.new(0.0)
  field.hold(cell(0, 1, 0), 0.1)
  field.hold(cell(4, 1, 0), 1.0)
  leader.add_tip(0)
  leader.add_tip(2)
  expect leader.choose_movers(tree, field, edit rng) == [2]
  expect leader.tips.is_empty()
}

test "when the tips have strayed, the bolt sprouts where the field is strongest" (seed: u8) {
  var (tree, field) = setup(), rng = random.new(seed)
  var leader = Leader { branching: 0.0, tips: [2], peak: 1.0 }
  field.hold(cell(0, 1, 0), 1.0)
  field.hold(cell(4, 1, 0), 0.1)
  expect leader.choose_movers(tree, field, edit rng) == [0]
}
