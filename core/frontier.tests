import random
import ./helpers { cell }
import ./space { GridSize, Space }

type Setup { tree: Tree, field: Field, frontier: Frontier }

// A bolt of one joint in the middle of a flat grid, whose field is 0 until the test sets it.
fn setup(exponent: F64) -> Setup {
  space = Space.new(GridSize { x: 3, y: 3, z: 1 }, [])
  tree = Tree.new(space, cell(1, 1, 0)) else panic("the grid is empty")
  var frontier = Frontier.new(exponent)
  frontier.offer_from_tip(tree)
  Setup { tree, field: Field.new(space, 3), frontier }
}

// How often, out of 1, the next draw goes to a cell.
fn Setup.chance_of(self, to: Cell) -> F64 {
  var rng = random.new(1), count = 0
  for _ in 0..2000 {
    var frontier = copy @frontier
    if frontier.draw(@tree, @field, edit rng)?.to == to { count += 1 }
  }

  F64(count) / 2000.0
}

test "a step's chance follows the power of the field along it" {
  var start = setup(2.0)
  start.field.hold(cell(0, 1, 0), 1.0)  // A weight of 1.
  start.field.hold(cell(2, 1, 0), 2.0)  // A weight of 4.
  start.field.hold(cell(2, 2, 0), 2.0)  // A weight of 2, since the step is longer.
  expect (start.chance_of(cell(2, 1, 0)) - 4.0 / 7.0).abs() < 0.04
  expect (start.chance_of(cell(2, 2, 0)) - 2.0 / 7.0).abs() < 0.04
}

test "the chances follow a field that has fallen since the steps were weighed" {
  var start = setup(1.0)
  start.field.hold(cell(0, 1, 0), 1.0)
  start.field.hold(cell(2, 1, 0), 9.0)
  start.frontier.drop_stale(start.tree, start.field)
  _ = start.frontier.weigh_new_offers(start.field)

  start.field.hold(cell(2, 1, 0), 1.0)
  expect (start.chance_of(cell(2, 1, 0)) - 0.5).abs() < 0.04
}

test "a new step that's vastly stronger than the rest is taken" {
  var start = setup(4.0)
  start.frontier.drop_stale(start.tree, start.field)
  _ = start.frontier.weigh_new_offers(start.field)

  start.field.hold(cell(2, 1, 0), 1.0)
  start.frontier.offer_from_tip(start.tree)
  expect start.chance_of(cell(2, 1, 0)) == 1.0
}

test "with no field at all, each step is still drawn once" (seed: u8) {
  var start = setup(4.0), rng = random.new(seed), seen = Set<Cell>()
  for _ in 0..8 {
    step = start.frontier.draw(start.tree, start.field, edit rng) else panic("steps are left")
    seen.add(step.to)
  }

  expect seen.size == 8
  expect start.frontier.draw(start.tree, start.field, edit rng) is none
}
