import ./helpers { cell, spot }
import ./space { GridSize }

fn room() -> Space { Space.new(GridSize { x: 4, y: 4, z: 1 }, [spot(1, 0, 0)]) }

fn joint(parent: Size, x: Int, y: Int) -> Joint {
  Joint { cell: cell(x, y, 0), offset: Offset { x: 1, y: 999, z: 250 }, parent }
}

test "a tree starts in the middle of an open cell" {
  tree = Tree.new(room(), cell(2, 3, 0)) else panic("the cell is open")
  expect tree.origin() == Point { x: 2500, y: 3500, z: 500 }
  expect Tree.new(room(), cell(1, 0, 0)) is none
  expect Tree.new(room(), cell(4, 0, 0)) is none
}

test "it grows and forks, but doesn't cut a corner, jump or close a loop" {
  var tree = Tree.new(room(), cell(0, 0, 0)) else panic("the cell is open")
  expect not tree.extend(joint(0, 1, 0))
  expect not tree.extend(joint(0, 1, 1))
  expect not tree.extend(joint(0, 0, 2))

  expect tree.extend(joint(0, 0, 1))
  expect tree.extend(joint(1, 1, 2))
  expect tree.extend(joint(1, 0, 2))
  expect not tree.extend(joint(3, 1, 2))
  expect not tree.extend(joint(1, 0, 0))

  expect tree.tip() == 3
  expect tree.path_to_tip() == [true, true, false, true]
  expect tree.length(0) == 0 and tree.length(2) == 1414
  expect tree.ends(2) == (Point { x: 1, y: 1999, z: 250 }, Point { x: 1001, y: 2999, z: 250 })
}
