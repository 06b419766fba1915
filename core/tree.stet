// The bolt's shape, which can only grow in ways that keep it a tree and out of the obstacles.

import ./geometry { Point, middle_of, passes_by, units_per_cell }
import ./space { Cell, Space }

// A position within a cell, which is never on one of its faces.
pub data Offset { x: Inside, y: Inside, z: Inside }
pub type Inside = Int where 0 < it < units_per_cell

// A place where the bolt bends, forks or ends. A segment leads to it from its parent.
pub data Joint {
  cell: Cell,
  offset: Offset,
  parent: Size,
  round: Size = 0,  // The round of growth that added it.
}

pub fn Joint.point(self) -> Point {
  Point {
    x: Int(@cell.x) * units_per_cell + @offset.x,
    y: Int(@cell.y) * units_per_cell + @offset.y,
    z: Int(@cell.z) * units_per_cell + @offset.z,
  }
}

// The joints are in the order that they grew. The first is the origin, and is its own parent.
pub type Tree { pub readonly space: Space, pub readonly joints: List<Joint>, taken: List<Bool> }
  // **A tree.** Each joint hangs from an earlier one, and the branches never meet again.
  claim @joints.size >= 1 and @joints[0].parent == 0
  claim every id in 1..@joints.size { @joints[id].parent < id }
  claim every id in 0..@joints.size {
    every other in 0..id { @joints[other].cell != @joints[id].cell }
  }
  claim every joint in @joints { @taken.get(@space.size.index(joint.cell)) == true }

  // The tip is in the last round, so nothing grows after the cue.
  claim every id in 1..@joints.size { @joints[id - 1].round <= @joints[id].round }
  claim every joint in @joints { joint.round <= @joints[@joints.size - 1].round }

  // **In the grid, and clear of obstacles.**
  claim every joint in @joints { @space.size.region().has(joint.cell) }
  claim every joint in @joints {
    joint.parent < @joints.size and @space.is_clear(@joints[joint.parent].cell, joint.cell)
  }

const middle = Offset { x: units_per_cell / 2, y: units_per_cell / 2, z: units_per_cell / 2 }

// Returns a tree that's only a point in the origin's cell, or none if that cell isn't open.
pub fn Tree.new(take space: Space, origin: Cell, offset: Offset = middle) -> Tree? {
  claim (result is not none) == space.is_open(origin)
  claim if result is some(tree) {
    tree.space.obstacles == space.obstacles
      and tree.space.size == space.size
      and tree.joints == [Joint { cell: origin, offset, parent: 0 }]
      and (offset != middle or tree.origin() == middle_of(origin))
  }

  if not space.is_open(origin) { return none }

  var taken = List.filled(space.size.cell_count(), false)
  taken[space.size.index(origin)] = true
  Tree { space, joints: [Joint { cell: origin, offset, parent: 0 }], taken }
}

pub fn Tree.origin(self) -> Point { @joints[0].point() }

// The id of the joint that grew last.
pub fn Tree.tip(self) -> Size { @joints.size - 1 }

// Whether a cell is open, and the bolt isn't in it yet.
pub fn Tree.is_free(self, cell: Cell) -> Bool {
  @space.is_open(cell) and not @taken[@space.size.index(cell)]
}

// Adds a joint, unless the bolt can't step to it from its parent. Returns whether it did.
pub fn Tree.extend(edit self, joint: Joint) -> Bool {
  require joint.parent < @joints.size
  proved require joint.round >= @joints[@tip()].round

  claim @joints == if result { old @joints + [joint] } else { old @joints }
  claim identical(@space, old @space)

  if not @is_free(joint.cell) { return false }
  if not @space.can_step(@joints[joint.parent].cell, joint.cell) { return false }

  @taken[@space.size.index(joint.cell)] = true
  @joints.push(joint)
  true
}

// The ends of the segment that leads to a joint.
pub fn Tree.ends(self, id: Size) -> (Point, Point) {
  require id < @joints.size

  claim every obstacle in @space.obstacles { passes_by(result.0, result.1, obstacle) }

  joint = @joints[id]
  (@joints[joint.parent].point(), joint.point())
}

// The length of the segment that leads to a joint, which is 0 for the origin.
pub fn Tree.length(self, id: Size) -> Size {
  claim (result == 0) == (id == 0)

  (from, to) = @ends(id)
  from.distance_squared(to).isqrt()
}

// Whether a joint is on the way from the origin to `end`.
pub spec fn leads_to(joints: [Joint], id: Int, end: Int) -> Bool {
  decreases max(end, 0)

  if not 0 <= id < end < joints.size { return id == end }

  parent = joints[end].parent
  parent < end and leads_to(joints, id, parent)
}

// Returns for each joint whether it's on the way from the origin to the tip.
pub fn Tree.path_to_tip(self) -> List<Bool> {
  claim result.size == @joints.size
  claim every id in 0..@joints.size { result[id] == leads_to(@joints, id, @tip()) }

  var is_on_path = List.filled(@joints.size, false), next = @tip()
  for id in reverse 0..@joints.size {
    invariant next < id or id == 0
    invariant every left in 0..id {
      not is_on_path[left] and leads_to(@joints, left, @tip()) == leads_to(@joints, left, next)
    }

    if id == next {
      is_on_path[id] = true
      next = @joints[id].parent
    }
  }

  is_on_path
}
