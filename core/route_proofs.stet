// What it means to keep to a route, and why a bolt that's made of legs does. It's all for claims,
// and none of it runs.

part of growth

// Whether a bolt reports just the waypoints that it passed, and its outcome agrees.
pub spec fn keeps_to(route: [Region], passes: [Size], joints: [Joint], outcome: Outcome) -> Bool {
  are_passes(passes, route, joints) and awaits(route, passes, joints) and match outcome {
    :struck(_) | :fizzled => passes.size == route.size
    :blocked(at) => at == passes.size and at < route.size and last_of(passes) == joints.size - 1
    :out_of_segments => true
  }
}

// Whether each waypoint was passed by the first joint that was in it once its turn had come, and
// all that grew afterwards descends from that joint.
spec fn are_passes(passes: [Size], route: [Region], joints: [Joint]) -> Bool {
  passes.size <= route.size and every at in 0..passes.size {
    (turn, id) = (if at == 0 { 0 } else { passes[at - 1] }, passes[at])
    turn <= id < joints.size
      and route[at].has(joints[id].cell)
      and (every early in turn..id { not route[at].has(joints[early].cell) })
      and (every later in id + 1..joints.size { joints[later].parent >= id })
  }
}

// Whether no joint has been in the next waypoint since its turn came.
spec fn awaits(route: [Region], passes: [Size], joints: [Joint]) -> Bool {
  passes.size >= route.size
    or every id in last_of(passes)..joints.size { not route[passes.size].has(joints[id].cell) }
}

spec fn last_of(passes: [Size]) -> Int {
  if passes.size == 0 { 0 } else { passes[passes.size - 1] }
}

// Whether no chain of cells that share faces leads from the last joint into a waypoint, if it stays
// in the grid and avoids the obstacles, the targets and the bolt.
pub spec fn has_no_way(scene: Scene, joints: [Joint], waypoint: Region) -> Bool {
  every way: List<Cell> {
    if is_way_on(way, scene, joints) { not waypoint.has(way[way.size - 1]) }
  }
}

spec fn is_way_on(way: [Cell], scene: Scene, joints: [Joint]) -> Bool {
  way.size > 0 and joints.last()?.cell == way[0] and every at in 1..way.size {
    share_a_face(way[at - 1], way[at])
      and scene.size.region().has(way[at])
      and is_in_no(scene.obstacles, way[at])
      and is_in_no(scene.targets, way[at])
      and every joint in joints { joint.cell != way[at] }
  }
}

// Whether each obstacle of `rest` is one of the scene's, or a cell of the bolt.
spec fn only_adds_the_bolt(rest: Scene, scene: Scene, joints: [Joint]) -> Bool {
  every obstacle in rest.obstacles {
    scene.obstacles.has(obstacle)
      or any joint in joints { obstacle.low == joint.cell and obstacle.high == joint.cell }
  }
}

// Whether a bolt was grown in this scene, with no regard to a route.
spec fn is_grown_in(scene: Scene, growth: Growth) -> Bool {
  stops_at_target_or_limit(growth.outcome, growth.tree, scene)
    and growth.outcome is not :blocked(_)
    and growth.tree.space.size == scene.size
    and growth.tree.space.obstacles == scene.obstacles
    and growth.tree.joints[0].cell == scene.origin
}

// Whether `joints` are those of `stock`, and then those of `shoot` that come after its origin.
spec fn is_grafted(joints: [Joint], stock: [Joint], shoot: [Joint], corner: Cell) -> Bool {
  start = stock.size - 1
  start >= 0
    and shoot.size >= 1
    and joints.size == start + shoot.size
    and (every id in 0..stock.size { joints[id] == stock[id] })
    and every id in stock.size..joints.size {
      is_moved(joints[id].cell, shoot[id - start].cell, corner)
        and joints[id].offset == shoot[id - start].offset
        and joints[id].parent == start + shoot[id - start].parent
    }
}

// Whether a leg was grown from the tip of `before`, with the segments that were left, to make
// `after`.
spec fn is_next_leg(limit: u32?, before: Tree, leg: Leg, shoot: Growth, after: Tree) -> Bool {
  tip = before.joints[before.tip()]
  is_grown_in(leg.scene, shoot)
    and is_grafted(after.joints, before.joints, shoot.tree.joints, leg.window.low)
    and is_moved(tip.cell, leg.scene.origin, leg.window.low)
    and shoot.tree.joints[0].offset == tip.offset
    and match limit {
      some(all) => leg.scene.max_segments is some(left) and left == all - before.tip()
      none => leg.scene.max_segments is none
    }
}

proof fn leg_misses_targets(scene: Scene, before: Tree, leg: Leg, shoot: Growth, after: Tree) {
  require is_still_growing(before, scene),
    is_next_leg(scene.max_segments, before, leg, shoot, after)
  require every target in scene.targets { leg.walls_off(target) }

  claim is_still_growing(after, scene)
  claim if shoot.outcome is :out_of_segments {
    stops_at_target_or_limit(:out_of_segments, after, scene)
  }

  start = before.tip()
  prove every id in start + 1..after.joints.size {
    is_in_no(scene.targets, after.joints[id].cell) and misses_all(scene.targets, after.joints, id)
  } by {
    joint = shoot.tree.joints[id - start]
    parent = shoot.tree.joints[joint.parent]
    (from, to) = (after.joints[after.joints[id].parent], after.joints[id])
    prove every target in scene.targets {
      not target.has(to.cell) and misses(from.point(), to.point(), target)
    } by {
      step_misses(leg, target, parent.cell, joint.cell, from, to)
    }
  }
}

// A step that's clear of a leg's obstacles is clear of all that they stand for.
proof fn step_misses(leg: Leg, region: Region, a: Cell, b: Cell, from: Joint, to: Joint) {
  require leg.walls_off(region), leg.scene.size.region().has(a), leg.scene.size.region().has(b)
  require is_moved(from.cell, a, leg.window.low), is_moved(to.cell, b, leg.window.low)
  require every obstacle in leg.scene.obstacles { span(a, b).overlap(obstacle).is_empty() }

  claim not region.has(to.cell) and misses(from.point(), to.point(), region)

  prove every part: Int, whole: Int {
    not meets_at(from.point(), to.point(), region, part, whole)
  } by {
    no_point_enters(from.point(), to.point(), region, part, whole)
  }
}

proof fn leg_ends_in_waypoint(
  waypoint: Region,
  before: Tree,
  leg: Leg,
  shoot: Growth,
  after: Tree,
) {
  require is_grown_in(leg.scene, shoot), leg.leads_to(waypoint)
  require is_grafted(after.joints, before.joints, shoot.tree.joints, leg.window.low)
  require is_moved(before.joints[before.tip()].cell, leg.scene.origin, leg.window.low)

  claim every id in before.tip()..after.tip() { not waypoint.has(after.joints[id].cell) }
  claim waypoint.has(after.joints[after.tip()].cell) == (shoot.outcome is :struck(_))

  prove every id in before.tip()..after.joints.size {
    waypoint.has(after.joints[id].cell)
      == leg.scene.targets[0].has(shoot.tree.joints[id - before.tip()].cell)
  }
}

proof fn passes_stand(
  passes: [Size],
  route: [Region],
  before: Tree,
  shoot: Tree,
  corner: Cell,
  after: Tree,
) {
  require are_passes(passes, route, before.joints)
  require is_grafted(after.joints, before.joints, shoot.joints, corner)

  claim are_passes(passes, route, after.joints)
}

proof fn last_leg_gives_the_outcome(
  scene: Scene,
  before: Tree,
  leg: Leg,
  shoot: Growth,
  after: Tree,
) {
  require is_still_growing(before, scene),
    is_next_leg(scene.max_segments, before, leg, shoot, after)
  require leg.window.low == Cell { x: 0, y: 0, z: 0 }, leg.scene.targets == scene.targets

  claim stops_at_target_or_limit(shoot.outcome, after, scene)

  start = before.tip()
  prove every id in start + 1..after.joints.size {
    misses_all(scene.targets, after.joints, id)
      == misses_all(scene.targets, shoot.tree.joints, id - start)
  }
}

// **The path that flashes runs through every waypoint.**
pub proof fn passes_lead_to_tip(route: [Region], passes: [Size], tree: Tree, outcome: Outcome) {
  require keeps_to(route, passes, tree.joints, outcome)

  claim every id in passes { leads_to(tree.joints, id, tree.tip()) }

  prove every id in passes { leads_to(tree.joints, id, tree.tip()) } by {
    descends(tree, id, tree.tip())
  }
}

proof fn descends(tree: Tree, id: Int, end: Int) {
  require 0 <= id <= end < tree.joints.size
  require every later in id + 1..tree.joints.size { tree.joints[later].parent >= id }
  decreases end

  claim leads_to(tree.joints, id, end)

  if id < end { descends(tree, id, tree.joints[end].parent) }
}
