// Grows a bolt along a route, one leg at a time.
//
// Each leg is grown as a bolt of its own, from the end that passed the last waypoint, and is then
// grafted onto that end. So nothing can sprout from an older branch.

part of growth

// `passes` gets the id of the joint that passed each waypoint.
fn follow_route(edit tree: Tree, edit passes: List<Size>, scene: Scene, edit rng: Rng) -> Outcome {
  var attractors = scene.attractors
  loop {
    start = tree.tip()
    while passes.size < scene.route.size and scene.route[passes.size].has(tree.joints[start].cell) {
      passes.push(start)
    }

    rest = rest_of(scene, tree, attractors)
    if passes.size == scene.route.size { return grow_leg(edit tree, Leg { scene: rest }, edit rng) }

    next = passes.size
    leg = Leg.to(scene.route[next], scene.route[next + 1..], rest) else return :blocked(next)
    match grow_leg(edit tree, leg, edit rng) {
      :struck(_) => {}
      :out_of_segments => return :out_of_segments
      :fizzled | :blocked(_) => panic("there's a way to the waypoint")
    }

    grown = tree.joints[start..]
    attractors.retain(each => not grown.any(joint => each.region.has(joint.cell)))
  }
}

// Returns the scene as the bolt's tip finds it, with the attractors that are still untouched.
//
// The bolt so far is an obstacle, so it insulates. Held at 0, it would leave a leg that doubles
// back with almost no field to follow.
fn rest_of(scene: Scene, tree: Tree, attractors: [Attractor]) -> Scene {
  behind = tree.joints[..tree.tip()].map(joint => joint.cell.around(0))
  Scene {
    size: scene.size,
    origin: tree.joints[tree.tip()].cell,
    obstacles: scene.obstacles + behind,
    targets: scene.targets,
    attractors,
    branching: scene.branching,
    max_segments: scene.max_segments.map(limit => u32(limit - tree.tip())),
  }
}

// Grows a leg from the tree's tip, and returns how it ended in its own scene.
fn grow_leg(edit tree: Tree, leg: Leg, edit rng: Rng) -> Outcome {
  (start, end) = (tree.tip(), tree.joints[tree.tip()])
  Leg { corner, scene, min_reach } = leg
  space = Space.new(scene.size, scene.obstacles)
  var shoot = Tree.new(space, scene.origin, end.offset) else panic("a leg starts in an open cell")
  outcome = grow_tree(edit shoot, scene, edit rng, min_reach)

  for joint in shoot.joints[1..] {
    grafted = Joint {
      cell: joint.cell.plus(corner),
      offset: joint.offset,
      parent: start + joint.parent,
      round: end.round + joint.round,
    }

    if not tree.extend(grafted) { panic("a leg avoids the obstacles and the bolt") }
  }

  outcome
}
