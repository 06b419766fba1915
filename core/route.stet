// Grows a bolt along a route, one leg at a time.
//
// Each leg is grown as a bolt of its own, from the end that passed the last waypoint, and is then
// grafted onto that end. So nothing can sprout from an older branch.

part of growth

// `passes` gets the id of the joint that passed each waypoint.
fn follow_route(edit tree: Tree, edit passes: List<Size>, scene: Scene, edit rng: Rng) -> Outcome {
  proved require tree.tip() == 0 and passes.is_empty()
  proved require is_in_no(scene.targets, tree.joints[0].cell)

  claim stops_at_target_or_limit(result, tree, scene)
  claim keeps_to(scene.route, passes, tree.joints, result)
  claim if result is :blocked(at) { has_no_way(scene, tree.joints, scene.route[at]) }
  claim identical(tree.space, old tree.space) and tree.joints[0] == (old tree.joints)[0]

  var attractors = attractors_in_reach(scene)
  pass_waypoints(edit passes, scene.route, tree)
  while passes.size < scene.route.size {
    invariant is_still_growing(tree, scene)

    // Each leg starts from the joint that passed the last waypoint, which isn't in the next.
    invariant last_of(passes) == tree.tip()
    invariant awaits(scene.route, passes, tree.joints)

    (start, next) = (tree.tip(), passes.size)
    (waypoint, later) = (scene.route[next], scene.route[next + 1..])
    rest = rest_of(scene, tree, attractors)
    (leg, shoot) =
      grow_to(waypoint, later, rest, tree.joints[start].offset, edit rng) else return :blocked(next)

    spec before = tree
    graft(edit tree, shoot.tree, leg.window.low)
    proof leg_misses_targets(scene, before, leg, shoot, tree)
    proof leg_ends_in_waypoint(waypoint, before, leg, shoot, tree)
    proof passes_stand(passes, scene.route, before, shoot.tree, leg.window.low, tree)
    if shoot.outcome is :out_of_segments { return :out_of_segments }
    if shoot.outcome is :fizzled { panic("there's a way to the waypoint") }

    pass_waypoints(edit passes, scene.route, tree)
    grown = tree.joints[start..]
    attractors.retain(each => not grown.any(joint => each.region.has(joint.cell)))
  }

  spec before = tree
  leg = Leg.last(rest_of(scene, tree, attractors))
  shoot = grow_leg(leg, tree.joints[tree.tip()].offset, edit rng)
  graft(edit tree, shoot.tree, leg.window.low)
  proof last_leg_gives_the_outcome(scene, before, leg, shoot, tree)
  proof passes_stand(passes, scene.route, before, shoot.tree, leg.window.low, tree)
  shoot.outcome
}

// Returns the attractors that have a cell which a way from the origin leads into. The others have
// to go before any leg is planned, since even one that can't pull would widen a leg's window.
fn attractors_in_reach(scene: Scene) -> List<Attractor> {
  if scene.attractors.is_empty() { return [] }

  distances = Distances.new(Space.new(scene.size, scene.obstacles + scene.targets), scene.origin)
  scene.attractors.filter(each => distances.to(each.region) is not none)
}

// Lets the tree's tip pass the next waypoint if it's inside it, and the one after that, and so on.
fn pass_waypoints(edit passes: List<Size>, route: [Region], tree: Tree) {
  proved require are_passes(passes, route, tree.joints)
  proved require awaits(route, passes, tree.joints[..tree.tip()])
  proved require last_of(passes) == tree.tip()
    or (passes.size < route.size and route[passes.size].has(tree.joints[tree.tip()].cell))

  claim are_passes(passes, route, tree.joints)
  claim last_of(passes) == tree.tip()
  claim awaits(route, passes, tree.joints)

  end = tree.joints[tree.tip()].cell
  while passes.size < route.size and route[passes.size].has(end) {
    invariant awaits(route, passes, tree.joints[..tree.tip()])

    passes.push(tree.tip())
  }
}

// Returns the scene as the bolt's tip finds it, with the attractors that are still untouched.
//
// The bolt so far is an obstacle, so it insulates. Held at 0, it would leave a leg that doubles
// back with almost no field to follow.
fn rest_of(scene: Scene, tree: Tree, attractors: [Attractor]) -> Scene {
  claim only_adds_the_bolt(result, scene, tree.joints)

  behind = tree.joints[..tree.tip()].map(joint => joint.cell.around(0))
  Scene {
    size: scene.size,
    origin: tree.joints[tree.tip()].cell,
    obstacles: scene.obstacles + behind,
    targets: scene.targets,
    attractors,
    branching: scene.branching,
    max_segments: scene.max_segments.map(limit => u32(limit - tree.tip())),
  }
}

// Plans and grows the leg to a waypoint, or returns none if there's no way there.
//
// The first plan spares nothing, so it only avoids the later waypoints where it has room. If its
// bolt enters one that has to be spared, the leg is grown again from a second plan that walls those
// off. The two give different shapes, and approved shots depend on both, so the first has to stand
// in every other case. That includes a bolt that runs out of segments before it enters one.
fn grow_to(
  waypoint: Region,
  later: [Region],
  take scene: Scene,
  offset: Offset,
  edit rng: Rng,
) -> (Leg, Growth)? {
  proved require not waypoint.has(scene.origin)

  spec given = old scene

  claim if result is some((leg, shoot)) {
    leg.is_for(waypoint, given)
      and is_grown_in(leg.scene, shoot)
      and shoot.tree.joints[0].offset == offset
  } else {
    is_cut_off(given.origin, waypoint, given.size, given.obstacles + given.targets)
  }

  rng_at_start = rng
  planner = Planner.new(waypoint, later, scene)
  leg = try planner.plan([])
  shoot = grow_leg(leg, offset, edit rng)

  // Most legs enter no small waypoint, and can do without `to_spare`'s search of the whole grid.
  if not enters_any(planner.small, leg, shoot) { return (leg, shoot) }

  spared = planner.to_spare()
  if not enters_any(spared, leg, shoot) { return (leg, shoot) }

  _ = take shoot  // It has a grid of its own, which would add to the memory.
  rng = rng_at_start
  detour = planner.plan(spared) else panic("a way avoids all that are spared")
  (detour, grow_leg(detour, offset, edit rng))
}

fn enters_any(regions: [Region], leg: Leg, shoot: Growth) -> Bool {
  shoot.tree.joints.any(joint => regions.any(each => each.has(joint.cell.plus(leg.window.low))))
}

// Grows a leg in its own scene, from this place in its origin's cell.
fn grow_leg(leg: Leg, offset: Offset, edit rng: Rng) -> Growth {
  proved require is_in_no(leg.scene.targets, leg.scene.origin)

  claim is_grown_in(leg.scene, result) and result.tree.joints[0].offset == offset

  space = Space.new(leg.scene.size, leg.scene.obstacles)
  var tree = Tree.new(space, leg.scene.origin, offset) else panic("a leg starts in an open cell")
  outcome = grow_tree(edit tree, leg.scene, edit rng, leg.min_reach)
  Growth { tree, outcome }
}

// Continues a tree from its tip with a shoot, whose cells are counted from `corner`.
fn graft(edit tree: Tree, shoot: Tree, corner: Cell) {
  claim identical(tree.space, old tree.space)
  claim is_grafted(tree.joints, old tree.joints, shoot.joints, corner)

  (start, last_round) = (tree.tip(), tree.joints[tree.tip()].round)
  for id in 1..shoot.joints.size {
    Joint { cell, offset, parent, round } = shoot.joints[id]
    joint = Joint {
      cell: cell.plus(corner),
      offset,
      parent: start + parent,
      round: last_round + round,
    }

    if not tree.extend(joint) { panic("a leg avoids the obstacles and the bolt") }
  }
}
