// Grows a bolt one step at a time, and updates the field after each.

part route, route_proofs

import random { Rng }
import ./distances { Distances, is_cut_off }
import ./geometry { meets_at, middle_of, misses, no_point_enters, passes_by, units_per_cell }
import ./leader { Leader, choose_step }
import ./leg { Leg, Planner, is_moved }
import ./problem { Problem }
import ./scene { Attractor, Scene }
import ./sources { Sources }
import ./space { Cell, Region, Space, share_a_face, span }
import ./strike { strike_of }
import ./tree { Inside, Joint, Offset, Tree, leads_to }

// Why a bolt stopped growing.
pub type Outcome =
  | struck(Size)  // It reached the target at this position in the scene's list.
  | fizzled       // Nothing that it can reach draws it any more.
  | out_of_segments
  | blocked(Size)  // There's no way to the waypoint at this position in the route.

// If the bolt struck a target, it did so with the tree's tip. `passes` has the id of the joint
// that passed each waypoint, as far as the bolt got.
pub data Growth { tree: Tree, outcome: Outcome, passes: List<Size> = [] }

// Whether a bolt stopped as soon as it met a target or used up its segments, and says so.
pub spec fn stops_at_target_or_limit(outcome: Outcome, tree: Tree, scene: Scene) -> Bool {
  last = tree.joints[tree.tip()].cell
  is_within_limit(tree, scene) and match outcome {
    :struck(at) => meets_no_target(scene.targets, tree.joints, tree.tip())
      and at < scene.targets.size
      and scene.targets[at].has(last)
      and is_in_no(scene.targets[..at], last)
    :fizzled | :blocked(_) => meets_no_target(scene.targets, tree.joints, tree.joints.size)
    :out_of_segments => meets_no_target(scene.targets, tree.joints, tree.joints.size)
      and scene.max_segments is some(limit)
      and tree.tip() == limit
  }
}

// Whether a bolt has yet to meet a target, or to go over its limit.
spec fn is_still_growing(tree: Tree, scene: Scene) -> Bool {
  is_within_limit(tree, scene) and meets_no_target(scene.targets, tree.joints, tree.joints.size)
}

spec fn is_within_limit(tree: Tree, scene: Scene) -> Bool {
  if scene.max_segments is some(limit) { tree.tip() <= limit } else { true }
}

// Whether the first so many joints, and the segments that lead to them, are clear of the targets.
spec fn meets_no_target(targets: [Region], joints: [Joint], count: Int) -> Bool {
  count <= joints.size
    and (every id in 0..count { is_in_no(targets, joints[id].cell) })
    and every id in 1..count { misses_all(targets, joints, id) }
}

spec fn is_in_no(regions: [Region], cell: Cell) -> Bool {
  every region in regions { not region.has(cell) }
}

// Whether no point of the segment that leads to a joint is in a target or on its surface.
spec fn misses_all(targets: [Region], joints: [Joint], id: Int) -> Bool {
  joint = joints.get(id) else return false
  parent = joints.get(joint.parent) else return false
  every target in targets { misses(parent.point(), joint.point(), target) }
}

// How far a joint may be from the middle of its cell, along each axis.
const jitter = units_per_cell * 35 / 100

pub fn grow(scene: Scene) -> Growth fails Problem {
  claim succeeds == scene.makes_sense()
  claim if succeeds { stops_at_target_or_limit(result.outcome, result.tree, scene) }
  claim if succeeds {
    keeps_to(scene.route, result.passes, result.tree.joints, result.outcome)
  }

  claim if succeeds and result.outcome is :blocked(at) {
    has_no_way(scene, result.tree.joints, scene.route[at])
  }

  claim if succeeds {
    result.tree.space.obstacles == scene.obstacles
      and result.tree.space.size == scene.size
      and result.tree.origin() == middle_of(scene.origin)
  }

  claim if succeeds and result.outcome is :struck(_) { result.tree.tip() > 0 }

  scene.check()
  space = Space.new(scene.size, scene.obstacles)
  var tree = Tree.new(space, scene.origin) else panic("the origin was checked")
  var rng = random.new(scene.seed), passes = List<Size>()
  outcome = if scene.route.is_empty() {
    grow_tree(edit tree, scene, edit rng)
  } else {
    follow_route(edit tree, edit passes, scene, edit rng)
  }

  Growth { tree, outcome, passes }
}

// Grows a bolt toward the targets, with no regard to the route.
fn grow_tree(edit tree: Tree, scene: Scene, edit rng: Rng, min_reach: Int = 1) -> Outcome {
  proved require tree.tip() == 0 and tree.joints[0].round == 0
  proved require is_in_no(scene.targets, tree.joints[0].cell)

  claim stops_at_target_or_limit(result, tree, scene) and result is not :blocked(_)
  claim identical(tree.space, old tree.space) and tree.joints[0] == (old tree.joints)[0]
  claim if result is :struck(_) { tree.tip() > 0 }

  var sources = Sources.new(scene, tree.space, min_reach) else return :fizzled
  var field = sources.field_around(tree)
  var leader = Leader.new(F64(scene.branching))
  var round: Size = 0
  loop {
    // The tree only takes joints in the order of their rounds.
    invariant tree.joints[tree.tip()].round <= round
    invariant is_still_growing(tree, scene)

    round += 1
    for parent in leader.choose_movers(tree, field, edit rng) {
      if scene.max_segments is some(limit) and tree.tip() >= limit { return :out_of_segments }

      cell = choose_step(tree, field, parent, edit rng) else continue
      offset = Offset { x: jittered(edit rng), y: jittered(edit rng), z: jittered(edit rng) }
      var joint = Joint { cell, offset, parent, round }
      strike = strike_of(scene.targets, tree.joints[parent], joint)

      // With the same offset, the segment crosses the same faces as far as the cell that it struck,
      // so it can't swing through another target. That cell is open, like all those around a step.
      if strike is some(found) { joint.cell = found.cell }
      if not tree.extend(joint) { panic("the step was allowed") }
      if strike is some(found) { return :struck(found.target) }

      if sources.discharge_at(cell) {
        if sources.is_empty() { return :fizzled }

        // The branch that got there takes over, so the channel tends to run through the attractor.
        leader.restart_from(tree.tip())
        _ = take field  // Two fields at once would double the memory.
        field = sources.field_around(tree)
        break
      }

      leader.add_tip(tree.tip())
      field.hold(cell, 0.0)
      field.relax_near(cell)
    }

    field.relax()
  }
}

fn jittered(edit rng: Rng) -> Inside { units_per_cell / 2 + rng.between(-jitter, jitter) }
