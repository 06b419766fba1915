// Bolts that follow a route. hosts/cpp/tests/routes.cpp has the large scenes, and how they look.

import ./fixtures { approved_timing, bolt_in, on_cue, tunnel }
import ../core/growth { Growth, grow }
import ../core/helpers { Few, SmallRegion, box, cell, clear_of, has_way, sky, spot }
import ../core/scene { Attractor, Scene }
import ../core/space { GridSize, Region }
import ../lightning { Frame }

// Each waypoint is given by its lowest and highest y.
fn tunnel_through(waypoints: [(Int, Int)]) -> Scene {
  route = waypoints.map(((low, high)) => box(cell(0, low, 0), cell(0, high, 0)))
  Scene { ..tunnel(u64(each(0..30))), route }
}

fn has_flash(frame: Frame) -> Bool { frame.segments.any(segment => segment.flash > 0) }

test "the origin passes a waypoint, and one end may pass several" {
  bolt = bolt_in(tunnel_through([(8, 9), (4, 6), (6, 7), (2, 2)]))
  expect bolt.passes() == [0, 3, 3, 7]
  expect bolt.outcome() == :struck(0) and on_cue(bolt).size == 9
}

test "a waypoint that overlaps a target is passed outside it" {
  bolt = bolt_in(tunnel_through([(0, 1)]))
  expect bolt.passes() == [8]
  expect bolt.outcome() == :struck(0) and on_cue(bolt).size == 9
}

test "a waypoint that's all target, or outside the grid, can't be reached" {
  bolt = bolt_in(tunnel_through([each((0, 0), (10, 12))]))
  expect bolt.outcome() == :blocked(0) and bolt.passes().is_empty()
  expect bolt.all_frames().all(frame => frame.segments.is_empty())
}

test "a bolt that blocks itself stops at once, even at its limit, and only glows" {
  bolt = bolt_in(Scene { ..tunnel_through([(3, 3), (6, 6)]), max_segments: each(none, u32.of(6)) })
  expect bolt.outcome() == :blocked(1) and bolt.passes() == [6] and on_cue(bolt).size == 6
  expect not bolt.all_frames().any(has_flash)
  expect bolt.all_frames().sum(frame => frame.brightness) == approved_timing().leader_brightness
}

test "a bolt may run out of segments before a waypoint" {
  bolt = bolt_in(Scene { ..tunnel_through([(3, 3), (6, 6)]), max_segments: 5 })
  expect bolt.outcome() == :out_of_segments
  expect bolt.passes().is_empty() and on_cue(bolt).size == 5
}

fn dogleg() -> Scene {
  Scene { ..sky(21, 20, 3), route: [spot(3, 14, 1), spot(8, 6, 1)] }
}

test "a route that the origin passes changes nothing" {
  everywhere = box(cell(-2_147_483_648, 0, 0), cell(2_147_483_647, 19, 2))
  growth = grow(Scene { ..dogleg(), route: [everywhere, everywhere] })
  expect growth.passes == [0, 0]
  expect growth.tree.joints == grow(sky(21, 20, 3)).tree.joints
}

test "a limit on segments only cuts the bolt short" {
  whole = grow(dogleg())
  limit = each(0, whole.passes[0], whole.passes[0] + 1, whole.passes[1], whole.tree.tip())
  growth = grow(Scene { ..dogleg(), max_segments: u32(limit) })
  expect growth.tree.joints == whole.tree.joints[..limit + 1]
  expect growth.passes == whole.passes.filter(id => id <= limit)
  expect growth.outcome == if limit == whole.tree.tip() { :struck(0) } else { :out_of_segments }
}

test "a strong attractor is touched on the way to a waypoint, and only once" {
  lure = Attractor { region: box(cell(17, 15, 0), cell(19, 17, 2)), strength: 1e6 }
  growth = grow(Scene { ..dogleg(), attractors: [lure], branching: 0.0, seed: each(1, 2, 3) })
  expect growth.outcome == :struck(0)
  expect growth.tree.joints[..growth.passes[0]].any(joint => lure.region.has(joint.cell))
  expect not growth.tree.joints[growth.passes[0]..].any(joint => lure.region.has(joint.cell))
}

test "an attractor that's buried, in a target or outside the grid changes nothing" {
  scene = Scene { ..dogleg(), obstacles: [spot(19, 12, 1)], seed: u64(each(0..10)) }
  region = each(spot(19, 12, 1), spot(19, 0, 1), spot(30, 12, 1))
  lured = Scene { ..scene, attractors: [Attractor { region, strength: 1000.0 }] }
  expect grow(lured).tree.joints == grow(scene).tree.joints
}

test "a near waypoint is reached by a long way around" {
  wall = box(cell(1, 17, 0), cell(20, 17, 2))
  scene = Scene { ..dogleg(), origin: cell(19, 18, 1), route: [spot(19, 16, 1)] }
  growth = grow(each(Scene { ..scene, obstacles: [wall] }, Scene { ..scene, targets: [wall] }))
  expect growth.passes.size == 1 and growth.outcome is :struck(_)
}

test "it keeps clear of a later waypoint, even if it has to cross a wider one" {
  route = [spot(10, 3, 1), spot(10, 14, 1), box(cell(0, 8, 0), cell(20, 10, 2))]
  growth = grow(Scene { ..dogleg(), route, branching: 1.0, seed: each(1, 2, 3) })
  expect growth.outcome == :struck(0)
  expect not growth.tree.joints[..growth.passes[0]].any(
    joint => route[1].widened(1).has(joint.cell)
  )
}

test "it takes a far door, and leaves the near one that's a later waypoint" {
  door = spot(2, 17, 1)
  scene = Scene {
    ..dogleg(),
    origin: cell(2, 19, 1),
    obstacles: box(cell(0, 17, 0), cell(18, 17, 2)).without(door.low),
    targets: [spot(0, 19, 1)],
    route: [spot(2, 14, 1), door],
    seed: each(1, 2, 3),
  }

  expect grow(scene).outcome == :struck(0)
}

test "it leaves room in a waypoint that it has to come back to" {
  pair = box(cell(9, 15, 1), cell(10, 15, 1))
  route = [pair, spot(4, 15, 1), pair]
  growth = grow(Scene { ..dogleg(), origin: cell(16, 15, 1), route, seed: each(1, 2, 3) })
  expect growth.passes.size == 3
}

test "it doesn't pass a waypoint in a dead end, if it has a choice nearby" {
  shaft = spot(10, 12, 1)
  scene = Scene {
    ..dogleg(),
    obstacles: box(cell(8, 11, 0), cell(12, 12, 2)).without(shaft.low),
    route: [box(shaft.low, cell(13, 12, 1))],
    seed: u64(each(0..10)),
  }

  expect grow(scene).outcome == :struck(0)
}

// A wall has two holes of one cell. The first waypoint has one, and the second is the other.
fn two_holes() -> Scene {
  (first, second) = (cell(4, 10, 1), cell(10, 10, 1))
  Scene {
    ..dogleg(),
    obstacles: box(cell(0, 10, 0), cell(20, 10, 2))
      .without(first)
      .flat_map(side => side.without(second)),
    targets: [spot(19, 15, 1)],
    route: [box(cell(3, 8, 0), cell(5, 10, 2)), second.around(0)],
  }
}

test "it passes a waypoint in a dead end sooner than enter a small later one" {
  growth = grow(Scene { ..two_holes(), seed: each(1, 2, 3) })
  expect growth.tree.joints[growth.passes[0]].cell == cell(4, 10, 1)
  expect growth.outcome == :struck(0)
}

test "a bolt that runs out of segments just short of a small later waypoint keeps its shape" {
  growth = grow(Scene { ..two_holes(), seed: 1, max_segments: 10 })
  expect growth.tree.joints[7..].map(joint => joint.cell)
    == [cell(10, 14, 0), cell(10, 13, 1), cell(10, 12, 1), cell(10, 11, 1)]
}

// The wall's only doors are two later waypoints. Returns which the first leg goes through.
fn door_taken(first: Region, second: Region) -> Size? {
  wall = List.filled_by(21, x => spot(x, 10, 0))
  scene = Scene {
    ..dogleg(),
    size: GridSize { x: 21, y: 20, z: 1 },
    origin: cell(2, 19, 0),
    obstacles: wall.filter(each => each.is_apart_from(first) and each.is_apart_from(second)),
    route: [spot(2, 5, 0), first, second],
  }

  growth = grow(scene)
  leg = growth.tree.joints[..growth.passes[0]]
  [first, second].find_where(door => leg.any(joint => door.has(joint.cell)))
}

test "of two small waypoints, it spares the one with fewer cells, and then the earlier" {
  (near, far) = (spot(2, 10, 0), spot(18, 10, 0))
  expect door_taken(near, far) == 1 and door_taken(far, near) == 1
  expect door_taken(far.widened(1), near) == 0 and door_taken(near.widened(1), far) == 0
}

test "only a waypoint's cells in the grid count toward its being small" {
  (near, far) = (box(cell(-99, 6, -99), cell(2, 14, 99)), box(cell(17, 7, 0), cell(20, 13, 0)))
  expect door_taken(far, near) == 0
}

// Returns the grid as a joint found it, with these walls and the bolt so far as its obstacles.
fn seen_from(growth: Growth, id: Size, walls: [Region]) -> Scene {
  joints = growth.tree.joints
  behind = joints[..id].map(joint => box(joint.cell, joint.cell))
  Scene { size: growth.tree.space.size, origin: joints[id].cell, obstacles: walls + behind }
}

test "it passes its waypoints in order, for just as long as there's a way" (
  walls: Few<5>,
  goals: Few<5>,
  route: Few<5>,
  lure: SmallRegion?,
  is_flat: Bool,
  seed: u8,
) {
  origin = cell(0, 0, 0)
  scene = Scene {
    size: GridSize { x: 7, y: 6, z: if is_flat { 1 } else { 4 } },
    origin,
    obstacles: clear_of(origin, walls),
    targets: clear_of(origin, goals),
    attractors: if lure is some(drawn) { [Attractor { region: drawn.region() }] } else { [] },
    seed,
    route: route.map(each => each.region()),
  }

  growth = grow(scene)
  joints = growth.tree.joints
  var last: Size = 0
  for at, waypoint in scene.route {
    if not has_way(seen_from(growth, last, scene.obstacles + scene.targets), [waypoint]) {
      expect growth.outcome == :blocked(at) and growth.passes.size == at
      expect growth.tree.tip() == last
      return
    }

    expect joints[last..].find_where(joint => waypoint.has(joint.cell)) == growth.passes[at] - last
    last = growth.passes[at]
    expect joints[last + 1..].all(joint => joint.parent >= last)
  }

  expect growth.passes.size == scene.route.size
  if has_way(seen_from(growth, last, scene.obstacles), scene.targets) {
    expect growth.outcome is :struck(_)
  } else {
    expect growth.outcome == :fizzled
  }
}
