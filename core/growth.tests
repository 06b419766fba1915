import ./helpers { SmallRegion, box, cell, clear_of, has_way, sky, spot }
import ./scene { Attractor }
import ./space { GridSize, Region }

fn flat_sky() -> Scene { sky(21, 20, 1) }

fn Growth.fork_count(self) -> Int {
  parents = @tree.joints[1..].map(joint => joint.parent)
  parents.size - Set.of(parents).size
}

test "it strikes just when there's a way to a target" (
  walls: List<SmallRegion>,
  goals: List<SmallRegion>,
  lure: SmallRegion?,
  seed: u8,
) {
  origin = cell(0, 0, 0)
  scene = Scene {
    size: GridSize { x: 6, y: 5, z: 3 },
    origin,
    obstacles: clear_of(origin, walls),
    targets: clear_of(origin, goals),
    attractors: if lure is some(drawn) { [Attractor { region: drawn.region() }] } else { [] },
    seed,
  }

  growth = grow(scene)
  expect (growth.outcome is :struck(_)) == has_way(scene, scene.targets)
  for joint in growth.tree.joints[..growth.tree.tip()] {
    expect not scene.targets.any(target => target.has(joint.cell))
  }
}

test "with no target, it touches every attractor that it can reach" (
  walls: List<SmallRegion>,
  lures: List<(SmallRegion, u32)>,
  seed: u8,
) {
  origin = cell(0, 0, 0)
  scene = Scene {
    size: GridSize { x: 6, y: 5, z: 3 },
    origin,
    obstacles: clear_of(origin, walls),
    attractors: lures.map(((drawn, power)) => Attractor {
      region: drawn.region(),
      strength: F32(power) + 0.001,
    }),
    seed,
  }

  growth = grow(scene)
  expect growth.outcome == :fizzled
  for attractor in scene.attractors {
    is_touched = growth.tree.joints.any(joint => attractor.region.has(joint.cell))
    expect is_touched == has_way(scene, [attractor.region])
  }
}

test "where targets and attractors overlap, it strikes the first of the targets" {
  ground = flat_sky().targets[0]
  attractors = [Attractor { region: ground, strength: each(F32(0.001), F32(1000)) }]
  growth = grow(Scene { ..flat_sky(), targets: [spot(30, 0, 0), ground, ground], attractors })
  expect growth.outcome == :struck(1)
  expect growth.tree.joints == grow(flat_sky()).tree.joints
}

test "it follows the field through a maze, without filling it" {
  walls = [
    box(cell(0, 15, 0), cell(17, 15, 0)),
    box(cell(3, 10, 0), cell(20, 10, 0)),
    box(cell(0, 5, 0), cell(17, 5, 0)),
  ]
  growth = grow(Scene { ..flat_sky(), obstacles: walls, branching: 0.0, seed: each(1, 2, 3) })
  expect growth.outcome == :struck(0)
  expect growth.tree.tip() < 90
}

test "the nearer of two targets is struck" {
  targets = [spot(0, 0, 0), spot(16, 11, 0)]
  expect grow(Scene { ..flat_sky(), targets, seed: each(1, 2, 3) }).outcome == :struck(1)
}

fn Growth.runs_through(self, region: Region) -> Bool {
  var id = @tree.tip()
  while id > 0 and not region.has(@tree.joints[id].cell) { id = @tree.joints[id].parent }
  id > 0
}

test "the channel runs through a row of strong attractors, and on to the target" {
  attractors = [
    Attractor { region: spot(18, 7, 0), strength: 1000.0 },
    Attractor { region: spot(3, 14, 0), strength: 100_000.0 },
  ]
  growth = grow(Scene { ..flat_sky(), attractors, seed: each(1, 2, 3) })
  expect growth.outcome == :struck(0)
  expect attractors.all(attractor => growth.runs_through(attractor.region))
}

test "a weak attractor is passed by when the target pulls harder" {
  attractor = Attractor { region: spot(20, 7, 0), strength: 0.1 }
  growth = grow(Scene { ..flat_sky(), attractors: [attractor], seed: each(1, 2, 3) })
  expect growth.outcome == :struck(0) and not growth.runs_through(attractor.region)
}

test "a near attractor may come before one that's 100 times as strong" {
  (near, far) = (spot(4, 16, 0), spot(4, 2, 0))
  attractors = [Attractor { region: far, strength: 1e9 }, Attractor { region: near, strength: 1e7 }]
  joints = grow(Scene { ..flat_sky(), attractors, seed: each(1, 2, 3) }).tree.joints
  touches = joints.filter(joint => near.has(joint.cell) or far.has(joint.cell))
  expect touches.map(joint => joint.cell) == [near.low, far.low]
}

test "an attractor in a dead end is touched, but the channel doesn't run through it" {
  walls = [box(cell(0, 13, 0), cell(4, 13, 0)), box(cell(0, 15, 0), cell(4, 15, 0))]
  lure = Attractor { region: spot(0, 14, 0), strength: 1e9 }
  growth = grow(Scene { ..flat_sky(), obstacles: walls, attractors: [lure], seed: each(1, 2, 3) })
  expect growth.tree.joints.any(joint => lure.region.has(joint.cell))
  expect growth.outcome == :struck(0) and not growth.runs_through(lure.region)
}

test "of two attractors that are equally far, the stronger comes first, however strong it is" {
  (left, right) = (spot(2, 15, 0), spot(18, 15, 0))
  strength = each(F32(100), F32.max_value())
  attractors = [Attractor { region: left }, Attractor { region: right, strength }]
  growth = grow(Scene { ..flat_sky(), targets: [], attractors })
  expect growth.tree.joints.any(joint => right.has(joint.cell))
  expect left.has(growth.tree.joints[growth.tree.tip()].cell)
  expect growth.outcome == :fizzled
}

test "an attractor that's walled off, or at the origin, changes nothing" {
  walled = Scene { ..flat_sky(), obstacles: [box(cell(1, 8, 0), cell(5, 12, 0))] }
  attractors = [Attractor { region: each(spot(3, 10, 0), box(cell(0, 17, 0), cell(12, 19, 0))) }]
  expect grow(Scene { ..walled, attractors }).tree.joints == grow(walled).tree.joints
}

test "more branching gives more forks" {
  var forks = [0, 0, 0]
  for at, branching in [0.0, 0.3, 1.0] {
    for seed in 0..6 {
      forks[at] += grow(Scene { ..flat_sky(), branching: F32(branching), seed: u64(seed) })
        .fork_count()
    }
  }

  expect forks[0] == 0 and 0 < forks[1] < forks[2]
}

test "the seed decides the shape" {
  expect grow(flat_sky()).tree.joints == grow(flat_sky()).tree.joints
  expect grow(flat_sky()).tree.joints != grow(Scene { ..flat_sky(), seed: 1 }).tree.joints
}

test "it gives up at the limit on segments, unless the last one strikes" {
  whole = grow(flat_sky()).tree
  limit = each(0, 5, whole.tip() - 1, whole.tip())
  growth = grow(Scene { ..flat_sky(), max_segments: u32(limit) })
  expect growth.tree.joints == whole.joints[..limit + 1]
  expect growth.outcome == if limit == whole.tip() { :struck(0) } else { :out_of_segments }
}

test "a scene that makes no sense is refused" {
  (far, here, inverted) = (spot(0, 5, 0), spot(10, 19, 0), box(cell(1, 1, 1), cell(1, 1, 0)))
  expect grow(Scene { ..flat_sky(), origin: cell(10, 20, 0) }) fails :origin_outside_grid
  expect grow(Scene {
    ..flat_sky(),
    size: GridSize { x: 21, y: 20, z: 0 },
  }) fails :origin_outside_grid

  expect grow(Scene { ..flat_sky(), obstacles: [far, here] }) fails :origin_in_obstacle(1)
  expect grow(Scene { ..flat_sky(), targets: [far, here] }) fails :origin_in_target(1)
  expect grow(Scene { ..flat_sky(), obstacles: [inverted] }) fails :inverted_obstacle(0)
  expect grow(Scene { ..flat_sky(), targets: [inverted] }) fails :inverted_target(0)
  expect grow(Scene { ..flat_sky(), route: [far, here, inverted] }) fails :inverted_waypoint(2)
  expect grow(Scene {
    ..flat_sky(),
    attractors: [Attractor { region: inverted }],
  }) fails :inverted_attractor(0)

  for strength in [F32(0), F32(-1), F32.infinity(), F32.nan()] {
    expect grow(Scene {
      ..flat_sky(),
      attractors: [Attractor { region: far, strength }],
    }) fails :bad_strength(0)
  }

  for branching in [F32(-0.1), F32(1.1), F32.nan()] {
    expect grow(Scene { ..flat_sky(), branching }) fails :branching_out_of_range
  }
}
