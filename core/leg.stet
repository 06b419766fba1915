// Plans the legs of a route, each as a scene of its own.
//
// A leg to a waypoint has that waypoint as its only target. It only has the part of the grid that
// it needs, so a short one is quick to grow. The last leg goes on from the last waypoint to the
// real targets, and has the whole grid.

import ./distances { distance_between, is_cut_off }
import ./field { lead_of }
import ./rooms { avoidable }
import ./scene { Attractor, Scene }
import ./space { Cell, GridSize, Region, Space, span }

// The window is a part of the caller's grid, and the scene's cells are counted from its low corner.
// The field reaches at least `min_reach` cells, however near the target is.
pub data Leg { window: Region, scene: Scene, min_reach: Int }

// It adds no walls, since there's no waypoint left to keep clear of.
pub fn Leg.last(take scene: Scene) -> Leg {
  Leg { window: scene.size.region(), scene, min_reach: 1 }
}

// A field that only reached a near waypoint would be so steep that every fork died at once.
const short_leg_reach = 16

// A later waypoint with no more cells than this is easily filled, so it's worth any detour. The
// bolt only goes around a larger one if it can do so within the leg's window.
const small_waypoint = 27

// A cell with no more open faces than this is a nook. The bolt comes in by one of them, and a
// branch may take the other, which leaves no way on.
const nook_faces = 2

// What the leg to a waypoint is planned from.
pub type Planner {
  // The waypoint is its only target, and the real targets are among its obstacles.
  scene: Scene,
  // The part of each later waypoint that's in the grid.
  later: List<Region>,
  // Those of them that are small, on the way from the scene's origin to this waypoint.
  pub readonly small: List<Region>,
  // A window with a way around all of the small ones, if there's such a way.
  window_around_small: Region?,
}
  claim @scene.targets.size == 1

pub fn Planner.new(waypoint: Region, later: [Region], take scene: Scene) -> Planner {
  claim result.is_for(waypoint, old scene)

  grid = scene.size.region()
  ahead = later.filter(each => not each.is_apart_from(grid)).map(each => each.overlap(grid))
  small = ahead.filter(
    each => each.cell_count() <= small_waypoint
      and each.is_apart_from(waypoint)
      and not each.has(scene.origin)
  )

  scene.obstacles += replace(edit scene.targets, [waypoint])
  window_around_small = window_for(with_walls(scene, small))
  Planner { scene, later: ahead, small, window_around_small }
}

// Returns the small later waypoints that the bolt has to stay out of. Where it can't avoid them
// all, the one with the fewest cells comes first, and then the earliest.
pub fn Planner.to_spare(self) -> List<Region> {
  avoidable_in(@scene, @small.sorted_by(each => each.cell_count()))
}

// Plans a leg, or returns none if every way to the waypoint enters one that's to be spared.
//
// It walls these off, in order. The first always goes up, and each of the others only does if it
// leaves a way to the waypoint within the window.
// 1. The spared waypoints.
// 2. The nooks in this waypoint.
// 3. The later waypoints, smallest first.
// 4. The cells around each of those, which keep it from being shut in.
pub fn Planner.plan(self, spared: [Region]) -> Leg? {
  claim if result is some(leg) {
    leg.leads_to(@scene.targets[0])
      and is_moved(@scene.origin, leg.scene.origin, leg.window.low)
      and leg.scene.max_segments == @scene.max_segments
      and every obstacle in @scene.obstacles { leg.walls_off(obstacle) }
  } else if spared.is_empty() {
    is_cut_off(@scene.origin, @scene.targets[0], @scene.size, @scene.obstacles)
  }

  window = @window_around_small else try window_for(with_walls(@scene, spared))
  part = cropped(with_walls(@scene, spared), window)

  // A spared waypoint makes no nook, since the next leg may enter it.
  nooks = nooks_in(cropped(@scene, window))
  distinct = Set.of(@later.filter(each => not each.is_apart_from(window))).keys()
  nearby = distinct.sorted_by(each => each.cell_count())
  margins = nearby.map(each => each.widened(1))
  to_avoid = nooks + (nearby + margins).filter_map(each => part_in(window, each))

  Leg { window, scene: with_walls(part, avoidable_in(part, to_avoid)), min_reach: short_leg_reach }
}

// Returns the cells of the scene's target that are so shut in that the bolt might have no way on.
// Its own branches make them, in a waypoint that it keeps coming back to.
fn nooks_in(scene: Scene) -> List<Region> {
  space = Space.new(scene.size, scene.obstacles)
  var nooks = List<Region>()
  scene.targets[0].each_cell(cell => {
    if space.is_open(cell) and cell.faces().count(next => space.is_open(next)) <= nook_faces {
      nooks.push(cell.around(0))
    }
  })

  nooks
}

// Takes the regions in turn, and picks each that can be walled off along with those picked before,
// and still leave a way to the scene's target.
fn avoidable_in(scene: Scene, regions: [Region]) -> List<Region> {
  avoidable(regions, scene.origin, scene.targets[0], Space.new(scene.size, scene.obstacles))
}

// Makes obstacles of some parts of the grid, apart from the origin's cell.
fn with_walls(scene: Scene, regions: [Region]) -> Scene {
  claim result.size == scene.size and result.origin == scene.origin
  claim result.targets == scene.targets and result.max_segments == scene.max_segments
  claim every obstacle in scene.obstacles { result.obstacles.has(obstacle) }
  claim if regions.is_empty() { result.obstacles == scene.obstacles }

  Scene {
    ..scene,
    obstacles: scene.obstacles + regions.flat_map(each => each.without(scene.origin)),
  }
}

// The fewest cells that a window leaves on each side of the straight line.
const min_margin = 2

// Returns a part of the grid that has a way to the scene's target, or none if there's no way at
// all.
fn window_for(scene: Scene) -> Region? {
  proved require scene.targets.size == 1

  claim if result is none {
    is_cut_off(scene.origin, scene.targets[0], scene.size, scene.obstacles)
  }

  grid = scene.size.region()
  var window = line_to(scene.targets[0], scene), margin: i32 = min_margin
  loop {
    window = window.widened(margin).overlap(grid)
    if window == grid {
      return if distance_in(scene) is none { none } else { grid }
    }

    if distance_in(cropped(scene, window)) is some(distance) {
      return with_room(window, distance, scene)
    }

    margin *= 2
  }
}

// Widens a window to take in the attractors that can be felt, and to leave room for branches.
fn with_room(window: Region, distance: Int, scene: Scene) -> Region {
  var wider = window
  for attractor in scene.attractors {
    line = line_to(attractor.region, scene)
    lead = lead_of(F64(attractor.strength), max(distance, short_leg_reach))
    if line.diagonal() <= F64(distance) + lead { wider = wider.joined(line) }
  }

  wider.widened(i32(distance / 4)).overlap(scene.size.region())
}

// Returns the box around the straight line from the origin to the nearest cell of a region.
fn line_to(region: Region, scene: Scene) -> Region {
  span(scene.origin, scene.size.region().nearest_to(region.nearest_to(scene.origin)))
}

// The length of the shortest way to the scene's target.
fn distance_in(scene: Scene) -> Int? {
  distance_between(scene.origin, try scene.targets.first(), Space.new(scene.size, scene.obstacles))
}

// Returns the part of a scene that's in a window, counted from the window's low corner.
fn cropped(scene: Scene, window: Region) -> Scene {
  claim fits(result.size, window) and is_moved(scene.origin, result.origin, window.low)
  claim result.max_segments == scene.max_segments
  claim every region in scene.obstacles {
    region.is_apart_from(window) or any part in result.obstacles { is_part(part, window, region) }
  }

  claim if scene.targets.size == 1 and not result.targets.is_empty() {
    result.targets.size == 1 and is_part(result.targets[0], window, scene.targets[0])
  }

  last = window.high.minus(window.low)
  Scene {
    size: GridSize { x: u16(last.x + 1), y: u16(last.y + 1), z: u16(last.z + 1) },
    origin: scene.origin.minus(window.low),
    obstacles: scene.obstacles.filter_map(each => part_in(window, each)),
    targets: scene.targets.filter_map(each => part_in(window, each)),
    attractors: scene.attractors.filter_map(each => Attractor {
      ..each,
      region: try part_in(window, each.region),
    }),
    branching: scene.branching,
    max_segments: scene.max_segments,
  }
}

fn part_in(window: Region, region: Region) -> Region? {
  claim if result is some(part) {
    is_part(part, window, region)
  } else {
    region.is_apart_from(window)
  }

  if region.is_apart_from(window) { return none }

  Region { low, high } = region.overlap(window)
  Region { low: low.minus(window.low), high: high.minus(window.low) }
}

// Whether the planner has this scene, but with the waypoint as its target and the real ones as
// obstacles.
pub spec fn Planner.is_for(self, waypoint: Region, scene: Scene) -> Bool {
  @scene.targets == [waypoint]
    and @scene.obstacles == scene.obstacles + scene.targets
    and @scene.size == scene.size
    and @scene.origin == scene.origin
    and @scene.max_segments == scene.max_segments
}

// Whether the leg goes from the scene's origin to the waypoint, with its limit on segments, and
// around its targets.
pub spec fn Leg.is_for(self, waypoint: Region, scene: Scene) -> Bool {
  @leads_to(waypoint)
    and is_moved(scene.origin, @scene.origin, @window.low)
    and @scene.max_segments == scene.max_segments
    and every target in scene.targets { @walls_off(target) }
}

// Whether the leg's one target is all of a region that's in its window.
pub spec fn Leg.leads_to(self, region: Region) -> Bool {
  fits(@scene.size, @window)
    and @scene.targets.size == 1
    and is_part(@scene.targets[0], @window, region)
}

// Whether all of a region that's in the leg's window is an obstacle.
pub spec fn Leg.walls_off(self, region: Region) -> Bool {
  fits(@scene.size, @window)
    and (region.is_apart_from(@window)
      or any part in @scene.obstacles { is_part(part, @window, region) })
}

spec fn fits(size: GridSize, window: Region) -> Bool {
  Region { low, high } = window
  size.x == high.x - low.x + 1 and size.y == high.y - low.y + 1 and size.z == high.z - low.z + 1
}

spec fn is_part(part: Region, window: Region, region: Region) -> Bool {
  Region { low, high } = region.overlap(window)
  is_moved(low, part.low, window.low) and is_moved(high, part.high, window.low)
}

// Whether a cell is the one that's called `local` when they're counted from `corner`.
pub spec fn is_moved(cell: Cell, local: Cell, corner: Cell) -> Bool {
  cell.x == local.x + corner.x and cell.y == local.y + corner.y and cell.z == local.z + corner.z
}
