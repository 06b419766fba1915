// What the caller says about a bolt's surroundings and its shape.

import ./problem { Problem }
import ./space { Cell, GridSize, Region }

// Something that draws the bolt until the bolt touches it, and then lets it go on. It doesn't force
// an order: the bolt may take several in any order, or pass one by.
pub data Attractor {
  region: Region,
  // Its potential, where a target's is 1. It has to be above 0. Think in powers of ten, since the
  // pull falls steeply with distance.
  strength: F32 = 1.0,
}

pub data Scene {
  size: GridSize,
  origin: Cell,
  // The bolt never enters these, even where they overlap something that draws it.
  obstacles: List<Region> = [],
  // The bolt stops growing as soon as a segment meets one of these, even at an edge or a corner.
  // That segment then ends inside a target.
  targets: List<Region> = [],
  attractors: List<Attractor> = [],
  // From 0, for a single channel, to 1, for a thicket.
  branching: F32 = 0.5,
  // The bolt gives up once it has this many segments.
  max_segments: u32? = none,
  // The same scene and seed always give the same bolt.
  seed: u64 = 0,
  // Waypoints, which the bolt passes in this order before any target draws it. A cell of an
  // obstacle or a target isn't a waypoint's.
  route: List<Region> = [],
}

// Whether a bolt can be grown from it.
pub spec fn Scene.makes_sense(self) -> Bool {
  @size.region().has(@origin)
    and 0.0 <= @branching <= 1.0
    and @obstacles.all(each => not each.is_empty() and not each.has(@origin))
    and @targets.all(each => not each.is_empty() and not each.has(@origin))
    and @attractors.all(each => not each.region.is_empty() and 0.0 < each.strength < F32.infinity())
    and @route.all(each => not each.is_empty())
}

pub fn Scene.check(self) fails Problem {
  claim succeeds == @makes_sense()
  claim if succeeds {
    every obstacle in @obstacles { not obstacle.is_empty() }
  }

  if not @size.region().has(@origin) { fail :origin_outside_grid }
  if @obstacles.find_where(each => each.is_empty()) is some(at) { fail :inverted_obstacle(at) }
  if @targets.find_where(each => each.is_empty()) is some(at) { fail :inverted_target(at) }
  if @obstacles.find_where(each => each.has(@origin)) is some(at) { fail :origin_in_obstacle(at) }
  if @targets.find_where(each => each.has(@origin)) is some(at) { fail :origin_in_target(at) }
  if not 0.0 <= @branching <= 1.0 { fail :branching_out_of_range }

  for at, attractor in @attractors {
    if attractor.region.is_empty() { fail :inverted_attractor(at) }
    if not 0.0 < attractor.strength < F32.infinity() { fail :bad_strength(at) }
  }

  if @route.find_where(each => each.is_empty()) is some(at) { fail :inverted_waypoint(at) }
}
