// Finds where a segment strikes a target. It's all in whole numbers, so that a segment that only
// grazes an edge is told exactly from one that misses it.

part strike_proofs

import ./geometry { Point, is_within, meets_at, misses, units_per_cell }
import ./space { Cell, Region, are_touching, span }
import ./tree { Inside, Joint }

// The position of a target in the scene's list, and the cell of it where the bolt ends.
pub data Strike { target: Size, cell: Cell }

// Returns none if the segment between two joints meets no target. Otherwise it strikes the cell
// that it ends in, if that's a target's, or else the first that it meets on the way.
pub fn strike_of(targets: [Region], from: Joint, to: Joint) -> Strike? {
  require are_touching(from.cell, to.cell)

  claim if result is none {
    every region in targets {
      not region.has(to.cell) and misses(from.point(), to.point(), region)
    }
  }

  claim if result is some(strike) {
    strike.target < targets.size
      and targets[strike.target].has(strike.cell)
      and every region in targets[..strike.target] { not region.has(strike.cell) }
  }

  // A segment's end only moves if it isn't in a target, and then to the first cell that it met.
  claim if targets.any(region => region.has(to.cell)) {
    result?.cell == to.cell
  } else if result is some(strike) {
    any part: Int, whole: Int { is_met_first(strike, targets, from, to, part, whole) }
  }

  motion = Motion.new(from, to)
  around = span(from.cell, to.cell)
  var first: Contact? = none
  for target, region in targets {
    invariant motion.is_first(first, targets[..target])

    // This is only for speed. A mesh may have a target for each cell, and nearly all are far away.
    if region.is_apart_from(around) { continue }
    if region.has(to.cell) { return Strike { target, cell: to.cell } }

    time = motion.entry_to(region) else continue
    if first is some(earlier) and earlier.time <= time { continue }
    first = Contact { target, time }
  }

  prove every region in targets {
    if motion.entry_to(region) is none { misses(from.point(), to.point(), region) }
  } by {
    no_entry_is_a_miss(motion, from, to, region)
  }

  Contact { target, time } = try first
  strike = Strike { target, cell: motion.cell_at(time, targets[target]) }
  proof first_entry_is_met_first(motion, from, to, targets, strike, time)
  strike
}

// Whether a segment meets the struck cell `part / whole` of the way along, and meets no target
// sooner, nor one that's earlier in the list at the same point.
spec fn is_met_first(
  strike: Strike,
  targets: [Region],
  from: Joint,
  to: Joint,
  part: Int,
  whole: Int,
) -> Bool {
  (start, end) = (from.point(), to.point())
  meets_at(start, end, Region { low: strike.cell, high: strike.cell }, part, whole)
    and every at, region in targets {
      every other_part: Int, other_whole: Int {
        if meets_at(start, end, region, other_part, other_whole) {
          part * other_whole < other_part * whole
            or (part * other_whole == other_part * whole and strike.target <= at)
        }
      }
    }
}

data Contact { target: Size, time: Int }

// A segment, as a point that moves steadily along it from the time 0 to `duration`.
data Motion { x: Track, y: Track, z: Track, duration: Int }

// A motion along one axis. It's in the layer of cells `from` up to the time `crossing`, and in `to`
// from then on, so at that moment it's in both. The two may be the same layer.
data Track { from: i32, to: i32, crossing: Int }

fn Motion.new(from: Joint, to: Joint) -> Motion {
  proved require are_touching(from.cell, to.cell)

  claim result.follows(from, to)

  x = share_before_face(from.cell.x, from.offset.x, to.cell.x, to.offset.x)
  y = share_before_face(from.cell.y, from.offset.y, to.cell.y, to.offset.y)
  z = share_before_face(from.cell.z, from.offset.z, to.cell.z, to.offset.z)
  Motion {
    x: Track { from: from.cell.x, to: to.cell.x, crossing: x.part * (y.whole * z.whole) },
    y: Track { from: from.cell.y, to: to.cell.y, crossing: y.part * (x.whole * z.whole) },
    z: Track { from: from.cell.z, to: to.cell.z, crossing: z.part * (x.whole * y.whole) },
    duration: x.whole * y.whole * z.whole,
  }
}

data Fraction { part: Int, whole: Int } where 0 < part <= whole <= 2 * units_per_cell

// How much of a segment lies in its first layer of cells, along one axis.
fn share_before_face(from: i32, start: Inside, to: i32, end: Inside) -> Fraction {
  if to > from {
    Fraction { part: units_per_cell - start, whole: units_per_cell - start + end }
  } else if to < from {
    Fraction { part: start, whole: start + units_per_cell - end }
  } else {
    Fraction { part: 1, whole: 1 }
  }
}

// Returns when the motion first meets a region, or none if it never does.
fn Motion.entry_to(self, region: Region) -> Int? {
  Region { low, high } = region
  x = try @x.stay_in(low.x, high.x, @duration)
  y = try @y.stay_in(low.y, high.y, @duration)
  z = try @z.stay_in(low.z, high.z, @duration)
  entry = max(x.entry, max(y.entry, z.entry))
  if entry <= min(x.exit, min(y.exit, z.exit)) { entry } else { none }
}

// A stretch of time, which includes both ends.
data Stay { entry: Int, exit: Int }

// Returns when the track is in the layers from `low` to `high`, or none if it never is.
fn Track.stay_in(self, low: i32, high: i32, duration: Int) -> Stay? {
  (starts_in, ends_in) = (low <= @from <= high, low <= @to <= high)
  if not starts_in and not ends_in { return none }

  Stay {
    entry: if starts_in { 0 } else { @crossing },
    exit: if ends_in { duration } else { @crossing },
  }
}

// Returns a cell of a region that the motion is in, at a time when it meets that region.
fn Motion.cell_at(self, time: Int, region: Region) -> Cell {
  Region { low, high } = region
  Cell {
    x: @x.layer_at(time, low.x, high.x),
    y: @y.layer_at(time, low.y, high.y),
    z: @z.layer_at(time, low.z, high.z),
  }
}

fn Track.layer_at(self, time: Int, low: i32, high: i32) -> i32 {
  if time <= @crossing and low <= @from <= high { @from } else { @to }
}
