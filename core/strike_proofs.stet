// Ties the times of a Motion to the points of its segment. It's all for claims, and none of it
// runs.

part of strike

// Whether this is the motion along the segment between two joints.
spec fn Motion.follows(self, from: Joint, to: Joint) -> Bool {
  (start, end) = (from.point(), to.point())
  Cell { x: @x.from, y: @y.from, z: @z.from } == from.cell
    and Cell { x: @x.to, y: @y.to, z: @z.to } == to.cell
    and @x.follows(start.x, end.x, @duration)
    and @y.follows(start.y, end.y, @duration)
    and @z.follows(start.z, end.z, @duration)
}

// Whether a point that goes from `start` to `end` passes from one layer to the next at `crossing`.
spec fn Track.follows(self, start: Int, end: Int, duration: Int) -> Bool {
  face = max(@from, @to) * units_per_cell
  0 < start - @from * units_per_cell < units_per_cell
    and 0 < end - @to * units_per_cell < units_per_cell
    and -1 <= @to - @from <= 1
    and 0 < @crossing <= duration
    and (@from == @to or @crossing * (end - start) == duration * (face - start))
}

// Whether this is the earliest contact with any of the targets, and the first in the list of those.
spec fn Motion.is_first(self, first: Contact?, targets: [Region]) -> Bool {
  contact = first else return every region in targets { @entry_to(region) is none }
  contact.target < targets.size
    and @entry_to(targets[contact.target]) == contact.time
    and every at, region in targets {
      if @entry_to(region) is some(time) {
        contact.time < time or (contact.time == time and contact.target <= at)
      }
    }
}

// Along one axis, a point of the segment is within some layers just when the track says so.
proof fn stay_is_exact(
  track: Track,
  start: Int,
  end: Int,
  duration: Int,
  low: i32,
  high: i32,
  part: Int,
  whole: Int,
) {
  require track.follows(start, end, duration), low <= high, 0 <= part <= whole, whole > 0

  spec before = part * duration <= track.crossing * whole
  spec after = part * duration >= track.crossing * whole

  claim is_within(start, end, part, whole, low, high)
    == ((low <= track.from <= high and before) or (low <= track.to <= high and after))

  face = max(track.from, track.to) * units_per_cell
  past_face = start * (whole - part) + end * part - face * whole
  since_crossing = part * duration - track.crossing * whole
  if track.from != track.to {
    // The point's distance past the face is in proportion to the time since the crossing.
    prove past_face * duration == since_crossing * (end - start)
    if track.from < track.to {
      prove (past_face <= 0) == before and (past_face >= 0) == after
    } else {
      prove (past_face >= 0) == before and (past_face <= 0) == after
    }
  }
}

// If a point of the segment meets a region, the motion has entered that region by then.
proof fn entry_is_first(
  motion: Motion,
  from: Joint,
  to: Joint,
  region: Region,
  part: Int,
  whole: Int,
) {
  require motion.follows(from, to), meets_at(from.point(), to.point(), region, part, whole)

  claim motion.entry_to(region) is some(time) and time * whole <= part * motion.duration

  (start, end) = (from.point(), to.point())
  stay_is_exact(motion.x, start.x, end.x, motion.duration, region.low.x, region.high.x, part, whole)
  stay_is_exact(motion.y, start.y, end.y, motion.duration, region.low.y, region.high.y, part, whole)
  stay_is_exact(motion.z, start.z, end.z, motion.duration, region.low.z, region.high.z, part, whole)
}

proof fn no_entry_is_a_miss(motion: Motion, from: Joint, to: Joint, region: Region) {
  require motion.follows(from, to)

  claim if motion.entry_to(region) is none { misses(from.point(), to.point(), region) }

  prove every part: Int, whole: Int {
    if meets_at(from.point(), to.point(), region, part, whole) {
      motion.entry_to(region) is not none
    }
  } by {
    entry_is_first(motion, from, to, region, part, whole)
  }
}

proof fn first_entry_is_met_first(
  motion: Motion,
  from: Joint,
  to: Joint,
  targets: [Region],
  strike: Strike,
  time: Int,
) {
  require motion.follows(from, to),
    motion.is_first(Contact { target: strike.target, time }, targets)
  require strike.cell == motion.cell_at(time, targets[strike.target])

  claim is_met_first(strike, targets, from, to, time, motion.duration)

  (start, end, cell, duration) = (from.point(), to.point(), strike.cell, motion.duration)
  stay_is_exact(motion.x, start.x, end.x, duration, cell.x, cell.x, time, duration)
  stay_is_exact(motion.y, start.y, end.y, duration, cell.y, cell.y, time, duration)
  stay_is_exact(motion.z, start.z, end.z, duration, cell.z, cell.z, time, duration)

  prove every at, region in targets {
    every part: Int, whole: Int {
      if meets_at(start, end, region, part, whole) {
        time * whole < part * duration or (time * whole == part * duration and strike.target <= at)
      }
    }
  } by {
    entry_is_first(motion, from, to, region, part, whole)
  }
}
