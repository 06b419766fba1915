// The scenes and timings that tests of whole bolts share, and ways to read a bolt.

import fnv
import ../core/geometry { Point }
import ../core/helpers { around, cell, sky }
import ../core/scene { Scene }
import ../core/segments { Segment }
import ../core/space { Cell, Region }
import ../core/timing { Flash, FrameRate, Timing }
import ../lightning { Bolt }

// The owner's cases start from this scene and this timing.
pub fn usual_scene() -> Scene { Scene { ..sky(64, 64, 64), seed: 7 } }

pub fn usual_timing() -> Timing {
  Timing {
    rate: FrameRate { frames: 24, seconds: 1 },
    cue: 1010,
    growth_time: 250_000,
    afterglow: 100_000,
    leader_brightness: 1_000_000,
    travel_time: 100,
    flashes: [
      Flash { delay: 0, duration: 60_000, brightness: 5_000_000 },
      Flash { delay: 190_000, duration: 200, brightness: 2_000_000 },
    ],
  }
}

pub fn zigzag() -> List<Region> {
  [(12, 52), (50, 42), (14, 30), (52, 18), (20, 8)].map(((x, y)) => around(x, y, 32))
}

// The approved hashes are of frames with this timing, so it can't change either.
pub fn approved_timing() -> Timing {
  Timing {
    rate: FrameRate { frames: 24_000, seconds: 1001 },
    cue: 100,
    growth_time: 130_000,
    afterglow: 60_000,
    leader_brightness: 10_000_000,
    travel_time: 30_000,
    flashes: [
      Flash { delay: 0, duration: 50_000, brightness: 9_000_000 },
      Flash { delay: 140_000, duration: 50, brightness: 3_000_001 },
    ],
  }
}

// There's only one way to go, so segment n ends at y = 9 - n.
pub fn tunnel(seed: u64) -> Scene { Scene { ..sky(1, 10, 1), seed } }

pub fn bolt_in(scene: Scene) -> Bolt { Bolt.new(scene, approved_timing(), 5) }

// Every segment glows on the cue, so this has them all, and the one with the id n is at n - 1.
pub fn on_cue(bolt: Bolt, timing: Timing = approved_timing()) -> List<Segment> {
  bolt.frame(timing.cue).segments
}

pub fn cell_of(point: Point) -> Cell { cell(point.x / 1000, point.y / 1000, point.z / 1000) }

// How many segments a bolt has, and where the last one ends.
pub fn ending_of(segments: [Segment]) -> (Int, [Int; 3]) {
  end = segments[segments.size - 1].to
  (segments.size, [end.x, end.y, end.z])
}

pub fn hash(numbers: [Int]) -> u64 { fnv.hash_64(numbers.map(number => "{number}").join(" ")) }

pub fn hash_of_shape(segments: [Segment]) -> u64 {
  hash(segments.flat_map(each => [each.id, each.parent else -1, each.to.x, each.to.y, each.to.z]))
}
