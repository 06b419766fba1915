// Grows branching lightning through an electric field, and gives its glow and lights frame by
// frame.

import ./core/glow { Portion, birth_of, is_on_channel, portions_of }
import ./core/growth { Growth, Outcome, grow }
import ./core/problem { Problem }
import ./core/scene { Scene }
import ./core/segments { Segment, is_joined, segments_of }
import ./core/timing { Timeline, Timing }
import ./core/tree { middle_of, passes_by }

// All the light that a bolt gives from the start of one frame to the start of the next.
pub data Frame {
  // The segments that glow, and those that join them to the origin. Parents come first.
  segments: List<Segment>,
  // The total of the segments' brightness.
  brightness: Int,
}

// A run of frames, which includes both `first` and `last`.
pub data FrameRange { first: Int, last: Int }

// A bolt that has been grown. It never changes, so several threads may ask it for frames at once.
pub type Bolt { growth: Growth, portions: List<Portion>, timing: Timing, timeline: Timeline }
  claim @portions.size == @growth.tree.joints.size
  claim every id in 0..@portions.size {
    if not is_on_channel(@growth, id) { @portions[id].flashes.is_empty() }
  }

// Grows the whole bolt, which is nearly all of the work. Its shape depends only on the scene.
export fn Bolt.new(scene: Scene, timing: Timing) -> Bolt fails Problem {
  // The origin, the obstacles and the target that `frame` speaks of are the scene's.
  claim if succeeds { result.growth.tree.origin() == middle_of(scene.origin) }
  claim if succeeds { result.growth.tree.space.obstacles == scene.obstacles }
  claim if succeeds and result.outcome() is :struck(target) {
    tree = result.growth.tree
    target < scene.targets.size and scene.targets[target].has(tree.joints[tree.tip()].cell)
  }

  if timing.rate.frames == 0 or timing.rate.seconds == 0 { fail :zero_in_frame_rate }

  growth = grow(scene)
  timeline = Timeline { rate: timing.rate, cue: timing.cue }
  Bolt { portions: portions_of(growth), growth, timing, timeline }
}

// Only a bolt that struck a target has return flashes.
export fn Bolt.outcome(self) -> Outcome { @growth.outcome }

// Every frame outside this range is empty.
export fn Bolt.frame_range(self) -> FrameRange {
  var end = Int(@timing.afterglow)
  if @outcome() is :struck(_) {
    for flash in @timing.flashes {
      end = max(end, Int(flash.delay) + @timing.travel_time + flash.duration)
    }
  }

  FrameRange { first: @timeline.frame_at(-Int(@timing.growth_time)), last: @timeline.frame_at(end) }
}

// Returns any frame, in any order. A flash that falls between two frames is in the earlier one.
export fn Bolt.frame(self, number: Int) -> Frame {
  spec tree = @growth.tree

  // **A tree joined to its origin.**
  claim is_joined(result.segments, tree.origin())

  // **Never in an obstacle.**
  claim every segment in result.segments {
    every obstacle in tree.space.obstacles { passes_by(segment.from, segment.to, obstacle) }
  }

  // **Only the path that reached a target flashes.**
  claim every segment in result.segments {
    segment.id < tree.joints.size and segment.to == tree.joints[segment.id].point()
  }

  claim every segment in result.segments {
    if segment.flash != 0 { is_on_channel(@growth, segment.id) }
  }

  claim every segment in result.segments { 0 <= segment.flash <= segment.brightness }
  claim result.brightness == result.segments.sum(segment => segment.brightness)

  window = @timeline.window(number)
  glows = List.filled_by(@portions.size, id => {
    @portions[id].leader_light(birth_of(@growth.tree, id, @timing), @timing, window)
  })

  flashes = @portions.map(portion => portion.flash_light(@timing, window))

  segments = segments_of(@growth.tree, glows, flashes)
  Frame { brightness: segments.sum(segment => segment.brightness), segments }
}
