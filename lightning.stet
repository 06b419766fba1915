// Grows branching lightning through an electric field, and gives its glow and lights frame by
// frame.

part laws

import ./core/floor { bright_lights_stay, is_still_on, keeps_to_floor, switch_off_dim }
import ./core/geometry { is_inside, middle_of, passes_by }
import ./core/glow {
  Portion, birth_of, flashes_are_on_time, flashes_due, flashes_join, glow_due, glows_add_up,
  glows_due, glows_join, is_on_channel, portions_of, shares_out_all,
}
import ./core/growth {
  Growth, Outcome, grow, has_no_way, keeps_to, passes_lead_to_tip, stops_at_target_or_limit,
}
import ./core/problem { Problem }
import ./core/rig { Light, Rig }
import ./core/scene { Scene }
import ./core/segments { Segment, is_joined, segments_of }
import ./core/timing { Flash, FrameNumber, Timeline, Timing, Window, start_of_frame }

// All the light that a bolt gives from the start of one frame to the start of the next.
pub data Frame {
  // The segments that glow, and those that join them to the origin. Parents come first.
  segments: List<Segment>,
  // The lights that are on, in order of their ids.
  lights: List<Light>,
  // The total of the segments' brightness, and also of the lights'.
  brightness: Int,
}

// The part of a frame's brightness that comes from return flashes.
pub spec fn flash_in(frame: Frame) -> Int { frame.segments.sum(segment => segment.flash) }

// A run of frames, which includes both `first` and `last`.
pub data FrameRange { first: Int, last: Int }

// A bolt that has been grown. It never changes, so several threads may ask it for frames at once.
pub type Bolt {
  growth: Growth,
  portions: List<Portion>,
  timing: Timing,
  timeline: Timeline,
  rig: Rig,
  max_lights: u32,
  floor: u32,
}
  claim @timeline.rate == @timing.rate and @timeline.cue == @timing.cue
  claim @rig.homes.size <= @max_lights
  claim @portions.size == @growth.tree.joints.size
  claim every id in 0..@portions.size {
    if not is_on_channel(@growth, id) { @portions[id].flashes.is_empty() }
  }
  claim shares_out_all(@portions, @growth)
  claim if @growth.outcome is :struck(_) { @growth.tree.tip() > 0 }

// Grows the whole bolt, which is nearly all of the work. Its shape depends only on the scene.
export fn Bolt.new(scene: Scene, timing: Timing, max_lights: u32) -> Bolt fails Problem {
  // Good input is never refused, and bad input always is.
  claim succeeds
    == (scene.makes_sense()
      and timing.rate.frames > 0
      and timing.rate.seconds > 0
      and max_lights > 0)

  // **Never through a target.** A bolt that met one stops there, and never reports a miss, which
  // would lose its flashes.
  claim if succeeds {
    stops_at_target_or_limit(result.outcome(), result.growth.tree, scene)
  }

  // **Along the route.** The waypoints are passed in order, and a bolt that strikes flashes through
  // all of them.
  claim if succeeds {
    keeps_to(scene.route, result.passes(), result.growth.tree.joints, result.outcome())
  }

  claim if succeeds and result.outcome() is :struck(_) {
    result.passes().size == scene.route.size and every at, id in result.passes() {
      is_on_channel(result.growth, id)
        and is_inside(result.growth.tree.joints[id].point(), scene.route[at])
    }
  }

  // **Blocked only when there's no way.** The last joint is then the last that passed a waypoint.
  claim if succeeds and result.outcome() is :blocked(at) {
    has_no_way(scene, result.growth.tree.joints, scene.route[at])
  }

  // The timing, limit, grid, origin, obstacles and target that `frame` speaks of are the caller's.
  claim if succeeds { result.timing == timing and result.max_lights == max_lights }
  claim if succeeds { result.floor == 0 }
  claim if succeeds { result.growth.tree.origin() == middle_of(scene.origin) }
  claim if succeeds { result.growth.tree.space.obstacles == scene.obstacles }
  claim if succeeds { result.growth.tree.space.size == scene.size }
  claim if succeeds and result.outcome() is :struck(target) {
    tree = result.growth.tree
    target < scene.targets.size
      and is_inside(tree.joints[tree.tip()].point(), scene.targets[target])
  }

  // Neither the timing nor the number of lights has a say in the shape.
  claim if succeeds {
    identical(result.growth, grow(scene)) and result.portions == portions_of(result.growth)
  }

  // An inverted obstacle would stop nothing, so it's never accepted.
  claim if succeeds {
    every obstacle in scene.obstacles { not obstacle.is_empty() }
  }

  if timing.rate.frames == 0 or timing.rate.seconds == 0 { fail :zero_in_frame_rate }
  if max_lights == 0 { fail :no_lights_allowed }

  growth = grow(scene)
  proof passes_lead_to_tip(scene.route, growth.passes, growth.tree, growth.outcome)
  timeline = Timeline { rate: timing.rate, cue: timing.cue }
  portions = portions_of(growth)
  rig = Rig.new(growth.tree, portions, max_lights)
  Bolt { growth, portions, timing, timeline, rig, max_lights, floor: 0 }
}

// Returns the same bolt with a floor, in place of the 0 that a new one has. In each frame, a light
// that's dimmer than the floor is switched off, and the nearest that stays on takes over its
// segments. If none reaches the floor, the brightest stays on.
export fn Bolt.with_floor(take self, floor: u32) -> Bolt {
  claim identical(result, Bolt { ..old self, floor })

  Bolt { ..self, floor }
}

// Only a bolt that struck a target has return flashes.
export fn Bolt.outcome(self) -> Outcome { @growth.outcome }

// The id of the segment that passed each waypoint, or 0 if the origin did. Waypoints are passed in
// order, so if the bolt stopped early, the list only has the first of them.
export fn Bolt.passes(self) -> List<Size> { @growth.passes }

// Every frame outside this range is empty.
export fn Bolt.frame_range(self) -> FrameRange {
  spec from = start_of_frame(@timing.rate, @timing.cue, result.first)
  spec to = start_of_frame(@timing.rate, @timing.cue, result.last + 1)

  claim result.first <= result.last
  claim from <= -Int(@timing.growth_time) and @timing.afterglow < to
  claim if @outcome() is :struck(_) {
    every flash in @timing.flashes { flash.end(@timing.travel_time) < to }
  }

  var end = Int(@timing.afterglow)
  if @outcome() is :struck(_) {
    for at, flash in @timing.flashes {
      invariant end >= @timing.afterglow
      invariant every done in @timing.flashes[..at] { done.end(@timing.travel_time) <= end }

      end = max(end, Int(flash.delay) + @timing.travel_time + flash.duration)
    }
  }

  FrameRange { first: @timeline.frame_at(-Int(@timing.growth_time)), last: @timeline.frame_at(end) }
}

// Returns any frame, in any order. A flash that falls between two frames is in the earlier one.
export fn Bolt.frame(self, number: Int) -> Frame {
  spec tree = @growth.tree
  spec from = start_of_frame(@timing.rate, @timing.cue, number)
  spec to = start_of_frame(@timing.rate, @timing.cue, number + 1)
  spec unfloored = @rig.lights(tree, result.segments, @grown_by(number))

  // **A tree joined to its origin.**
  claim is_joined(result.segments, tree.origin())

  // No two segments end in the same place, and none ends at the origin, so there's no loop.
  claim every at, segment in result.segments {
    segment.to != tree.origin() and every earlier in result.segments[..at] {
      earlier.id < segment.id and earlier.to != segment.to
    }
  }

  claim every segment in result.segments { is_inside(segment.to, tree.space.size.region()) }

  // **Never in an obstacle.**
  claim every segment in result.segments {
    every obstacle in tree.space.obstacles { passes_by(segment.from, segment.to, obstacle) }
  }

  // **Only the path that reached a target flashes.**
  claim every segment in result.segments {
    segment.id < tree.joints.size
      and segment.from == tree.joints[tree.joints[segment.id].parent].point()
      and segment.to == tree.joints[segment.id].point()
  }

  claim every segment in result.segments {
    if segment.flash != 0 { is_on_channel(@growth, segment.id) }
  }

  // The rest of a segment's brightness is the leader's glow, so a flash can't hide there.
  claim every segment in result.segments {
    segment.brightness - segment.flash
      == glow_due(tree, @portions, segment.id, @timing, @timeline.window(number))
  }

  claim every id in 1..tree.joints.size {
    if glow_due(tree, @portions, id, @timing, @timeline.window(number)) > 0 {
      result.segments.any(segment => segment.id == id)
    }
  }

  claim result.brightness - flash_in(result)
    == glows_due(tree, @portions, @timing, @timeline.window(number))

  // Once the afterglow is over, the branches stay dark, whatever flashes.
  claim if from > @timing.afterglow {
    every segment in result.segments {
      if segment.brightness != 0 { is_on_channel(@growth, segment.id) }
    }
  }

  // **Each flash is in the frames that it falls in.** laws.stet adds up a run of frames.
  claim flash_in(result) == flashes_due(@portions, @timing, @timeline.window(number))
  claim if @outcome() is :struck(_) {
    @timing.flashes_within(from, to) <= flash_in(result) <= @timing.flashes_touching(from, to)
  }

  claim if @outcome() is not :struck(_) { flash_in(result) == 0 }

  // The floor has no say in the segments.
  claim result.segments == segments_of(tree, @glows_in(number), @flashes_in(number))

  // **Matching lights.** They're few enough, and give exactly the bolt's light.
  claim result.lights.size <= @max_lights
  claim result.lights.sum(light => light.brightness) == result.brightness
  claim result.segments.sum(segment => segment.brightness) == result.brightness

  // A light never shines from some other part of the bolt than the one that it stands for.
  claim every light in unfloored { @rig.stands_in(light, tree, result.segments) }
  claim if @floor <= 1 { result.lights == unfloored }

  // **The floor.** The nearest light that stays on takes over from each dim one.
  claim keeps_to_floor(result.lights, unfloored, @floor)

  // No shadow pass goes to a dim light, unless it's the only one that the frame has left.
  claim result.lights.size <= 1 or every light in result.lights { light.brightness >= @floor }

  // Each has its own id, which a host may use as an index.
  claim every at, light in result.lights {
    light.id < @max_lights and (at == 0 or result.lights[at - 1].id < light.id)
  }

  // No light hides in an obstacle, and the sums don't balance by way of a negative brightness.
  claim every light in result.lights {
    every obstacle in tree.space.obstacles { passes_by(light.position, light.position, obstacle) }
  }

  claim every light in result.lights { light.brightness > 0 }
  claim every segment in result.segments { 0 <= segment.flash <= segment.brightness }

  window = @timeline.window(number)
  births = List.filled_by(@portions.size, id => birth_of(@growth.tree, id, @timing))
  glows =
    List.filled_by(@portions.size, id => @portions[id].leader_light(births[id], @timing, window))
  flashes = @portions.map(portion => portion.flash_light(@timing, window))

  prove every id in 0..glows.size { glows[id] == glow_due(tree, @portions, id, @timing, window) }
  prove glows.sum() == glows_due(tree, @portions, @timing, window)
  prove glows[0] == 0 and flashes[0] == 0
  prove flashes.sum() == flashes_due(@portions, @timing, window)
  prove glows == @glows_in(number) and flashes == @flashes_in(number)
  proof if @outcome() is :struck(_) { flashes_are_on_time(@portions, @timing, window) }

  segments = segments_of(@growth.tree, glows, flashes)
  grown = births.count(birth => birth < window.to)
  prove births == range_list(0, @portions.size).map(id => birth_of(tree, id, @timing))
  prove grown == @grown_by(number)

  lights = @rig.lights(@growth.tree, segments, grown)
  brightness = segments.sum(segment => segment.brightness)
  Frame { segments, lights: switch_off_dim(lights, @floor), brightness }
}

// How many joints have grown by the end of a frame.
spec fn Bolt.grown_by(self, number: FrameNumber) -> Int {
  births = range_list(0, @portions.size).map(id => birth_of(@growth.tree, id, @timing))
  births.count(birth => birth < @timeline.window(number).to)
}

// The light that each segment has in a frame from the leader, by id.
spec fn Bolt.glows_in(self, number: FrameNumber) -> [Int] {
  window = @timeline.window(number)
  range_list(0, @portions.size).map(id => glow_due(@growth.tree, @portions, id, @timing, window))
}

// The same, from the flashes.
spec fn Bolt.flashes_in(self, number: FrameNumber) -> [Int] {
  @portions.map(portion => portion.flashes_due(@timing, @timeline.window(number)))
}
