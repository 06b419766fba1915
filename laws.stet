// Rules that take several calls to state. Nothing here is exported. The functions make the same
// calls that a C++ caller would, so that their claims are about the frames that it really gets.

part of lightning

// Returns a run of frames.
pub fn Bolt.frames(self, range: FrameRange) -> List<Frame> {
  require range.first <= range.last

  spec from = start_of_frame(@timing.rate, @timing.cue, range.first)
  spec to = start_of_frame(@timing.rate, @timing.cue, range.last + 1)
  spec flashed = result.sum(frame => flash_in(frame))

  // **No flash is lost or shown twice.** The run has all the light of each flash that's within it,
  // and no more than that of the flashes that touch it.
  claim if @outcome() is :struck(_) {
    @timing.flashes_within(from, to) <= flashed <= @timing.flashes_touching(from, to)
  }

  claim if @outcome() is not :struck(_) { flashed == 0 }

  // A run that covers the growth and the afterglow has all of the leader's light too.
  claim if from <= -Int(@timing.growth_time) and @timing.afterglow < to {
    result.sum(frame => frame.brightness) - flashed == @leader_light()
  }

  var frames: List<Frame> = [@frame(range.first)]
  for last in range.first..range.last {
    invariant frames.sum(frame => flash_in(frame))
      == flashes_due(@portions, @timing, @time_of(range.first, last))

    invariant frames.sum(frame => frame.brightness) - frames.sum(frame => flash_in(frame))
      == glows_due(@growth.tree, @portions, @timing, @time_of(range.first, last))

    proof glows_join(
      @growth.tree,
      @portions,
      @timing,
      @time_of(range.first, last),
      @timeline.window(last + 1),
    )
    proof flashes_join(@portions, @timing, @time_of(range.first, last), @timeline.window(last + 1))
    frames.push(@frame(last + 1))
  }

  proof glows_add_up(@growth.tree, @portions, @timing, @time_of(range.first, range.last))
  proof if @outcome() is :struck(_) {
    flashes_are_on_time(@portions, @timing, @time_of(range.first, range.last))
  }

  frames
}

// A bolt that never left its origin has nothing to glow with.
spec fn Bolt.leader_light(self) -> Int {
  if @growth.tree.tip() > 0 { @timing.leader_brightness } else { 0 }
}

// The time that a run of frames covers.
spec fn Bolt.time_of(self, first: FrameNumber, last: FrameNumber) -> Window {
  from = @timeline.window(first).from
  Window { from, to: max(from, @timeline.window(last).to) }
}

// Returns the frames of the bolt's whole life.
pub fn Bolt.all_frames(self) -> List<Frame> {
  // **The flashes add up** to exactly what the caller asked for.
  claim result.sum(frame => flash_in(frame))
    == if @outcome() is :struck(_) { @timing.flashes.sum(flash => flash.brightness) } else { 0 }

  // So does the rest of the light, which leaves no room for a flash in it.
  claim result.sum(frame => frame.brightness) - result.sum(frame => flash_in(frame))
    == @leader_light()

  @frames(@frame_range())
}

// Grows a scene twice, with flashes that may differ in any way, and returns the same frame of each.
pub fn with_other_flashes(
  scene: Scene,
  timing: Timing,
  flashes: [Flash],
  travel_time: u32,
  max_lights: u32,
  number: Int,
) -> (Frame, Frame) fails Problem {
  // **No flash lights a branch.** Off the channel, a segment is just as bright either way.
  claim if succeeds {
    every segment in result.0.segments {
      if segment.brightness != 0 and not is_on_channel(grow(scene), segment.id) {
        result.1.segments.any(
          twin => twin.id == segment.id and twin.brightness == segment.brightness
        )
      }
    }
  }

  one = Bolt.new(scene, timing, max_lights)
  other = Bolt.new(scene, Timing { ..timing, flashes, travel_time }, max_lights)
  (one.frame(number), other.frame(number))
}

// Returns the same frame of a bolt with a floor, and with none.
pub fn with_and_without_floor(
  scene: Scene,
  timing: Timing,
  max_lights: u32,
  floor: u32,
  number: Int,
) -> (Frame, Frame) fails Problem {
  // **The floor changes nothing but the lights.**
  claim if succeeds {
    result.0.segments == result.1.segments and result.0.brightness == result.1.brightness
  }

  claim if succeeds { keeps_to_floor(result.0.lights, result.1.lights, floor) }

  // **A light that reaches the floor stays on,** and never moves or dims because of it.
  claim if succeeds {
    every light in result.1.lights {
      if light.brightness >= floor { is_still_on(light, result.0.lights) }
    }
  }

  bolt = Bolt.new(scene, timing, max_lights)
  (floored, plain) = (bolt.with_floor(floor).frame(number), bolt.frame(number))
  proof bright_lights_stay(floored.lights, plain.lights, floor)
  (floored, plain)
}
