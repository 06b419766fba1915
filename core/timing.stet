// When a bolt gives its light, and which frame gets it. Every time is in microseconds, and is
// counted from the cue.

// So many frames in so many seconds, such as 24 in 1, or 24,000 in 1,001. Neither may be 0.
pub data FrameRate { frames: u32, seconds: u32 }

// A return flash, which runs from the target back to the origin.
pub data Flash {
  // When it leaves the target, in microseconds after the cue.
  delay: u32,
  // How many microseconds it takes to fade at each place. It may be far less than a frame, or 0.
  duration: u32,
  // All the light that it gives, over the whole channel and all frames.
  brightness: u32,
}

pub data Timing {
  rate: FrameRate,
  // The bolt stops growing just as this frame begins.
  cue: i32,
  // How many microseconds it takes to grow.
  growth_time: u32,
  // How many microseconds after the cue its branches have faded.
  afterglow: u32,
  // All the light that it gives apart from its flashes, over all its branches and all frames.
  leader_brightness: u32,
  // How many microseconds a flash takes to run the length of the channel.
  travel_time: u32,
  // These may be in any order, and may overlap.
  flashes: List<Flash>,
}

// When a frame begins, rounded down to a microsecond. It's only for claims, which take it from the
// caller's own rate and cue.
pub spec fn start_of_frame(rate: FrameRate, cue: Int, frame: Int) -> Int {
  if rate.frames == 0 {
    0
  } else {
    ((frame - cue) * rate.seconds * 1_000_000).floor_div(rate.frames)
  }
}

// All the light of the flashes that begin and end between two times.
pub spec fn Timing.flashes_within(self, from: Int, to: Int) -> Int {
  @flashes.sum(flash => if from <= flash.delay and flash.end(@travel_time) < to {
    Int(flash.brightness)
  } else {
    0
  })
}

// All the light of the flashes that shine at any moment between two times.
pub spec fn Timing.flashes_touching(self, from: Int, to: Int) -> Int {
  @flashes.sum(flash => if flash.delay < to and from <= flash.end(@travel_time) {
    Int(flash.brightness)
  } else {
    0
  })
}

// When it has reached the origin, and faded there.
pub spec fn Flash.end(self, travel_time: Int) -> Int { Int(@delay) + travel_time + @duration }

// The time that a frame covers, which includes `from` but not `to`.
pub data Window { from: i128, to: i128 } where from <= to

pub type FrameNumber = Int where Int.min_value() <= it <= Int.max_value()

const micros_per_second = 1_000_000

// Gives each moment to exactly one frame.
pub data Timeline { rate: FrameRate, cue: i32 } where rate.frames > 0 and rate.seconds > 0

fn Timeline.start_of(self, frame: i128) -> i128 {
  ((frame - @cue) * @rate.seconds * micros_per_second).floor_div(@rate.frames)
}

// A frame lasts until the next one starts, so nothing can fall between them.
pub fn Timeline.window(self, frame: Int) -> Window {
  claim result.from == start_of_frame(@rate, @cue, frame)
  claim result.to == start_of_frame(@rate, @cue, frame + 1)

  Window { from: @start_of(frame), to: @start_of(i128(frame) + 1) }
}

pub fn Timeline.frame_at(self, time: Int) -> Int {
  claim @window(result).from <= time < @window(result).to

  frames = ((i128(time) + 1) * @rate.frames - 1).floor_div(i128(@rate.seconds) * micros_per_second)
  Int(frames + @cue)
}

// Light that comes on at once, and fades evenly to nothing.
pub data Pulse { start: Int, duration: Size, brightness: u32 }

// Returns the light that it has yet to give at a time.
pub fn Pulse.left_at(self, time: i128) -> Int {
  claim never panics
  claim 0 <= result <= @brightness
  claim if time <= @start { result == @brightness }
  claim if time > @start + @duration { result == 0 }

  if time <= @start { return @brightness }

  end = i128(@start) + @duration
  if time >= end { return 0 }

  time_left = end - time
  Int(scaled(scaled(@brightness, time_left, @duration), time_left, @duration))
}

fn scaled(amount: i128, part: i128, whole: i128) -> i128 { amount * part / whole }

// Returns the light that it gives in a window. It's a difference of whole numbers, and isn't
// sampled or rounded itself, so the frames add up exactly.
pub fn Pulse.within(self, window: Window) -> Int {
  claim never panics
  claim 0 <= result <= @brightness

  @left_at(window.from) - @left_at(window.to)
}
