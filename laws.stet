// Rules that take several calls to state. Nothing here is exported. The functions make the same
// calls that a C++ caller would, so that their claims are about the frames that it really gets.

part of lightning

// Returns a run of frames.
pub fn Bolt.frames(self, range: FrameRange) -> List<Frame> {
  require range.first <= range.last

  spec from = start_of_frame(@timing.rate, @timing.cue, range.first)
  spec to = start_of_frame(@timing.rate, @timing.cue, range.last + 1)
  spec flashed = result.sum(frame => flash_in(frame))

  // **No flash is lost or shown twice.** The run has all the light of each flash that's within it,
  // and no more than that of the flashes that touch it.
  claim if @outcome() is :struck(_) {
    @timing.flashes_within(from, to) <= flashed <= @timing.flashes_touching(from, to)
  }

  claim if @outcome() is not :struck(_) { flashed == 0 }

  var frames: List<Frame> = [@frame(range.first)]
  for last in range.first..range.last {
    invariant frames.sum(frame => flash_in(frame))
      == flashes_due(@portions, @timing, @time_of(range.first, last))

    proof flashes_join(@portions, @timing, @time_of(range.first, last), @timeline.window(last + 1))
    frames.push(@frame(last + 1))
  }

  proof if @outcome() is :struck(_) {
    flashes_are_on_time(@portions, @timing, @time_of(range.first, range.last))
  }

  frames
}

// The time that a run of frames covers.
spec fn Bolt.time_of(self, first: FrameNumber, last: FrameNumber) -> Window {
  from = @timeline.window(first).from
  Window { from, to: max(from, @timeline.window(last).to) }
}

// Returns the frames of the bolt's whole life.
pub fn Bolt.all_frames(self) -> List<Frame> {
  // **The flashes add up** to exactly what the caller asked for.
  claim result.sum(frame => flash_in(frame))
    == if @outcome() is :struck(_) { @timing.flashes.sum(flash => flash.brightness) } else { 0 }

  @frames(@frame_range())
}
