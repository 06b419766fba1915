const cinema = Timeline { rate: FrameRate { frames: 24, seconds: 1 }, cue: 100 }

fn frames_of(pulse: Pulse, first: Int, count: Size) -> List<Int> {
  List.filled_by(count, at => pulse.within(cinema.window(first + at)))
}

test "frames are counted from the cue, and don't drift" {
  expect cinema.window(100) == Window { from: 0, to: 41_666 }
  expect cinema.window(99) == Window { from: -41_667, to: 0 }

  video = Timeline { rate: FrameRate { frames: 24_000, seconds: 1001 }, cue: 0 }
  expect video.window(24_000_000).from == 1_001_000_000_000
}

test "any frame of any timeline has a window, which ends where the next begins" (
  timeline: Timeline,
  frame: Int,
) {
  window = timeline.window(frame)
  if frame < Int.max_value() { expect timeline.window(frame + 1).from == window.to }
}

test "a flash between two frames shows in the earlier one" {
  pulse = Pulse { start: each(0, 20_000, 41_665), duration: each(0, 1), brightness: 7 }
  expect frames_of(pulse, 99, 3) == [0, 7, 0]
}

test "a long flash fades over several frames" {
  pulse = Pulse { start: 0, duration: 125_000, brightness: 900 }
  expect frames_of(pulse, 99, 5) == [0, 500, 300, 100, 0]
}

test "the brightest and longest flash adds up" {
  slow = Timeline { rate: FrameRate { frames: 1, seconds: 1000 }, cue: 0 }
  pulse = Pulse { start: 1, duration: 4_294_967_295, brightness: 4_294_967_295 }
  expect [0, 1, 2, 3, 4].sum(frame => pulse.within(slow.window(frame))) == 4_294_967_295
}
