import math
import ./core/geometry { Point }
import ./core/helpers { SmallRegion, around, box, cell, clear_of, sky, spot }
import ./core/problem { describe }
import ./core/scene { Attractor }
import ./core/space { GridSize }
import ./core/timing { FrameRate }
import ./tests/fixtures { usual_scene, usual_timing }

// A small flat bolt with many branches, which has to go around a roof.
fn thicket() -> Scene {
  Scene { ..sky(15, 14, 1), obstacles: [box(cell(5, 6, 0), cell(9, 7, 0))], branching: 1.0 }
}

// A frame is exactly 40,000 microseconds, so the bolt grows for three. The second flash is in the
// middle of frame 102.
fn round_timing() -> Timing {
  Timing {
    rate: FrameRate { frames: 25, seconds: 1 },
    cue: 100,
    growth_time: 120_000,
    afterglow: 40_000,
    leader_brightness: 100_000,
    travel_time: 100,
    flashes: [
      Flash { delay: 0, duration: 1000, brightness: 900_000 },
      Flash { delay: 100_000, duration: 50, brightness: 300_001 },
    ],
  }
}

fn Frame.flash(self) -> Int { @segments.sum(segment => segment.flash) }

test "the bolt grows, strikes on cue, and flashes again between two frames" {
  bolt = Bolt.new(thicket(), round_timing(), 4)
  expect bolt.outcome() == :struck(0)
  expect bolt.frame_range() == FrameRange { first: 97, last: 102 }

  frames = bolt.all_frames()
  expect frames.map(frame => frame.flash()) == [0, 0, 0, 900_000, 0, 300_001]
  sizes = frames.map(frame => frame.segments.size)
  expect 0 < sizes[0] < sizes[1] < sizes[2] < sizes[3] and sizes[4] == 0
  expect frames.find_where(frame => frame.segments.any(segment => segment.to.y < 1000)) == 3
}

test "once the branches have faded, a flash shows one unbroken path to the target" {
  bolt = Bolt.new(thicket(), round_timing(), 4)
  path = bolt.frame(102).segments
  expect path.size < bolt.frame(100).segments.size
  for at, segment in path {
    expect segment.flash > 0 and segment.parent == if at == 0 { none } else { at - 1 }
  }

  expect path[path.size - 1].to.y < 1000
}

test "a flash during the afterglow leaves the branches as they were" {
  (lit, calm) = with_other_flashes(thicket(), round_timing(), [], 0, 4, 100)
  expect lit.segments.size == calm.segments.size
  expect lit.segments.any(segment => segment.flash == 0 and segment.brightness > 0)
  for at, segment in lit.segments {
    expect segment.brightness - segment.flash == calm.segments[at].brightness
  }
}

test "a flash is equally bright all along the channel" {
  path = Bolt.new(Scene { ..thicket(), seed: each(1, 2, 3) }, round_timing(), 4).frame(102).segments
  lengths = path.map(segment => F64(segment.from.distance_squared(segment.to)).sqrt())
  per_unit = 300_001.0 / math.sum_of(lengths, length => length)
  for at, segment in path {
    expect (F64(segment.flash) / lengths[at] - per_unit).abs() <= 0.005 * per_unit
  }
}

test "a slow flash near the target is still joined to the origin" {
  path =
    Bolt.new(thicket(), Timing { ..round_timing(), travel_time: 400_000 }, 4).frame(101).segments
  expect path[0].brightness == 0 and path[0].parent is none
  expect path[path.size - 1].flash > 0
}

test "a bolt that misses glows, but never flashes" {
  frames = Bolt.new(Scene { ..thicket(), max_segments: 9 }, round_timing(), 4).all_frames()
  expect frames.sum(frame => frame.brightness) == 100_000
  expect frames.sum(frame => frame.flash()) == 0
}

test "a bolt with nothing to draw it stays dark" {
  bolt = Bolt.new(Scene { ..thicket(), targets: [] }, round_timing(), 4)
  expect bolt.outcome() == :fizzled
  expect bolt.all_frames().all(frame => frame.segments.is_empty())
}

// Times are drawn as a u16, so that a bolt has few frames. The next test has the longest ones.
data DrawnFlash { delay: u16, duration: u16, brightness: u32 }
type Rate = u32 where 1 <= it <= 120

test "at any rate, the frames add up to just the light that was asked for" (
  frames: Rate,
  cue: i32,
  times: [u16; 3],
  leader_brightness: u32,
  drawn: List<DrawnFlash>,
  wall: SmallRegion,
  seed: u8,
  extra_lights: u8,
) {
  origin = cell(0, 0, 0)
  obstacles = clear_of(origin, [wall])
  targets = [box(cell(4, 4, 0), cell(4, 4, 1))]
  scene = Scene { size: GridSize { x: 5, y: 5, z: 2 }, origin, obstacles, targets, seed }
  timing = Timing {
    rate: FrameRate { frames, seconds: 1 },
    cue,
    growth_time: times[0],
    afterglow: times[1],
    leader_brightness,
    travel_time: times[2],
    flashes: drawn.map(each => Flash {
      delay: each.delay,
      duration: each.duration,
      brightness: each.brightness,
    }),
  }

  bolt = Bolt.new(scene, timing, u32(extra_lights) + 1)
  all = bolt.all_frames()
  flashed = all.sum(frame => frame.flash())
  glowed = all.sum(frame => frame.brightness) - flashed
  asked = (Int(leader_brightness), drawn.sum(each => Int(each.brightness)))
  expect (glowed, flashed) == if bolt.outcome() is :struck(_) { asked } else { (0, 0) }

  FrameRange { first, last } = bolt.frame_range()
  for number in [Int.min_value(), first - 1, last + 1, Int.max_value()] {
    expect bolt.frame(number).segments.is_empty()
  }
}

test "a flash on the edge of a frame is in just that frame" {
  (delay, number) = each((u32(39_999), 100), (u32(40_000), 101), (u32(79_999), 101))
  timing = Timing {
    ..round_timing(),
    travel_time: 0,
    flashes: [Flash { delay, duration: 0, brightness: 1 }],
  }

  bolt = Bolt.new(thicket(), timing, 4)
  for other in 98..104 { expect bolt.frame(other).flash() == Int(other == number) }
}

test "frames that are shorter than a microsecond add up too" {
  timing = Timing {
    ..round_timing(),
    rate: FrameRate { frames: 3_500_000, seconds: 1 },
    growth_time: 9,
    afterglow: 2,
    travel_time: 5,
    flashes: [
      Flash { delay: 7, duration: 3, brightness: 1001 },
      Flash { delay: 0, duration: 0, brightness: 20 },
    ],
  }

  frames = Bolt.new(thicket(), timing, 4).all_frames()
  expect frames.sum(frame => frame.flash()) == 1021
  expect frames.sum(frame => frame.brightness) == 101_021
}

test "a bolt that takes no time is all in the cue's frame" {
  flashes = [Flash { delay: 0, duration: 0, brightness: 5_000_000 }]
  timing = Timing { ..usual_timing(), growth_time: 0, afterglow: 0, travel_time: 0, flashes }
  bolt = Bolt.new(usual_scene(), timing, 8)
  expect bolt.frame_range() == FrameRange { first: 1010, last: 1010 }

  frame = bolt.frame(1010)
  expect frame.segments.size == 284 and frame.segments.count(each => each.flash > 0) == 68
  expect frame.lights.size == 8 and frame.brightness == 6_000_000
  for number in [1009, 1011] {
    expect bolt.frame(number) == Frame { segments: [], lights: [], brightness: 0 }
  }
}

test "the largest numbers add up too" {
  most = u32.max_value()
  timing = Timing {
    rate: FrameRate { frames: 1, seconds: each(u32(2000), most) },
    cue: each(i32.min_value(), i32.max_value()),
    growth_time: most,
    afterglow: most,
    leader_brightness: most,
    travel_time: most,
    flashes: List.filled(3, Flash { delay: most, duration: most, brightness: most }),
  }

  expect Bolt.new(thicket(), timing, 4).all_frames().sum(frame => frame.brightness) == 4 * Int(most)
}

test "a light follows the growing bolt to its place, and then stays there" {
  max_lights = each(u32(1), u32(5))
  frames = Bolt.new(thicket(), round_timing(), max_lights).all_frames()
  for frame in frames {
    for light in frame.lights {
      expect frame.segments.any(segment => segment.to == light.position)
    }
  }

  (on_cue, later) = (frames[3].lights, frames[5].lights)
  expect on_cue.size == max_lights and not later.is_empty()
  for light in later { expect light.position == on_cue[light.id].position }
}

test "with lights to spare, each segment gets its own" {
  frame = Bolt.new(thicket(), round_timing(), u32.max_value()).frame(100)
  expect frame.lights.size == frame.segments.size
  for segment in frame.segments {
    expect frame.lights.any(
      light => light.position == segment.to and light.brightness == segment.brightness
    )
  }
}

// Whether the lights give a point what the segments would, to within a tenth.
fn Frame.matches_at(self, probe: Point) -> Bool {
  exact =
    math.sum_of(@segments, each => F64(each.brightness) / F64(probe.distance_squared(each.to)))
  lit = math.sum_of(
    @lights,
    each => F64(each.brightness) / F64(probe.distance_squared(each.position)),
  )
  (lit - exact).abs() <= 0.1 * exact
}

test "eight lights light a distant point much as the segments do" {
  probe = each(Point { x: -8000, y: 0, z: 500 }, Point { x: 7000, y: 7000, z: 12_000 })
  for frame in Bolt.new(thicket(), round_timing(), 8).all_frames() {
    expect frame.matches_at(probe)
  }
}

test "the lights match an early branch that the bolt later comes back to" {
  scene = Scene {
    ..sky(24, 24, 1),
    attractors: [
      Attractor { region: spot(2, 6, 0), strength: 1e9 },
      Attractor { region: spot(21, 19, 0), strength: 1e6 },
    ],
    seed: each(91, 286),
  }

  probe = each(Point { x: -12_000, y: 0, z: 500 }, Point { x: 36_000, y: 24_000, z: 500 })
  for frame in Bolt.new(scene, round_timing(), 8).all_frames() { expect frame.matches_at(probe) }
}

test "a bolt needs at least one light" {
  expect Bolt.new(thicket(), round_timing(), 0) fails :no_lights_allowed
}

test "a frame rate with a 0 in it is refused" {
  rate = each(FrameRate { frames: 0, seconds: 1 }, FrameRate { frames: 24, seconds: 0 })
  expect Bolt.new(thicket(), Timing { ..round_timing(), rate }, 4) fails :zero_in_frame_rate
}

fn refusal(scene: Scene, timing: Timing = usual_timing(), max_lights: u32 = 8) -> Text? {
  _ = Bolt.new(scene, timing, max_lights) catch problem { return describe(problem) }
  none
}

test "input with every fault is refused for one at a time, in order" {
  (inverted, top) = (box(cell(2, 2, 2), cell(1, 1, 1)), spot(32, 63, 32))
  var scene = Scene {
    ..usual_scene(),
    origin: cell(32, 64, 32),
    branching: 2.0,
    obstacles: [top, inverted],
    targets: usual_scene().targets + [top, inverted],
    attractors: [
      Attractor { region: around(10, 20, 32), strength: 0.0 },
      Attractor { region: inverted },
    ],
    route: [around(32, 50, 32), inverted],
  }

  stopped = Timing { ..usual_timing(), rate: FrameRate { frames: 0, seconds: 1 } }
  expect refusal(scene, stopped, 0) == "neither part of the frame rate may be 0"
  expect refusal(scene, max_lights: 0)
    == "at least one light has to be allowed, to carry the bolt's brightness"

  expect refusal(scene) == "the origin is outside the grid"
  scene.origin = usual_scene().origin
  expect refusal(scene) == "obstacle 1 has its low corner above its high one"
  _ = scene.obstacles.remove(1)
  expect refusal(scene) == "target 2 has its low corner above its high one"
  _ = scene.targets.remove(2)
  expect refusal(scene) == "the origin is in obstacle 0"
  _ = scene.obstacles.remove(0)
  expect refusal(scene) == "the origin is in target 1"
  _ = scene.targets.remove(1)
  expect refusal(scene) == "the branching has to be from 0 to 1"
  scene.branching = 0.5
  expect refusal(scene) == "attractor 0 needs a finite strength above 0"
  scene.attractors[0].strength = 1.0
  expect refusal(scene) == "attractor 1 has its low corner above its high one"
  _ = scene.attractors.remove(1)
  expect refusal(scene) == "waypoint 1 has its low corner above its high one"
  _ = scene.route.remove(1)
  expect refusal(scene) is none
}
