// Bolts that have a floor. hosts/cpp/tests/floors.cpp tries floors on random scenes.

import ./fixtures { tunnel, usual_scene, usual_timing, zigzag }
import ../core/geometry { Point }
import ../core/scene { Scene }
import ../lightning { Bolt, Frame, with_and_without_floor }

// Writes each light as its id, a colon and its brightness.
fn listed(frame: Frame) -> Text {
  frame.lights.map(light => "{light.id}: {light.brightness}").join(", ")
}

test "a light is only switched off once the floor is above it" {
  bolt = Bolt.new(usual_scene(), usual_timing(), 8)
  expect listed(bolt.frame(1004)) == "3: 415, 6: 16422"
  expect bolt.with_floor(415).frame(1004) == bolt.frame(1004)

  frame = bolt.with_floor(416).frame(1004)
  expect listed(frame) == "6: 16837"
  expect frame.lights[0].position == Point { x: 36771, y: 59301, z: 34541 }
}

test "a light that's off in one frame may be on in the next" {
  bolt = Bolt.new(usual_scene(), usual_timing(), 8)
  floored = bolt.with_floor(10_000)
  expect listed(bolt.frame(1005)) == "3: 25344, 6: 28026, 7: 3201"
  expect listed(floored.frame(1005)) == "3: 28545, 6: 28026"
  expect floored.frame(1006).lights.any(light => light.id == 7)

  for (number, count) in [(1006, 4), (1010, 8), (1014, 8)] {
    expect floored.frame(number) == bolt.frame(number)
    expect floored.frame(number).lights.size == count
  }
}

test "each dim light goes to its own nearest, and the segments stay as they were" {
  (floored, plain) = with_and_without_floor(usual_scene(), usual_timing(), 8, 20_000, 1009)
  expect listed(plain)
    == "0: 11026, 1: 26993, 2: 48158, 3: 15985, 4: 40743, 5: 44601, 6: 12239, 7: 17324"

  expect listed(floored) == "1: 72541, 2: 48158, 4: 40743, 5: 55627"
  expect floored.segments == plain.segments
}

test "one light may take over a whole flash, even if it doesn't reach the floor itself" {
  bolt = Bolt.new(usual_scene(), usual_timing(), 8)
  expect bolt.frame(1014).lights[0].brightness == 326_246

  for floor in [u32(300_000), u32(326_247), u32.max_value()] {
    frame = bolt.with_floor(floor).frame(1014)
    expect listed(frame) == "0: 2000000"
    expect frame.lights[0].position == Point { x: 38845, y: 4324, z: 33321 }
  }
}

test "on a route, two dim lights that are each other's nearest both go off" {
  bolt = Bolt.new(Scene { ..usual_scene(), route: zigzag() }, usual_timing(), 8)
  expect listed(bolt.frame(1006)) == "1: 36627, 2: 35664, 3: 3592, 4: 1997, 6: 26147, 7: 33846"
  expect listed(bolt.with_floor(5000).frame(1006)) == "1: 36627, 2: 41253, 6: 26147, 7: 33846"
}

test "of two lights that are exactly as near, the lower id takes over" {
  bolt = Bolt.new(tunnel(346_715), usual_timing(), 9)
  expect listed(bolt.frame(1009))
    == "1: 28583, 2: 27981, 3: 13796, 4: 30164, 5: 21362, 6: 29100, 7: 13790, 8: 23262"

  expect listed(bolt.with_floor(25_000).frame(1009)) == "1: 77531, 2: 51243, 4: 30164, 6: 29100"
}

test "a floor of 0 or 1 changes no frame" {
  bolt = Bolt.new(usual_scene(), usual_timing(), 8)
  for floored in [bolt.with_floor(0), bolt.with_floor(1)] {
    for number in 1003..=1015 { expect floored.frame(number) == bolt.frame(number) }
  }
}

test "a bolt that misses loses no light to the highest floor" {
  bolt = Bolt.new(Scene { ..tunnel(346_715), max_segments: 6 }, usual_timing(), 9)
    .with_floor(u32.max_value())
  expect bolt.outcome() == :out_of_segments

  frames = bolt.all_frames()
  expect frames.all(frame => frame.lights.size == Int(frame.brightness > 0))
  expect frames.sum(frame => frame.lights.sum(light => light.brightness)) == 1_000_000
}
