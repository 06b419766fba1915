// Holds known scenes and seeds to the bolts that they gave when they were approved.
//
// If one of these fails, the change would alter shots that artists have signed off, so don't just
// paste in the new numbers. hosts/cpp/tests/approved.cpp does the same for larger scenes.

import ./fixtures { approved_timing, bolt_in, hash, hash_of_shape, on_cue }
import ../core/helpers { box, cell, sky, spot }
import ../core/scene { Attractor, Scene }
import ../core/space { GridSize }
import ../lightning { Bolt }

fn roofed() -> Scene {
  Scene { ..sky(14, 18, 9), obstacles: [box(cell(4, 8, 2), cell(9, 9, 6))] }
}

test "a small bolt keeps every joint where it was approved" {
  scene = Scene {
    ..sky(7, 7, 3),
    obstacles: [box(cell(2, 3, 0), cell(4, 3, 2))],
    branching: 1.0,
    seed: 15,
  }

  // Each line has the position of a segment's parent in this list, and then the segment's end.
  segments = on_cue(Bolt.new(scene, approved_timing(), 4))
  expect segments.map(each => "{each.parent else -1}: {each.to.x} {each.to.y} {each.to.z}") == [
    "-1: 2233 5563 1292", "0: 1768 4596 1489", "1: 1405 3439 2227", "1: 757 3277 758",
    "2: 1284 2570 2365", "2: 1520 2725 1807", "3: 304 2364 846", "4: 848 1645 2174",
    "5: 2803 1834 2625", "6: 718 1309 718", "7: 403 419 2364",
  ]
}

type Shot = plain | thicket | guided | flat | missed | cut_short

fn Shot.scene(self) -> Scene {
  lures = [
    Attractor { region: spot(1, 12, 1), strength: 1000.0 },
    Attractor { region: box(cell(11, 4, 6), cell(12, 5, 7)), strength: 30.0 },
  ]

  match self {
    :plain => roofed()
    :thicket => Scene { ..roofed(), branching: 1.0 }
    :guided => Scene { ..roofed(), attractors: lures }
    :flat => Scene { ..roofed(), size: GridSize { x: 14, y: 18, z: 1 }, origin: cell(7, 17, 0) }
    :missed => Scene { ..roofed(), attractors: lures, targets: [] }
    :cut_short => Scene { ..roofed(), max_segments: 12 }
  }
}

// One small bolt can come through a slight retuning unchanged, so each shot has several.
fn Shot.bolts(self) -> List<Bolt> {
  [0, 7, 42, 2027, u64.max_value()].map(seed => bolt_in(Scene { ..@scene(), seed }))
}

// The shape and the light are hashed apart, so that a failure says which of them changed.
fn shape_of(shot: Shot) -> u64 { hash_of_shape(shot.bolts().flat_map(bolt => on_cue(bolt))) }

fn light_of(shot: Shot) -> u64 {
  var numbers = List<Int>()
  for bolt in shot.bolts() {
    for number in 95..=105 {
      frame = bolt.frame(number)
      numbers.extend([frame.segments.size, frame.lights.size])
      for each in frame.segments { numbers.extend([each.id, each.brightness, each.flash]) }
      for each in frame.lights {
        at = each.position
        numbers.extend([each.id, at.x, at.y, at.z, each.brightness])
      }
    }
  }

  hash(numbers)
}

test shape_of {
  :plain     => 0x10c9edad5171c165
  :thicket   => 0x99b66cfc5f79ca58
  :guided    => 0xa3e92ff0a08261f6
  :flat      => 0xeafd812f5e9cb474
  :missed    => 0x54904e49553ea01d
  :cut_short => 0x7cea39c00fd20a28
}

test light_of {
  :plain     => 0x16c91a916976db40
  :thicket   => 0xbadb44a17ec54a86
  :guided    => 0xad89c11a31018133
  :flat      => 0x19e3365771b5ee21
  :missed    => 0xe62ce9d23afbac2d
  :cut_short => 0x4df1799df637ecc8
}
