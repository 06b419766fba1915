// Bolts that meet thin targets. hosts/cpp/tests/targets.cpp tries them with more seeds.
//
// The hashes are of segments and frames that artists have signed off, as in approved.tests.

import ./fixtures { approved_timing, bolt_in, cell_of, ending_of, hash, hash_of_shape, on_cue }
import ../core/geometry { Point }
import ../core/helpers { around, box, cell }
import ../core/scene { Attractor, Scene }
import ../core/space { GridSize }
import ../lightning { Bolt }

// A slope that's one cell thick, with an attractor behind it.
fn roof(seed: u64) -> Scene {
  Scene {
    size: GridSize { x: 32, y: 32, z: 8 },
    origin: cell(4, 27, 4),
    targets: List.filled_by(32, i => box(cell(i, i, 0), cell(i, i, 7))),
    attractors: [Attractor { region: box(cell(24, 4, 0), cell(27, 7, 7)), strength: 1000.0 }],
    seed,
  }
}

// A wire above the ground, with an attractor between them.
fn wire(seed: u64) -> Scene {
  Scene {
    size: GridSize { x: 32, y: 32, z: 32 },
    origin: cell(16, 31, 16),
    targets: [box(cell(0, 16, 16), cell(31, 16, 16)), box(cell(0, 0, 0), cell(31, 0, 31))],
    attractors: [Attractor { region: box(cell(15, 4, 15), cell(17, 6, 17)), strength: 1000.0 }],
    seed,
  }
}

fn hash_of_frames(bolt: Bolt) -> u64 {
  var numbers = List<u64>()
  for frame in bolt.all_frames() {
    numbers.push(hash_of_shape(frame.segments))
    numbers.push(hash(frame.segments.flat_map(each => [each.brightness, each.flash])))
    for each in frame.lights {
      at = each.position
      numbers.push(hash([each.id, at.x, at.y, at.z, each.brightness]))
    }
  }

  hash(numbers.map(number => Int(number >> 1)))
}

test "a segment that would cut through the roof strikes it" {
  bolt = bolt_in(roof(1))
  segments = on_cue(bolt)
  expect hash_of_shape(segments[..14]) == 0xb4b88d54ca38de20
  expect segments[14].from == Point { x: 15845, y: 16444, z: 4725 }
  expect segments.size == 15 and cell_of(segments[14].to) == cell(16, 16, 4)
  expect bolt.outcome() == :struck(16)
}

test "the last segment that the limit allows strikes like any other" {
  bolt = bolt_in(Scene { ..roof(1), max_segments: 15 })
  expect bolt.outcome() == :struck(16)
  expect bolt.all_frames() == bolt_in(roof(1)).all_frames()
}

test "with one segment fewer, the bolt runs out" {
  bolt = bolt_in(Scene { ..roof(1), max_segments: 14 })
  expect bolt.outcome() == :out_of_segments
  expect hash_of_frames(bolt) == 0xcf23aca003482ca1
}

test "a segment that would cross two of the roof's cells ends in the first" {
  bolt = bolt_in(roof(10))
  segments = on_cue(bolt)
  expect hash_of_shape(segments[..17]) == 0x76e16f9fa74c8acf
  expect segments[17].from == Point { x: 16502, y: 17464, z: 6682 }
  expect segments.size == 18 and cell_of(segments[17].to) == cell(17, 17, 6)
  expect bolt.outcome() == :struck(17)
}

test "with no route, an attractor still pulls through the roof" {
  (calm, lured) = (bolt_in(Scene { ..roof(4), attractors: [] }), bolt_in(roof(4)))
  expect calm.outcome() == :struck(16) and lured.outcome() == :struck(16)
  expect ending_of(on_cue(calm)) == (14, [16750, 16154, 2638])
  expect ending_of(on_cue(lured)) == (14, [16340, 16750, 2154])
}

test "with a route, an attractor behind the roof is ignored" {
  scene = Scene { ..roof(4), route: [around(8, 24, 4)] }
  bolt = bolt_in(each(scene, Scene { ..scene, attractors: [] }))
  expect ending_of(on_cue(bolt)) == (13, [16165, 16589, 2167])
}

test "a branch that would cut through the wire strikes it on cue, and carries the flashes" {
  bolt = bolt_in(wire(59))
  segments = on_cue(bolt)
  expect hash_of_shape(segments[..23]) == 0xecb70c2cfb4f803a
  expect segments[23].from == Point { x: 15498, y: 16807, z: 15842 }
  expect segments[23].parent is some(parent) and segments[parent].id == 22
  expect segments.size == 24 and cell_of(segments[23].to) == cell(15, 16, 16)
  expect bolt.outcome() == :struck(0)
  expect bolt.frame(approved_timing().cue - 1).segments.all(each => each.id != 24)

  var path = Set<Size>(), next: Size? = 23
  while next is some(at) {
    path.add(segments[at].id)
    next = segments[at].parent
  }

  flashing = bolt.all_frames().flat_map(frame => frame.segments.filter(each => each.flash > 0))
  expect Set.of(flashing.map(each => each.id)) == path
  expect flashing.sum(each => each.flash)
    == approved_timing().flashes.sum(flash => Int(flash.brightness))
}

test "a bolt that first meets the roof by ending in it keeps its frames" {
  bolt = bolt_in(roof(0))
  segments = on_cue(bolt)
  expect segments.size == 13 and segments[12].to == Point { x: 15649, y: 15563, z: 5604 }
  expect bolt.outcome() == :struck(15)
  expect hash_of_frames(bolt) == 0x95c6e46a61311891
}

test "a segment that crosses one target and ends in another strikes the one that it ends in" {
  bolt = bolt_in(Scene {
    size: GridSize { x: 16, y: 16, z: 16 },
    origin: cell(8, 15, 8),
    targets: [box(cell(0, 0, 0), cell(7, 0, 15)), box(cell(8, 0, 0), cell(15, 0, 15))],
    seed: 50,
  })

  segments = on_cue(bolt)
  expect segments.size == 15 and segments[14].from == Point { x: 8564, y: 1556, z: 5232 }
  expect segments[14].to == Point { x: 7225, y: 192, z: 5318 }
  expect bolt.outcome() == :struck(0)
  expect hash_of_frames(bolt) == 0x86f75d2a1efb709a
}
