// Holds the legs of known routes to the shapes that the owner gave for them. As in approved.tests,
// don't just paste in new numbers.

import ./fixtures { cell_of, ending_of, on_cue, usual_scene, usual_timing, zigzag }
import ../core/helpers { around, box, cell, cells_of, spot }
import ../core/scene { Attractor, Scene }
import ../core/segments { Segment }
import ../core/space { Region }
import ../lightning { Bolt, FrameRange }

fn grown(scene: Scene) -> (Bolt, List<Segment>) {
  bolt = Bolt.new(scene, usual_timing(), 8)
  (bolt, on_cue(bolt, usual_timing()))
}

// Fills a layer of the usual grid, but for some holes.
fn wall(y: Int, holes: [Region]) -> List<Region> {
  var rows = List.filled_by(64, z => box(cell(0, y, z), cell(63, y, z)))
  for gap in holes.flat_map(each => cells_of(each)) {
    rows = rows.flat_map(row => row.without(gap))
  }

  rows
}

// The id of the first segment that ends in a region.
fn first_in(region: Region, segments: [Segment]) -> Size? {
  segments.first_where(segment => region.has(cell_of(segment.to)))?.id
}

const hole = spot(32, 40, 32)
const window = box(cell(55, 40, 28), cell(60, 40, 36))

test "it goes through a hatch that it can't spare, and around by the window to spare the hole" {
  hatch = around(32, 55, 32)
  (bolt, segments) = grown(Scene {
    ..usual_scene(),
    obstacles: wall(55, [hatch]) + wall(40, [window, hole]),
    route: [around(32, 34, 32), hole, around(20, 50, 32), hatch],
  })

  expect bolt.passes() == [144, 151, 167, 181] and bolt.outcome() == :struck(0)
  expect ending_of(segments) == (503, [59405, 183, 29801])
}

test "a limit that stops a leg short of a waypoint that it has to spare leaves it on another way" {
  (first, second) = (spot(20, 40, 32), spot(26, 40, 32))
  scene = Scene {
    ..usual_scene(),
    obstacles: wall(40, [first, second]),
    targets: [around(55, 50, 32)],
    route: [box(cell(19, 38, 31), cell(21, 40, 33)), second],
  }

  (whole, all) = grown(scene)
  expect whole.passes() == [40, 48] and whole.outcome() == :struck(0) and all.size == 87

  (cut, start) = grown(Scene { ..scene, max_segments: 35 })
  expect cut.outcome() == :out_of_segments and ending_of(start) == (35, [20198, 43334, 33234])
  expect start.map(each => (each.from, each.to)) == all[..35].map(each => (each.from, each.to))

  (shorter, other) = grown(Scene { ..scene, max_segments: 34 })
  expect shorter.outcome() == :out_of_segments and ending_of(other) == (34, [26309, 41216, 32169])
}

fn down_and_back_to(waypoint: Region) -> Scene {
  route = [around(32, 30, 32), waypoint]
  Scene { ..usual_scene(), obstacles: wall(40, [window, hole]), route }
}

test "a waypoint of 27 cells is spared" {
  (bolt, segments) = grown(down_and_back_to(around(32, 40, 32)))
  expect first_in(hole, segments) is none
  expect bolt.passes() == [171, 180] and bolt.outcome() == :struck(0) and segments.size == 240
}

test "a waypoint of 36 cells isn't spared, though only 25 are open" {
  (bolt, segments) = grown(down_and_back_to(box(cell(31, 39, 31), cell(34, 41, 33))))
  expect first_in(hole, segments) == 37
  expect bolt.passes() == [46, 61] and bolt.outcome() == :struck(0) and segments.size == 194
}

test "an attractor in a later waypoint isn't touched before that waypoint's turn" {
  lure = Attractor { region: zigzag()[2], strength: 1e6 }
  (bolt, segments) = grown(Scene { ..usual_scene(), route: zigzag(), attractors: [lure] })
  expect bolt.passes() == [27, 138, 181, 229, 319] and first_in(lure.region, segments) == 181
  expect bolt.outcome() == :struck(0) and ending_of(segments) == (328, [22442, 557, 32698])
}

test "with no target, the last leg visits the attractors that are in reach, and fizzles" {
  lures = [around(10, 20, 32), around(54, 10, 32), around(32, 32, 1000)]
  (bolt, segments) = grown(Scene {
    ..usual_scene(),
    targets: [],
    attractors: lures.map(region => Attractor { region }),
    route: [around(32, 50, 32)],
  })

  expect bolt.passes() == [16]
  expect first_in(lures[0], segments) == 117 and first_in(lures[1], segments) == 200
  expect bolt.outcome() == :fizzled and ending_of(segments) == (200, [53700, 9846, 32444])
  expect bolt.frame_range() == FrameRange { first: 1004, last: 1012 }
  expect bolt.all_frames().sum(frame => frame.brightness) == 1_000_000
}
