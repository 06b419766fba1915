import ./growth { Outcome }
import ./helpers { cell }
import ./space { GridSize, Space }
import ./timing { FrameRate }
import ./tree { Joint, Offset }

// A channel of three equal segments, with the ids 1, 3 and 4, and a twig with the id 2.
fn forked(outcome: Outcome) -> Growth {
  space = Space.new(GridSize { x: 4, y: 2, z: 1 }, [])
  var tree = Tree.new(space, cell(0, 0, 0)) else panic("the grid is empty")
  offset = Offset { x: 500, y: 500, z: 500 }
  for (x, y, parent, round) in [(1, 0, 0, 1), (1, 1, 1, 2), (2, 0, 1, 2), (3, 0, 3, 3)] {
    _ = tree.extend(Joint { cell: cell(x, y, 0), offset, parent, round })
  }

  Growth { tree, outcome }
}

fn one_flash() -> Timing {
  Timing {
    rate: FrameRate { frames: 24, seconds: 1 },
    cue: 0,
    growth_time: 300,
    afterglow: 100,
    leader_brightness: 5414,
    travel_time: 31,
    flashes: [Flash { delay: 1000, duration: 0, brightness: 301 }],
  }
}

fn flash_lights(growth: Growth, from: Int, to: Int) -> List<Int> {
  portions_of(growth).map(portion => portion.flash_light(one_flash(), Window { from, to }))
}

test "a flash runs from the target to the origin, and skips the twig" {
  growth = forked(:struck(0))
  expect flash_lights(growth, 0, 1000) == [0, 0, 0, 0, 0]
  expect flash_lights(growth, 1000, 1010) == [0, 0, 0, 0, 101]
  expect flash_lights(growth, 1010, 1020) == [0, 0, 0, 100, 0]
  expect flash_lights(growth, 1020, 1030) == [0, 100, 0, 0, 0]
}

test "a bolt that missed has no flashes" {
  growth = forked(each(Outcome.fizzled, Outcome.out_of_segments))
  expect flash_lights(growth, 0, 9999) == [0, 0, 0, 0, 0]
}

test "the rounds are evenly spaced up to the cue" {
  tree = forked(:fizzled).tree
  expect List.filled_by(5, id => birth_of(tree, id, one_flash())) == [-300, -200, -100, -100, 0]
}

test "the leader tapers toward its tips" {
  expect leader_weights(forked(:fizzled).tree) == [0, 2000, 1000, 1414, 1000]
}

test "a segment glows from its birth until the afterglow ends" {
  portion = portions_of(forked(:fizzled))[2]
  light = [(-999, -100), (-100, 0), (0, 100), (100, 999)].map(((from, to)) => {
    portion.leader_light(-100, one_flash(), Window { from, to })
  })

  expect light == [0, 750, 250, 0]
}
