import ./geometry { Point }

// Each light is given by its place along a line and its brightness. They're numbered from 0.
fn in_a_row(lights: [(Int, Int)]) -> List<Light> {
  List.filled_by(lights.size, id => Light {
    id,
    position: Point { x: lights[id].0, y: 0, z: 0 },
    brightness: lights[id].1,
  })
}

fn left_on(lights: [(Int, Int)], floor: u32) -> List<(Int, Int)> {
  switch_off_dim(in_a_row(lights), floor).map(light => (Int(light.id), light.brightness))
}

test "a dark frame stays dark" { expect left_on([], each(u32(0), u32.max_value())).is_empty() }

test "a light at the floor stays on, and one just below it goes off" {
  expect left_on([(0, 10), (1, 9), (5, 50)], 10) == [(0, 19), (2, 50)]
}

test "two dim lights don't save each other" {
  expect left_on([(0, 9), (1, 9), (100, 10)], 10) == [(2, 28)]
}

test "a dim light goes straight to its nearest, and not by way of another dim one" {
  expect left_on([(0, 10), (4, 1), (6, 2), (10, 10)], 10) == [(0, 11), (3, 12)]
}

test "of two that are equally near, the lower id takes over, even if it's dimmer" {
  expect left_on([(9, 10), (5, 3), (1, 99)], 10) == [(0, 13), (2, 99)]
}

test "if none reaches the floor, the first of the brightest takes over from all the others" {
  expect left_on([(0, 3), (1, 7), (2, 7), (3, 1)], each(u32(8), u32.max_value())) == [(1, 18)]
  expect left_on([(0, 1)], 2) == [(0, 1)]
}

test "distances across the largest grid are exact" {
  far = 65_535_000
  lights = [
    Light { id: 0, position: Point { x: far, y: far, z: 1 }, brightness: 5 },
    Light { id: 1, position: Point { x: far, y: far, z: 0 }, brightness: 5 },
    Light { id: 2, position: Point { x: 0, y: 0, z: 0 }, brightness: 1 },
  ]

  expect switch_off_dim(lights, 5).map(light => light.brightness) == [5, 6]
}
