import random { Rng }
import ./helpers { box, cell, cells_of, spot }
import ./tree { Offset }

fn joint(at: Cell, offsets: [Inside; 3]) -> Joint {
  Joint { cell: at, offset: Offset { x: offsets[0], y: offsets[1], z: offsets[2] }, parent: 0 }
}

fn middle(x: Int, y: Int, z: Int) -> Joint { joint(cell(x, y, z), [500, 500, 500]) }

test "a segment that only grazes an edge or a corner strikes, and one that's just off it doesn't" {
  from = middle(0, 0, 0)
  for beside in cells_of(box(cell(0, 0, 0), cell(1, 1, 1)))[1..] {
    expect strike_of([box(beside, beside)], from, middle(1, 1, 1))?.cell == beside
  }

  just_off = joint(cell(1, 1, 0), [500, 501, 500])
  expect strike_of([spot(1, 0, 0)], from, just_off) is none
  expect strike_of([spot(0, 1, 0)], from, just_off) is not none
}

test "of the cells that it meets at the same point, it takes the first target's" {
  (right, above) = (spot(1, 0, 0), spot(0, 1, 0))
  (first, second) = each((right, above), (above, right))
  expect strike_of([spot(5, 5, 5), first, second, first], middle(0, 0, 0), middle(1, 1, 0))
    == Strike { target: 1, cell: first.low }
}

test "a target may be far larger than the grid" {
  (least, most) = (Int(i32.min_value()), Int(i32.max_value()))
  ledge = box(cell(1, least, least), cell(most, 0, most))
  expect strike_of([ledge], middle(0, 0, 0), joint(cell(1, 1, 0), [999, 1, 1]))
    == Strike { target: 0, cell: cell(1, 0, 0) }
}

// Returns how far along a segment it first meets a cell, by clipping it to each pair of faces.
// Floats will do, since two such small fractions only round to the same one if they're equal.
fn plain_entry(from: Joint, to: Joint, at: Cell) -> F64? {
  (a, b) = (from.point(), to.point())
  var entry = 0.0, exit = 1.0
  for (start, end, layer) in [(a.x, b.x, at.x), (a.y, b.y, at.y), (a.z, b.z, at.z)] {
    faces = [Int(layer) * 1000, Int(layer) * 1000 + 1000]
    if start == end {
      if not faces[0] <= start <= faces[1] { return none }
    } else {
      shares = faces.map(face => F64(face - start) / F64(end - start))
      entry = max(entry, min(shares[0], shares[1]))
      exit = min(exit, max(shares[0], shares[1]))
    }
  }

  if entry <= exit { entry } else { none }
}

// Returns every strike that the rules allow, by trying each cell of each target.
fn allowed_strikes(targets: [Region], from: Joint, to: Joint) -> List<Strike> {
  if targets.find_where(each => each.has(to.cell)) is some(target) {
    return [Strike { target, cell: to.cell }]
  }

  var met = List<((F64, Size), Cell)>()
  for target, region in targets {
    for at in cells_of(region) {
      if plain_entry(from, to, at) is some(entry) { met.push(((entry, target), at)) }
    }
  }

  first = met.min_by(each => each.0) else return []
  met.filter(each => each.0 == first.0).map(each => Strike { target: first.0.1, cell: each.1 })
}

test "a segment strikes where a plain search says, and stopping it there meets nothing sooner" {
  var rng = random.new(1), crossings = 0
  for _ in 0..20_000 {
    // Half of the segments have round offsets, so that they often meet several cells at once.
    grain = if rng.chance(0.5) { 250 } else { 1 }
    from = joint(cell(0, 0, 0), drawn_offsets(edit rng, grain))
    to = joint(drawn_cell(edit rng), drawn_offsets(edit rng, grain))
    var targets = List<Region>()
    for _ in 0..rng.below(8) {
      low = drawn_cell(edit rng)
      high = cell(low.x + rng.below(2), low.y + rng.below(2), low.z + rng.below(2))
      if not box(low, high).has(from.cell) { targets.push(box(low, high)) }
    }

    allowed = allowed_strikes(targets, from, to)
    if strike_of(targets, from, to) is some(strike) {
      expect allowed.has(strike)

      stopped = Joint { ..to, cell: strike.cell }
      if strike.cell != to.cell {
        crossings += 1
        for at in targets.flat_map(target => cells_of(target)) {
          if plain_entry(from, stopped, at) is some(entry) {
            expect plain_entry(from, stopped, strike.cell) is some(struck) and struck <= entry
          }
        }
      }
    } else {
      expect allowed.is_empty()
    }
  }

  expect crossings > 1000
}

fn drawn_cell(edit rng: Rng) -> Cell {
  cell(rng.between(-1, 1), rng.between(-1, 1), rng.between(-1, 1))
}

fn drawn_offsets(edit rng: Rng, grain: Int) -> [Inside; 3] {
  most = 999 / grain
  [grain * rng.between(1, most), grain * rng.between(1, most), grain * rng.between(1, most)]
}
