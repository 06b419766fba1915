// The electric potential around a bolt.
//
// The bolt is held at 0, and whatever draws it at a higher potential. Obstacles and the grid's
// walls insulate, so the field flows around them. The air leaks a little, which makes the potential
// fall steadily with the distance from its source. Without the leak it would be nearly flat far
// from a small target, and the bolt would wander. So each free cell settles at
//
//     (the sum of its open neighbors' potentials) / (their number + leak)
//
// It's solved by red-black over-relaxation. The cells are laid out with odd strides, so that a cell
// at an even slot only has neighbors at odd ones. The two kinds are stored apart, which makes a
// sweep over the whole grid two flat loops that vectorize.

import ./space { Cell, Region, Space }

// Across the field's reach, the leak alone makes the potential fall by e to this power. A higher
// number gives a bolt that heads more directly for its target.
const falloff = 8.0

// `relax_near` makes this many sweeps, over the cells that are this close.
const near_sweeps = 3
const near_radius = 4
const near_overshoot = 1.3

// The cells at the even slots, or those at the odd ones. Solid cells and padding stay at 0.
type Half {
  potentials: List<F64>,
  gains: List<F32>,  // What a cell's neighbors are multiplied by, or 0 if the cell never changes.
}

// The distance between the slots of neighbors along y and z. Both are odd, and leave padding
// between the rows and the layers.
data Strides { row: Int, layer: Int }

pub type Field { grid: Region, strides: Strides, reach: Int, even: Half, odd: Half }

// Returns a field that's 0 everywhere. `reach` is how many cells it has to carry across.
pub fn Field.new(space: Space, reach: Int) -> Field {
  require reach >= 1

  row = (Int(space.size.x) + 1) | 1
  layer = (row * (Int(space.size.y) + 1)) | 1
  count = layer * (Int(space.size.z) + 2) / 2 + 1
  half = Half { potentials: List.filled(count, 0.0), gains: List.filled(count, F32(0)) }
  grid = space.size.region()
  var field = Field { grid, strides: Strides { row, layer }, reach, even: half, odd: half }

  leak = leak_for(reach)
  grid.each_cell(cell => {
    if space.is_open(cell) {
      neighbors = cell.faces().count(next => space.is_open(next))
      field.set(cell, 0.0, F32(1.0 / (F64(neighbors) + leak)))
    }
  })

  field
}

fn leak_for(reach: Int) -> F64 { (falloff / F64(reach)).powi(2) }

// How much farther than a target a source may be, and still rival it. A broad source is felt from
// farther than a small one, so this allows for one that has a hundred times the effect.
pub fn lead_of(potential: F64, reach: Int) -> F64 {
  F64(reach) * (100.0 * potential).ln() / falloff
}

inline fn Strides.slot(self, cell: Cell) -> Int {
  Int(cell.x) + @row * cell.y + @layer * (Int(cell.z) + 1)
}

inline fn Field.set(edit self, cell: Cell, potential: F64, gain: F32) {
  slot = @strides.slot(cell)
  edit half = if slot & 1 == 0 { @even } else { @odd }
  half.potentials[slot >> 1] = potential
  half.gains[slot >> 1] = gain
}

// Returns the potential of a cell of the grid. It may dip below 0 until the field has settled.
pub inline fn Field.at(self, cell: Cell) -> F64 {
  slot = @strides.slot(cell)
  if slot & 1 == 0 { @even.potentials[slot >> 1] } else { @odd.potentials[slot >> 1] }
}

// Keeps an open cell at this potential from now on.
pub fn Field.hold(edit self, cell: Cell, potential: F64) { @set(cell, potential, 0.0) }

// Solves the field from scratch. Each sweep shrinks the error by the same factor, and it has to end
// up well under the weakest potential within reach.
pub fn Field.settle(edit self) {
  shrink = -(@overshoot() - 1.0).ln()
  sweeps = ((falloff + 6.0) / shrink).ceil().to_int() else panic("the leak is above 0")
  for _ in 0..sweeps + @reach / 2 { @relax() }
}

// The factor that makes over-relaxation converge fastest for this leak.
fn Field.overshoot(self) -> F64 {
  kept = 6.0 / (6.0 + leak_for(@reach))
  2.0 / (1.0 + (1.0 - kept * kept).sqrt())
}

// Makes one sweep over the whole grid.
pub fn Field.relax(edit self) { @sweep(@grid, @overshoot()) }

// Updates the field around a cell that has just changed, which is where most of its effect is.
pub fn Field.relax_near(edit self, cell: Cell) {
  window = cell.around(near_radius).overlap(@grid)
  for _ in 0..near_sweeps { @sweep(window, near_overshoot) }
}

// Half of a sweep, which visits the slots of one parity.
data Pass { parity: Int, strides: Strides, overshoot: F64 }

fn Field.sweep(edit self, window: Region, overshoot: F64) {
  pass = Pass { parity: 0, strides: @strides, overshoot }
  is_whole = window == @grid
  relax_window(edit @even, @odd.potentials, pass, window, is_whole)
  relax_window(edit @odd, @even.potentials, Pass { ..pass, parity: 1 }, window, is_whole)
}

simd fn relax_window(edit half: Half, other: [F64], pass: Pass, window: Region, is_whole: Bool) {
  Region { low, high } = window
  if is_whole {
    // Only padding lies between the grid's rows, so they can all be done in one run.
    return relax_slots(edit half, other, pass, pass.strides.slot(low), pass.strides.slot(high))
  }

  for z in low.z..=high.z {
    for y in low.y..=high.y {
      first = pass.strides.slot(Cell { x: low.x, y, z })
      relax_slots(edit half, other, pass, first, first + (high.x - low.x))
    }
  }
}

// Relaxes the slots from `first` to `last` that have the pass's parity, and so are in `half`.
inline fn relax_slots(edit half: Half, other: [F64], pass: Pass, first: Int, last: Int) {
  Pass { parity, strides, overshoot } = pass
  start = (first + 1 - parity) >> 1
  count = ((last - parity) >> 1) + 1 - start
  slot = 2 * start + parity

  west = other[(slot - 1) >> 1..][..count]
  east = other[(slot + 1) >> 1..][..count]
  below = other[(slot - strides.row) >> 1..][..count]
  above = other[(slot + strides.row) >> 1..][..count]
  behind = other[(slot - strides.layer) >> 1..][..count]
  ahead = other[(slot + strides.layer) >> 1..][..count]
  gains = half.gains[start..][..count]
  edit potentials = half.potentials[start..][..count]

  for i in 0..count {
    around = (west[i] + east[i]) + (below[i] + above[i]) + (behind[i] + ahead[i])
    before = potentials[i]
    after = before + overshoot * (around * F64(gains[i]) - before)
    potentials[i] = if gains[i] > 0.0 { after } else { before }
  }
}
