// The growing tips of a bolt, and the random choices that they make.
//
// As in the dielectric breakdown model, a step's chance is in proportion to a power of the field
// along it. But that model lets the whole bolt sprout, which gives one channel with short barbs.
// Here only tips grow, all at once, which gives long branches. They shield each other from the
// field, so they spread apart, and the ones that fall behind slow down and die.

import random { Rng }
import ./field { Field }
import ./space { Cell }
import ./tree { Tree }

// A higher power gives straighter branches.
const exponent = 13

// A tip dies when its field is less than this share of the strongest tip's.
const survival = 0.2

// A lone tip's chance of forking at each step, when the branching is 1.
const max_fork_chance = 0.35

// What the potential counts for across a face, an edge and a corner. A farther cell has more of it.
// Dividing by the whole distance makes too much of that, and lines the branches up with the grid.
const step_discounts = [1.0, 0.82, 0.73]

pub type Leader {
  branching: F64,
  tips: List<Size> = [],  // The ids of the joints that may still grow.
  peak: F64 = 0.0,        // The strongest pull on a tip since the bolt last sprouted or restarted.
}

pub fn Leader.new(branching: F64) -> Leader { Leader { branching } }

pub fn Leader.add_tip(edit self, id: Size) { @tips.push(id) }

// Ends every other branch, so that the bolt goes on from this joint.
pub fn Leader.restart_from(edit self, id: Size) { (@tips, @peak) = ([id], 0.0) }

// Returns the tips that move in this round, which then stop being tips unless they fork. The
// strongest always moves. Some joint has to have a step left.
pub fn Leader.choose_movers(edit self, tree: Tree, field: Field, edit rng: Rng) -> List<Size> {
  var pulls = @tips.map(id => pull_on(tree, field, id))
  if pulls.all(pull => pull <= survival * @peak) {
    // Every tip has strayed or met a dead end, so the bolt sprouts where the field is strongest.
    all_pulls = List.filled_by(tree.joints.size, id => pull_on(tree, field, id))
    sprout = all_pulls.find_max_by(pull => pull) else panic("a tree has an origin")
    @peak = all_pulls[sprout]
    if @peak == 0.0 { panic("the bolt has nowhere left to grow") }
    if not @tips.has(sprout) {
      @tips.push(sprout)
      pulls.push(@peak)
    }
  }

  strongest = pulls.max() else panic("there's a tip")
  @peak = max(@peak, strongest)

  // The more tips there are, the less each one forks, or they'd multiply into a solid brush.
  fork_chance = max_fork_chance * @branching / F64(@tips.size).sqrt()

  var movers = List<Size>()
  for at, id in replace(edit @tips, []) {
    vigor = pulls[at] / strongest
    if vigor < survival { continue }

    moves = rng.chance(vigor.sqrt())
    if moves { movers.push(id) }
    if not moves or rng.chance(fork_chance * vigor) { @tips.push(id) }
  }

  movers
}

// Returns the cell that a joint steps to, or none if it's in a dead end.
pub fn choose_step(tree: Tree, field: Field, id: Size, edit rng: Rng) -> Cell? {
  steps = steps_from(tree, field, id)
  strongest = try steps.map(step => step.strength).max()
  weights = steps.map(step => (step.strength / strongest).powi(exponent))
  steps[rng.weighted(weights) else panic("the strongest step has a weight of 1")].to
}

// The strength is the field along the step. It's never 0, so the bolt still grows where the field
// is too faint to measure.
data Step { to: Cell, strength: F64 }

fn steps_from(tree: Tree, field: Field, id: Size) -> List<Step> {
  from = tree.joints[id].cell
  var steps = List<Step>()
  from.around(1).each_cell(to => {
    if tree.is_free(to) and tree.space.can_step(from, to) {
      axes = Int(to.x != from.x) + Int(to.y != from.y) + Int(to.z != from.z)
      strength = max(field.at(to) * step_discounts[axes - 1], F64.smallest_normal())
      steps.push(Step { to, strength })
    }
  })

  steps
}

// The strength of a joint's best step, or 0 if it has none.
fn pull_on(tree: Tree, field: Field, id: Size) -> F64 {
  steps_from(tree, field, id).map(step => step.strength).max() else 0.0
}
