// The targets and attractors that still draw a bolt, and the field that they make.

import ./distances { Distances }
import ./field { Field }
import ./scene { Attractor, Scene }
import ./space { Cell, Region, Space }
import ./tree { Tree }

const target_potential = 1.0

// Only what the bolt can reach is kept, so while anything is left, the bolt has room to grow.
pub type Sources {
  targets: List<Region>,
  attractors: List<Attractor>,  // The weakest comes first.
  // At least the distance to the nearest target, or with no target, to the farthest attractor.
  reach: Int,
}

// Returns none if nothing draws the bolt away from its origin.
pub fn Sources.new(scene: Scene, space: Space, min_reach: Int) -> Sources? {
  distances = Distances.new(space, scene.origin)
  targets = scene.targets.filter(target => distances.to(target) is not none)
  attractors = scene.attractors
    .filter(each => distances.to(each.region) is some(distance) and distance > 0)
    .sorted_by(each => each.strength)

  nearest_target = targets.filter_map(target => distances.to(target)).min()
  reach = try (nearest_target else attractors.filter_map(each => distances.to(each.region)).max())
  Sources { targets, attractors, reach: max(reach, min_reach) }
}

pub fn Sources.is_empty(self) -> Bool { @targets.is_empty() and @attractors.is_empty() }

// Drops the attractors that the bolt touches in this cell, and returns whether there were any.
pub fn Sources.discharge_at(edit self, cell: Cell) -> Bool {
  before = @attractors.size
  @attractors.retain(attractor => not attractor.region.has(cell))
  @attractors.size < before
}

// Solves the field from scratch. Starting from the old one would be no quicker, since what's left
// of a strong attractor takes a long time to drain away.
pub fn Sources.field_around(self, tree: Tree) -> Field {
  var field = Field.new(tree.space, @reach)

  // Where these overlap, the later one wins.
  for each in @attractors {
    hold_region(edit field, tree.space, each.region, F64(each.strength))
  }

  for target in @targets {
    hold_region(edit field, tree.space, target, target_potential)
  }

  for joint in tree.joints { field.hold(joint.cell, 0.0) }

  field.settle()
  field
}

fn hold_region(edit field: Field, space: Space, region: Region, potential: F64) {
  region.overlap(space.size.region()).each_cell(cell => {
    if space.is_open(cell) { field.hold(cell, potential) }
  })
}
