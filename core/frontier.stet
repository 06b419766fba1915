// The steps that the bolt could take next, and the random choice among them.
//
// This is the dielectric breakdown model, where a step's chance is in proportion to a power of the
// field along it. Weighing every step again for each choice would be slow. But the potential only
// falls as the bolt grows, so an old weight is an upper bound. A step is drawn by its old weight,
// and then accepted with the chance of its new one over the old.

import random { Rng }
import ./field { Field }
import ./space { Cell }
import ./tree { Tree }

pub data Step { from: Size, to: Cell }

type Offer { step: Step, length: F32, weight: F64 = 0.0, is_spent: Bool = false }

pub type Frontier {
  exponent: F64,
  offers: List<Offer> = [],
  totals: List<F64> = [],  // The running total of the weights of the offers that have one so far.
  strongest: F64 = 0.0,    // The strength that has a weight of 1.
  misses: Int = 0,         // How many draws weren't accepted since all the offers were weighed.
}

// A higher exponent favors the strongest steps more, which gives fewer branches.
pub fn Frontier.new(exponent: F64) -> Frontier { Frontier { exponent } }

// Offers each step from the tree's newest joint to a free cell that touches it.
pub fn Frontier.offer_from_tip(edit self, tree: Tree) {
  from = tree.joints[tree.tip()].cell
  from.around(1).each_cell(to => {
    if tree.is_free(to) {
      axes = Int(to.x != from.x) + Int(to.y != from.y) + Int(to.z != from.z)
      @offers.push(Offer { step: Step { from: tree.tip(), to }, length: F32(axes).sqrt() })
    }
  })
}

// Chooses a step that hasn't been chosen before, or returns none if there are none left.
pub fn Frontier.draw(edit self, tree: Tree, field: Field, edit rng: Rng) -> Step? {
  loop {
    if @totals.is_empty() or @misses > 16 + @offers.size / 4 { @drop_stale(tree, field) }
    if @offers.is_empty() { return none }

    total = @weigh_new_offers(field)
    if not total.is_finite() {
      @forget_weights()  // A new offer is so much stronger than the rest that it overflowed.
      continue
    }

    mark = rng.float() * total
    edit offer = @offers[@totals[..@totals.size - 1].partition_point(sum => sum <= mark)]
    if not offer.is_spent and tree.is_free(offer.step.to) {
      if rng.float() * offer.weight < offer.weigh(field, @strongest, @exponent) {
        offer.is_spent = true
        return offer.step
      }
    }

    @misses += 1
  }
}

// Call this when the field may have risen anywhere, since the old weights then aren't upper bounds.
pub fn Frontier.forget_weights(edit self) { @totals.clear() }

// Drops the old weights, and the offers that can no longer be taken.
fn Frontier.drop_stale(edit self, tree: Tree, field: Field) {
  @offers.retain(offer => not offer.is_spent and tree.is_free(offer.step.to))
  @forget_weights()
  @misses = 0
  @strongest = 0.0
  for offer in @offers { @strongest = max(@strongest, offer.strength(field)) }
}

// Returns the total weight of all the offers.
fn Frontier.weigh_new_offers(edit self, field: Field) -> F64 {
  var total = @totals.last() else 0.0
  for edit offer in @offers[@totals.size..] {
    offer.weight = offer.weigh(field, @strongest, @exponent)
    total += offer.weight
    @totals.push(total)
  }

  total
}

// The field along the step. It's never 0, so where the field is too faint to measure, the bolt
// still grows, and every step is as likely as the next.
fn Offer.strength(self, field: Field) -> F64 {
  max(field.at(@step.to) / F64(@length), F64.smallest_normal())
}

fn Offer.weigh(self, field: Field, strongest: F64, exponent: F64) -> F64 {
  (@strength(field) / strongest).pow(exponent)
}
