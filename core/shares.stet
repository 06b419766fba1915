// Divides a whole number of light among segments, with nothing lost to rounding.

pub const whole = 1 << 30

type Mark = Int where 0 <= it <= whole

// A stretch of a scale from 0 to `whole`.
pub data Share { from: Mark, to: Mark } where from <= to

pub fn Share.width(self) -> Int { @to - @from }

pub fn Share.is_empty(self) -> Bool { @from == @to }

// Both ends are rounded, and not the width, so what one share loses its neighbor gains.
pub fn Share.of(self, amount: u32) -> u32 {
  claim if @is_empty() { result == 0 }

  u32(up_to(@to, amount) - up_to(@from, amount))
}

fn up_to(mark: Mark, amount: u32) -> Int { mark * amount / whole }

// Lays the weights end to end along the scale. If they're all 0, every share is empty.
pub fn split(weights: [Size]) -> List<Share> {
  claim result.size == weights.size
  claim every at in 0..weights.size {
    if weights[at] == 0 { result[at].is_empty() }
  }

  claim if weights.sum() > 0 { reaches(result, whole) }
  claim every amount: u32 {
    result.sum(share => share.of(amount)) == if weights.sum() > 0 { amount } else { 0 }
  }

  total = weights.sum()
  var shares = List<Share>(), done = 0, from: Mark = 0
  for at, weight in weights {
    invariant done == weights[..at].sum() and reaches(shares, from)
    invariant if total > 0 { from == done * whole / total }

    done += weight
    to = if weight == 0 { from } else { Int(i128(done) * whole / total) }
    shares.push(Share { from, to })
    from = to
  }

  prove from == if total > 0 { whole } else { 0 }
  prove every amount: u32 {
    shares.sum(share => share.of(amount)) == from * amount / whole
  } by {
    // Each share starts where the last one ended, so their roundings cancel.
    shares_add_up(shares, from, amount)
  }

  shares
}

// Whether the shares cover the scale from 0 to `end`, with no gap or overlap.
pub spec fn reaches(shares: [Share], end: Int) -> Bool {
  last = shares.last() else return end == 0
  last.to == end and reaches(shares[..shares.size - 1], last.from)
}

// **Nothing is lost to rounding.** Shares that reach `whole` add up to the amount.
pub proof fn shares_add_up(shares: [Share], end: Mark, amount: u32) {
  require reaches(shares, end)

  claim shares.sum(share => share.of(amount)) == end * amount / whole

  if shares.last() is some(last) { shares_add_up(shares[..shares.size - 1], last.from, amount) }
}
