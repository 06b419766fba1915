test "each share is in proportion to its weight" {
  expect split([1, 0, 2, 1]).map(share => share.of(1000)) == [250, 0, 500, 250]
  expect split([1, 1, 1]).map(share => share.of(1)) == [0, 0, 1]
  expect split([0, 0]).map(share => share.of(1000)) == [0, 0]
}

test "the shares add up, and none is far from its due" (drawn: List<u32>, amount: u32) {
  weights: List<Size> = drawn.map(weight => Size(weight))
  total = weights.sum()
  if total == 0 { return }

  parts = split(weights).map(share => Int(share.of(amount)))
  expect parts.sum() == amount
  for at, part in parts {
    expect (F64(part) - F64(amount) * F64(weights[at]) / F64(total)).abs() <= 5.0
  }
}
