fn measured(length: Length, low: Percent, high: Percent) -> Measurement {
  require high - low >= 3

  Measurement { bone: 0, length, share: Share { low, high } }
}

test "a bone implies a range of sizes, rounded inward" {
  expect measured(100, 20, 25).sizes() == SizeRange { smallest: 400, largest: 500 }
  expect measured(100, 30, 35).sizes() == SizeRange { smallest: 286, largest: 333 }
}

test "ranges that only touch still agree on one size" {
  expect reconcile([measured(100, 20, 25), measured(80, 20, 25)])
    == :agreed(SizeRange { smallest: 400, largest: 400 })
}

test "two bones clash even if a third agrees with each" {
  (small, middle, large) = (measured(79, 20, 25), measured(90, 20, 25), measured(100, 20, 25))
  expect reconcile([large, middle]) is :agreed(_) and reconcile([middle, small]) is :agreed(_)
  expect reconcile([large, middle, small]) == :clash(small, large)
}

test "no measurements say nothing" { expect reconcile([]) == :unmeasured }
