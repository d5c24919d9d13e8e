import ./support/samples { swapped_heads }

test "a skeleton branches, and shows its empty sockets" {
  var sample = swapped_heads()
  sample.hall.move_limb(6, :bench)
  expect skeleton(sample, 0) == [
    "A Aldrodon                         length  stain  implied body size",
    "  spine 1                           50 cm  ochre  200-250 cm",
    "  ├─(ball) neck 3                   50 cm  ochre  ?",
    "  │   └─(ball) horned skull 6      100 cm  ochre  400-454 cm",
    "  ├─(ball) no arm",
    "  ├─(ball) leg 11                   50 cm  ochre  ?",
    "  │   └─(ball) foot 13              50 cm  ochre  ?",
    "  └─(hinge) tail 15                 50 cm  ochre  ?",
  ]
}

test "the bench shows each loose limb with its free joint" {
  var sample = swapped_heads()
  expect bench(sample.hall).is_empty()
  sample.hall.move_limb(6, :bench)
  sample.hall.move_limb(15, :bench)
  expect bench(sample.hall) == [
    "On the bench                       length  stain",
    "  (ball) arm 7                      50 cm  ochre",
    "         └─(ball) claw 9            50 cm  ochre",
    "  (peg) tail 16                    100 cm  ochre",
  ]
}

test "a stand can be empty" {
  var sample = swapped_heads()
  sample.hall.move_limb(1, :bench)
  expect skeleton(sample, 1) == ["B Brumopus", "  (an empty stand)"]
  expect bench(sample.hall).size == 9
}
