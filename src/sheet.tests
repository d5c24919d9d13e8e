import ./puzzle

test "a row has a dot for just the pair that's struck" {
  hall = puzzle.generate(1, 6).hall
  for bone in 0..48 {
    for stand in 0..6 {
      rows = page(Set.of([Pair { bone, stand }]), hall).last_items(8)
      letters = "{"ABCDEF"[..stand]}.{"ABCDEF"[stand + 1..]}"
      expect rows[bone / 6].contains(" {bone + 1} {letters}") and rows.join("").count(".") == 1
      expect rows.all(line => line.size == 71)
    }
  }
}
