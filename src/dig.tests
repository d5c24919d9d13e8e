import ./notes { Species }
import ./verdict

test "each beast's own bones fit together, and agree with every fact about it" (
  seed: u32,
  beast_count: BeastCount,
) {
  var rng = random.new(seed)
  dig = excavate(edit rng, beast_count)
  expect dig.crate.size == 8 * beast_count
  for stand, beast in dig.beasts {
    var species = Species { name: beast.name }
    for fact in beast.facts { species.add(fact) }
    own = List.filled_by(dig.crate.size, id => Size(id)).filter(id => dig.owners[id] == stand)
    expect own.size == 8 and verdict.judge(species, dig.crate, own).passes()
    expect own[1..].all(id => own.any(holder => dig.crate[id].fits(dig.crate[holder])))
    expect beast.name[0] == "ABCDEF"[stand]
  }
}

test "a bone's number doesn't tell its owner" {
  var rng = random.new(1), orders = Set<List<Stand>>()
  for _ in 0..60 { orders.add(copy excavate(edit rng, 3).owners[6..9]) }
  expect orders.size == 6
}
