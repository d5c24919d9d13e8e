import ./dig { BeastCount }
import ./puzzle

fn rulings_for(seed: u32, count: BeastCount) -> Rulings {
  made = puzzle.generate(seed, count)
  rule_out(made.hall.crate, made.species)
}

fn round_sizes(rulings: Rulings) -> List<Int> {
  last = rulings.map((_, ruling) => ruling.round).max() else 0
  List.filled_by(last, at => rulings.count((_, ruling) => ruling.round == at + 1))
}

test "each round finds all that it can from the earlier rounds alone" {
  expect round_sizes(rulings_for(5, 3)) == [15, 15, 13, 3, 2]
}

test "a round that finds nothing takes one pair by trial" {
  rulings = rulings_for(4, 3)
  expect round_sizes(rulings).first_items(4) == [11, 18, 5, 1]
  expect rulings.get(Pair { bone: 1, stand: 0 }) == Ruling { round: 4, reason: :trial }
}

test "a bone can be left with several skeletons" {
  rulings = rulings_for(5, 6)
  expect round_sizes(rulings).size == 13 and rulings.size == 218
}
