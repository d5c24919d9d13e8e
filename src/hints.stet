// Chooses what a hint does to the sheet, and which bone a photograph shows.
import ./anatomy { BoneId, Part }
import ./hall { Hall }
import ./pairs { Pair }
import ./puzzle { Puzzle }
import ./rounds { Rulings }

pub type Extent = one_pair | whole_round

pub type Hint = unstrike(Pair) | strike(Pair) | strike_round(List<Pair>) | nothing_left

// The pair is ruled out and unstruck, and every pair of an earlier round is struck.
spec fn is_due(rulings: Rulings, struck: Set<Pair>, pair: Pair) -> Bool {
  rulings.get(pair) is some(own) and not struck.has(pair) and every other, ruling in rulings {
    if ruling.round < own.round { struck.has(other) }
  }
}

pub fn choose(rulings: Rulings, struck: Set<Pair>, hall: Hall, extent: Extent) -> Hint {
  claim match result {
    :unstrike(pair) => struck.has(pair) and not rulings.has(pair)
    :strike(pair) => is_due(rulings, struck, pair)
    :strike_round(round) => not round.is_empty()
      and every pair: Pair { round.has(pair) == is_due(rulings, struck, pair) }
    :nothing_left => every pair: Pair { struck.has(pair) == rulings.has(pair) }
  }

  mistakes = struck.keys().filter(pair => not rulings.has(pair))
  if mistakes.min() is some(lowest) { return :unstrike(lowest) }

  unstruck = rulings.keys().filter(pair => not struck.has(pair))
  next = unstruck.min_by(pair => {
    is_mounted = hall.stand_of(pair.bone) == pair.stand
    (rulings[pair].round, not is_mounted, pair)
  }) else return :nothing_left

  match extent {
    :one_pair => :strike(next)
    :whole_round =>
      :strike_round(unstruck.filter(pair => rulings[pair].round == rulings[next].round))
  }
}

// Returns a bone that isn't on its true owner, if there is one. The skulls are the point of the
// puzzle, so they're given away last.
pub fn photographed_bone(puzzle: Puzzle) -> BoneId? {
  parts = Part.all.sorted_by(part => part == :skull)
  parts
    .flat_map(part => puzzle.hall.bones_of(part))
    .first_where(id => puzzle.hall.stand_of(id) != puzzle.owners[id])
}
