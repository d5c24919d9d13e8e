// Chooses what a hint does to the sheet.
import ./museum { Museum }
import ./pairs { Pair }
import ./rounds { Rulings }

pub type Extent = one_pair | whole_round

pub type Hint = unstrike(Pair) | strike(Pair) | strike_round(List<Pair>) | nothing_left

pub fn choose(rulings: Rulings, struck: Set<Pair>, hall: Museum, extent: Extent) -> Hint {
  mistakes = struck.keys().filter(pair => not rulings.has(pair))
  if mistakes.min() is some(lowest) { return :unstrike(lowest) }

  unstruck = rulings.keys().filter(pair => not struck.has(pair))
  next = unstruck.min_by(pair => {
    is_mounted = hall.stand_of(pair.bone) == pair.stand
    (rulings[pair].round, not is_mounted, pair)
  }) else return :nothing_left

  match extent {
    :one_pair => :strike(next)
    :whole_round =>
      :strike_round(unstruck.filter(pair => rulings[pair].round == rulings[next].round))
  }
}
