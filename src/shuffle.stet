// A shuffle of the numbers below `size`, any position of which can be worked out alone, in constant
// time and memory.
//
// It's the "swap-or-not" shuffle of Hoang, Morris and Rogaway. Each round pairs the numbers up, and
// flips a coin for each pair to decide whether the two trade places. So no round can send two
// numbers to the same place, whatever the size.
import ./chance { Count }

// Each round halves the chance that two neighbors are still neighbors.
const round_count = 24

pub type Shuffle { pub readonly size: Count, rounds: List<Round> }
  claim every round in @rounds { @size == 0 or round.pivot < @size }

// Two numbers are a pair if they add up to `pivot`, modulo the size.
type Round { pivot: Count, coin_key: u64 }

pub fn Shuffle.new(size: Count, key: u64) -> Shuffle {
  claim result.size == size

  Shuffle { size, rounds: List.filled_by(round_count, i => Round(size, key, i)) }
}

inline fn Round.new(size: Count, key: u64, index: Size) -> Round {
  Round { pivot: chance.below(key, 2 * index, size), coin_key: chance.bits(key, 2 * index + 1) }
}

pub fn Shuffle.at(self, position: Count) -> Count {
  require position < @size
  claim result < @size
  claim result == after_rounds(@rounds, @size, position)

  var number = position
  for done, round in @rounds {
    invariant number < @size and number == after_rounds(@rounds[..done], @size, position)

    number = round.apply(@size, number)
  }

  number
}

// Reads one position of a shuffle that isn't kept, for a key that changes from row to row. It
// starts at a random offset, or one key in 2^24 would leave position 0 where it was.
pub fn one_off(size: Count, key: u64, position: Count) -> Count {
  require position < size
  claim result < size
  claim result == after_new_rounds(size, key, round_count, position)

  var number = offset(size, key, position)
  for done in 0..round_count {
    invariant number < size and number == after_new_rounds(size, key, done, position)

    number = Round(size, key, done).apply(size, number)
  }

  number
}

inline fn offset(size: Count, key: u64, position: Count) -> Count {
  (position + chance.below(key, 2 * round_count, size)) % size
}

inline fn Round.apply(self, size: Count, number: Count) -> Count {
  partner = if number <= @pivot { @pivot - number } else { @pivot - number + size }

  // Both of a pair see the same coin. Multiplying by it avoids a branch that can't be predicted.
  coin = Int(chance.bits(@coin_key, max(number, partner)) >> 63)
  number + coin * (partner - number)
}

spec fn after_rounds(rounds: [Round], size: Count, position: Count) -> Count {
  last = rounds.last() else return position
  last.apply(size, after_rounds(rounds[..rounds.size - 1], size, position))
}

spec fn after_new_rounds(size: Count, key: u64, count: Size, position: Count) -> Count {
  if size == 0 { return 0 }
  if count == 0 { return offset(size, key, position) }
  Round(size, key, count - 1).apply(size, after_new_rounds(size, key, count - 1, position))
}

// No two positions have the same number.
pub proof fn never_repeats(shuffle: Shuffle, a: Count, b: Count) {
  require a < shuffle.size, b < shuffle.size, a != b
  claim shuffle.at(a) != shuffle.at(b)

  rounds_keep_apart(shuffle.rounds, shuffle.size, a, b)
}

pub proof fn one_off_never_repeats(size: Count, key: u64, a: Count, b: Count) {
  require a < size, b < size, a != b
  claim one_off(size, key, a) != one_off(size, key, b)

  new_rounds_keep_apart(size, key, round_count, a, b)
}

proof fn new_rounds_keep_apart(size: Count, key: u64, count: Size, a: Count, b: Count) {
  require a < size, b < size, a != b
  claim after_new_rounds(size, key, count, a) < size
    and after_new_rounds(size, key, count, b) < size
  claim after_new_rounds(size, key, count, a) != after_new_rounds(size, key, count, b)

  if count > 0 { new_rounds_keep_apart(size, key, count - 1, a, b) }
}

proof fn rounds_keep_apart(rounds: [Round], size: Count, a: Count, b: Count) {
  require a < size, b < size, a != b, every round in rounds { round.pivot < size }
  claim after_rounds(rounds, size, a) < size and after_rounds(rounds, size, b) < size
  claim after_rounds(rounds, size, a) != after_rounds(rounds, size, b)

  if rounds.size > 0 { rounds_keep_apart(rounds[..rounds.size - 1], size, a, b) }
}
