fn Shuffle.first(self, count: Size) -> List<Int> { List.filled_by(count, i => @at(i)) }

test "a shuffle has each number once" (size: u8, key: u64) {
  expect Shuffle(size, key).first(size).sorted() == List.filled_by(size, i => i)
}

test "a one-off shuffle has each number once" (size: u8, key: u64) {
  expect List.filled_by(size, i => Int(one_off(size, key, i))).sorted()
    == List.filled_by(size, i => i)
}

test "neighbors don't stay together, at any size" {
  size = each(10_000, 1_000_000_007, 1 << 61)
  numbers = Shuffle(size, 7).first(2000)
  gaps = List.filled_by(1999, i => (numbers[i + 1] - numbers[i]).abs())
  expect Set.of(gaps).size > 1600
  expect 900 < numbers.count(number => number < size / 2) < 1100
}

test "every order of a small shuffle is about as likely" {
  var seen = Map<List<Int>, Int>()
  for key in 0..2400 { seen.increment(Shuffle(4, chance.bits(1, key)).first(4)) }
  expect seen.size == 24
  expect seen.all((_, times) => 60 < times < 140)
}
