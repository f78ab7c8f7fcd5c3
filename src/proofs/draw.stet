part of draw

proof fn products_join(a: [Count], b: [Count]) {
  claim product(a + b) == product(a) * product(b)

  if b.size > 0 { products_join(a, b[..b.size - 1]) }
}

// If two rows' numbers differ in their lowest `count` digits, so do the values of those columns.
proof fn digits_differ(draw: Draw, a: RowCount, b: RowCount, count: Size) {
  require a < draw.rows, b < draw.rows, 0 < draw.sizes.size, count <= draw.sizes.size

  spec unit = product(draw.sizes[..count])

  require unit > 0 and draw.digit(0).combination(a) % unit != draw.digit(0).combination(b) % unit

  claim any column in 0..count { draw.digit(column).at(a) != draw.digit(column).at(b) }

  if count > 0 {
    spec x = draw.digit(0).combination(a)
    spec y = draw.digit(0).combination(b)
    spec lower = product(draw.sizes[..count - 1])
    spec size = draw.sizes[count - 1]
    if x % lower != y % lower {
      digits_differ(draw, a, b, count - 1)
    } else {
      digit = draw.digit(count - 1)
      next_digit(x, lower, size)
      next_digit(y, lower, size)
      prove x / lower % size != y / lower % size
      prove lower <= chance.max_count
      shuffle.one_off_never_repeats(
        size,
        chance.bits(digit.value_key, x % digit.unit),
        x / digit.unit % size,
        y / digit.unit % size,
      )
      prove digit.at(a) != digit.at(b)
    }
  }
}

proof fn next_digit(number: Int, unit: Int, base: Int) {
  require number >= 0, unit > 0, base > 0
  claim number % (unit * base) == number % unit + unit * (number / unit % base)
}
