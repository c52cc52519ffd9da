fn hour(n: Int) -> Moment { Moment.epoch() + 1h * n }

const rising_and_falling = Forecast {
  periods: [
    Period { height: 1, until: hour(12) },
    Period { height: 1.5, until: hour(14) },
    Period { height: 2.5, until: hour(18) },
    Period { height: 1, until: hour(24) },
  ],
}

test "a boat can work until the waves are higher than its limit" {
  expect rising_and_falling.deadline(1.49, hour(8)) == hour(12)
  expect rising_and_falling.deadline(1.5, hour(8)) == hour(14)
}

test "a lull that's still to come doesn't count, and nor does a storm that's over" {
  expect rising_and_falling.deadline(1.5, hour(15)) == hour(15)
  expect rising_and_falling.deadline(1.5, hour(18)) == hour(24)
}

test "an unknown sea is too high" {
  expect rising_and_falling.deadline(3, hour(8)) == hour(24)
  expect rising_and_falling.deadline(3, hour(30)) == hour(30)
  expect Forecast {}.deadline(3, hour(8)) == hour(8)
}
