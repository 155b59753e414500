import time

fn day(text: Str) -> Int {
  (time.Date.parse(text) else panic("not a date")).day_number()
}

const beijing = Sky { zone: 480 }
const hanoi = Sky { zone: 420 }

test "a new moon at 16:14 in Greenwich is a day later in Beijing than in Hanoi" {
  lunation = hanoi.lunation_on(day("2007-02-17"))
  expect hanoi.new_moon_day(lunation) == day("2007-02-17")
  expect beijing.new_moon_day(lunation) == day("2007-02-18")
  expect beijing.lunation_on(day("2007-02-17")) == lunation - 1
}

test "days before 1970 are rounded down too" {
  expect beijing.new_moon_day(beijing.lunation_on(day("1900-02-10"))) == day("1900-01-31")
}

test "the solstice of 1984 was on different days in Hanoi and Beijing" {
  expect hanoi.term_day(24 * 1985) == day("1984-12-21")
  expect beijing.term_day(24 * 1985) == day("1984-12-22")
}

test "a solar term lasts from its own day until the day before the next" {
  expect beijing.term_on(day("1984-12-21")) == 24 * 1985 - 1
  expect beijing.term_on(day("1984-12-22")) == 24 * 1985
  expect beijing.term_on(day("1985-01-04")) == 24 * 1985
  expect beijing.term_on(day("1985-01-05")) == 24 * 1985 + 1
}
