import ./lunar { china, from_gregorian, from_lunar, korea }
import ./tests/helpers { leap, on, ordinary }

test "every combination of the doubtful events is tried, and no other" {
  doubts = Doubts { zone: 0, events: 0b1011 }
  for moved in 0..32 {
    expect doubts.allow(sky => sky.moved == u64(moved)) == [1, 2, 3, 8, 9, 10, 11].has(moved)
  }
}

test "the new moon at midnight in September 2057 puts a month and a day in doubt" {
  expect not from_gregorian(on(2057, 9, 27), china).uncertain.date
  expect from_gregorian(on(2057, 9, 28), china).uncertain.date
  expect from_gregorian(on(2057, 10, 27), china).uncertain.date
  expect not from_gregorian(on(2057, 10, 28), china).uncertain.date

  // It's one in the morning in Korea.
  expect not from_gregorian(on(2057, 10, 1), korea).uncertain.date
}

test "no earlier month in China has an uncertain start" {
  for year in 1900..=2057 {
    for month in 1..=if year < 2057 { 12 } else { 8 } {
      day = from_lunar(ordinary(year, month, 1), china)
      expect not day.uncertain.date
        and (not day.uncertain.month_length or (year, month) == (2057, 8))
    }
  }
}

test "the months on both sides of a doubtful new moon have uncertain lengths" {
  for month in 7..=10 {
    day = from_lunar(ordinary(2057, month, 10), china)
    expect day.uncertain.month_length == (month == 8 or month == 9)
  }
}

test "a month's length is uncertain on a last day that may belong to a month just as long" {
  expect from_lunar(ordinary(2057, 8, 30), china).uncertain.month_length
}

test "a thirtieth day that may yet exist is refused as doubtful" {
  expect from_lunar(ordinary(2057, 8, 30), china).uncertain.date
  expect from_lunar(ordinary(2057, 9, 30), china) fails :doubtful_date
  expect from_lunar(ordinary(2057, 9, 31), china) fails :no_such_date
}

test "the solstice at 23:59 in 2021 puts only that day's solar term in doubt" {
  for day in 20..=22 {
    uncertain = from_gregorian(on(2021, 12, day), china).uncertain
    expect uncertain.solar_term == (day == 21) and not uncertain.date and not uncertain.month_length
  }
}

test "a lunar date that may fall on either side of a solar term has an uncertain term" {
  // Cold Dew begins on October 8, 2057. That's day 10 of month 9, or perhaps day 11.
  for day in 9..=11 {
    expect from_lunar(ordinary(2057, 9, day), china).uncertain.solar_term == (day == 10)
  }

  expect not from_gregorian(on(2057, 10, 8), china).uncertain.solar_term
}

test "a doubtful solstice can put a leap month and the next New Year in doubt" {
  // The solstice of 1984 was at 16:22 or 16:23 in Greenwich, between Hanoi's midnight and
  // Beijing's.
  zone = 457
  expect from_lunar(ordinary(1985, 1, 1), zone).uncertain.date
  expect from_lunar(ordinary(1985, 2, 1), zone).uncertain.date
  expect not from_lunar(ordinary(1985, 3, 1), zone).uncertain.date
  expect from_lunar(leap(1985, 2, 1), zone).uncertain.date
  expect from_lunar(leap(1984, 10, 1), zone) fails :doubtful_date
  expect from_lunar(leap(1984, 9, 1), zone) fails :no_such_date
}
