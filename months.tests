const beijing = Sky { zone: 480 }
const hanoi = Sky { zone: 420 }
const seoul = Sky { zone: 540 }

fn leap_month(sky: Sky, year: Year) -> Int? {
  for month in 1..=12 {
    if find(sky, year, month, true) is not none { return month }
  }

  none
}

test leap_month {
  beijing, 2023 => some(2)
  beijing, 2024 => none
  beijing, 2025 => some(6)

  // Month 8 of 2033 has no major term, but its cycle has only twelve months. The next cycle has
  // thirteen, and two without a major term, of which only the first is a leap month.
  beijing, 2033 => some(11)
  beijing, 2034 => none
}

test "neighbors sometimes have different leap months" {
  expect leap_month(beijing, 1984) == 10 and leap_month(beijing, 1985) is none
  expect leap_month(hanoi, 1984) is none and leap_month(hanoi, 1985) == 2
  expect leap_month(beijing, 2012) == 4 and leap_month(seoul, 2012) == 3
  expect leap_month(beijing, 2017) == 6 and leap_month(seoul, 2017) == 5
}

test "months are named in order, and each is found by its name" {
  sky = each(beijing, hanoi, seoul)
  for lunation in -1236..2474 {
    Name { year, month, is_leap } = name_of(sky, lunation)
    expect find(sky, year, month, is_leap) == lunation

    next = name_of(sky, lunation + 1)
    expect next == Name { year: year + month / 12, month: month % 12 + 1, is_leap: false }
      or not is_leap and next == Name { year, month, is_leap: true }
  }
}
