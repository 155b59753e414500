import ./tests/helpers { leap, on, ordinary }

test "well-known days convert both ways" {
  (gregorian, lunar) = each(
    (on(1949, 10, 1), ordinary(1949, 8, 10)),
    (on(2000, 1, 1), ordinary(1999, 11, 25)),
    (on(2023, 3, 22), leap(2023, 2, 1)),
    (on(2024, 2, 29), ordinary(2024, 1, 20)),
    (on(2027, 2, 6), ordinary(2027, 1, 1)),
    (on(2033, 12, 22), leap(2033, 11, 1)),
  )

  expect from_gregorian(gregorian, china).lunar == lunar
  expect from_lunar(lunar, china).gregorian == gregorian
}

test "New Year follows the time zone" {
  expect from_lunar(ordinary(1985, 1, 1), vietnam).gregorian == on(1985, 1, 21)
  expect from_lunar(ordinary(1985, 1, 1), china).gregorian == on(1985, 2, 20)
  expect from_lunar(ordinary(1997, 1, 1), china).gregorian == on(1997, 2, 7)
  expect from_lunar(ordinary(1997, 1, 1), korea).gregorian == on(1997, 2, 8)
  expect from_lunar(ordinary(2027, 1, 1), china).gregorian == on(2027, 2, 6)
  expect from_lunar(ordinary(2027, 1, 1), japan).gregorian == on(2027, 2, 7)
}

test "the new moon just after China's midnight in 2030 is on the day before in Vietnam" {
  (zone, date) = each(
    (china, ordinary(2029, 12, 30)),
    (korea, ordinary(2029, 12, 30)),
    (vietnam, ordinary(2030, 1, 1)),
  )

  day = from_gregorian(on(2030, 2, 2), zone)
  expect day.lunar == date
  expect day.uncertain == Uncertain { date: false, month_length: false, solar_term: false }
}

test "each country's zone is its standard time" {
  expect [vietnam, china, korea, japan] == [7 * 60, 8 * 60, 9 * 60, 9 * 60]
}

test "a month's length comes with each of its days" {
  expect from_gregorian(on(2024, 2, 9), china).month_length == 30
  expect from_gregorian(on(2025, 1, 28), china).month_length == 29
}

test "dates that don't exist are refused" {
  for date in [on(2023, 2, 29), on(2100, 2, 29), on(2024, 4, 31), on(2024, 13, 1), on(2024, 1, 0)] {
    expect from_gregorian(date, china) fails :no_such_date
  }

  for date in [ordinary(2024, 12, 30), leap(2024, 2, 1), leap(2023, 3, 1), leap(2023, 2, 30)] {
    expect from_lunar(date, china) fails :no_such_date
  }

  for wrong in [Int.min_value(), -1, 0, 31, Int.max_value()] {
    expect from_lunar(ordinary(2024, wrong, 1), china) fails :no_such_date
    expect from_lunar(ordinary(2024, 2, wrong), china) fails :no_such_date
  }
}

test "both calendars end on the same days" {
  expect from_gregorian(on(1900, 1, 31), china).lunar == ordinary(1900, 1, 1)
  expect from_gregorian(on(1900, 1, 30), china) fails :out_of_range
  expect from_lunar(ordinary(1899, 12, 29), china) fails :out_of_range

  expect from_gregorian(on(2200, 2, 14), china).lunar == ordinary(2199, 12, 30)
  expect from_gregorian(on(2200, 2, 15), china) fails :out_of_range
  expect from_lunar(ordinary(2200, 1, 1), china) fails :out_of_range
}

test "a zone that no place has is refused" {
  for zone in [-720, 840] { expect from_gregorian(on(2027, 1, 6), zone) succeeds }
  for zone in [-721, 841, 8 * 3600] {
    expect from_gregorian(on(2027, 1, 6), zone) fails :bad_zone
    expect from_lunar(ordinary(2027, 1, 6), zone) fails :bad_zone
  }
}

test "a lunar date with several faults is refused for its zone, its flag, its year or its month" {
  date = LunarDate { year: 1899, month: 13, is_leap: 2, day: 1 }
  expect from_lunar(date, 841) fails :bad_zone
  expect from_lunar(date, china) fails :bad_entry
  expect from_lunar(LunarDate { ..date, is_leap: 1 }, china) fails :out_of_range
}

test "each solar term of 2024 begins on its published day" {
  first_days: [(SolarTerm, Int, Int); _] = [
    (:start_of_spring, 2, 4),
    (:rain_water, 2, 19),
    (:awakening_of_insects, 3, 5),
    (:spring_equinox, 3, 20),
    (:clear_and_bright, 4, 4),
    (:grain_rain, 4, 19),
    (:start_of_summer, 5, 5),
    (:grain_buds, 5, 20),
    (:grain_in_ear, 6, 5),
    (:summer_solstice, 6, 21),
    (:minor_heat, 7, 6),
    (:major_heat, 7, 22),
    (:start_of_autumn, 8, 7),
    (:end_of_heat, 8, 22),
    (:white_dew, 9, 7),
    (:autumn_equinox, 9, 22),
    (:cold_dew, 10, 8),
    (:frost_descent, 10, 23),
    (:start_of_winter, 11, 7),
    (:minor_snow, 11, 22),
    (:major_snow, 12, 6),
    (:winter_solstice, 12, 21),
    (:minor_cold, 1, 6),
    (:major_cold, 1, 20),
  ]

  for index, (name, month, day) in first_days {
    expect Int(name) == index
    expect Int(from_gregorian(on(2024, month, day), china).solar_term) == index
    expect Int(from_gregorian(on(2024, month, day - 1), china).solar_term) == (index + 23) % 24
  }
}

test "the solar term follows the time zone" {
  expect from_gregorian(on(1984, 12, 21), vietnam).solar_term == :winter_solstice
  expect from_gregorian(on(1984, 12, 21), china).solar_term == :major_snow
}
