import ./tests/helpers { birthday, festival, on, yearless }

const today = on(2027, 1, 6)

fn due(observance: Observance, number: Int, date: GregorianDate, days_left: Int) -> Coming {
  Coming { observance, number, countdown: Countdown { date, days_left, is_uncertain: false } }
}

test "a festival is kept in its entry's zone" {
  expect festival(:new_year).next(today) == due(:festival, 0, on(2027, 2, 6), 31)
  expect festival(:new_year, 540).next(today) == due(:festival, 0, on(2027, 2, 7), 32)
}

test "a date without a year follows its custom, and has no number" {
  date = yearless(5, 30, is_leap: 1)
  expect birthday(date).next(on(2028, 1, 1)) == due(:anniversary, 0, on(2028, 7, 21), 202)
  expect birthday(date, :ordinary_month).next(on(2028, 1, 1))
    == due(:anniversary, 0, on(2028, 6, 22), 173)
}

test "a damaged entry is refused" {
  good = birthday(yearless(12, 8))
  wrong = each(-1, 3, 256, Int.min_value(), Int.max_value())
  expect Entry { ..good, kind: wrong }.next(today) fails :bad_entry
  expect birthday(SavedDate { ..good.date, form: wrong }).next(today) fails :bad_entry
  for flag in [wrong, 2] {
    expect Entry { ..good, custom: flag }.next(today) fails :bad_entry
    expect birthday(yearless(12, 8, is_leap: flag)).next(today) fails :bad_entry
  }
}

test "an entry is refused for the same reasons as a countdown" {
  expect festival(:new_year, 841).next(today) fails :bad_zone
  expect Entry { ..festival(:new_year), festival: 11 }.next(today) fails :no_such_festival
  expect birthday(yearless(13, 1)).next(today) fails :no_such_date
  expect birthday(yearless(1, 1)).next(on(2027, 2, 30)) fails :no_such_date
  expect birthday(yearless(1, 1)).next(on(2200, 2, 10)) fails :out_of_range
}
