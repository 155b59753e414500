import ./lunar { from_gregorian }
import ./tests/helpers {
  birthday, festival, leap, memorial, on, ordinary, saved_gregorian, saved_lunar, yearless,
}

const today = on(2027, 1, 6)

fn due(observance: Observance, number: Int, date: GregorianDate, days_left: Int) -> Coming {
  Coming { observance, number, countdown: Countdown { date, days_left, is_uncertain: false } }
}

fn Coming.marked(self) -> Coming {
  Coming { ..self, countdown: Countdown { ..@countdown, is_uncertain: true } }
}

test "a festival is kept in its entry's zone" {
  expect festival(:new_year).next(today) == due(:festival, 0, on(2027, 2, 6), 31)
  expect festival(:new_year, 540).next(today) == due(:festival, 0, on(2027, 2, 7), 32)
}

test "Qingming is a day sooner in the far west" {
  expect festival(:qingming).next(on(2027, 1, 7)) == due(:festival, 0, on(2027, 4, 5), 88)
  expect festival(:qingming, -480).next(on(2027, 1, 7)) == due(:festival, 0, on(2027, 4, 4), 87)
}

test "leap month 11 of 2033 comes after the ordinary one, and before Laba" {
  date = yearless(11, 8, is_leap: 1)
  from = on(2033, 11, 1)
  expect birthday(date).next(from) == due(:anniversary, 0, on(2033, 12, 29), 58)
  expect birthday(date, :ordinary_month).next(from) == due(:anniversary, 0, on(2033, 11, 29), 28)
  expect festival(:laba).next(from) == due(:festival, 0, on(2034, 1, 27), 87)
}

test "a date without a year follows its custom, and has no number" {
  date = yearless(5, 30, is_leap: 1)
  expect birthday(date).next(on(2028, 1, 1)) == due(:anniversary, 0, on(2028, 7, 21), 202)
  expect birthday(date, :ordinary_month).next(on(2028, 1, 1))
    == due(:anniversary, 0, on(2028, 6, 22), 173)
}

test "a damaged entry is refused" {
  good = birthday(yearless(12, 8))
  wrong = each(-1, 3, 256, Int.min_value(), Int.max_value())
  expect Entry { ..good, kind: wrong }.next(today) fails :bad_entry
  expect birthday(SavedDate { ..good.date, form: wrong }).next(today) fails :bad_entry
  for flag in [wrong, 2] {
    expect birthday(yearless(12, 8, is_leap: flag)).next(today) fails :bad_entry
  }
}

test "an unknown custom is refused whatever the date" {
  custom = each(-1, 4, 5, 256, 258, Int.min_value(), Int.max_value())
  for date in [yearless(12, 8), yearless(5, 30, is_leap: 1), saved_gregorian(on(1952, 7, 21))] {
    expect Entry { ..birthday(date), custom }.next(today) fails :bad_entry
  }
}

test "an entry is refused for the same reasons as a countdown" {
  expect festival(:new_year, 841).next(today) fails :bad_zone
  expect Entry { ..festival(:new_year), festival: 11 }.next(today) fails :no_such_festival
  expect birthday(yearless(13, 1)).next(today) fails :no_such_date
  expect birthday(yearless(1, 1)).next(on(2027, 2, 30)) fails :no_such_date
  expect birthday(yearless(1, 1)).next(on(2200, 2, 10)) fails :out_of_range
}

test "an entry with several faults is refused for the first that's checked" {
  too_soon = on(1899, 1, 1)
  date = SavedDate { ..saved_lunar(ordinary(1899, 13, 1), 841), is_leap: 2 }
  expect Entry { ..birthday(date), kind: 3, zone: 841 }.next(too_soon) fails :bad_entry
  expect Entry { ..birthday(date), custom: 4, zone: 841 }.next(too_soon) fails :bad_zone
  expect Entry { ..festival(:laba, 841), festival: 11 }.next(too_soon) fails :bad_zone
  expect Entry { ..festival(:laba), festival: 11 }.next(too_soon) fails :no_such_festival

  // Unlike a conversion or a countdown, an entry checks the flag before the rest of its date.
  expect birthday(date).next(too_soon) fails :bad_entry
  expect birthday(yearless(13, 1, is_leap: 2)).next(too_soon) fails :bad_entry
  expect birthday(SavedDate { ..date, is_leap: 0 }).next(too_soon) fails :bad_zone
  expect birthday(saved_lunar(ordinary(2027, 13, 1))).next(too_soon) fails :no_such_date
  expect birthday(yearless(13, 1)).next(too_soon) fails :no_such_date
}

test "a memorial has a 49th day, a 100th and then anniversaries" {
  entry = memorial(saved_gregorian(on(2026, 12, 20)))
  expect entry.next(on(2026, 12, 20)) == due(:day_49, 0, on(2027, 2, 6), 48)
  expect entry.next(on(2027, 2, 6)) == due(:day_49, 0, on(2027, 2, 6), 0)
  expect entry.next(on(2027, 2, 7)) == due(:day_100, 0, on(2027, 3, 29), 50)
  expect entry.next(on(2027, 3, 30)) == due(:anniversary, 1, on(2027, 12, 9), 254)
}

test "a death in leap month 11 is counted from its day, and then kept in the ordinary month" {
  entry = memorial(saved_lunar(leap(2033, 11, 8)))
  expect entry.next(on(2034, 1, 1)) == due(:day_49, 0, on(2034, 2, 15), 45)
  expect entry.next(on(2034, 4, 7)) == due(:day_100, 0, on(2034, 4, 7), 0)
  expect entry.next(on(2034, 4, 8)) == due(:anniversary, 1, on(2034, 12, 18), 254)
}

test "a birth that's still to come is first observed on its 100th day" {
  entry = birthday(saved_gregorian(on(2026, 12, 20)))
  expect entry.next(on(2026, 1, 1)) == due(:day_100, 0, on(2027, 3, 29), 452)
}

test "a Gregorian date that was in a leap month follows its custom" {
  date = saved_gregorian(on(1952, 7, 21))
  expect birthday(date).next(on(2028, 1, 1)) == due(:anniversary, 76, on(2028, 7, 21), 202)
  expect birthday(date).next(on(2028, 6, 23)) == due(:anniversary, 76, on(2028, 7, 21), 28)

  entry = birthday(date, :ordinary_month)
  expect entry.next(on(2028, 1, 1)) == due(:anniversary, 76, on(2028, 6, 22), 173)
  expect entry.next(on(2028, 6, 23)) == due(:anniversary, 77, on(2029, 7, 10), 382)
}

test "a date is converted in the zone of its time, and kept in the entry's" {
  for (zone, day, days_left) in [(480, 5, 30), (420, 6, 31)] {
    entry = Entry { ..birthday(saved_gregorian(on(1965, 2, 1), zone)), zone: 420 }
    expect entry.next(today) == due(:anniversary, 62, on(2027, 2, day), days_left)
  }
}

test "one birth can be in a leap month in Korea, and in the next ordinary month in China" {
  (zone, date, next, days_left) = each(
    (540, leap(2017, 5, 10), on(2028, 7, 2), 183),
    (480, ordinary(2017, 6, 10), on(2028, 7, 31), 212),
  )

  born = from_gregorian(on(2017, 7, 3), zone)
  expect born.lunar == date and not born.uncertain.date

  entry = Entry { ..birthday(saved_gregorian(born.gregorian, zone)), zone }
  expect entry.next(on(2028, 1, 1)) == due(:anniversary, 11, next, days_left)
}

test "a doubtful day marks a lunar date's counted days, and a Gregorian one's anniversaries" {
  gregorian = memorial(saved_gregorian(on(2057, 9, 29)))
  lunar = memorial(saved_lunar(ordinary(2057, 9, 1)))
  day_49 = due(:day_49, 0, on(2057, 11, 16), 46)
  expect gregorian.next(on(2057, 10, 1)) == day_49
  expect lunar.next(on(2057, 10, 1)) == day_49.marked()

  first = due(:anniversary, 1, on(2058, 10, 17), 258)
  expect gregorian.next(on(2058, 2, 1)) == first.marked()
  expect lunar.next(on(2058, 2, 1)) == first
}

test "the first anniversary is marked while the 100th day may remain" {
  entry = birthday(saved_lunar(ordinary(2089, 8, 1)))
  expect entry.next(on(2089, 12, 12)) == due(:day_100, 0, on(2089, 12, 12), 0).marked()
  expect entry.next(on(2089, 12, 13)) == due(:anniversary, 1, on(2090, 8, 25), 255).marked()
  expect entry.next(on(2089, 12, 14)) == due(:anniversary, 1, on(2090, 8, 25), 254)
}

test "a lunar date that might not exist marks its 49th and 100th days, and no anniversary" {
  entry = memorial(saved_lunar(ordinary(2057, 8, 30)))
  expect entry.next(on(2057, 11, 15)) == due(:day_49, 0, on(2057, 11, 15), 0).marked()
  expect entry.next(on(2058, 1, 5)) == due(:day_100, 0, on(2058, 1, 5), 0).marked()
  expect not entry.next(on(2058, 1, 6)).countdown.is_uncertain
}

test "a date with a year is checked in the zone of its time" {
  expect birthday(saved_lunar(leap(1985, 2, 1), 420)).next(today).number == 42
  expect birthday(saved_lunar(leap(1985, 2, 1), 480)).next(today) fails :no_such_date
  expect birthday(saved_gregorian(on(1985, 2, 1), 841)).next(today) fails :bad_zone
  expect birthday(saved_gregorian(on(1985, 2, 29))).next(today) fails :no_such_date
  expect birthday(saved_gregorian(on(1900, 1, 30))).next(today) fails :out_of_range
  expect birthday(SavedDate { ..saved_lunar(leap(2025, 6, 1)), is_leap: 2 })
    .next(today) fails :bad_entry
}

test "a counted day after lunar year 2199 is refused" {
  last_day = on(2200, 2, 14)
  expect memorial(saved_gregorian(on(2199, 12, 28))).next(last_day) == due(:day_49, 0, last_day, 0)
  expect memorial(saved_gregorian(on(2199, 12, 29))).next(last_day) fails :out_of_range
  expect birthday(saved_gregorian(on(2199, 11, 7))).next(last_day) == due(:day_100, 0, last_day, 0)
  expect birthday(saved_gregorian(on(2199, 11, 8))).next(last_day) fails :out_of_range
}

test "whatever an entry doesn't use is ignored" (junk: Entry) {
  laba = festival(:laba)
  expect Entry { ..laba, date: junk.date, custom: junk.custom }.next(today) == laba.next(today)

  no_year = yearless(12, 8)
  with_junk = birthday(SavedDate { ..no_year, year: junk.date.year, zone: junk.date.zone })
  expect Entry { ..with_junk, festival: junk.festival }.next(today) == birthday(no_year).next(today)

  gregorian = saved_gregorian(on(1952, 7, 21))
  expect memorial(SavedDate { ..gregorian, is_leap: junk.date.is_leap }).next(today)
    == memorial(gregorian).next(today)
}

// Chooses the day after for a missing day 30, and keeps the entry's choice of month.
fn day_after(entry: Entry) -> Entry {
  custom: LeapCustom = match LeapCustom.all[entry.custom] {
    :leap_month_if_any | :leap_month_if_any_day_after => :leap_month_if_any_day_after
    :ordinary_month | :ordinary_month_day_after => :ordinary_month_day_after
  }

  Entry { ..entry, custom: Int(custom) }
}

test "a missing day 30 can be kept on the day after, in the month that the custom picks" {
  date = each(
    saved_gregorian(on(1952, 7, 21)),
    saved_lunar(leap(1952, 5, 30)),
    yearless(5, 30, is_leap: 1),
  )
  (this, next) = if date.year == 0 { (0, 0) } else { (75, 76) }
  entry = day_after(birthday(date))
  expect entry.next(on(2027, 7, 4)) == due(:anniversary, this, on(2027, 7, 4), 0)
  expect entry.next(on(2027, 7, 5)) == due(:anniversary, next, on(2028, 7, 22), 383)
  expect day_after(birthday(date, :ordinary_month)).next(on(2028, 1, 1))
    == due(:anniversary, next, on(2028, 6, 22), 173)
}

test "the day after can be the first of a leap month" {
  expect day_after(birthday(yearless(6, 30))).next(on(2036, 3, 1))
    == due(:anniversary, 0, on(2036, 7, 23), 144)
}

test "the day after moves no 49th or 100th day" {
  entry = day_after(memorial(saved_lunar(ordinary(2026, 9, 30))))
  expect entry.next(on(2026, 12, 1)) == due(:day_49, 0, on(2026, 12, 26), 25)
  expect entry.next(today) == due(:day_100, 0, on(2027, 2, 15), 40)
  expect entry.next(on(2027, 2, 16)) == due(:anniversary, 1, on(2027, 10, 29), 255)
}

test "the day after changes no other day and no festival, and admits no missing date" {
  expect day_after(birthday(yearless(5, 29))).next(today)
    == due(:anniversary, 0, on(2027, 7, 3), 178)
  expect day_after(festival(:new_years_eve)).next(today) == due(:festival, 0, on(2027, 2, 5), 30)
  expect day_after(birthday(saved_lunar(ordinary(2027, 5, 30)))).next(today) fails :no_such_date
}

test "the day after is certain when only its month's length isn't" {
  entry = birthday(yearless(8, 30))
  row = due(:anniversary, 0, on(2057, 9, 28), 27)
  expect entry.next(on(2057, 9, 1)) == row.marked()
  expect day_after(entry).next(on(2057, 9, 1)) == row
}

test "a missing day 30 of the year's last month is kept on day 29 under every custom" {
  entry = birthday(yearless(12, 30), each(LeapCustom.all))
  expect entry.next(today) == due(:anniversary, 0, on(2027, 2, 5), 30)
  expect entry.next(on(2027, 2, 6)) == due(:anniversary, 0, on(2028, 1, 25), 353)
}

test "a memorial on the year's last day comes once in 2029, and once in 2030" {
  date = each(saved_gregorian(on(2024, 2, 9)), saved_lunar(ordinary(2023, 12, 30)))
  entry = day_after(memorial(date))
  expect entry.next(on(2029, 1, 1)) == due(:anniversary, 5, on(2029, 2, 12), 42)
  expect entry.next(on(2029, 2, 13)) == due(:anniversary, 6, on(2030, 2, 2), 354)
  expect entry.next(on(2030, 2, 3)) == due(:anniversary, 7, on(2031, 1, 22), 353)
}

test "no anniversary crosses an end of the supported years" {
  // In this zone, the last months of 1899 and 2199 both have 29 days.
  entry = Entry { ..birthday(yearless(12, 30), each(LeapCustom.all)), zone: -300 }
  expect entry.next(on(1900, 1, 29)) fails :out_of_range
  expect entry.next(on(1900, 1, 30)) == due(:anniversary, 0, on(1901, 2, 17), 383)
  expect entry.next(on(2200, 2, 13)) == due(:anniversary, 0, on(2200, 2, 13), 0)
}

test "the year's last day is certain, whichever day its month began" {
  entry = Entry { ..day_after(birthday(yearless(12, 30))), zone: 540 }
  expect entry.next(on(2097, 1, 1)) == due(:anniversary, 0, on(2097, 2, 11), 41)
}

test "a leap month 12 is the year's last" {
  entry = Entry { ..day_after(birthday(yearless(12, 30, is_leap: 1))), zone: -360 }
  expect entry.next(on(2147, 12, 1)) == due(:anniversary, 0, on(2148, 2, 18), 79)
}

test "any other month uses the day after, even a month 12 that has a leap month after it" {
  expect day_after(birthday(yearless(5, 30))).next(today)
    == due(:anniversary, 0, on(2027, 7, 4), 179)

  // That day may instead be New Year's Day, which would leave the birthday on day 29.
  entry = Entry { ..day_after(birthday(yearless(12, 30))), zone: 155 }
  expect entry.next(on(2147, 12, 1)) == due(:anniversary, 0, on(2148, 1, 21), 51).marked()
}
