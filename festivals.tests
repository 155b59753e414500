import ./dates { GregorianDate }
import ./lunar { china, from_gregorian, next_festival, vietnam }
import ./tests/helpers { on }

fn next(festival: Festival, today: GregorianDate, zone: Int) -> occasions.Countdown {
  next_festival(Int(festival), today, zone)
}

test "the festivals of 2024 are on their published days" {
  expect Festival.all.map(festival => next(festival, on(2024, 2, 10), china).date) == [
    on(2024, 2, 10),
    on(2024, 2, 24),
    on(2024, 4, 4),
    on(2024, 6, 10),
    on(2024, 8, 10),
    on(2024, 8, 18),
    on(2024, 9, 17),
    on(2024, 10, 11),
    on(2024, 12, 21),
    on(2025, 1, 7),
    on(2025, 1, 28),
  ]
}

test "the countdown to New Year follows the time zone" {
  expect next(:new_year, on(1985, 1, 1), vietnam).days_left == 20
  expect next(:new_year, on(1985, 1, 1), china).days_left == 50
}

test "a festival isn't kept again in a leap month" {
  expect next(:dragon_boat, on(2009, 5, 29), china).date == on(2010, 6, 16)
}

test "a festival doesn't wait for a leap month of its number" {
  expect next(:dragon_boat, on(2009, 5, 1), china).date == on(2009, 5, 28)
  expect next(:double_seventh, on(2006, 7, 1), china).date == on(2006, 7, 31)
  expect next(:ghost, on(2006, 8, 1), china).date == on(2006, 8, 8)
  expect next(:mid_autumn, on(1995, 9, 1), china).date == on(1995, 9, 9)
  expect next(:double_ninth, on(2014, 9, 15), china).date == on(2014, 10, 2)
}

test "the solstice of 2021 may have been on either of two days" {
  for day in 21..=23 {
    expect next(:winter_solstice, on(2021, 12, day), china).is_uncertain == (day < 23)
  }
}

test "New Year's Eve is the day before New Year, even after a leap month 12" {
  var leap_twelfths = 0
  for zone in -720..=840 by 60 {
    for year in 1900..2199 {
      eve = next(:new_years_eve, on(year, 7, 1), zone)
      expect eve.days_left + 1 == next(:new_year, on(year, 7, 1), zone).days_left
      if from_gregorian(eve.date, zone).lunar.is_leap == 1 { leap_twelfths += 1 }
    }
  }

  expect leap_twelfths > 0
}

test "a countdown says what's wrong with its start or its end" {
  expect next(:new_year, on(2027, 2, 29), china) fails :no_such_date
  expect next(:new_year, on(2027, 1, 6), 841) fails :bad_zone
  expect next(:new_year, on(1900, 1, 30), china) fails :out_of_range
  expect next(:winter_solstice, on(2199, 12, 31), china) fails :out_of_range
  expect next(:new_years_eve, on(2200, 2, 14), china).days_left == 0
}

test "a number that isn't a festival is refused" {
  for wrong in [-1, Int(last_festival) + 1, 256] {
    expect next_festival(wrong, on(2027, 1, 6), china) fails :no_such_festival
  }
}
