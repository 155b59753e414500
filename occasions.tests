import ./lunar { china, from_gregorian, next_anniversary }
import ./tests/helpers { leap, on, ordinary }

fn born(month: Int, day: Int, is_leap: Bool = false) -> Anniversary {
  Anniversary { month, is_leap: u8(is_leap), day }
}

fn kept_on(anniversary: Anniversary, today: GregorianDate) -> dates.LunarDate {
  from_gregorian(next_anniversary(anniversary, today, china).date, china).lunar
}

test "the countdown reaches 0 on the day, and then starts on next year's" {
  for (day, days_left) in [(14, 1), (15, 0), (16, 383)] {
    countdown = next_anniversary(born(8, 15), on(2027, 9, day), china)
    expect countdown.days_left == days_left and not countdown.is_uncertain
  }

  expect next_anniversary(born(8, 15), on(2027, 9, 16), china).date == on(2028, 10, 3)
}

test "a birthday in month 12 is found in January" {
  expect next_anniversary(born(12, 8), on(2027, 1, 6), china).date == on(2027, 1, 15)
}

test "a birthday on a thirtieth is kept on the last day of a short month" {
  expect kept_on(born(12, 30), on(2024, 1, 1)) == ordinary(2023, 12, 30)
  expect kept_on(born(12, 30), on(2025, 1, 1)) == ordinary(2024, 12, 29)
  expect kept_on(born(2, 30, true), on(2023, 2, 1)) == leap(2023, 2, 29)
}

test "a birthday in a leap month waits for it if the year has one" {
  expect kept_on(born(6, 10, true), on(2025, 2, 1)) == leap(2025, 6, 10)
  expect kept_on(born(6, 10, true), on(2026, 2, 1)) == ordinary(2026, 6, 10)
  expect kept_on(born(6, 10, true), on(2028, 2, 1)) == ordinary(2028, 6, 10)
}

test "an ordinary birthday isn't kept again in the leap month" {
  expect kept_on(born(6, 10), on(2025, 7, 25)) == ordinary(2026, 6, 10)
}

test "a countdown stays uncertain until the last day on which the birthday could be" {
  // Month 9 of 2057 begins on September 29, or perhaps on the 28th.
  expect next_anniversary(born(9, 1), on(2057, 1, 1), china).is_uncertain
  expect not next_anniversary(born(9, 1), on(2057, 9, 30), china).is_uncertain

  // Month 8 of 2089 begins on September 4, or perhaps on the 5th.
  day_after = next_anniversary(born(8, 1), on(2089, 9, 5), china)
  expect day_after.date.year == 2090 and day_after.is_uncertain
  expect not next_anniversary(born(8, 1), on(2089, 9, 6), china).is_uncertain
}

test "an anniversary that no year has is refused" {
  for wrong in [born(0, 1), born(13, 1), born(1, 0), born(1, 31), born(255, 255, true)] {
    expect next_anniversary(wrong, on(2027, 1, 6), china) fails :no_such_date
  }
}

test "an anniversary with several faults is refused for its zone, its date, its flag or today" {
  wrong = Anniversary { month: 13, is_leap: 2, day: 1 }
  today = on(1899, 1, 1)
  expect next_anniversary(wrong, today, 841) fails :bad_zone
  expect next_anniversary(wrong, today, china) fails :no_such_date
  expect next_anniversary(Anniversary { ..wrong, month: 1 }, today, china) fails :bad_entry
}

test "a countdown says what's wrong with its start" {
  expect next_anniversary(born(1, 1), on(2027, 2, 29), china) fails :no_such_date
  expect next_anniversary(born(1, 1), on(2027, 1, 6), 841) fails :bad_zone
}

test "a countdown starts and ends within the supported years" {
  expect next_anniversary(born(1, 1), on(1900, 1, 31), china).days_left == 0
  expect next_anniversary(born(1, 1), on(1900, 1, 30), china) fails :out_of_range
  expect next_anniversary(born(12, 30), on(2200, 2, 14), china).days_left == 0
  expect next_anniversary(born(1, 1), on(2200, 2, 14), china) fails :out_of_range
}
