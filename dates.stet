// The dates that the firmware passes, and how they map to days. Their fields take any number, so
// that a corrupt date is refused instead of stopping the clock. A date is checked once, on its way
// in, and from then on it has a type that says so: a NearDay or a CheckedDate.

part proofs/dates

import time
import ./doubts { Doubts }
import ./months
import ./sky { Day, Sky, Zone }

// The supported lunar years. In China they run from January 31, 1900 to February 14, 2200.
export const first_year = 1900
export const last_year = 2199

pub type Calendar = gregorian | lunar

pub data GregorianDate { year: Int, month: Int, day: Int }

pub data LunarDate {
  // The Gregorian year in which this lunar year begins.
  year: Int,

  // From 1 to 12. A leap month has the number of the month before it.
  month: Int,

  // 1 in a leap month, and otherwise 0.
  is_leap: u8,

  // From 1 to 30.
  day: Int,
}

// A lunar date as the library holds it. Its month and its leap flag are in range, but only a sky
// can say whether there's such a day.
pub data CheckedDate { year: Int, month: months.Number, is_leap: Bool, day: Int }

// These are the dates that can be looked up.
pub type SupportedDate = CheckedDate where first_year <= it.year <= last_year

pub type Problem =
  // The zone isn't from -720 to 840 minutes east of Greenwich.
  | bad_zone
  // The date is outside the supported lunar years.
  | out_of_range
  // The calendar has no such date.
  | no_such_date
  // The lunar date doesn't exist by the best estimate, but that hangs on an event that's too near
  // midnight to call.
  | doubtful_date
  // The number isn't one of Festival's constants.
  | no_such_festival
  // An entry's kind, form of date or custom is unknown, or a lunar date's leap flag isn't 0 or 1.
  | bad_entry

// The days of the Gregorian years 1900 to 2200, which take in the supported lunar ones.
pub type NearDay = Int where -25_567 <= it <= 84_370

pub fn sky_over(zone: Int) -> Sky fails Problem { Sky { zone: Zone.of(zone) else fail :bad_zone } }

// A leap flag comes from flash as a number, since nothing checks that a Bool is 0 or 1.
pub fn leap_flag(saved: Int) -> Bool fails Problem {
  if not 0 <= saved <= 1 { fail :bad_entry }
  saved == 1
}

pub fn month_number(saved: Int) -> months.Number fails Problem {
  months.Number.of(saved) else fail :no_such_date
}

pub fn supported_date(year: Int, month: Int, is_leap: Bool, day: Int) -> SupportedDate
    fails Problem {
  if not first_year <= year <= last_year { fail :out_of_range }
  CheckedDate { year, month: month_number(month), is_leap, day }
}

pub fn LunarDate.checked(self) -> SupportedDate fails Problem {
  supported_date(@year, @month, leap_flag(@is_leap), @day)
}

pub fn CheckedDate.for_firmware(self) -> LunarDate {
  LunarDate { year: @year, month: @month, is_leap: u8(@is_leap), day: @day }
}

pub fn day_of_gregorian(sky: Sky, date: GregorianDate) -> NearDay fails Problem {
  if not first_year <= date.year <= last_year + 1 { fail :out_of_range }
  day = (time.Date.of(date.year, date.month, date.day) else fail :no_such_date).day_number()
  if not is_supported(sky, day) { fail :out_of_range }
  day
}

pub fn is_supported(sky: Sky, day: NearDay) -> Bool {
  // These are the days of the Gregorian years 1901 to 2199.
  claim if -25_202 <= day <= 84_005 { result }

  first_year <= lunar_date(sky, day).year <= last_year
}

pub fn day_of_lunar(sky: Sky, date: SupportedDate) -> NearDay fails Problem {
  if find(sky, date) is some(day) { return day }

  doubts = Doubts.about(sky, months.cycle_naming(date.year, date.month))
  fail if doubts.allow(other => find(other, date) is not none) {
    :doubtful_date
  } else {
    :no_such_date
  }
}

// Returns the day that has a lunar date, or none if there's no such date.
pub fn find(sky: Sky, date: SupportedDate) -> NearDay? {
  claim if result is some(day) { lunar_date(sky, day) == date }

  month = try months.find(sky, date.year, date.month, date.is_leap)
  if not 1 <= date.day <= sky.month_length(month) { return none }
  day = sky.new_moon_day(month) + date.day - 1
  proof sky.day_is_in_one_month(day, month)
  day
}

pub fn gregorian_date(day: Day) -> GregorianDate {
  claim time.Date.of(result.year, result.month, result.day)?.day_number() == some(day)
  claim (first_year <= result.year <= last_year + 1) == (NearDay.of(day) is not none)

  date = time.Date.from_day_number(day)
  GregorianDate { year: date.year, month: date.month, day: date.day }
}

pub fn lunar_date(sky: Sky, day: NearDay) -> CheckedDate {
  lunation = sky.lunation_on(day)
  months.Name { year, month, is_leap } = months.name_of(sky, lunation)
  CheckedDate { year, month, is_leap, day: day - sky.new_moon_day(lunation) + 1 }
}
