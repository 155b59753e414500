// The entries that a family saves, and when each is next observed.

import ./dates { GregorianDate, Problem }
import ./festivals { Festival }
import ./occasions { Anniversary, Countdown, Occasion }

// A festival, a birthday or a memorial. It comes from flash, so each field takes any number, and
// those that the entry doesn't use are ignored.
pub data Entry {
  // One of EntryKind's constants.
  kind: Int,

  // The zone of the calendar in which it's kept, in minutes east of Greenwich.
  zone: Int,

  // One of Festival's constants. A festival uses none of the fields below.
  festival: Int,

  // The date of the birth or the death.
  date: SavedDate,

  // One of LeapCustom's constants.
  custom: Int,
}

// A date as the family knows it.
pub data SavedDate {
  // One of DateForm's constants.
  form: Int,
  month: Int,

  // 1 in a leap month, and otherwise 0.
  is_leap: Int,
  day: Int,
}

// These three are saved by their numbers, so a new case goes at the end.
pub type EntryKind = festival | birthday | memorial
pub type DateForm = gregorian | lunar | lunar_without_year

// Where the anniversaries of a date in a leap month are kept.
pub type LeapCustom =
  // In that leap month if the year has it, and otherwise in the ordinary month of its number.
  | leap_month_if_any
  // Always in the ordinary month of its number.
  | ordinary_month

pub type Observance = festival | anniversary

// An entry's next observance.
pub data Coming { observance: Observance, number: Int = 0, countdown: Countdown }

pub fn Entry.next(self, today: GregorianDate) -> Coming fails Problem {
  kind = EntryKind.all.get(@kind) else fail :bad_entry
  sky = dates.sky_over(@zone)
  if kind is :festival {
    occasion = festivals.occasion_of(Festival.all.get(@festival) else fail :no_such_festival)
    return Coming { observance: :festival, countdown: occasion.count_down(sky, today) }
  }

  custom = LeapCustom.all.get(@custom) else fail :bad_entry
  if DateForm.all.get(@date.form) != :lunar_without_year { fail :bad_entry }
  occasion = custom.occasion(@date.month, @date.leap_flag(), @date.day)
  Coming { observance: :anniversary, countdown: occasion.count_down(sky, today) }
}

fn SavedDate.leap_flag(self) -> Bool fails Problem {
  if not 0 <= @is_leap <= 1 { fail :bad_entry }
  @is_leap == 1
}

fn LeapCustom.occasion(self, month: Int, is_leap: Bool, day: Int) -> Occasion fails Problem {
  Occasion.of(Anniversary { month, is_leap: is_leap and self is :leap_month_if_any, day })
}
