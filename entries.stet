// The entries that a family saves, and when each is next observed.

import ./dates { CheckedDate, GregorianDate, NearDay, Problem }
import ./festivals
import ./months
import ./occasions { Countdown, Date, DayOfMonth, MissingDay, Occasion }
import ./origins { Origin }
import ./sky { Sky }

// A festival, a birthday or a memorial. It comes from flash, so each field takes any number, and
// those that the entry doesn't use are ignored.
pub data Entry {
  // One of EntryKind's constants.
  kind: Int,

  // The zone of the calendar in which it's kept, in minutes east of Greenwich.
  zone: Int,

  // One of Festival's constants. A festival uses none of the fields below.
  festival: Int,

  // The date of the birth or the death.
  date: SavedDate,

  // One of LeapCustom's constants. To keep a missing day 30 on the day after day 29, use one that
  // ends in `_day_after`.
  custom: Int,
}

// A date as the family knows it.
pub data SavedDate {
  // One of DateForm's constants.
  form: Int,
  year: Int,
  month: Int,

  // For a lunar date, 1 in a leap month and otherwise 0.
  is_leap: Int,
  day: Int,

  // For a date with a year, the zone of that time, in which it's checked and converted.
  zone: Int,
}

// These three are saved by their numbers, so a new case goes at the end.
pub type EntryKind = festival | birthday | memorial
pub type DateForm = gregorian | lunar | lunar_without_year

// Where the anniversaries of a date in a leap month are kept, and when any date's are kept if it's
// on day 30 and the month has only 29 days. The first two keep those on day 29, and so do all four
// in a lunar year's last month.
pub type LeapCustom =
  // In that leap month if the year has it, and otherwise in the ordinary month of its number.
  | leap_month_if_any
  // Always in the ordinary month of its number.
  | ordinary_month
  // As leap_month_if_any, but a missing day 30 is kept on the day after day 29.
  | leap_month_if_any_day_after
  // As ordinary_month, but a missing day 30 is kept on the day after day 29.
  | ordinary_month_day_after

pub type Observance = festival | anniversary | day_49 | day_100

// The constants of each of these types are numbered from 0 to its last.
export const last_entry_kind = EntryKind.memorial
export const last_date_form = DateForm.lunar_without_year
export const last_leap_custom = LeapCustom.ordinary_month_day_after
export const last_observance = Observance.day_100

expect EntryKind.all.last() == last_entry_kind and DateForm.all.last() == last_date_form
expect LeapCustom.all.last() == last_leap_custom and Observance.all.last() == last_observance

// An entry's next observance.
pub data Coming { observance: Observance, number: Int = 0, countdown: Countdown }

pub fn Entry.next(self, today: GregorianDate) -> Coming fails Problem {
  CheckedEntry { sky, subject } = @checked()
  match subject {
    :festival(occasion) => Coming {
      observance: :festival,
      countdown: occasion.count_down(sky, today),
    }
    :without_year(occasion) => Coming {
      observance: :anniversary,
      countdown: occasion.count_down(sky, today),
    }
    :with_year(event) => event.next(sky, today)
  }
}

// What an entry means, and the sky in which it's kept.
pub data CheckedEntry { sky: Sky, subject: Subject }

pub type Subject =
  | festival(Occasion)
  // A birthday or a memorial whose date has no year.
  | without_year(Occasion)
  | with_year(FamilyEvent)

// A birth or a death whose year is known.
pub data FamilyEvent { origin: Origin, is_death: Bool, custom: LeapCustom }

// Reads the fields that an entry uses. Their order decides which of several faults is reported.
pub fn Entry.checked(self) -> CheckedEntry fails Problem {
  kind = EntryKind.all.get(@kind) else fail :bad_entry
  sky = dates.sky_over(@zone)
  if kind is :festival {
    return CheckedEntry { sky, subject: :festival(festivals.occasion_numbered(@festival)) }
  }

  custom = LeapCustom.all.get(@custom) else fail :bad_entry
  is_death = kind is :memorial
  subject: Subject = match DateForm.all.get(@date.form) else fail :bad_entry {
    :gregorian => :with_year(FamilyEvent { origin: @date.gregorian_origin(), is_death, custom })
    :lunar => :with_year(FamilyEvent { origin: @date.lunar_origin(), is_death, custom })
    :lunar_without_year => :without_year(@date.occasion(custom))
  }

  CheckedEntry { sky, subject }
}

fn SavedDate.gregorian_origin(self) -> Origin fails Problem {
  date = GregorianDate { year: @year, month: @month, day: @day }
  Origin.of_gregorian(dates.sky_over(@zone), date)
}

fn SavedDate.lunar_origin(self) -> Origin fails Problem {
  is_leap = dates.leap_flag(@is_leap)
  Origin.of_lunar(dates.sky_over(@zone), dates.supported_date(@year, @month, is_leap, @day))
}

fn SavedDate.occasion(self, custom: LeapCustom) -> Occasion fails Problem {
  is_leap = dates.leap_flag(@is_leap)
  custom.occasion(dates.month_number(@month), is_leap, occasions.day_of_month(@day))
}

pub fn FamilyEvent.next(self, sky: Sky, from: GregorianDate) -> Coming fails Problem {
  today = dates.day_of_gregorian(sky, from)
  if @is_death and today <= @origin.nth_day(49) {
    Coming { observance: :day_49, countdown: @origin.count_down(49, sky, today) }
  } else if today <= @origin.nth_day(100) {
    Coming { observance: :day_100, countdown: @origin.count_down(100, sky, today) }
  } else {
    @next_anniversary(sky, today)
  }
}

// By the 100th day, the date has passed in its own year, whatever the zone and the custom. So after
// that, the next one is in a later year, and its number is at least 1.
fn FamilyEvent.next_anniversary(self, sky: Sky, today: NearDay) -> Coming fails Problem {
  proved require dates.is_supported(sky, today)

  CheckedDate { year, month, is_leap, day } = @origin.lunar_date()
  occasion = @custom.occasion(month, is_leap, day)
  year_due = occasion.year_due(sky, today)
  next = occasion.count_down_to(year_due, sky, today)
  is_uncertain = next.is_uncertain or @origin.puts_anniversary_in_doubt(today)
  Coming {
    observance: :anniversary,
    number: year_due - year,
    countdown: Countdown { ..next, is_uncertain },
  }
}

fn LeapCustom.occasion(self, month: months.Number, is_leap: Bool, day: DayOfMonth) -> Occasion {
  waits_for_leap = self is :leap_month_if_any | :leap_month_if_any_day_after
  if_missing: MissingDay = match self {
    :leap_month_if_any | :ordinary_month => :day_29
    :leap_month_if_any_day_after | :ordinary_month_day_after => :day_after
  }

  :on_date(Date { month, is_leap: is_leap and waits_for_leap, day, if_missing })
}
