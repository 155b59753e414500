// The East Asian lunisolar calendar, for a wall clock's firmware.
//
// Every function takes the calendar's time zone, in minutes east of Greenwich.

must not panic
must terminate

import ./dates { GregorianDate, LunarDate, NearDay, Problem }
import ./sky { Sky }
import ./terms { SolarTerm }

// The time zones that these countries' calendars use today.
export const china = 480
export const japan = 540
export const korea = 540
export const vietnam = 420

// One day, in both calendars.
pub data CalendarDay {
  gregorian: GregorianDate,
  lunar: LunarDate,

  // How many days the lunar month has, which is 29 or 30.
  month_length: Int,

  // The last solar term that began on or before this day.
  solar_term: SolarTerm,
}

// Looks up a day by its Gregorian date. The zone is in minutes east of Greenwich.
export fn from_gregorian(date: GregorianDate, zone: Int) -> CalendarDay fails Problem {
  sky = dates.sky_over(zone)
  describe(sky, dates.day_of_gregorian(sky, date))
}

// Looks up a day by its lunar date. The zone is in minutes east of Greenwich.
export fn from_lunar(date: LunarDate, zone: Int) -> CalendarDay fails Problem {
  sky = dates.sky_over(zone)
  describe(sky, dates.day_of_lunar(sky, date))
}

fn describe(sky: Sky, day: NearDay) -> CalendarDay {
  CalendarDay {
    gregorian: dates.gregorian_date(day),
    lunar: dates.lunar_date(sky, day),
    month_length: sky.month_length(sky.lunation_on(day)),
    solar_term: terms.name_of(sky.term_on(day)),
  }
}
