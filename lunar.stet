// The East Asian lunisolar calendar, for a wall clock's firmware.
//
// Every function takes the calendar's time zone, in minutes east of Greenwich. In a list, each
// entry has its own.

must not panic
must terminate

import ./agenda { Listed, Row }
import ./dates { Calendar, GregorianDate, LunarDate, NearDay, Problem, SupportedDate }
import ./doubts { Doubts }
import ./entries { Entry }
import ./festivals
import ./months
import ./occasions { Anniversary, Countdown }
import ./sky { Sky }
import ./terms { SolarTerm }

// The time zones that these countries' calendars use today.
export const china = 480
export const japan = 540
export const korea = 540
export const vietnam = 420

// One day, in both calendars.
pub data CalendarDay {
  gregorian: GregorianDate,
  lunar: LunarDate,

  // How many days the lunar month has, which is 29 or 30.
  month_length: Int,

  // The last solar term that began on or before this day.
  solar_term: SolarTerm,
  uncertain: Uncertain,
}

// Which parts of an answer are only best estimates. Each is true if that part would be different,
// were some event that's too near midnight to call to fall on its other side.
pub data Uncertain {
  // Which lunar date goes with which Gregorian one.
  date: Bool,

  // The length of the month that has this Gregorian date, or of the one that has this lunar name.
  month_length: Bool,

  // The term on the date that was asked for. If that's a lunar date, it's also marked when it may
  // fall on a day in another term, or may not exist.
  solar_term: Bool,
}

// Looks up a day by its Gregorian date. The zone is in minutes east of Greenwich.
export fn from_gregorian(date: GregorianDate, zone: Int) -> CalendarDay fails Problem {
  claim never panics
  claim terminates

  sky = dates.sky_over(zone)
  describe(sky, dates.day_of_gregorian(sky, date), :gregorian)
}

// Looks up a day by its lunar date. The zone is in minutes east of Greenwich.
export fn from_lunar(date: LunarDate, zone: Int) -> CalendarDay fails Problem {
  claim never panics
  claim terminates

  sky = dates.sky_over(zone)
  describe(sky, dates.day_of_lunar(sky, date.checked()), :lunar)
}

// Counts the days until an anniversary is next kept, which may be today.
export fn next_anniversary(anniversary: Anniversary, today: GregorianDate, zone: Int) -> Countdown
    fails Problem {
  claim never panics
  claim terminates

  sky = dates.sky_over(zone)
  anniversary.checked().count_down(sky, today)
}

// Counts the days until a festival, which may be today. The festival is one of Festival's
// constants. It's taken as a plain number, since a corrupt Festival would stop the clock.
export fn next_festival(festival: Int, today: GregorianDate, zone: Int) -> Countdown fails Problem {
  claim never panics
  claim terminates

  sky = dates.sky_over(zone)
  festivals.occasion_numbered(festival).count_down(sky, today)
}

// Writes a row for each entry's next observance, which may be today. Rows go soonest first, with
// ties in the entries' order, and refused entries follow in theirs. If room runs out, the first
// rows of that order are written. The rows needn't be cleared, and mustn't overlap the other
// arguments.
export fn list_coming_days(entries: [Entry], today: GregorianDate, edit rows: [Row]) -> Listed {
  claim never panics
  claim terminates
  claim result.written == min(entries.size, rows.size)
  claim result.refused == entries.count(entry => agenda.is_refused(entry, today))
  claim agenda.are_first_rows(rows[..result.written], entries, today)
  claim rows[result.written..] == (old rows)[result.written..]
  claim agenda.hides_nothing(rows[..result.written], entries, today) by {
    agenda.first_rows_hide_nothing(rows[..result.written], entries, today)
  }

  agenda.list(entries, today, edit rows)
}

fn describe(sky: Sky, day: NearDay, asked_in: Calendar) -> CalendarDay {
  require dates.is_supported(sky, day)

  lunation = sky.lunation_on(day)
  lunar: SupportedDate = dates.lunar_date(sky, day)
  month_length = sky.month_length(lunation)
  term = sky.term_on(day)

  doubts = Doubts.about(sky, months.cycle_holding(sky, lunation))
  uncertain = Uncertain {
    date: doubts.allow(other => dates.lunar_date(other, day) != lunar),
    month_length: doubts.allow(other => {
      namesake = months.find(other, lunar.year, lunar.month, lunar.is_leap) else return true
      other.month_length(other.lunation_on(day)) != month_length
        or other.month_length(namesake) != month_length
    }),
    solar_term: doubts.allow(other => {
      asked_day = match asked_in {
        :gregorian => day
        :lunar => dates.find(other, lunar) else return true
      }

      other.term_on(asked_day) != term
    }),
  }

  CalendarDay {
    gregorian: dates.gregorian_date(day),
    lunar: lunar.for_firmware(),
    month_length,
    solar_term: terms.name_of(term),
    uncertain,
  }
}
