// The spec's calendar, for any way that the events may really fall. It's only used by claims.
//
// It knows nothing of `Sky.moved` or of `Doubts`. Every new moon and every term has an error of its
// own, and the rules are applied to all of them.

part proofs/outcomes, proofs/kept

import ./almanac { Lunation, Minute, Term }
import ./dates { LunarDate, NearDay, SupportedDate }
import ./doubts { Doubts }
import ./festivals { Festival }
import ./months { CycleYear, Month, Name }
import ./occasions { Anniversary, Date, MissingDay, Occasion }
import ./terms { SolarTerm }
import ./sky {
  Day, Events, Sky, Zone, day_if, error_if, has_new_moon, has_term, is_too_near_midnight,
}

// How many minutes late each event is. One that isn't listed is on time, and an error that's beyond
// an event's margin counts as the margin.
pub spec data Outcome { zone: Zone, moon_errors: SpecMap<Int, Int>, term_errors: SpecMap<Int, Int> }

pub spec fn best_estimate(zone: Zone) -> Outcome {
  Outcome { zone, moon_errors: SpecMap<Int, Int>(), term_errors: SpecMap<Int, Int>() }
}

spec fn local_day(minute: Minute, error: Int, zone: Zone) -> Int {
  margin = almanac.margin(minute)
  (minute + max(-margin, min(error, margin)) + zone).floor_div(1440)
}

pub spec fn Outcome.new_moon_day(self, lunation: Lunation) -> Int {
  local_day(almanac.new_moon(lunation), @moon_errors.get(lunation) else 0, @zone)
}

pub spec fn Outcome.term_day(self, term: Term) -> Int {
  local_day(almanac.solar_term(term), @term_errors.get(term) else 0, @zone)
}

pub spec fn Outcome.month_length(self, lunation: Month) -> Int {
  @new_moon_day(lunation + 1) - @new_moon_day(lunation)
}

// This function and the next two are defined by their claims, which only one answer meets.
pub spec fn Outcome.month_on(self, day: Day) -> Lunation {
  opaque

  claim @new_moon_day(result) <= day < @new_moon_day(result + 1)

  nearest = almanac.mean_lunation_at((day + 15) * 1440)
  if @new_moon_day(nearest) <= day { nearest } else { nearest - 1 }
}

pub spec fn Outcome.term_on(self, day: Day) -> Term {
  opaque

  claim @term_day(result) <= day < @term_day(result + 1)

  nearest = almanac.mean_term_at((day + 8) * 1440)
  if @term_day(nearest) <= day { nearest } else { nearest - 1 }
}

spec fn Outcome.cycle_of(self, lunation: Month) -> CycleYear {
  opaque

  claim @eleventh_month(result - 1) <= lunation < @eleventh_month(result)

  @term_on(@new_moon_day(lunation + 1) - 1) / 24
}

// The month that has the winter solstice at the end of a Gregorian year.
spec fn Outcome.eleventh_month(self, year: Int) -> Lunation {
  require 1898 <= year <= 2201

  @month_on(@term_day(24 * (year + 1)))
}

spec fn Outcome.has_major_term(self, lunation: Lunation) -> Bool {
  opaque

  require lunation <= 2500

  any term: Term {
    term % 2 == 0 and @new_moon_day(lunation) <= @term_day(term) < @new_moon_day(lunation + 1)
  }
}

// True if a month is the first without a major term, of thirteen that lead up to a year's eleventh.
spec fn Outcome.is_leap(self, year: CycleYear, lunation: Int) -> Bool {
  opaque

  first = @eleventh_month(year - 1)
  @eleventh_month(year) - first == 13
    and first <= lunation < first + 13
    and not @has_major_term(lunation)
    and every earlier in first..lunation { @has_major_term(earlier) }
}

// Months are counted on from the eleventh, and a leap month repeats the number before it.
pub spec fn Outcome.name_of(self, lunation: Month) -> Name {
  opaque

  year = @cycle_of(lunation)
  first = @eleventh_month(year - 1)
  leaps = if any month in first..=lunation { @is_leap(year, month) } { 1 } else { 0 }
  count = 11 + lunation - first - leaps
  is_leap = @is_leap(year, lunation)
  if count <= 12 { return Name { year: year - 1, month: count, is_leap } }
  Name { year, month: count - 12, is_leap }
}

// A NearDay, or the day before one.
pub type NearDayOrEve = Int where -25_568 <= it <= 84_370

pub spec fn Outcome.date_on(self, day: NearDayOrEve) -> LunarDate {
  lunation = @month_on(day)
  Name { year, month, is_leap } = @name_of(lunation)
  LunarDate { year, month, is_leap: u8(is_leap), day: day - @new_moon_day(lunation) + 1 }
}

// True if some month has this name and this many days.
pub spec fn Outcome.has_month(self, name: Name, length: Int) -> Bool {
  opaque

  any lunation: Month {
    @name_of(lunation) == name and @month_length(lunation) == length
  }
}

pub spec fn Outcome.has_date(self, date: LunarDate) -> Bool {
  opaque

  LunarDate { year, month, is_leap, day } = date
  is_leap <= 1 and any lunation: Month {
    @name_of(lunation) == Name { year, month, is_leap: is_leap == 1 }
      and 1 <= day <= @month_length(lunation)
  }
}

// True if some day has this date and is in this term.
pub spec fn Outcome.has_date_in(self, date: LunarDate, term: SolarTerm) -> Bool {
  opaque

  any day: NearDay {
    @date_on(day) == date and (@term_on(day) + 21) % 24 == Int(term)
  }
}

// The days on which an anniversary is kept, as README.md describes them.
pub spec fn Outcome.is_anniversary(self, anniversary: Anniversary, day: NearDayOrEve) -> Bool {
  date = @date_on(day)
  leap_month = LunarDate { year: date.year, month: anniversary.month, is_leap: 1, day: 1 }
  date.month == anniversary.month
    and date.is_leap == u8(anniversary.is_leap == 1 and @has_date(leap_month))
    and date.day == min(anniversary.day, @month_length(@month_on(day)))
}

// An anniversary, and what its family does when day 30 is missing.
pub spec data Keeping { anniversary: Anniversary, if_missing: MissingDay }

// True if day 30 would be kept on this day 29, but the family chose the day after, and the year has
// one.
spec fn Outcome.puts_off(self, keeping: Keeping, day: NearDayOrEve) -> Bool {
  keeping.if_missing is :day_after
    and keeping.anniversary.day == 30
    and @is_anniversary(keeping.anniversary, day)
    and @date_on(day).day == 29
    and not @is_eve(day)
}

pub spec fn Outcome.is_kept(self, keeping: Keeping, day: NearDay) -> Bool {
  @puts_off(keeping, day - 1)
    or @is_anniversary(keeping.anniversary, day) and not @puts_off(keeping, day)
}

pub spec fn Outcome.is_festival(self, festival: Festival, day: NearDay) -> Bool {
  match festival {
    :new_year => @is_ordinary(1, 1, day)
    :lantern => @is_ordinary(1, 15, day)
    :qingming => @begins(:clear_and_bright, day)
    :dragon_boat => @is_ordinary(5, 5, day)
    :double_seventh => @is_ordinary(7, 7, day)
    :ghost => @is_ordinary(7, 15, day)
    :mid_autumn => @is_ordinary(8, 15, day)
    :double_ninth => @is_ordinary(9, 9, day)
    :winter_solstice => @begins(:winter_solstice, day)
    :laba => @is_ordinary(12, 8, day)
    :new_years_eve => @is_eve(day)
  }
}

spec fn Outcome.is_ordinary(self, month: Int, day_of_month: Int, day: NearDay) -> Bool {
  date = @date_on(day)
  date.month == month and date.is_leap == 0 and date.day == day_of_month
}

// Term 0 is a winter solstice, which has place 21 in the traditional order.
spec fn Outcome.begins(self, name: SolarTerm, day: NearDay) -> Bool {
  term = @term_on(day)
  @term_day(term) == day and (term + 21) % 24 == Int(name)
}

// True if ordinary month 1 begins on the next day.
spec fn Outcome.is_eve(self, day: NearDayOrEve) -> Bool {
  next = @month_on(day) + 1
  @new_moon_day(next) == day + 1 and @name_of(next).month == 1 and not @name_of(next).is_leap
}
