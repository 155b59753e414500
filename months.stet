// Gives each month its number, and decides which ones are leap months.

part proofs/months

import ./almanac { Lunation, Term }
import ./sky { Sky }

// A leap month has the number of the month before it.
pub data Name { year: Int, month: Int, is_leap: Bool }

pub type Number = Int where 1 <= it <= 12

// The lunar years that can be named, and their lunations. They reach a year past each end of the
// supported ones, since a countdown looks that far.
pub type Year = Int where 1899 <= it <= 2200
pub type Month = Int where -1249 <= it <= 2495

// A cycle runs from one eleventh month up to the next, which is `end`.
data Cycle { first: Lunation, end: Lunation, leap: Lunation? }

// A cycle is known by the year whose months 1 to 10 are in it.
pub type CycleYear = Int where 1899 <= it <= 2201

pub fn name_of(sky: Sky, lunation: Month) -> Name {
  claim 1 <= result.month <= 12
  claim if 1899 <= result.year <= 2200 {
    find(sky, result.year, result.month, result.is_leap) == lunation
  }

  year = cycle_holding(sky, lunation)
  Cycle { first, leap, .. } = cycle(sky, year)
  leaps = if leap is some(repeat) and repeat <= lunation { 1 } else { 0 }
  month = 11 + lunation - first - leaps
  is_leap = leap == some(lunation)
  if month <= 12 { return Name { year: year - 1, month, is_leap } }
  Name { year, month: month - 12, is_leap }
}

// Returns the month that has a name, or none for a leap month that its year doesn't have.
pub fn find(sky: Sky, year: Year, month: Number, is_leap: Bool) -> Month? {
  claim if result is some(lunation) { name_of(sky, lunation) == Name { year, month, is_leap } }

  ordinary = find_ordinary(sky, year, month)
  proof month_is_in_one_cycle(sky, ordinary, cycle_naming(year, month))
  proof if cycle(sky, cycle_naming(year, month)).leap == some(ordinary + 1) {
    month_is_in_one_cycle(sky, ordinary + 1, cycle_naming(year, month))
  }

  if not is_leap { return ordinary }
  if cycle(sky, cycle_naming(year, month)).leap == some(ordinary + 1) { ordinary + 1 } else { none }
}

// Returns the month that has a number and isn't a leap month.
pub fn find_ordinary(sky: Sky, year: Year, month: Number) -> Month {
  Cycle { first, leap, .. } = cycle(sky, cycle_naming(year, month))
  without_leap = first + (month + 1) % 12
  if leap is some(repeat) and repeat <= without_leap { without_leap + 1 } else { without_leap }
}

// Returns the cycle that a month number is in.
pub fn cycle_naming(year: Year, month: Number) -> CycleYear {
  if month >= 11 { year + 1 } else { year }
}

// Returns the cycle that a month is in, which goes by the last solstice before the month ends.
pub fn cycle_holding(sky: Sky, lunation: Month) -> CycleYear {
  claim solstice_month(sky, result - 1) <= lunation < solstice_month(sky, result)

  last_day = sky.new_moon_day(lunation + 1) - 1
  sky.term_on(last_day) / 24
}

fn cycle(sky: Sky, year: CycleYear) -> Cycle {
  claim result.first == solstice_month(sky, year - 1) and result.end == solstice_month(sky, year)
  claim result.end - result.first == if result.leap is none { 12 } else { 13 }
  claim if result.leap is some(leap) {
    result.first < leap < result.end
      and not has_major_term(sky, leap)
      and every earlier in result.first + 1..leap { has_major_term(sky, earlier) }
  }

  first = solstice_month(sky, year - 1)
  end = solstice_month(sky, year)

  // Twelve months share the eleven major terms between the solstices, so one of them has none.
  proof solstice_is_counted_in_its_month(sky, year - 1)
  proof solstice_is_counted_in_its_month(sky, year)
  leap = if end - first == 13 { first_without_major_term(sky, first + 1, end) } else { none }
  Cycle { first, end, leap }
}

// Returns the month that has the winter solstice at the end of a Gregorian year.
pub fn solstice_month(sky: Sky, year: Int) -> Lunation {
  require 1898 <= year <= 2201

  sky.lunation_on(sky.term_day(24 * (year + 1)))
}

fn first_without_major_term(sky: Sky, from: Lunation, end: Lunation) -> Lunation? {
  require -1252 <= from <= end <= 2500
  claim if result is some(found) { from <= found < end and not has_major_term(sky, found) }
  claim every earlier in from..(result else end) { has_major_term(sky, earlier) }
  claim if result is none {
    major_terms_before(sky, end) - major_terms_before(sky, from) >= end - from
  }

  for lunation in from..end {
    invariant major_terms_before(sky, lunation) - major_terms_before(sky, from) >= lunation - from

    proof counting_finds_major_terms(sky, lunation)
    if major_terms_before(sky, lunation + 1) == major_terms_before(sky, lunation) {
      return lunation
    }
  }

  none
}

// Only days count, so a term that's hours before a new moon is in the month that begins that day.
fn major_terms_before(sky: Sky, lunation: Lunation) -> Int {
  require -1252 <= lunation <= 2500

  sky.term_on(sky.new_moon_day(lunation) - 1) / 2
}

pub spec fn has_major_term(sky: Sky, lunation: Lunation) -> Bool {
  opaque

  require lunation <= 2500

  any term: Term {
    term % 2 == 0
      and sky.new_moon_day(lunation) <= sky.term_day(term) < sky.new_moon_day(lunation + 1)
  }
}
