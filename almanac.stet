// The minute of every new moon and solar term that the calendar needs.
//
// The tables are worked out from astronomy/ whenever the library is built, so the clock itself does
// no floating-point arithmetic. The build also checks each entry against its table's `where`, which
// is all that the proofs know of the sky.

import ./astronomy/earth
import ./astronomy/moon
import ./astronomy/sun

pub const minutes_per_day = 1440

// Counts new moons from that of January 6, 2000. The range runs from 1898 to 2202.
pub type Lunation = Int where first_lunation <= it <= last_lunation

// Counts solar terms, so that `24 * year` is the winter solstice just before a Gregorian year. The
// even ones are the major terms.
pub type Term = Int where first_term <= it <= last_term

// Counts minutes of Universal Time from the start of 1970. The range runs from 1890 to 2210.
pub type Minute = Int where -80 * minutes_per_year <= it < 240 * minutes_per_year

const first_lunation = -1260
const last_lunation = 2510
const first_term = 24 * 1898
const last_term = 24 * 2203

// Returns the minute in which the moon is new.
pub fn new_moon(lunation: Lunation) -> Minute {
  claim (result - mean_new_moon(lunation)).abs() <= moon_wander

  new_moons[lunation - first_lunation]
}

// Returns the minute in which the sun reaches a term.
pub fn solar_term(term: Term) -> Minute {
  claim (result - mean_solar_term(term)).abs() <= sun_wander

  solar_terms[term - first_term]
}

// Returns the lunation that a steady moon would be in.
pub fn mean_lunation_at(minute: Minute) -> Int {
  (minute - mean_new_moon(0)).floor_div(minutes_per_lunation)
}

// Returns the last term that a steady sun would have reached.
pub fn mean_term_at(minute: Minute) -> Int {
  48_000 + ((minute - mean_solar_term(48_000)) * 24).floor_div(minutes_per_year)
}

// Returns how many minutes early or late an event may really be. One covers the series, and from
// 2025 there's another for each 25 years, since the earth's spin can't be foreseen.
pub fn margin(minute: Minute) -> Int {
  claim 1 <= result <= 9

  // Up to 2200, each of those steps has six leap days.
  start_of_2025 = 20_089 * minutes_per_day
  step = (25 * 365 + 6) * minutes_per_day
  if minute < start_of_2025 { 1 } else { 2 + (minute - start_of_2025) / step }
}

// A moon and a sun that moved steadily would have these periods, and the real ones never get
// further from them than these numbers of minutes.
const minutes_per_lunation = 42_524
const minutes_per_year = 525_949
const moon_wander = 1000
const sun_wander = 3000

fn mean_new_moon(lunation: Lunation) -> Int { 15_786_140 + lunation * minutes_per_lunation }
fn mean_solar_term(term: Term) -> Int { 15_763_520 + (term - 48_000) * minutes_per_year / 24 }

const lunation_count = last_lunation - first_lunation + 1
const term_count = last_term - first_term + 1

type NewMoons = [i32; lunation_count]
  where (every i in 0..lunation_count {
    (it[i] - mean_new_moon(first_lunation + i)).abs() <= moon_wander
  })
    and every i in 1..lunation_count {
      29 * minutes_per_day + 360 <= Int(it[i]) - it[i - 1] <= 30 * minutes_per_day - 180
    }

type SolarTerms = [i32; term_count]
  where every i in 0..term_count {
    (it[i] - mean_solar_term(first_term + i)).abs() <= sun_wander
  }

const new_moons: NewMoons =
  tabulate<lunation_count>(first_lunation, moon.new_moon) else panic("a series diverged")

const solar_terms: SolarTerms =
  tabulate<term_count>(first_term, sun.solar_term) else panic("a series diverged")

fn tabulate<count>(first: i32, julian_day_of: fn(Int) -> F64) -> [i32; count]? {
  var minutes: [i32; count] = [0; count]
  for i in 0..count {
    minute = try earth.universal_minutes(julian_day_of(first + i)).floor().to_int()
    minutes[i] = try i32.of(minute)
  }

  minutes
}
