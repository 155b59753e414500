// What the two comparisons with the model share.

import ../almanac { Lunation }
import ../dates { GregorianDate, Problem }
import ../occasions { Countdown }
import ../sky { Sky }
import ./helpers { gregorian }
import ./model

// Returns the month that a minute is in, in Greenwich.
pub fn lunation_at(minute: Int) -> Lunation { Sky { zone: 0 }.lunation_on(minute.floor_div(1440)) }

// A major term that's within a day of a new moon. Midnight can then decide which month has the
// term, and so move a date by a whole month.
pub data CloseCall { term: Int, term_minute: Int, moon_minute: Int }

// Returns the close calls among the twelve major terms from February of a year.
pub fn close_calls(year: Int) -> List<CloseCall> {
  var calls = List<CloseCall>()
  for term in 24 * year + 4..24 * year + 28 by 2 {
    term_minute = almanac.solar_term(term)
    moon_minute = almanac.new_moon(lunation_at(term_minute + 2 * 1440))
    if (term_minute - moon_minute).abs() <= 1440 {
      calls.push(CloseCall { term, term_minute, moon_minute })
    }
  }

  calls
}

// True if a countdown can run between these days, by the best estimate's months.
pub fn is_in_range(months: [model.Month], today: Int, end: Int) -> Bool {
  [today, end].all(day => 1900 <= model.date_on(months, day).year <= 2199)
}

// For each outcome, `kept` has an occasion's day last year, this year and next. The answer can only
// change around those days, so this asks there, up to the year's end, and at both ends of the year.
pub fn compare_countdown(
  year: Int,
  months: [model.Month],
  kept: [List<Int>],
  count_down: fn(GregorianDate) -> Countdown fails Problem,
) {
  last_day = model.last_day(months, year)
  var todays: List<Int> = [model.last_day(months, year - 1) + 1, last_day]
  for days in kept {
    for today in [days[0], days[0] + 1, days[1], days[1] + 1] { todays.push_unique(today) }
    for today in [days[2], days[2] + 1] {
      if today <= last_day { todays.push_unique(today) }
    }
  }

  for today in todays {
    // In an outcome where New Year comes a month sooner, even next year's may be over.
    next = kept.map(days => days.find_where(day => day >= today).map(index => days[index]))
    best = next[0] else panic("next year's is still to come")
    if not is_in_range(months, today, best) {
      expect count_down(gregorian(today)) fails :out_of_range
      continue
    }

    expect count_down(gregorian(today)) == Countdown {
      date: gregorian(best),
      days_left: best - today,
      is_uncertain: next.any(day => day != best),
    }
  }
}
