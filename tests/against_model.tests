// Compares every answer, and every mark of uncertainty, with the model's.

import ../almanac
import ../dates { LunarDate }
import ../festivals { Festival }
import ../lunar
import ../occasions { Anniversary }
import ../sky { Zone }
import ./comparisons { close_calls, compare_countdown, lunation_at }
import ./helpers { gregorian, zone_with_midnight_at }
import ./model { Calendars }

type Year = Int where 1900 <= it <= 2199

fn compare_year(year: Year, zone: Zone) {
  outcomes = model.outcomes(year, zone)
  calendars = outcomes.map(events => events.months())
  compare_days(year, zone, outcomes, calendars)
  compare_refusals(year, zone, calendars)
  if year < 2199 { compare_countdowns(year, zone, outcomes, calendars) }
}

fn compare_days(year: Year, zone: Zone, outcomes: [model.Events], calendars: Calendars) {
  for month in calendars[0].filter(each_month => each_month.year == year) {
    for day in month.start..month.start + month.length {
      date = model.date_on(calendars[0], day)
      term = outcomes[0].term_on(day)
      answer = lunar.from_gregorian(gregorian(day), zone)
      expect answer.lunar == date and answer.month_length == month.length
      expect Int(answer.solar_term) == term
      expect answer.uncertain == lunar.Uncertain {
        date: calendars.any(months => model.date_on(months, day) != date),
        month_length: calendars.any(months => {
          model.month_on(months, day).length != month.length
            or model.find(months, year, month.number, month.is_leap)?.length != month.length
        }),
        solar_term: outcomes.any(events => events.term_on(day) != term),
      }

      // The lunar date may be on another day in some outcome, or on none.
      var uncertain = lunar.Uncertain { ..answer.uncertain, solar_term: false }
      for index, events in outcomes {
        if model.day_of(calendars[index], date).map(other => events.term_on(other)) != term {
          uncertain.solar_term = true
        }
      }

      expect lunar.from_lunar(date, zone) == lunar.CalendarDay { ..answer, uncertain }
    }
  }
}

fn compare_refusals(year: Year, zone: Zone, calendars: Calendars) {
  for month in 1..=12 {
    for (is_leap, day) in [(false, 30), (true, 1), (true, 30)] {
      exists = calendars.map(months => {
        model.find(months, year, month, is_leap) is some(found) and day <= found.length
      })

      if exists[0] { continue }
      date = LunarDate { year, month, is_leap: u8(is_leap), day }
      if exists.has(true) {
        expect lunar.from_lunar(date, zone) fails :doubtful_date
      } else {
        expect lunar.from_lunar(date, zone) fails :no_such_date
      }
    }
  }
}

fn compare_countdowns(year: Year, zone: Zone, outcomes: [model.Events], calendars: Calendars) {
  years = [year - 1, year, year + 1]
  best = calendars[0]
  for month in 1..=12 {
    for (is_leap, day) in [(false, 1), (false, 30), (true, 1), (true, 30)] {
      anniversary = Anniversary { month, is_leap: u8(is_leap), day }
      kept = calendars.map(months => years.map(y => model.day_kept(months, y, anniversary)))
      compare_countdown(year, best, kept, today => lunar.next_anniversary(anniversary, today, zone))
    }
  }

  eves = calendars.map(months => years.map(y => model.last_day(months, y)))
  compare_countdown(
    year,
    best,
    eves,
    today => lunar.next_festival(Int(Festival.new_years_eve), today, zone),
  )
  for (festival, term) in [(Festival.qingming, 7), (Festival.winter_solstice, 24)] {
    kept = outcomes.map(events => [0, 24, 48].map(start => events.terms[start + term]))
    compare_countdown(year, best, kept, today => lunar.next_festival(Int(festival), today, zone))
  }
}

test "any year in any zone agrees with the model" (year: Year, zone: Zone) {
  compare_year(year, zone)
}

// A random year seldom has a doubtful month number, so this takes every close call, and puts
// midnight on its term and then on its new moon.
test "years whose month numbers hang on midnight agree with the model" {
  set_time_limit(120s)
  year = each(1900..2200)
  for call in close_calls(year) {
    for minute in [call.term_minute, call.moon_minute + 1] {
      zone = zone_with_midnight_at(minute)
      compare_year(year, zone)
      if call.term % 24 <= 2 and year < 2199 { compare_year(year + 1, zone) }
    }
  }
}

// The library only looks for doubts within one cycle, so its ends are where it could miss one.
test "years with a doubtful event near the winter solstice agree with the model" {
  set_time_limit(120s)
  year = each(1900..2200)
  solstice = 24 * (year + 1)
  lunation = lunation_at(almanac.solar_term(solstice))
  for step in -1..=1 {
    compare_year(year, zone_with_midnight_at(almanac.new_moon(lunation + step)))
    compare_year(year, zone_with_midnight_at(almanac.solar_term(solstice - 1 + step)))
  }
}
