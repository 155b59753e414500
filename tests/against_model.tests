// Compares every answer, and every mark of uncertainty, with the model's.

import ../almanac
import ../dates { GregorianDate, LunarDate, Problem }
import ../festivals { Festival }
import ../lunar
import ../occasions { Anniversary, Countdown }
import ../sky { Sky, Zone }
import ./helpers { gregorian, zone_with_midnight_at }
import ./model

type Year = Int where 1900 <= it <= 2199

fn compare_year(year: Year, zone: Zone) {
  outcomes = model.outcomes(year, zone)
  calendars = outcomes.map(events => events.months())
  compare_days(year, zone, outcomes, calendars)
  compare_refusals(year, zone, calendars)
  if year < 2199 { compare_countdowns(year, zone, outcomes, calendars) }
}

// The months of each outcome.
type Calendars = [List<model.Month>]

fn compare_days(year: Year, zone: Zone, outcomes: [model.Events], calendars: Calendars) {
  for month in calendars[0].filter(each_month => each_month.year == year) {
    for day in month.start..month.start + month.length {
      date = model.date_on(calendars[0], day)
      term = outcomes[0].term_on(day)
      answer = lunar.from_gregorian(gregorian(day), zone)
      expect answer.lunar == date and answer.month_length == month.length
      expect Int(answer.solar_term) == term
      expect answer.uncertain == lunar.Uncertain {
        date: calendars.any(months => model.date_on(months, day) != date),
        month_length: calendars.any(months => {
          model.month_on(months, day).length != month.length
            or model.find(months, year, month.number, month.is_leap)?.length != month.length
        }),
        solar_term: outcomes.any(events => events.term_on(day) != term),
      }

      // The lunar date may be on another day in some outcome, or on none.
      var uncertain = lunar.Uncertain { ..answer.uncertain, solar_term: false }
      for index, events in outcomes {
        if model.day_of(calendars[index], date).map(other => events.term_on(other)) != term {
          uncertain.solar_term = true
        }
      }

      expect lunar.from_lunar(date, zone) == lunar.CalendarDay { ..answer, uncertain }
    }
  }
}

fn compare_refusals(year: Year, zone: Zone, calendars: Calendars) {
  for month in 1..=12 {
    for (is_leap, day) in [(false, 30), (true, 1), (true, 30)] {
      exists = calendars.map(months => {
        model.find(months, year, month, is_leap) is some(found) and day <= found.length
      })

      if exists[0] { continue }
      date = LunarDate { year, month, is_leap: u8(is_leap), day }
      if exists.has(true) {
        expect lunar.from_lunar(date, zone) fails :doubtful_date
      } else {
        expect lunar.from_lunar(date, zone) fails :no_such_date
      }
    }
  }
}

fn compare_countdowns(year: Year, zone: Zone, outcomes: [model.Events], calendars: Calendars) {
  years = [year - 1, year, year + 1]
  own_months = calendars[0].filter(month => month.year == year)
  span = (own_months[0].start, own_months[0].start + own_months.sum(month => month.length))
  for month in 1..=12 {
    for (is_leap, day) in [(false, 1), (false, 30), (true, 1), (true, 30)] {
      anniversary = Anniversary { month, is_leap: u8(is_leap), day }
      kept = calendars.map(months => years.map(y => model.day_kept(months, y, anniversary)))
      compare_countdown(span, kept, today => lunar.next_anniversary(anniversary, today, zone))
    }
  }

  eves = calendars.map(months => years.map(y => model.last_day(months, y)))
  compare_countdown(
    span,
    eves,
    today => lunar.next_festival(Int(Festival.new_years_eve), today, zone),
  )
  for (festival, term) in [(Festival.qingming, 7), (Festival.winter_solstice, 24)] {
    kept = outcomes.map(events => [0, 24, 48].map(start => events.terms[start + term]))
    compare_countdown(span, kept, today => lunar.next_festival(Int(festival), today, zone))
  }
}

// For each outcome, `kept` has an occasion's day last year, this year and next. The answer can only
// change around those days, so this asks there and at both ends of the year's span.
fn compare_countdown(
  span: (Int, Int),
  kept: [List<Int>],
  count_down: fn(GregorianDate) -> Countdown fails Problem,
) {
  var todays: List<Int> = [span.0, span.1 - 1]
  for day in kept.join([]) {
    for today in day..=day + 1 {
      if span.0 <= today < span.1 { todays.push_unique(today) }
    }
  }

  for today in todays {
    // In an outcome where New Year comes a month sooner, even next year's may be over.
    next = kept.map(days => days.find_where(day => day >= today).map(index => days[index]))
    best = next[0] else panic("next year's is still to come")
    expect count_down(gregorian(today)) == Countdown {
      date: gregorian(best),
      days_left: best - today,
      is_uncertain: next.any(day => day != best),
    }
  }
}

test "any year in any zone agrees with the model" (year: Year, zone: Zone) {
  compare_year(year, zone)
}

// A random year seldom has a doubtful month number, so this finds every major term that's within a
// day of a new moon, and puts midnight on one and then the other.
test "years whose month numbers hang on midnight agree with the model" {
  set_time_limit(120s)
  decade = each(190..220)
  for term in 240 * decade + 4..240 * decade + 244 by 2 {
    minute = almanac.solar_term(term)
    moon = almanac.new_moon(Sky { zone: 0 }.lunation_on(minute.floor_div(1440) + 2))
    if (minute - moon).abs() > 1440 { continue }

    year = (term - 4) / 24
    for zone in [zone_with_midnight_at(minute), zone_with_midnight_at(moon + 1)] {
      compare_year(year, zone)
      if term % 24 <= 2 and year < 2199 { compare_year(year + 1, zone) }
    }
  }
}

// The library only looks for doubts within one cycle, so its ends are where it could miss one.
test "years with a doubtful event near the winter solstice agree with the model" {
  set_time_limit(120s)
  year = each(1900..2200)
  solstice = 24 * (year + 1)
  lunation = Sky { zone: 0 }.lunation_on(almanac.solar_term(solstice).floor_div(1440))
  for step in -1..=1 {
    compare_year(year, zone_with_midnight_at(almanac.new_moon(lunation + step)))
    compare_year(year, zone_with_midnight_at(almanac.solar_term(solstice - 1 + step)))
  }
}
