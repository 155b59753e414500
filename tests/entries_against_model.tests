// Compares birthdays and memorials with the rules in README.md, applied to the model's calendar.

import ../almanac
import ../dates { LunarDate }
import ../entries { Coming, Entry, LeapCustom, Observance }
import ../occasions { Anniversary, Countdown }
import ../sky { Zone }
import ./comparisons { close_calls, compare_countdown, is_in_range, lunation_at }
import ./helpers {
  birthday, gregorian, memorial, saved_gregorian, saved_lunar, yearless, zone_with_midnight_at,
}
import ./model { Calendars }

// The months of each outcome, for a year and those on each side of it.
fn calendars_around(year: Int, zone: Zone) -> List<List<model.Month>> {
  model.outcomes(year, zone).map(events => events.months())
}

data Observed { observance: Observance, number: Int, day: Int }

// A birth or a death, and what the family saves of it.
data Case { day: Int, date: LunarDate, is_lunar: Bool, is_memorial: Bool, custom: LeapCustom }

fn Case.entry(self, old_zone: Zone, zone: Zone) -> Entry {
  date = if @is_lunar {
    saved_lunar(@date, old_zone)
  } else {
    saved_gregorian(gregorian(@day), old_zone)
  }

  entry = if @is_memorial { memorial(date) } else { birthday(date) }
  Entry { ..entry, zone, custom: Int(@custom) }
}

// Returns the 49th and 100th days in one outcome. A date that doesn't exist there has neither.
fn Case.counted_days(self, months: [model.Month]) -> List<Observed> {
  first = if @is_lunar { model.day_of(months, @date) else return [] } else { @day }
  var days = List<Observed>()
  if @is_memorial {
    days.push(Observed { observance: :day_49, number: 0, day: first + 48 })
  }

  days + [Observed { observance: :day_100, number: 0, day: first + 99 }]
}

fn Case.anniversaries(self, months: [model.Month], around: Int) -> List<Observed> {
  is_leap = if @custom.name.starts_with("ordinary_month") { 0 } else { @date.is_leap }
  anniversary = Anniversary { month: @date.month, is_leap, day: @date.day }
  [around - 1, around, around + 1].filter(year => year > @date.year).map(year => {
    day = if @custom.name.ends_with("day_after") {
      model.day_kept_or_after(months, year, anniversary)
    } else {
      model.day_kept(months, year, anniversary)
    }

    Observed { observance: :anniversary, number: model.date_on(months, day).year - @date.year, day }
  })
}

// Tries the first and last day of each month of a year. It asks around the 49th and 100th days and
// the first anniversary, or else around a later one.
fn compare_year(year: Int, old_zone: Zone, kept_year: Int, zone: Zone) {
  then = calendars_around(year, old_zone)
  now = calendars_around(kept_year, zone)
  for month in then[0].filter(each_month => each_month.year == year) {
    for day in [month.start, month.start + month.length - 1] {
      for is_lunar in [false, true] {
        for is_memorial in [false, true] {
          for custom in LeapCustom.all {
            case = Case { day, date: model.date_on(then[0], day), is_lunar, is_memorial, custom }
            case.compare(case.entry(old_zone, zone), then, now, kept_year)
          }
        }
      }
    }
  }
}

fn Case.compare(self, entry: Entry, then: Calendars, now: Calendars, kept_year: Int) {
  counted = then.map(months => @counted_days(months))
  kept = now.map(months => @anniversaries(months, kept_year))
  outcomes = counted.flat_map(days => kept.map(anniversaries => days + anniversaries))
  may_be_another_date = not @is_lunar and then.any(months => model.date_on(months, @day) != @date)

  var todays = List<Int>()
  if kept_year == @date.year + 1 { todays.extend([@day - 1, @day]) }
  for observed in outcomes.join([]) {
    if max(observed.number, 1) != kept_year - @date.year { continue }
    todays.push_unique(observed.day)
    todays.push_unique(observed.day + 1)
  }

  for today in todays {
    next = outcomes.map(all => all.find_where(one => one.day >= today).map(index => all[index]))
    best = next[0] else panic("next year's is still to come")
    if not is_in_range(now[0], today, best.day) {
      expect entry.next(gregorian(today)) fails :out_of_range
      continue
    }

    is_uncertain = next.any(other => other?.day != best.day)
      or best.observance is :anniversary and may_be_another_date
    expect entry.next(gregorian(today)) == Coming {
      observance: best.observance,
      number: best.number,
      countdown: Countdown { date: gregorian(best.day), days_left: best.day - today, is_uncertain },
    }
  }
}

type EarlierYear = Int where 1900 <= it <= 2198

test "entries of any year and zones agree with the model" (
  a: EarlierYear,
  b: EarlierYear,
  old_zone: Zone,
  zone: Zone,
) {
  set_time_limit(120s)
  compare_year(a, old_zone, a + 1, zone)
  compare_year(min(a, b), old_zone, max(a, b) + 1, zone)
}

// Each year takes a different month, and puts midnight on its new moon.
test "entries that begin or are kept in a doubtful month agree with the model" {
  set_time_limit(120s)
  year = each(1900..2199)
  first = lunation_at(almanac.solar_term(24 * year + 4))
  zone = zone_with_midnight_at(almanac.new_moon(first + year % 13) + year % 2)
  compare_year(year, zone, year + 1, zone)
  if year > 1900 { compare_year(1900, 480, year, zone) }
}

test "entries whose month numbers hang on midnight agree with the model" {
  set_time_limit(120s)
  year = each(1900..2199)
  for call in close_calls(year) {
    for side in 0..=1 {
      compare_year(year, zone_with_midnight_at(call.term_minute + side), year + 1, 480)

      // It can also decide whether ordinary month 12 is the year's last.
      compare_days_after(year, zone_with_midnight_at(call.term_minute + side))
      compare_days_after(year, zone_with_midnight_at(call.moon_minute + side))
    }
  }
}

// Tries day 30 of every month with no year, around each day on which some outcome keeps it.
fn compare_days_after(year: Int, zone: Zone) {
  calendars = calendars_around(year, zone)
  for month in 1..=12 {
    for is_leap in 0..=1 {
      entry = Entry { ..birthday(yearless(month, 30, is_leap), :leap_month_if_any_day_after), zone }
      anniversary = Anniversary { month, is_leap: u8(is_leap), day: 30 }
      kept = calendars.map(months => {
        [year - 1, year, year + 1].map(y => model.day_kept_or_after(months, y, anniversary))
      })

      compare_countdown(year, calendars[0], kept, today => entry.next(today).countdown)
    }
  }
}

// The year's last month is the one that doesn't use the day after.
test "a day 30 that's kept on the day after agrees with the model around a doubtful New Year" {
  set_time_limit(120s)
  year = each(1900..=2200)
  first = lunation_at(almanac.solar_term(24 * year + 4))
  for lunation in first - 1..=first {
    for side in 0..=1 {
      compare_days_after(min(year, 2199), zone_with_midnight_at(almanac.new_moon(lunation) + side))
    }
  }
}
