// A slow calendar that's written from the spec's words. It shares only the almanac's minutes with
// the library, and works on plain lists of the days on which events fall.

import time
import ../almanac
import ../dates { LunarDate }
import ../occasions { Anniversary }

// The days of the new moons and the solar terms around a lunar year. The terms run from one winter
// solstice to the fourth after it, and the year's months 1 to 10 follow the second.
pub data Events { year: Int, new_moons: List<Int>, terms: List<Int> }

// Returns how many minutes early or late README.md says that an event may be.
pub fn margin_at(minute: Int) -> Int {
  year = time.Date.from_day_number(minute.floor_div(1440)).year
  1 + [2025, 2050, 2075, 2100, 2125, 2150, 2175, 2200].count(step => step <= year)
}

// Returns every way that those events may fall. The best estimate comes first.
pub fn outcomes(year: Int, zone: Int) -> List<Events> {
  terms = List.filled_by(4 * 24 + 1, i => almanac.solar_term(24 * (year - 1) + i))
  first_lunation = ((year - 2001) * 123_683).floor_div(10_000) - 3
  new_moons = List.filled_by(55, i => almanac.new_moon(first_lunation + i))

  var all: List<List<Int>> = [[]]
  for minute in new_moons + terms {
    margin = margin_at(minute)
    var days = List<Int>()
    for error in [0, -margin, margin] { days.push_unique((minute + error + zone).floor_div(1440)) }
    if days.size == 1 {
      for edit outcome in all { outcome.push(days[0]) }
    } else {
      all = all.flat_map(outcome => days.map(day => outcome + [day]))
    }
  }

  all.map(days => Events { year, new_moons: days[..55], terms: days[55..] })
}

pub data Month { year: Int, number: Int, is_leap: Bool, start: Int, length: Int }

// The months of each outcome, in the order of `outcomes`.
pub type Calendars = [List<Month>]

// Returns the months from the first eleventh month up to the last.
pub fn Events.months(self) -> List<Month> {
  var months = List<Month>(), year = @year - 2, number = 10
  for solstice in 0..4 {
    from = @month_of(@terms[24 * solstice])
    to = @month_of(@terms[24 * solstice + 24])
    var needs_leap = to - from == 13
    for index in from..to {
      (start, end) = (@new_moons[index], @new_moons[index + 1])
      is_leap = needs_leap and not @terms.chunks(2).any(pair => start <= pair[0] < end)
      if is_leap {
        needs_leap = false
      } else {
        year += number / 12
        number = number % 12 + 1
      }

      months.push(Month { year, number, is_leap, start, length: end - start })
    }
  }

  months
}

fn Events.month_of(self, day: Int) -> Int { @new_moons.count(start => start <= day) - 1 }

// Returns the place of a day's term in the traditional order, where the winter solstice is 21.
pub fn Events.term_on(self, day: Int) -> Int {
  (20 + @terms.partition_point(start => start <= day)) % 24
}

pub fn month_on(months: [Month], day: Int) -> Month {
  months[months.partition_point(month => month.start <= day) - 1]
}

pub fn date_on(months: [Month], day: Int) -> LunarDate {
  Month { year, number, is_leap, start, .. } = month_on(months, day)
  LunarDate { year, month: number, is_leap: u8(is_leap), day: day - start + 1 }
}

pub fn find(months: [Month], year: Int, number: Int, is_leap: Bool) -> Month? {
  months.first_where(month => (month.year, month.number, month.is_leap) == (year, number, is_leap))
}

pub fn day_of(months: [Month], date: LunarDate) -> Int? {
  month = try find(months, date.year, date.month, date.is_leap == 1)
  if date.day <= month.length { month.start + date.day - 1 } else { none }
}

pub fn day_kept(months: [Month], year: Int, anniversary: Anniversary) -> Int {
  namesakes = months.filter(month => month.year == year and month.number == anniversary.month)
  month = namesakes[if anniversary.is_leap == 1 { namesakes.size - 1 } else { 0 }]
  month.start + min(anniversary.day, month.length) - 1
}

// The same, for a family that keeps a missing day 30 on the day after day 29. In the year's last
// month, it stays on day 29.
pub fn day_kept_or_after(months: [Month], year: Int, anniversary: Anniversary) -> Int {
  day = day_kept(months, year, anniversary)
  if day == last_day(months, year) { return day }
  if anniversary.day == 30 and date_on(months, day).day == 29 { day + 1 } else { day }
}

pub fn last_day(months: [Month], year: Int) -> Int {
  month = months.last_where(each_month => each_month.year == year) else panic("it isn't modeled")
  month.start + month.length - 1
}
