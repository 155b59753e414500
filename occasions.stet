// Things that come once in each lunar year, and how long it is until the next one.

part proofs/occasions

import ./dates { GregorianDate, NearDay, Problem }
import ./doubts { Doubts }
import ./months
import ./sky { Day, Sky }

// A lunar date that's kept every year, such as a birthday. In a year without its leap month, it's
// kept in the ordinary month of that number. In a month without its day, it's kept on the last day.
pub data Anniversary {
  month: Int,

  // 1 in a leap month, and otherwise 0.
  is_leap: u8,
  day: Int,
}

pub data Countdown {
  // The day on which it's next kept.
  date: GregorianDate,

  // This is 0 on the day itself.
  days_left: Int,

  // True if an event that's too near midnight to call could make it another day.
  is_uncertain: Bool,
}

// When in its year something is kept.
pub type Occasion =
  | on_date(Date)
  // The day of the term that's this many after the winter solstice before the year.
  | on_term(TermOfYear)
  // This isn't always in ordinary month 12, since that can have a leap month after it.
  | last_day_of_year

// An anniversary whose numbers are in range.
pub data Date {
  month: months.Number,
  is_leap: Bool = false,
  day: DayOfMonth,
  if_missing: MissingDay = :day_29,
}

// When day 30 is kept, in a month that has only 29 days. In the year's last month it's always day
// 29, since the day after is in another year.
pub type MissingDay = day_29 | day_after

pub type DayOfMonth = Int where 1 <= it <= 30

// These begin at the spring equinox, since an earlier term can be too near New Year.
pub type TermOfYear = Int where 6 <= it <= 24

pub fn day_of_month(saved: Int) -> DayOfMonth fails Problem {
  DayOfMonth.of(saved) else fail :no_such_date
}

pub fn Anniversary.checked(self) -> Occasion fails Problem {
  month = dates.month_number(@month)
  day = day_of_month(@day)
  :on_date(Date { month, is_leap: dates.leap_flag(@is_leap), day })
}

// The supported years, and the one before them.
pub type Year = Int where 1899 <= it <= 2199

// The supported years, and the one after them.
pub type DueYear = Int where 1900 <= it <= 2200

pub fn Occasion.day_in(self, sky: Sky, year: Year) -> Day {
  claim never panics
  claim terminates

  match self {
    :on_date(date) => {
      Date { month, is_leap, .. } = date
      lunation = months.find(sky, year, month, is_leap) else months.find_ordinary(sky, year, month)
      sky.new_moon_day(lunation) + date.day_in_month(sky, year, lunation) - 1
    }
    :on_term(term) => sky.term_day(24 * year + term)
    :last_day_of_year => sky.new_moon_day(months.find_ordinary(sky, year + 1, 1)) - 1
  }
}

// Returns the day on which it's kept, counting the first of its month as 1. So in a short month, 30
// is the day after day 29.
fn Date.day_in_month(self, sky: Sky, year: Year, lunation: months.Month) -> DayOfMonth {
  if @day <= sky.month_length(lunation) { return @day }
  if @if_missing is :day_29 or is_last_month(sky, year, @month, lunation) { 29 } else { 30 }
}

// Only a month numbered 12 can be its year's last, so the others needn't look up New Year. But an
// ordinary month 12 isn't the last if a leap month follows it.
fn is_last_month(sky: Sky, year: Year, month: months.Number, lunation: months.Month) -> Bool {
  month == 12 and lunation + 1 == months.find_ordinary(sky, year + 1, 1)
}

// Returns the doubts that its day in a year depends on.
fn Occasion.doubts_in(self, sky: Sky, year: Year) -> Doubts {
  cycle = match self {
    :on_date(date) => months.cycle_naming(year, date.month)
    :on_term(_) => year
    :last_day_of_year => year + 1
  }

  Doubts.about(sky, cycle)
}

pub fn Occasion.count_down(self, sky: Sky, from: GregorianDate) -> Countdown fails Problem {
  claim never panics
  claim terminates

  today = dates.day_of_gregorian(sky, from)
  @count_down_to(@year_due(sky, today), sky, today)
}

// Returns the year whose occasion is the next, today included.
pub fn Occasion.year_due(self, sky: Sky, today: NearDay) -> DueYear {
  proved require dates.is_supported(sky, today)

  year = dates.lunar_date(sky, today).year
  if @day_in(sky, year) >= today { year } else { year + 1 }
}

// Counts down to the occasion of the year that's due.
pub fn Occasion.count_down_to(self, year: DueYear, sky: Sky, today: NearDay) -> Countdown
    fails Problem {
  if year > dates.last_year { fail :out_of_range }

  day = @day_in(sky, year)
  may_move = @doubts_in(sky, year).allow(other => @day_in(other, year) != day)

  // The one that seems to be over may really be today, or even a month away.
  last_may_remain = @doubts_in(sky, year - 1).allow(other => @day_in(other, year - 1) >= today)

  Countdown {
    date: dates.gregorian_date(day),
    days_left: day - today,
    is_uncertain: may_move or last_may_remain,
  }
}
