// Things that come once in each lunar year, and how long it is until the next one.

import ./dates { GregorianDate, NearDay, Problem }
import ./doubts { Doubts }
import ./months { CycleYear, Year }
import ./sky { Day, Sky }

// A lunar date that's kept every year, such as a birthday. In a year without its leap month, it's
// kept in the ordinary month of that number. In a month without its day, it's kept on the last day.
pub data Anniversary { month: Int, is_leap: Bool, day: Int }

pub data Countdown {
  // The day on which it's next kept.
  date: GregorianDate,

  // This is 0 on the day itself.
  days_left: Int,

  // True if an event that's too near midnight to call could make it another day.
  is_uncertain: Bool,
}

// An anniversary that's known to exist in some years.
pub data Occasion { month: months.Number, is_leap: Bool, day: DayOfMonth }

pub type DayOfMonth = Int where 1 <= it <= 30

pub fn Occasion.of(anniversary: Anniversary) -> Occasion fails Problem {
  Anniversary { month, is_leap, day } = anniversary
  if not (1 <= month <= 12 and 1 <= day <= 30) { fail :no_such_date }
  Occasion { month, is_leap, day }
}

pub fn Occasion.day_in(self, sky: Sky, year: Year) -> Day {
  month = months.find(sky, year, @month, @is_leap) else months.find_ordinary(sky, year, @month)
  sky.new_moon_day(month) + min(@day, sky.month_length(month)) - 1
}

fn Occasion.cycle_in(self, year: Year) -> CycleYear { months.cycle_naming(year, @month) }

pub fn Occasion.count_down(self, sky: Sky, today: NearDay) -> Countdown fails Problem {
  this_year = dates.lunar_date(sky, today).year
  year = if @day_in(sky, this_year) >= today { this_year } else { this_year + 1 }
  if not dates.first_year <= year <= dates.last_year { fail :out_of_range }

  day = @day_in(sky, year)
  may_move = Doubts.about(sky, @cycle_in(year)).allow(other => @day_in(other, year) != day)

  // The one that seems to be over may really be today, or even a month away.
  last_may_remain =
    Doubts.about(sky, @cycle_in(year - 1)).allow(other => @day_in(other, year - 1) >= today)

  Countdown {
    date: dates.gregorian_date(day),
    days_left: day - today,
    is_uncertain: may_move or last_may_remain,
  }
}
