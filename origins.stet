// The day of a birth or a death, and the days that are counted from it.
//
// The date is certain in the calendar in which the family knows it. So a doubtful event can move a
// lunar date's 49th and 100th days, and can change which lunar date a Gregorian one is kept on.

import ./dates { Calendar, GregorianDate, NearDay, Problem, SupportedDate }
import ./doubts { Doubts }
import ./months
import ./occasions { Countdown }
import ./sky { Day, Sky }

// The sky is that of the date's own time, which needn't be the one in which it's kept.
pub type Origin {
  pub readonly sky: Sky,
  pub readonly day: NearDay,
  pub readonly known_in: Calendar,
}
  claim dates.is_supported(@sky, @day)

pub fn Origin.of_gregorian(sky: Sky, date: GregorianDate) -> Origin fails Problem {
  Origin { sky, day: dates.day_of_gregorian(sky, date), known_in: :gregorian }
}

pub fn Origin.of_lunar(sky: Sky, date: SupportedDate) -> Origin fails Problem {
  Origin { sky, day: dates.day_of_lunar(sky, date), known_in: :lunar }
}

pub fn Origin.lunar_date(self) -> SupportedDate { dates.lunar_date(@sky, @day) }

// The origin itself is day 1.
pub type DayCount = Int where 1 <= it <= 100

pub fn Origin.nth_day(self, count: DayCount) -> Day { @day + count - 1 }

// Counts down to a 49th or a 100th day that isn't over.
pub fn Origin.count_down(self, count: DayCount, kept_in: Sky, today: NearDay) -> Countdown
    fails Problem {
  day = NearDay.of(@nth_day(count)) else fail :out_of_range
  if not dates.is_supported(kept_in, day) { fail :out_of_range }

  Countdown {
    date: dates.gregorian_date(day),
    days_left: day - today,
    is_uncertain: @known_in is :lunar and @is_uncertain(),
  }
}

// Returns true if a doubt about the origin could make the next observance another day than the
// anniversary that seems to be next.
pub fn Origin.puts_anniversary_in_doubt(self, today: NearDay) -> Bool {
  match @known_in {
    :gregorian => @is_uncertain()
    :lunar => @may_remain(100, today)
  }
}

// Returns true if its Gregorian and lunar dates may not go together.
fn Origin.is_uncertain(self) -> Bool {
  date = @lunar_date()
  @doubts().allow(other => dates.lunar_date(other, @day) != date)
}

// Returns true if a day that's counted from its lunar date, and seems over, may be today or later.
fn Origin.may_remain(self, count: DayCount, today: NearDay) -> Bool {
  date = @lunar_date()
  @doubts().allow(other => dates.find(other, date) is some(day) and day + count - 1 >= today)
}

fn Origin.doubts(self) -> Doubts {
  Doubts.about(@sky, months.cycle_holding(@sky, @sky.lunation_on(@day)))
}
