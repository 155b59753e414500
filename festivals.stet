// The traditional festivals, and when each is kept.

import ./dates { Problem }
import ./occasions { Date, Occasion }

// In the order of the year. None is kept again in a leap month.
pub type Festival =
  | new_year
  | lantern
  | qingming
  | dragon_boat
  | double_seventh
  | ghost
  | mid_autumn
  | double_ninth
  | winter_solstice
  | laba
  | new_years_eve

// The festivals are numbered from 0 to this.
export const last_festival = Festival.new_years_eve

expect Festival.all.last() == last_festival

pub fn occasion_numbered(festival: Int) -> Occasion fails Problem {
  occasion_of(Festival.all.get(festival) else fail :no_such_festival)
}

pub table occasion_of(festival: Festival) -> Occasion {
  :new_year        => :on_date(Date { month: 1, day: 1 })
  :lantern         => :on_date(Date { month: 1, day: 15 })
  :qingming        => :on_term(7)
  :dragon_boat     => :on_date(Date { month: 5, day: 5 })
  :double_seventh  => :on_date(Date { month: 7, day: 7 })
  :ghost           => :on_date(Date { month: 7, day: 15 })
  :mid_autumn      => :on_date(Date { month: 8, day: 15 })
  :double_ninth    => :on_date(Date { month: 9, day: 9 })
  :winter_solstice => :on_term(24)
  :laba            => :on_date(Date { month: 12, day: 8 })
  :new_years_eve   => :last_day_of_year
}
