part of occasions

// The same as `day_in`, for proofs that would get lost if they looked inside it.
pub spec fn Occasion.day_of(self, sky: Sky, year: Year) -> Day {
  opaque

  @day_in(sky, year)
}

// The cycle whose events decide an occasion's day.
pub spec fn Occasion.cycle_in(self, year: Year) -> months.CycleYear {
  match self {
    :on_date(date) => months.cycle_naming(year, date.month)
    :on_term(_) => year
    :last_day_of_year => year + 1
  }
}

// True if a day is within 120 of when a year usually has the occasion. No day is near two years'.
pub spec fn Occasion.is_near(self, year: Int, day: Int) -> Bool {
  days_into_year = match self {
    :on_date(date) => 30 * date.month + 15
    :on_term(term) => 15 * term
    :last_day_of_year => 400
  }

  (400 * (day - days_into_year) - 146_097 * (year - 1970)).abs() <= 400 * 120
}

pub proof fn Occasion.stays_near(self, sky: Sky, year: Year) {
  claim @is_near(year, @day_of(sky, year))

  unfold @day_of(sky, year)
  match self {
    :on_date(Date { month, is_leap, .. }) => {
      months.stays_near(
        sky,
        months.find(sky, year, month, is_leap) else months.find_ordinary(sky, year, month),
      )
      prove months.find(sky, year, month, false) == some(months.find_ordinary(sky, year, month))
    }
    :on_term(_) => {}
    :last_day_of_year => {
      prove months.find(sky, year + 1, 1, false) == some(months.find_ordinary(sky, year + 1, 1))
      months.stays_near(sky, months.find_ordinary(sky, year + 1, 1))
    }
  }
}

pub proof fn Occasion.is_in_its_year(self, sky: Sky, year: Year) {
  claim months.new_year(sky, year) <= @day_of(sky, year) < months.new_year(sky, year + 1)

  unfold @day_of(sky, year)
  match self {
    :on_date(Date { month, is_leap, .. }) => {
      prove months.find(sky, year, month, false) == some(months.find_ordinary(sky, year, month))
      lunation = months.find(sky, year, month, is_leap) else months.find_ordinary(sky, year, month)
      months.month_is_in_its_year(sky, lunation, year)
      months.month_is_in_its_year(sky, lunation, year + 1)
    }
    :on_term(_) => {
      months.new_year_is_in_winter(sky, year)
      months.new_year_is_in_winter(sky, year + 1)
    }
    :last_day_of_year => {
      months.new_year_is_in_winter(sky, year)
      months.new_year_is_in_winter(sky, year + 1)
    }
  }
}

// The year whose occasion is the next from a day.
pub spec fn Occasion.next_year(self, sky: Sky, today: NearDay) -> Int {
  opaque

  require dates.is_supported(sky, today)

  spec this_year = dates.lunar_date(sky, today).year
  claim result == if @day_of(sky, this_year) >= today { this_year } else { this_year + 1 }

  year = dates.lunar_date(sky, today).year
  if @day_of(sky, year) >= today { year } else { year + 1 }
}

pub proof fn Occasion.next_year_is_next(self, sky: Sky, today: NearDay, next: Int) {
  require dates.is_supported(sky, today) and next == @next_year(sky, today)
  claim 1900 <= next <= 2200 and @day_of(sky, next - 1) < today
  claim if next < 2200 { today <= @day_of(sky, next) <= 84_370 }

  year = dates.lunar_date(sky, today).year
  months.month_is_in_its_year(sky, sky.lunation_on(today), year)
  months.month_is_in_its_year(sky, sky.lunation_on(today), year + 1)
  if next < 2200 {
    @is_in_its_year(sky, next)
    @stays_near(sky, next)
  }
}

pub proof fn Occasion.counts_to_next_year(self, sky: Sky, today: NearDay, year: Int) {
  require dates.is_supported(sky, today) and year == @next_year(sky, today)

  spec from = dates.gregorian_date(today)
  claim (@count_down(sky, from) succeeds) == (year < 2200)
  claim if @count_down(sky, from) returns countdown {
    today + countdown.days_left == @day_of(sky, year)
      and countdown.date == dates.gregorian_date(@day_of(sky, year))
  }

  prove dates.day_of_gregorian(sky, dates.gregorian_date(today)) == today
  this_year = dates.lunar_date(sky, today).year
  prove @day_of(sky, this_year) == @day_in(sky, this_year)
  if this_year < 2199 {
    prove @day_of(sky, this_year + 1) == @day_in(sky, this_year + 1)
  }
}

pub proof fn Occasion.mark(self, sky: Sky, today: NearDay, year: Int) {
  require dates.is_supported(sky, today) and year == @next_year(sky, today) and 1900 <= year <= 2199

  spec this = Doubts.about(sky, @cycle_in(year))
  spec last = Doubts.about(sky, @cycle_in(year - 1))
  claim if @count_down(sky, dates.gregorian_date(today)) returns countdown {
    countdown.is_uncertain
      == ((any other: Sky {
        this.cover(other) and other.moved != 0 and @day_of(other, year) != @day_of(sky, year)
      })
        or any other: Sky {
          last.cover(other) and other.moved != 0 and @day_of(other, year - 1) >= today
        })
  }

  prove dates.day_of_gregorian(sky, dates.gregorian_date(today)) == today
  this_year = dates.lunar_date(sky, today).year
  prove @day_of(sky, this_year) == @day_in(sky, this_year)
  prove every other: Sky { @day_of(other, year) == @day_in(other, year) }

  prove every other: Sky { @day_of(other, year - 1) == @day_in(other, year - 1) }
}

pub proof fn Occasion.next_year_is_first(self, sky: Sky, today: NearDay, year: Year) {
  require dates.is_supported(sky, today)

  spec next = @next_year(sky, today)
  claim (today <= @day_of(sky, year)) == (next <= year)
  claim if next <= year { @day_of(sky, next) <= @day_of(sky, year) }

  @next_year_is_next(sky, today, next)
  @stays_near(sky, next - 1)
  if next < 2200 { @stays_near(sky, next) }
}

// Whatever the two skies, a day's month is kept after its 100th day only in later years.
pub proof fn only_later_years_follow_day_100(
  then: Sky,
  first: NearDay,
  date: Date,
  sky: Sky,
  year: Year,
) {
  spec origin = dates.lunar_date(then, first)

  require dates.is_supported(then, first) and date.month == origin.month

  claim (Occasion.on_date(date).day_of(sky, year) > first + 99) == (year > origin.year)

  lunation = then.lunation_on(first)
  if year == origin.year {
    prove months.find(sky, year, date.month, false)
      == some(months.find_ordinary(sky, year, date.month))
    kept = months.find(sky, year, date.month, date.is_leap)
      else months.find_ordinary(sky, year, date.month)
    months.namesakes_are_close(then, lunation, sky, kept)
  } else {
    months.stays_near(then, lunation)
    Occasion.on_date(date).stays_near(sky, year)
  }
}
