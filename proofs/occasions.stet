part of occasions

// The same as `day_in`, for proofs that would get lost if they looked inside it.
pub spec fn Occasion.day_of(self, sky: Sky, year: Year) -> Day {
  opaque

  @day_in(sky, year)
}

// The cycle whose events decide an occasion's day.
pub spec fn Occasion.cycle_in(self, year: Year) -> months.CycleYear {
  match self {
    :on_date(date) => months.cycle_naming(year, date.month)
    :on_term(_) => year
    :last_day_of_year => year + 1
  }
}

pub spec fn Date.on_day_29(self) -> Occasion { :on_date(Date { ..self, if_missing: :day_29 }) }

pub proof fn Date.moves_a_day_at_most(self, sky: Sky, year: Year) {
  claim 0 <= Occasion.on_date(self).day_of(sky, year) - @on_day_29().day_of(sky, year) <= 1
}

// True if a day is within 120 of when a year usually has the occasion. No day is near two years'.
pub spec fn Occasion.is_near(self, year: Int, day: Int) -> Bool {
  days_into_year = match self {
    :on_date(date) => 30 * date.month + 15
    :on_term(term) => 15 * term
    :last_day_of_year => 400
  }

  (400 * (day - days_into_year) - 146_097 * (year - 1970)).abs() <= 400 * 120
}

pub proof fn Occasion.stays_near(self, sky: Sky, year: Year) {
  claim @is_near(year, @day_of(sky, year))

  unfold @day_of(sky, year)
  match self {
    :on_date(Date { month, is_leap, .. }) => {
      months.stays_near(
        sky,
        months.find(sky, year, month, is_leap) else months.find_ordinary(sky, year, month),
      )
      prove months.find(sky, year, month, false) == some(months.find_ordinary(sky, year, month))
    }
    :on_term(_) => {}
    :last_day_of_year => {
      prove months.find(sky, year + 1, 1, false) == some(months.find_ordinary(sky, year + 1, 1))
      months.stays_near(sky, months.find_ordinary(sky, year + 1, 1))
    }
  }
}

pub proof fn Occasion.is_in_its_year(self, sky: Sky, year: Year) {
  claim months.new_year(sky, year) <= @day_of(sky, year) < months.new_year(sky, year + 1)

  unfold @day_of(sky, year)
  match self {
    :on_date(Date { month, is_leap, .. }) => {
      prove months.find(sky, year, month, false) == some(months.find_ordinary(sky, year, month))
      lunation = months.find(sky, year, month, is_leap) else months.find_ordinary(sky, year, month)
      months.month_is_in_its_year(sky, lunation, year)
      months.month_is_in_its_year(sky, lunation, year + 1)
      months.numbered_in_order(sky, lunation)
    }
    :on_term(_) => {
      months.new_year_is_in_winter(sky, year)
      months.new_year_is_in_winter(sky, year + 1)
    }
    :last_day_of_year => {
      months.new_year_is_in_winter(sky, year)
      months.new_year_is_in_winter(sky, year + 1)
    }
  }
}

pub proof fn Occasion.has_a_date_of_its_year(self, sky: Sky, year: Year) {
  require year >= 1900
  claim NearDay.of(@day_of(sky, year)) is some(day) and dates.lunar_date(sky, day).year == year

  @is_in_its_year(sky, year)
  months.new_year_is_in_winter(sky, year)
  months.new_year_is_in_winter(sky, year + 1)
  lunation = sky.lunation_on(@day_of(sky, year))
  months.month_is_in_its_year(sky, lunation, year)
  months.month_is_in_its_year(sky, lunation, year + 1)
}

// The year whose occasion is the next from a day.
pub spec fn Occasion.next_year(self, sky: Sky, today: NearDay) -> Int {
  opaque

  require dates.is_supported(sky, today)

  spec this_year = dates.lunar_date(sky, today).year
  claim result == if @day_of(sky, this_year) >= today { this_year } else { this_year + 1 }

  year = dates.lunar_date(sky, today).year
  if @day_of(sky, year) >= today { year } else { year + 1 }
}

pub proof fn Occasion.next_year_is_next(self, sky: Sky, today: NearDay, next: Int) {
  require dates.is_supported(sky, today) and next == @next_year(sky, today)
  claim 1900 <= next <= 2200 and @day_of(sky, next - 1) < today
  claim if next < 2200 { today <= @day_of(sky, next) <= 84_370 }

  year = dates.lunar_date(sky, today).year
  months.month_is_in_its_year(sky, sky.lunation_on(today), year)
  months.month_is_in_its_year(sky, sky.lunation_on(today), year + 1)
  if next < 2200 {
    @is_in_its_year(sky, next)
    @stays_near(sky, next)
  }
}

pub proof fn Occasion.next_year_is_due(self, sky: Sky, today: NearDay) {
  require dates.is_supported(sky, today)
  claim @year_due(sky, today) == @next_year(sky, today)

  year = dates.lunar_date(sky, today).year
  prove @day_of(sky, year) == @day_in(sky, year)
}

pub proof fn Occasion.counts_to_next_year(self, sky: Sky, today: NearDay, year: Int) {
  require dates.is_supported(sky, today) and year == @next_year(sky, today)

  spec from = dates.gregorian_date(today)
  claim (@count_down(sky, from) succeeds) == (year < 2200)
  claim if @count_down(sky, from) returns countdown {
    today + countdown.days_left == @day_of(sky, year)
      and countdown.date == dates.gregorian_date(@day_of(sky, year))
  }

  @next_year_is_due(sky, today)
}

// True if a sky that's tried has a year's occasion on another day, or the one before still to come.
pub spec fn Occasion.is_in_doubt(self, sky: Sky, today: NearDay, year: Year) -> Bool {
  require year >= 1900

  this = Doubts.about(sky, @cycle_in(year))
  last = Doubts.about(sky, @cycle_in(year - 1))
  (any other: Sky {
    this.cover(other) and other.moved != 0 and @day_of(other, year) != @day_of(sky, year)
  })
    or any other: Sky {
      last.cover(other) and other.moved != 0 and @day_of(other, year - 1) >= today
    }
}

proof fn Occasion.mark_in(self, sky: Sky, today: NearDay, year: Year) {
  require year >= 1900
  claim if @count_down_to(year, sky, today) returns countdown {
    countdown.is_uncertain == @is_in_doubt(sky, today, year)
  }

  prove @day_of(sky, year) == @day_in(sky, year)
}

pub proof fn Occasion.mark(self, sky: Sky, today: NearDay, year: Year) {
  require dates.is_supported(sky, today) and year == @next_year(sky, today)
  claim if @count_down(sky, dates.gregorian_date(today)) returns countdown {
    countdown.is_uncertain == @is_in_doubt(sky, today, year)
  }

  @next_year_is_due(sky, today)
  @mark_in(sky, today, year)
}

pub proof fn Occasion.next_year_is_first(self, sky: Sky, today: NearDay, year: Year) {
  require dates.is_supported(sky, today)

  spec next = @next_year(sky, today)
  claim (today <= @day_of(sky, year)) == (next <= year)
  claim if next <= year { @day_of(sky, next) <= @day_of(sky, year) }

  @next_year_is_next(sky, today, next)
  @stays_near(sky, year)
}

pub proof fn Occasion.is_next_on_its_day(self, sky: Sky, day: NearDay, year: Year) {
  require dates.is_supported(sky, day) and day == @day_of(sky, year)
  claim @next_year(sky, day) == year

  next = @next_year(sky, day)
  @next_year_is_first(sky, day, year)
  @next_year_is_next(sky, day, next)
  @stays_near(sky, year)
}

// The same year is due with the day after as without, except on the day after itself.
pub proof fn Date.same_year_is_due(self, sky: Sky, today: NearDay) {
  require dates.is_supported(sky, today)

  spec occasion = Occasion.on_date(self)
  spec plain = @on_day_29()
  spec year = occasion.next_year(sky, today)
  claim year == plain.next_year(sky, today)
    or 1900 <= year <= 2199
      and occasion.day_of(sky, year) == today
      and plain.day_of(sky, year) == today - 1

  if year < 2200 { @moves_a_day_at_most(sky, year) }
}

// Whatever the two skies, a day's month is kept after its 100th day only in later years.
pub proof fn only_later_years_follow_day_100(
  then: Sky,
  first: NearDay,
  date: Date,
  sky: Sky,
  year: Year,
) {
  spec origin = dates.lunar_date(then, first)

  require dates.is_supported(then, first) and date.month == origin.month

  claim (Occasion.on_date(date).day_of(sky, year) > first + 99) == (year > origin.year)

  lunation = then.lunation_on(first)
  if year == origin.year {
    prove months.find(sky, year, date.month, false)
      == some(months.find_ordinary(sky, year, date.month))
    kept = months.find(sky, year, date.month, date.is_leap)
      else months.find_ordinary(sky, year, date.month)
    months.namesakes_are_close(then, lunation, sky, kept)
  } else {
    months.stays_near(then, lunation)
    Occasion.on_date(date).stays_near(sky, year)
  }
}
