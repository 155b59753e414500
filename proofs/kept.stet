// Ties the days on which an Outcome keeps an occasion to those that `Occasion.day_in` gives.

part of outcomes

pub spec fn as_keeping(date: Date) -> Keeping {
  Date { month, is_leap, day, if_missing } = date
  Keeping { anniversary: Anniversary { month, is_leap: u8(is_leap), day }, if_missing }
}

pub spec fn Outcome.keeps(self, occasion: Occasion, day: NearDay) -> Bool {
  opaque

  match occasion {
    :on_date(date) => @is_kept(as_keeping(date), day)
    :on_term(term) => @term_day(@term_on(day)) == day and @term_on(day) % 24 == term % 24
    :last_day_of_year => @is_eve(day)
  }
}

// The year whose occasion is kept on a day.
spec fn Outcome.year_kept(self, occasion: Occasion, day: NearDay) -> Int {
  match occasion {
    :on_date(_) => @date_on(day).year
    :on_term(term) => (@term_on(day) - term) / 24
    :last_day_of_year => @name_of(@month_on(day) + 1).year - 1
  }
}

proof fn Outcome.month_stays_near(self, lunation: Month) {
  claim months.is_near(@name_of(lunation), @new_moon_day(lunation))

  year = @cycle_of(lunation)
  sky = @sky_in(year)
  cycle_is_looked_at(sky, year)
  @same_cycle(sky, year)
  @same_name(sky, year, lunation)
  months.stays_near(sky, lunation)
}

proof fn Outcome.same_eve(self, sky: Sky, year: occasions.Year, day: NearDayOrEve) {
  require @agrees_with(sky, year + 1) and @date_on(day).year == year
  require @new_moon_day(@month_on(day) + 1) == day + 1
  claim @is_eve(day) == (@month_on(day) + 1 == months.find_ordinary(sky, year + 1, 1))

  prove months.find(sky, year + 1, 1, false) == some(months.find_ordinary(sky, year + 1, 1))

  @same_namesake(sky, year + 1, 1, false)
  @numbered_in_order(@month_on(day))
}

proof fn Outcome.puts_off_within_the_year(self, keeping: Keeping, day: NearDay) {
  claim if @puts_off(keeping, day - 1) { @date_on(day).year == @date_on(day - 1).year }

  lunation = @month_on(day - 1)
  if @puts_off(keeping, day - 1) { @numbered_in_order(lunation) }
}

proof fn Outcome.stays_near(self, occasion: Occasion, day: NearDay) {
  require @keeps(occasion, day)
  claim occasion.is_near(@year_kept(occasion, day), day)

  if occasion is :on_date(date) { @puts_off_within_the_year(as_keeping(date), day) }
  @month_stays_near(@month_on(day - 1))
  @month_stays_near(@month_on(day))
  @month_stays_near(@month_on(day) + 1)
}

proof fn Outcome.same_plain_anniversary(
  self,
  sky: Sky,
  date: Date,
  year: occasions.Year,
  day: NearDayOrEve,
) {
  spec occasion = Occasion.on_date(date)
  spec plain = date.on_day_29().day_of(sky, year)

  require @agrees_with(sky, occasion.cycle_in(year))

  claim (@is_anniversary(as_keeping(date).anniversary, day) and @date_on(day).year == year)
    == (day == plain)
  claim if day == plain {
    occasion.day_of(sky, year) == if @puts_off(as_keeping(date), day) { day + 1 } else { day }
  }

  Date { month, is_leap, .. } = date
  leap_month = LunarDate { year, month, is_leap: 1, day: 1 }
  @same_namesake(sky, year, month, false)
  @same_namesake(sky, year, month, true)
  prove months.find(sky, year, month, false) == some(months.find_ordinary(sky, year, month))
  prove @has_date(leap_month) == (months.find(sky, year, month, true) is not none)

  lunation = months.find(sky, year, month, is_leap) else months.find_ordinary(sky, year, month)
  if day == plain {
    @day_is_in_one_month(day, lunation)
    @numbered_in_order(lunation)
    if month == 12 and date.day == 30 { @same_eve(sky, year, day) }
  }
}

pub proof fn Outcome.same_anniversary(
  self,
  sky: Sky,
  date: Date,
  year: occasions.Year,
  day: NearDay,
) {
  spec occasion = Occasion.on_date(date)

  require @agrees_with(sky, occasion.cycle_in(year))

  claim (@is_kept(as_keeping(date), day) and @date_on(day).year == year)
    == (day == occasion.day_of(sky, year))

  date.moves_a_day_at_most(sky, year)
  @puts_off_within_the_year(as_keeping(date), day)
  @same_plain_anniversary(sky, date, year, day - 1)
  @same_plain_anniversary(sky, date, year, day)
}

proof fn Outcome.same_day_kept(
  self,
  sky: Sky,
  occasion: Occasion,
  year: occasions.Year,
  day: NearDay,
) {
  require @agrees_with(sky, occasion.cycle_in(year))
  claim (@keeps(occasion, day) and @year_kept(occasion, day) == year)
    == (day == occasion.day_of(sky, year))

  match occasion {
    :on_date(date) => @same_anniversary(sky, date, year, day)
    :on_term(term) => {
      prove @term_day(24 * year + term) == sky.term_day(24 * year + term)
    }
    :last_day_of_year => {
      first = months.find_ordinary(sky, year + 1, 1)
      prove months.find(sky, year + 1, 1, false) == some(first)
      @same_namesake(sky, year + 1, 1, false)
      if day == occasion.day_of(sky, year) { @day_is_in_one_month(day, first - 1) }
    }
  }
}

pub spec fn Outcome.next_keeps(self, occasion: Occasion, today: NearDay, end: Int) -> Bool {
  opaque

  today <= end <= 84_370 and every day: NearDay {
    if today <= day <= end { @keeps(occasion, day) == (day == end) }
  }
}

// A countdown is right in an outcome if that has its year's occasion on the same day, and the one
// before is over.
pub proof fn Outcome.same_countdown(
  self,
  this: Sky,
  last: Sky,
  occasion: Occasion,
  year: occasions.Year,
  today: NearDay,
  end: NearDay,
) {
  require year >= 1900 and today <= end
  require @agrees_with(this, occasion.cycle_in(year))
    and @agrees_with(last, occasion.cycle_in(year - 1))
  require occasion.is_near(year, end) and occasion.day_of(Sky { zone: @zone }, year - 1) < today
  claim @next_keeps(occasion, today, end)
    == (occasion.day_of(this, year) == end and occasion.day_of(last, year - 1) < today)

  occasion.stays_near(Sky { zone: @zone }, year - 1)
  occasion.stays_near(last, year - 1)
  this_day = occasion.day_of(this, year)
  last_day = occasion.day_of(last, year - 1)
  prove every day: NearDay {
    if today <= day <= end {
      @keeps(occasion, day) == (day == this_day or day == last_day)
    }
  } by {
    // Only this year's occasion and last year's are near enough to fall on such a day.
    @same_day_kept(this, occasion, year, day)
    @same_day_kept(last, occasion, year - 1, day)
    if @keeps(occasion, day) { @stays_near(occasion, day) }
  }
}

// Once the occasion of 2199 is over, no supported day has it.
pub proof fn Outcome.none_is_left(self, sky: Sky, occasion: Occasion, day: NearDay) {
  require @is_like(sky) and occasion.day_of(sky, 2199) < day and dates.is_supported(sky, day)
  claim not @keeps(occasion, day)

  @same_day(sky, day)
  @same_day_kept(sky, occasion, 2199, day)
  occasion.stays_near(sky, 2199)
  months.month_is_in_its_year(sky, sky.lunation_on(day), 2200)
  months.new_year_is_in_winter(sky, 2200)
  if @keeps(occasion, day) { @stays_near(occasion, day) }
}

pub proof fn Outcome.keeps_festival(self, festival: Festival, day: NearDay) {
  claim @is_festival(festival, day) == @keeps(festivals.occasion_of(festival), day)
}
