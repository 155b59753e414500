// Ties an Outcome to a Sky that puts the events of one cycle on the same days.

part of outcomes

// True if they put each event that `Doubts.about` looks at on the same day.
pub spec fn Outcome.agrees_with(self, sky: Sky, year: CycleYear) -> Bool {
  first = months.solstice_month(Sky { zone: @zone }, year - 1)
  sky.zone == @zone
    and (every lunation: Lunation {
      if first - 1 <= lunation < first + 15 {
        @new_moon_day(lunation) == sky.new_moon_day(lunation)
      }
    })
    and every term: Term {
      if 24 * year - 2 <= term < 24 * year + 25 { @term_day(term) == sky.term_day(term) }
    }
}

pub proof fn Outcome.day_is_in_one_month(self, day: Day, lunation: Lunation) {
  require Lunation.of(lunation + 1) is not none
  require @new_moon_day(lunation) <= day < @new_moon_day(lunation + 1)
  claim @month_on(day) == lunation
}

proof fn Outcome.month_is_in_one_cycle(self, lunation: Month, year: CycleYear) {
  require @eleventh_month(year - 1) <= lunation < @eleventh_month(year)
  claim @cycle_of(lunation) == year
}

// In any sky, a cycle's months and the one after them are among those that are looked at.
proof fn cycle_is_looked_at(sky: Sky, year: CycleYear) {
  spec first = months.solstice_month(Sky { zone: sky.zone }, year - 1)
  claim first - 1 <= months.solstice_month(sky, year - 1) <= first + 1
  claim first + 11 <= months.solstice_month(sky, year) <= first + 13
}

proof fn Outcome.same_cycle(self, sky: Sky, year: CycleYear) {
  require @agrees_with(sky, year)
  claim @eleventh_month(year - 1) == months.solstice_month(sky, year - 1)
  claim @eleventh_month(year) == months.solstice_month(sky, year)

  cycle_is_looked_at(sky, year)
  @day_is_in_one_month(sky.term_day(24 * year), months.solstice_month(sky, year - 1))
  @day_is_in_one_month(sky.term_day(24 * year + 24), months.solstice_month(sky, year))
}

proof fn Outcome.same_major_terms(self, sky: Sky, year: CycleYear, lunation: Lunation) {
  require @agrees_with(sky, year)
  require months.solstice_month(sky, year - 1) <= lunation < months.solstice_month(sky, year)
  claim @has_major_term(lunation) == months.has_major_term(sky, lunation)

  cycle_is_looked_at(sky, year)
  start = sky.new_moon_day(lunation)
  end = sky.new_moon_day(lunation + 1)
  prove @new_moon_day(lunation) == start and @new_moon_day(lunation + 1) == end
  prove every term: Term {
    if term < 24 * year - 2 { @term_day(term) < start and sky.term_day(term) < start }
  }

  prove every term: Term {
    if term > 24 * year + 24 { @term_day(term) >= end and sky.term_day(term) >= end }
  }

  prove every term: Term {
    (start <= @term_day(term) < end) == (start <= sky.term_day(term) < end)
  }

  unfold @has_major_term(lunation)
  unfold months.has_major_term(sky, lunation)
}

proof fn Outcome.same_leap(self, sky: Sky, year: CycleYear, lunation: Lunation) {
  spec first = months.solstice_month(sky, year - 1)
  spec end = months.solstice_month(sky, year)

  require @agrees_with(sky, year) and first <= lunation < end

  claim @is_leap(year, lunation) == (months.leap_in(sky, year) == some(lunation))

  @same_cycle(sky, year)
  prove every month in first..end {
    @has_major_term(month) == months.has_major_term(sky, month)
  } by {
    @same_major_terms(sky, year, month)
  }

  unfold @is_leap(year, lunation)
}

proof fn Outcome.same_name(self, sky: Sky, year: CycleYear, lunation: Month) {
  spec first = months.solstice_month(sky, year - 1)

  require @agrees_with(sky, year)
  require first <= lunation < months.solstice_month(sky, year)

  claim @name_of(lunation) == months.name_of(sky, lunation)

  @same_cycle(sky, year)
  @month_is_in_one_cycle(lunation, year)
  @same_leap(sky, year, lunation)
  prove every month in first..=lunation {
    @is_leap(year, month) == (months.leap_in(sky, year) == some(month))
  } by {
    @same_leap(sky, year, month)
  }

  prove if months.leap_in(sky, year) is some(leap) and leap <= lunation { @is_leap(year, leap) }
  months.counted_from_the_eleventh(sky, year, lunation)
  unfold @name_of(lunation)
}

// On a day near a cycle, they agree about the month.
pub proof fn Outcome.same_month(self, sky: Sky, year: CycleYear, day: NearDay) {
  spec first = months.solstice_month(Sky { zone: @zone }, year - 1)
  spec lunation = sky.lunation_on(day)

  require @agrees_with(sky, year) and first - 1 <= lunation <= first + 13

  claim @month_on(day) == lunation and @month_length(lunation) == sky.month_length(lunation)

  @day_is_in_one_month(day, lunation)
}

pub proof fn Outcome.same_date(self, sky: Sky, year: CycleYear, day: NearDay) {
  require @agrees_with(sky, year) and months.cycle_holding(sky, sky.lunation_on(day)) == year
  claim @date_on(day) == dates.lunar_date(sky, day)

  cycle_is_looked_at(sky, year)
  @same_month(sky, year, day)
  @same_name(sky, year, sky.lunation_on(day))
}

// True if they put every event on the same day.
pub spec fn Outcome.is_like(self, sky: Sky) -> Bool {
  sky.zone == @zone
    and (every lunation: Lunation { @new_moon_day(lunation) == sky.new_moon_day(lunation) })
    and every term: Term { @term_day(term) == sky.term_day(term) }
}

pub proof fn best_estimate_moves_nothing(zone: Zone) {
  claim best_estimate(zone).is_like(Sky { zone })
}

pub proof fn Outcome.same_day(self, sky: Sky, day: NearDay) {
  spec lunation = sky.lunation_on(day)

  require @is_like(sky)

  claim @date_on(day) == dates.lunar_date(sky, day) and @term_on(day) == sky.term_on(day)
  claim @month_on(day) == lunation and @month_length(lunation) == sky.month_length(lunation)

  @same_date(sky, months.cycle_holding(sky, lunation), day)
  @day_is_in_one_month(day, lunation)
}
