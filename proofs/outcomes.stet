// Ties an Outcome to a Sky that puts the events of one cycle on the same days.

part of outcomes

// True if they put each event that `Doubts.about` looks at on the same day.
pub spec fn Outcome.agrees_with(self, sky: Sky, year: CycleYear) -> Bool {
  first = months.solstice_month(Sky { zone: @zone }, year - 1)
  sky.zone == @zone
    and (every lunation: Lunation {
      if first - 1 <= lunation < first + 15 {
        @new_moon_day(lunation) == sky.new_moon_day(lunation)
      }
    })
    and every term: Term {
      if 24 * year - 2 <= term < 24 * year + 25 { @term_day(term) == sky.term_day(term) }
    }
}

pub proof fn Outcome.day_is_in_one_month(self, day: Day, lunation: Lunation) {
  require Lunation.of(lunation + 1) is not none
  require @new_moon_day(lunation) <= day < @new_moon_day(lunation + 1)
  claim @month_on(day) == lunation
}

proof fn Outcome.month_is_in_one_cycle(self, lunation: Month, year: CycleYear) {
  require @eleventh_month(year - 1) <= lunation < @eleventh_month(year)
  claim @cycle_of(lunation) == year
}

// In any sky, a cycle's months and the one after them are among those that are looked at.
proof fn cycle_is_looked_at(sky: Sky, year: CycleYear) {
  spec first = months.solstice_month(Sky { zone: sky.zone }, year - 1)
  claim first - 1 <= months.solstice_month(sky, year - 1) <= first + 1
  claim first + 11 <= months.solstice_month(sky, year) <= first + 13
}

proof fn Outcome.same_cycle(self, sky: Sky, year: CycleYear) {
  require @agrees_with(sky, year)
  claim @eleventh_month(year - 1) == months.solstice_month(sky, year - 1)
  claim @eleventh_month(year) == months.solstice_month(sky, year)

  cycle_is_looked_at(sky, year)
  @day_is_in_one_month(sky.term_day(24 * year), months.solstice_month(sky, year - 1))
  @day_is_in_one_month(sky.term_day(24 * year + 24), months.solstice_month(sky, year))
}

proof fn Outcome.same_major_terms(self, sky: Sky, year: CycleYear, lunation: Lunation) {
  require @agrees_with(sky, year)
  require months.solstice_month(sky, year - 1) <= lunation < months.solstice_month(sky, year)
  claim @has_major_term(lunation) == months.has_major_term(sky, lunation)

  cycle_is_looked_at(sky, year)
  start = sky.new_moon_day(lunation)
  end = sky.new_moon_day(lunation + 1)
  prove @new_moon_day(lunation) == start and @new_moon_day(lunation + 1) == end
  prove every term: Term {
    if term < 24 * year - 2 { @term_day(term) < start and sky.term_day(term) < start }
  }

  prove every term: Term {
    if term > 24 * year + 24 { @term_day(term) >= end and sky.term_day(term) >= end }
  }

  prove every term: Term {
    (start <= @term_day(term) < end) == (start <= sky.term_day(term) < end)
  }
}

proof fn Outcome.same_leap(self, sky: Sky, year: CycleYear, lunation: Lunation) {
  spec first = months.solstice_month(sky, year - 1)
  spec end = months.solstice_month(sky, year)

  require @agrees_with(sky, year) and first <= lunation < end

  claim @is_leap(year, lunation) == (months.leap_in(sky, year) == some(lunation))

  @same_cycle(sky, year)
  prove every month in first..end {
    @has_major_term(month) == months.has_major_term(sky, month)
  } by {
    @same_major_terms(sky, year, month)
  }
}

proof fn Outcome.same_name(self, sky: Sky, year: CycleYear, lunation: Month) {
  spec first = months.solstice_month(sky, year - 1)

  require @agrees_with(sky, year)
  require first <= lunation < months.solstice_month(sky, year)

  claim @name_of(lunation) == months.name_of(sky, lunation)

  @same_cycle(sky, year)
  @month_is_in_one_cycle(lunation, year)
  @same_leap(sky, year, lunation)
  prove every month in first..=lunation {
    @is_leap(year, month) == (months.leap_in(sky, year) == some(month))
  }

  prove if months.leap_in(sky, year) is some(leap) and leap <= lunation { @is_leap(year, leap) }
  months.counted_from_the_eleventh(sky, year, lunation)
}

// On a day near a cycle, they agree about the month.
pub proof fn Outcome.same_month(self, sky: Sky, year: CycleYear, day: NearDay) {
  spec first = months.solstice_month(Sky { zone: @zone }, year - 1)
  spec lunation = sky.lunation_on(day)

  require @agrees_with(sky, year) and first - 1 <= lunation <= first + 13

  claim @month_on(day) == lunation and @month_length(lunation) == sky.month_length(lunation)
}

pub proof fn Outcome.same_date(self, sky: Sky, year: CycleYear, day: NearDay) {
  require @agrees_with(sky, year) and months.cycle_holding(sky, sky.lunation_on(day)) == year
  claim @date_on(day) == dates.lunar_date(sky, day).for_firmware()

  cycle_is_looked_at(sky, year)
  @same_month(sky, year, day)
  @same_name(sky, year, sky.lunation_on(day))
}

// They agree about which month has a name of that cycle's.
pub proof fn Outcome.same_namesake(
  self,
  sky: Sky,
  year: months.Year,
  month: months.Number,
  is_leap: Bool,
) {
  spec name = Name { year, month, is_leap }
  spec found = months.find(sky, year, month, is_leap)

  require @agrees_with(sky, months.cycle_naming(year, month))

  claim every lunation: Month { (@name_of(lunation) == name) == (found == some(lunation)) }
  claim if found is some(lunation) {
    @new_moon_day(lunation) == sky.new_moon_day(lunation)
      and @month_length(lunation) == sky.month_length(lunation)
  }

  cycle = months.cycle_naming(year, month)
  cycle_is_looked_at(sky, cycle)
  @same_cycle(sky, cycle)
  if months.find(sky, year, month, is_leap) is some(lunation) { @same_name(sky, cycle, lunation) }

  prove every lunation: Month {
    if @name_of(lunation) == Name { year, month, is_leap } {
      months.find(sky, year, month, is_leap) == some(lunation)
    }
  } by {
    @name_tells_cycle(lunation)
    @same_name(sky, cycle, lunation)
  }
}

proof fn Outcome.name_tells_cycle(self, lunation: Month) {
  spec name = @name_of(lunation)
  claim 1 <= name.month <= 12
  claim @cycle_of(lunation) == name.year + if name.month >= 11 { 1 } else { 0 }

  year = @cycle_of(lunation)
  sky = @sky_in(year)
  @same_cycle(sky, year)
  @same_name(sky, year, lunation)
  months.counted_from_the_eleventh(sky, year, lunation)
}

proof fn Outcome.numbered_in_order(self, lunation: Month) {
  require lunation < 2495

  spec this = @name_of(lunation)
  spec next = @name_of(lunation + 1)
  claim 1 <= this.month <= 12 and 1 <= next.month <= 12
  claim 12 * next.year + next.month
    == 12 * this.year + this.month + if next.is_leap { 0 } else { 1 }

  year = @cycle_of(lunation)
  sky = @sky_in(year)
  @same_cycle(sky, year)
  @same_name(sky, year, lunation)
  if lunation + 1 < @eleventh_month(year) {
    months.numbered_in_order(sky, lunation)
  } else {
    later = @sky_in(year + 1)
    @same_cycle(later, year + 1)
    @same_name(later, year + 1, lunation + 1)
    months.counted_from_the_eleventh(sky, year, lunation)
    months.counted_from_the_eleventh(later, year + 1, lunation + 1)
  }
}

pub proof fn Outcome.same_length(
  self,
  sky: Sky,
  year: months.Year,
  month: months.Number,
  is_leap: Bool,
  length: Int,
) {
  require @agrees_with(sky, months.cycle_naming(year, month))
  claim @has_month(Name { year, month, is_leap }, length)
    == (months.find(sky, year, month, is_leap) is some(found) and sky.month_length(found) == length)

  @same_namesake(sky, year, month, is_leap)
}

pub proof fn Outcome.same_existence(self, sky: Sky, date: SupportedDate) {
  require @agrees_with(sky, months.cycle_naming(date.year, date.month))
  claim @has_date(date.for_firmware()) == dates.exists(sky, date)

  @same_namesake(sky, date.year, date.month, date.is_leap)
}

// They agree about which term a lunar date is in.
pub proof fn Outcome.same_term_of_date(self, sky: Sky, date: SupportedDate, term: SolarTerm) {
  require @agrees_with(sky, months.cycle_naming(date.year, date.month))
  claim @has_date_in(date.for_firmware(), term)
    == (dates.find(sky, date) is some(day) and (sky.term_on(day) + 21) % 24 == Int(term))

  year = months.cycle_naming(date.year, date.month)
  @same_namesake(sky, date.year, date.month, date.is_leap)
  prove every day: NearDay {
    if @date_on(day) == date.for_firmware() { dates.find(sky, date) == some(day) }
  }

  if dates.find(sky, date) is some(day) {
    @same_date(sky, year, day)
    @same_term(sky, year, day)
  }
}

proof fn Outcome.same_term(self, sky: Sky, year: CycleYear, day: NearDay) {
  require @agrees_with(sky, year) and months.cycle_holding(sky, sky.lunation_on(day)) == year
  claim @term_on(day) == sky.term_on(day)

  prove 24 * year - 3 <= sky.term_on(day) <= 24 * year + 24
  prove 24 * year - 3 <= @term_on(day) <= 24 * year + 24
}

pub proof fn Outcome.has_twelve_numbers(self, date: LunarDate) {
  claim if @has_date(date) { 1 <= date.month <= 12 }

  prove every lunation: Month { 1 <= @name_of(lunation).month <= 12 }
}

// On a day of a cycle by the best estimate, they agree about the month and the term.
pub proof fn Outcome.same_month_and_term(self, sky: Sky, year: CycleYear, day: NearDay) {
  spec best = Sky { zone: @zone }
  spec lunation = sky.lunation_on(day)

  require @agrees_with(sky, year) and months.cycle_holding(best, best.lunation_on(day)) == year

  claim @month_on(day) == lunation and @month_length(lunation) == sky.month_length(lunation)
  claim @term_on(day) == sky.term_on(day)

  cycle_is_looked_at(Sky { zone: @zone }, year)
  @same_month(sky, year, day)
  prove 24 * year - 3 <= sky.term_on(day) <= 24 * year + 24
  prove 24 * year - 3 <= @term_on(day) <= 24 * year + 24
}

// True if they put every event on the same day.
pub spec fn Outcome.is_like(self, sky: Sky) -> Bool {
  sky.zone == @zone
    and (every lunation: Lunation { @new_moon_day(lunation) == sky.new_moon_day(lunation) })
    and every term: Term { @term_day(term) == sky.term_day(term) }
}

pub proof fn best_estimate_moves_nothing(zone: Zone) {
  claim best_estimate(zone).is_like(Sky { zone })
}

pub proof fn Outcome.same_day(self, sky: Sky, day: NearDay) {
  spec lunation = sky.lunation_on(day)

  require @is_like(sky)

  claim @date_on(day) == dates.lunar_date(sky, day).for_firmware()
    and @term_on(day) == sky.term_on(day)
  claim @month_on(day) == lunation and @month_length(lunation) == sky.month_length(lunation)

  @same_date(sky, months.cycle_holding(sky, lunation), day)
}

// Every sky is an outcome.

pub spec fn outcome_of(sky: Sky) -> Outcome {
  opaque

  claim result.is_like(sky)

  outcome = Outcome {
    zone: sky.zone,
    moon_errors: moon_errors(sky, 2511),
    term_errors: term_errors(sky, 24 * 2203 + 1),
  }

  prove every lunation: Lunation {
    outcome.new_moon_day(lunation) == sky.new_moon_day(lunation)
  } by {
    sky.moves_new_moon(lunation)
  }

  prove every term: Term { outcome.term_day(term) == sky.term_day(term) } by {
    sky.moves_term(term)
  }

  outcome
}

spec fn moon_errors(sky: Sky, end: Int) -> SpecMap<Int, Int> {
  require end <= 2511
  decreases end + 1260
  claim every lunation: Lunation {
    if lunation < end {
      result.get(lunation)
        == some(error_if(has_new_moon(sky.moved, lunation), almanac.new_moon(lunation), sky.zone))
    }
  }

  if end <= -1260 { return SpecMap<Int, Int>() }
  error = error_if(has_new_moon(sky.moved, end - 1), almanac.new_moon(end - 1), sky.zone)
  moon_errors(sky, end - 1).with_entry(end - 1, error)
}

spec fn term_errors(sky: Sky, end: Int) -> SpecMap<Int, Int> {
  require end <= 24 * 2203 + 1
  decreases end
  claim every term: Term {
    if term < end {
      result.get(term)
        == some(error_if(has_term(sky.moved, term), almanac.solar_term(term), sky.zone))
    }
  }

  if end <= 24 * 1898 { return SpecMap<Int, Int>() }
  error = error_if(has_term(sky.moved, end - 1), almanac.solar_term(end - 1), sky.zone)
  term_errors(sky, end - 1).with_entry(end - 1, error)
}

// Within one cycle, every outcome is one of the skies that are tried. That's only so because no two
// of the cycle's events share a bit.

pub spec fn Outcome.sky_in(self, year: CycleYear) -> Sky {
  opaque

  claim @agrees_with(result, year) and Doubts.about(Sky { zone: @zone }, year).cover(result)

  doubts = Doubts.about(Sky { zone: @zone }, year)
  first = months.solstice_month(Sky { zone: @zone }, year - 1)
  moons = @moved_moons(first - 1, first + 15)
  terms = @moved_terms(24 * year - 2, 24 * year + 25)
  sky = Sky { zone: @zone, moved: (moons | terms) & doubts.events }
  proof bits_of_both(moons, terms, doubts.events)
  prove every lunation: Lunation {
    if first - 1 <= lunation < first + 15 { @new_moon_day(lunation) == sky.new_moon_day(lunation) }
  } by {
    sky.moves_new_moon(lunation)
    two_days(almanac.new_moon(lunation), @moon_errors.get(lunation) else 0, @zone)
  }

  prove every term: Term {
    if 24 * year - 2 <= term < 24 * year + 25 { @term_day(term) == sky.term_day(term) }
  } by {
    sky.moves_term(term)
    two_days(almanac.solar_term(term), @term_errors.get(term) else 0, @zone)
  }

  sky
}

proof fn bits_of_both(a: Events, b: Events, mask: Events) {
  claim every k in 0..64 {
    has_bit((a | b) & mask, k) == ((has_bit(a, k) or has_bit(b, k)) and has_bit(mask, k))
  }

  claim (((a | b) & mask) & ~mask) == 0
}

spec fn is_moved(minute: Minute, error: Int, zone: Zone) -> Bool {
  opaque

  local_day(minute, error, zone) != local_day(minute, 0, zone)
}

// An event has at most one other day, and only if it's too near midnight to call.
proof fn two_days(minute: Minute, error: Int, zone: Zone) {
  claim local_day(minute, error, zone) == day_if(is_moved(minute, error, zone), minute, zone)
  claim if is_moved(minute, error, zone) { is_too_near_midnight(minute, zone) }
}

spec fn Outcome.moves_new_moon(self, lunation: Lunation) -> Bool {
  is_moved(almanac.new_moon(lunation), @moon_errors.get(lunation) else 0, @zone)
}

spec fn Outcome.moves_term(self, term: Term) -> Bool {
  is_moved(almanac.solar_term(term), @term_errors.get(term) else 0, @zone)
}

spec fn Outcome.moved_moons(self, from: Lunation, end: Lunation) -> Events {
  require from <= end <= from + 32
  decreases end - from
  claim every k in 32..64 { not has_bit(result, k) }
  claim every lunation: Lunation {
    if from <= lunation < from + 32 {
      has_new_moon(result, lunation) == (lunation < end and @moves_new_moon(lunation))
    }
  }

  proof zero_has_no_bits()

  if end == from { return 0 }
  before = @moved_moons(from, end - 1)
  bit = (end - 1).floor_mod(32)
  proof set_bit_if(before, bit, @moves_new_moon(end - 1))
  before | if @moves_new_moon(end - 1) { u64(1) <<% bit } else { 0 }
}

spec fn Outcome.moved_terms(self, from: Term, end: Term) -> Events {
  require from <= end <= from + 32
  decreases end - from
  claim every k in 0..32 { not has_bit(result, k) }
  claim every term: Term {
    if from <= term < from + 32 { has_term(result, term) == (term < end and @moves_term(term)) }
  }

  proof zero_has_no_bits()

  if end == from { return 0 }
  before = @moved_terms(from, end - 1)
  bit = 32 + (end - 1) % 32
  proof set_bit_if(before, bit, @moves_term(end - 1))
  before | if @moves_term(end - 1) { u64(1) <<% bit } else { 0 }
}
