part of months

proof fn month_is_in_one_cycle(sky: Sky, lunation: Month, year: CycleYear) {
  require solstice_month(sky, year - 1) <= lunation < solstice_month(sky, year)
  claim cycle_holding(sky, lunation) == year
}

proof fn counting_finds_major_terms(sky: Sky, lunation: Lunation) {
  require -1252 <= lunation < 2500
  claim has_major_term(sky, lunation)
    == (major_terms_before(sky, lunation + 1) != major_terms_before(sky, lunation))

  before = sky.term_on(sky.new_moon_day(lunation) - 1)
  last = sky.term_on(sky.new_moon_day(lunation + 1) - 1)
  prove every term: Term {
    (sky.term_day(term) < sky.new_moon_day(lunation)) == (term <= before)
  }

  prove every term: Term {
    (sky.term_day(term) < sky.new_moon_day(lunation + 1)) == (term <= last)
  }

  // If the month has any major term, this is one.
  witness = last / 2 * 2
  prove (sky.term_day(witness) >= sky.new_moon_day(lunation)) == (witness > before)
}

proof fn solstice_is_counted_in_its_month(sky: Sky, year: Int) {
  require 1898 <= year <= 2201

  spec lunation = solstice_month(sky, year)
  claim -1252 <= lunation < 2500
  claim major_terms_before(sky, lunation) < 12 * (year + 1) <= major_terms_before(sky, lunation + 1)
}

pub proof fn leap_rule(sky: Sky, year: CycleYear, lunation: Month) {
  spec first = solstice_month(sky, year - 1)
  spec end = solstice_month(sky, year)

  require first <= lunation < end

  claim name_of(sky, lunation).is_leap
    == (end - first == 13
      and not has_major_term(sky, lunation)
      and every earlier in first..lunation { has_major_term(sky, earlier) })

  month_is_in_one_cycle(sky, lunation, year)

  // The search can start after the eleventh month, since that has the solstice.
  prove has_major_term(sky, first)
}

pub proof fn numbered_in_order(sky: Sky, lunation: Month) {
  spec this = name_of(sky, lunation)
  spec next = name_of(sky, lunation + 1)

  require lunation < 2495

  claim 12 * next.year + next.month
    == 12 * this.year + this.month + if next.is_leap { 0 } else { 1 }
  claim not (this.is_leap and next.is_leap)

  year = cycle_holding(sky, lunation)
  if lunation + 1 < solstice_month(sky, year) {
    month_is_in_one_cycle(sky, lunation + 1, year)
  } else {
    month_is_in_one_cycle(sky, lunation + 1, year + 1)
  }
}

pub proof fn years_are_in_order(sky: Sky, earlier: Month, later: Month) {
  require earlier <= later
  decreases later - earlier
  claim name_of(sky, earlier).year <= name_of(sky, later).year

  if earlier < later {
    years_are_in_order(sky, earlier, later - 1)
    numbered_in_order(sky, later - 1)
  }
}

// A cycle's leap month, if it has one.
pub spec fn leap_in(sky: Sky, year: CycleYear) -> Lunation? {
  opaque

  spec first = solstice_month(sky, year - 1)
  spec end = solstice_month(sky, year)
  claim end - first == if result is none { 12 } else { 13 }
  claim if result is some(leap) {
    first < leap < end
      and not has_major_term(sky, leap)
      and every earlier in first..leap { has_major_term(sky, earlier) }
  }

  prove has_major_term(sky, solstice_month(sky, year - 1))
  cycle(sky, year).leap
}

pub proof fn counted_from_the_eleventh(sky: Sky, year: CycleYear, lunation: Month) {
  spec first = solstice_month(sky, year - 1)
  spec name = name_of(sky, lunation)
  spec leaps = if leap_in(sky, year) is some(leap) and leap <= lunation { 1 } else { 0 }

  require first <= lunation < solstice_month(sky, year)

  claim 12 * (name.year - year + 1) + name.month == 11 + lunation - first - leaps
  claim name.is_leap == (leap_in(sky, year) == some(lunation))

  month_is_in_one_cycle(sky, lunation, year)
}

pub proof fn name_tells_cycle(sky: Sky, lunation: Month) {
  spec name = name_of(sky, lunation)
  claim cycle_holding(sky, lunation) == name.year + if name.month >= 11 { 1 } else { 0 }
}

// True if a day is within 80 of when a month of this name usually begins.
pub spec fn is_near(name: Name, day: Int) -> Bool {
  (400 * (day - 30 * name.month) - 146_097 * (name.year - 1970)).abs() <= 400 * 80
}

pub proof fn stays_near(sky: Sky, lunation: Month) {
  claim is_near(name_of(sky, lunation), sky.new_moon_day(lunation))

  counted_from_the_eleventh(sky, cycle_holding(sky, lunation), lunation)
  name_tells_cycle(sky, lunation)
}

pub spec fn new_year(sky: Sky, year: Year) -> Int { sky.new_moon_day(find_ordinary(sky, year, 1)) }

pub proof fn month_is_in_its_year(sky: Sky, lunation: Month, year: Year) {
  claim if name_of(sky, lunation).year >= year {
    new_year(sky, year) <= sky.new_moon_day(lunation)
  } else {
    sky.new_moon_day(lunation + 1) <= new_year(sky, year)
  }

  first = find_ordinary(sky, year, 1)
  prove find(sky, year, 1, false) == some(first)
  if first <= lunation {
    years_are_in_order(sky, first, lunation)
  } else {
    numbered_in_order(sky, first - 1)
    years_are_in_order(sky, lunation, first - 1)
  }
}

pub proof fn new_year_is_in_winter(sky: Sky, year: Year) {
  claim sky.term_day(24 * year + 1) < new_year(sky, year) <= sky.term_day(24 * year + 6)
}

// Two skies can differ by a month over the solstice, and by another over the leap month.
pub proof fn namesakes_are_close(sky: Sky, lunation: Month, other: Sky, namesake: Month) {
  require name_of(sky, lunation).year == name_of(other, namesake).year
  require name_of(sky, lunation).month == name_of(other, namesake).month
  claim other.new_moon_day(namesake) <= sky.new_moon_day(lunation) + 63

  year = cycle_holding(sky, lunation)
  name_tells_cycle(other, namesake)
  counted_from_the_eleventh(sky, year, lunation)
  counted_from_the_eleventh(other, year, namesake)
  prove solstice_month(other, year - 1) <= solstice_month(sky, year - 1) + 1
}
