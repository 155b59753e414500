// The claims for the rules that README.md lists under Dates.

part of proved

// ---- Round trips ----

pub proof fn gregorian_date_converts_back(date: GregorianDate, zone: Int) {
  claim if from_gregorian(date, zone) returns day {
    day.gregorian == date and from_lunar(day.lunar, zone) returns back and is_same_day(back, day)
  }

  if dates.sky_over(zone) returns sky and dates.day_of_gregorian(sky, date) returns day {
    dates.day_is_found_by_its_date(sky, day)
  }
}

pub proof fn lunar_date_converts_back(date: LunarDate, zone: Int) {
  claim if from_lunar(date, zone) returns day {
    day.lunar == date
      and from_gregorian(day.gregorian, zone) returns back
      and is_same_day(back, day)
  }
}

// True if two answers agree in all but the term's mark, which depends on the date that was asked
// for.
spec fn is_same_day(a: CalendarDay, b: CalendarDay) -> Bool {
  uncertain = Uncertain { ..b.uncertain, solar_term: a.uncertain.solar_term }
  a == CalendarDay { ..b, uncertain }
}

// ---- Refused dates ----

pub proof fn only_a_zone_that_no_place_has_is_refused(
  gregorian: GregorianDate,
  lunar: LunarDate,
  zone: Int,
) {
  spec is_real = -12 * 60 <= zone <= 14 * 60
  claim (from_gregorian(gregorian, zone) fails :bad_zone) == not is_real
  claim (from_lunar(lunar, zone) fails :bad_zone) == not is_real
}

// 1900 and 2200 are left out, since they're only partly supported. The round trips cover the rest:
// a lunar date is accepted exactly if some accepted Gregorian date has it.
pub proof fn only_dates_that_do_not_exist_are_refused(date: GregorianDate, zone: Zone) {
  require 1901 <= date.year <= 2199
  claim (from_gregorian(date, zone) succeeds)
    == (time.Date.of(date.year, date.month, date.day) is not none)
}

pub proof fn every_year_has_twelve_ordinary_months(date: LunarDate, zone: Zone) {
  require 1900 <= date.year <= 2199 and 1 <= date.month <= 12 and 1 <= date.day <= 29
  claim if date.is_leap == 0 { from_lunar(date, zone) succeeds }
}

pub proof fn a_gregorian_date_is_refused_for_the_right_reason(date: GregorianDate, zone: Zone) {
  claim if not 1900 <= date.year <= 2200 {
    from_gregorian(date, zone) fails :out_of_range
  } else if time.Date.of(date.year, date.month, date.day) is some(real) {
    if 1900 <= best_estimate(zone).date_on(real.day_number()).year <= 2199 {
      from_gregorian(date, zone) succeeds
    } else {
      from_gregorian(date, zone) fails :out_of_range
    }
  } else {
    from_gregorian(date, zone) fails :no_such_date
  }

  if 1900 <= date.year <= 2200 and time.Date.of(date.year, date.month, date.day) is some(real) {
    best_estimate(zone).same_day(Sky { zone }, real.day_number())
  }
}

pub proof fn a_lunar_date_is_refused_as_doubtful_exactly_if_it_may_exist(
  date: LunarDate,
  zone: Zone,
) {
  claim if date.is_leap > 1 {
    from_lunar(date, zone) fails :bad_entry
  } else if not 1900 <= date.year <= 2199 {
    from_lunar(date, zone) fails :out_of_range
  } else if best_estimate(zone).has_date(date) {
    from_lunar(date, zone) succeeds
  } else if any outcome: Outcome { outcome.zone == zone and outcome.has_date(date) } {
    from_lunar(date, zone) fails :doubtful_date
  } else {
    from_lunar(date, zone) fails :no_such_date
  }

  prove every outcome: Outcome {
    if outcome.has_date(date) { 1 <= date.month <= 12 }
  } by {
    outcome.has_twelve_numbers(date)
  }

  if date.checked() returns checked {
    year = months.cycle_naming(date.year, date.month)
    dates.refusals(Sky { zone }, checked)
    best_estimate(zone).same_existence(Sky { zone }, checked)
    prove every other: Sky {
      outcome_of(other).has_date(date) == dates.exists(other, checked)
    } by {
      outcome_of(other).same_existence(other, checked)
    }

    prove every outcome: Outcome {
      outcome.has_date(date) == dates.exists(outcome.sky_in(year), checked)
    } by {
      outcome.same_existence(outcome.sky_in(year), checked)
    }
  }
}

// ---- Months and terms ----

// These are the spec's words, in terms of the almanac's minutes alone.
spec fn first_day(lunation: Month, zone: Int) -> Int { local_day(almanac.new_moon(lunation), zone) }

spec fn length(lunation: Month, zone: Int) -> Int {
  local_day(almanac.new_moon(lunation + 1), zone) - first_day(lunation, zone)
}

spec fn holds(lunation: Month, day: Int, zone: Int) -> Bool {
  0 <= day - first_day(lunation, zone) < length(lunation, zone)
}

pub proof fn months_begin_with_the_new_moon(lunation: Month, day: NearDay, zone: Zone) {
  require holds(lunation, day, zone)
  claim if from_gregorian(gregorian_date(day), zone) returns answer {
    answer.lunar.day == day - first_day(lunation, zone) + 1
      and answer.month_length == length(lunation, zone)
      and 29 <= answer.month_length <= 30
  }

  Sky { zone }.day_is_in_one_month(day, lunation)
}

pub proof fn each_date_follows_the_one_before(day: NearDay, next_day: NearDay, zone: Zone) {
  require next_day == day + 1
  claim if from_gregorian(gregorian_date(day), zone) returns today
      and from_gregorian(gregorian_date(next_day), zone) returns tomorrow {
    follows(tomorrow.lunar, today.lunar, today.month_length)
  }

  sky = Sky { zone }
  lunation = sky.lunation_on(day)
  sky.day_is_in_one_month(
    next_day,
    if next_day < sky.new_moon_day(lunation + 1) { lunation } else { lunation + 1 },
  )
  months.numbered_in_order(sky, lunation)
  lookup(day, zone)
  lookup(next_day, zone)
}

spec fn follows(next: LunarDate, date: LunarDate, month_length: Int) -> Bool {
  months_on = 12 * (next.year - date.year) + next.month - date.month
  if date.day < month_length {
    months_on == 0 and next.is_leap == date.is_leap and next.day == date.day + 1
  } else {
    next.day == 1
      and if next.is_leap == 1 { months_on == 0 and date.is_leap == 0 } else { months_on == 1 }
  }
}

pub proof fn the_solar_term_is_the_last_to_have_begun(
  term: Term,
  next: Term,
  day: NearDay,
  zone: Zone,
) {
  require next == term + 1
  require local_day(almanac.solar_term(term), zone)
    <= day
    < local_day(almanac.solar_term(next), zone)

  // Term 0 is a winter solstice, which has place 21 in the traditional order.
  claim if from_gregorian(gregorian_date(day), zone) returns answer {
    Int(answer.solar_term) == (term + 21) % 24
  }

  prove Sky { zone }.term_on(day) == term
}

// ---- Leap months ----

spec fn solstice_day(year: Int, zone: Int) -> Int {
  require 1899 <= year <= 2200

  local_day(almanac.solar_term(24 * (year + 1)), zone)
}

pub proof fn the_winter_solstice_is_in_month_eleven(year: Int, zone: Zone) {
  require 1900 <= year <= 2199
  claim from_gregorian(gregorian_date(solstice_day(year, zone)), zone) returns answer
    and answer.lunar.year == year
    and answer.lunar.month == 11
    and answer.lunar.is_leap == 0

  sky = Sky { zone }
  lunation = months.solstice_month(sky, year)
  prove months.find(sky, year, 11, false) == some(lunation)
}

spec fn has_major_term(lunation: Month, zone: Int) -> Bool {
  any term: Term {
    term % 2 == 0 and holds(lunation, local_day(almanac.solar_term(term), zone), zone)
  }
}

pub proof fn the_leap_month_is_the_first_of_thirteen_without_a_major_term(
  year: Int,
  eleventh: Month,
  next_eleventh: Month,
  lunation: Month,
  day: NearDay,
  zone: Zone,
) {
  require 1900 <= year <= 2200
  require holds(eleventh, solstice_day(year - 1, zone), zone)
  require holds(next_eleventh, solstice_day(year, zone), zone)
  require eleventh <= lunation < next_eleventh and holds(lunation, day, zone)
  claim if from_gregorian(gregorian_date(day), zone) returns answer {
    answer.lunar.is_leap == u8(
      next_eleventh - eleventh == 13
        and not has_major_term(lunation, zone)
        and every earlier in eleventh..lunation { has_major_term(earlier, zone) }
    )
  }

  sky = Sky { zone }
  sky.day_is_in_one_month(solstice_day(year - 1, zone), eleventh)
  sky.day_is_in_one_month(solstice_day(year, zone), next_eleventh)
  sky.day_is_in_one_month(day, lunation)
  prove months.solstice_month(sky, year - 1) == eleventh
    and months.solstice_month(sky, year) == next_eleventh
  prove every month in eleventh..=lunation {
    has_major_term(month, zone) == months.has_major_term(sky, month)
  } by {
    same_major_terms(month, zone)
  }

  months.leap_rule(sky, year, lunation)
}
