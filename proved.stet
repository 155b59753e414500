// The calendar's rules, stated of the functions that the firmware calls.

import time
import ./almanac { Lunation, Term }
import ./dates { GregorianDate, LunarDate, NearDay, gregorian_date }
import ./lunar { from_gregorian, from_lunar }
import ./months { Month }
import ./sky { Sky, Zone }

pub proof fn gregorian_date_converts_back(date: GregorianDate, zone: Int) {
  claim if from_gregorian(date, zone) returns day {
    day.gregorian == date and from_lunar(day.lunar, zone) == day
  }
}

pub proof fn lunar_date_converts_back(date: LunarDate, zone: Int) {
  claim if from_lunar(date, zone) returns day {
    day.lunar == date and from_gregorian(day.gregorian, zone) == day
  }
}

// 1900 and 2200 are left out, since they're only partly supported. The round trips cover the rest:
// a lunar date is accepted exactly if some accepted Gregorian date has it.
pub proof fn only_dates_that_do_not_exist_are_refused(date: GregorianDate, zone: Zone) {
  require 1901 <= date.year <= 2199
  claim (from_gregorian(date, zone) succeeds)
    == (time.Date.of(date.year, date.month, date.day) is not none)
}

pub proof fn every_year_has_twelve_ordinary_months(date: LunarDate, zone: Zone) {
  require 1900 <= date.year <= 2199 and 1 <= date.month <= 12 and 1 <= date.day <= 29
  claim if not date.is_leap { from_lunar(date, zone) succeeds }
}

// The spec's words, in terms of the almanac's minutes alone.
spec fn local_day(minute: Int, zone: Int) -> Int { (minute + zone).floor_div(1440) }

spec fn first_day(lunation: Month, zone: Int) -> Int { local_day(almanac.new_moon(lunation), zone) }

spec fn length(lunation: Month, zone: Int) -> Int {
  local_day(almanac.new_moon(lunation + 1), zone) - first_day(lunation, zone)
}

spec fn holds(lunation: Month, day: Int, zone: Int) -> Bool {
  0 <= day - first_day(lunation, zone) < length(lunation, zone)
}

pub proof fn months_begin_with_the_new_moon(lunation: Month, day: NearDay, zone: Zone) {
  require holds(lunation, day, zone)
  claim if from_gregorian(gregorian_date(day), zone) returns answer {
    answer.lunar.day == day - first_day(lunation, zone) + 1
      and answer.month_length == length(lunation, zone)
      and 29 <= answer.month_length <= 30
  }

  Sky { zone }.day_is_in_one_month(day, lunation)
}

pub proof fn each_date_follows_the_one_before(day: NearDay, next_day: NearDay, zone: Zone) {
  require next_day == day + 1
  claim if from_gregorian(gregorian_date(day), zone) returns today
      and from_gregorian(gregorian_date(next_day), zone) returns tomorrow {
    follows(tomorrow.lunar, today.lunar, today.month_length)
  }

  sky = Sky { zone }
  lunation = sky.lunation_on(day)
  sky.day_is_in_one_month(
    next_day,
    if next_day < sky.new_moon_day(lunation + 1) { lunation } else { lunation + 1 },
  )
  months.numbered_in_order(sky, lunation)
  lookup(day, zone)
  lookup(next_day, zone)
}

spec fn follows(next: LunarDate, date: LunarDate, month_length: Int) -> Bool {
  months_on = 12 * (next.year - date.year) + next.month - date.month
  if date.day < month_length {
    months_on == 0 and next.is_leap == date.is_leap and next.day == date.day + 1
  } else {
    next.day == 1
      and if next.is_leap { months_on == 0 and not date.is_leap } else { months_on == 1 }
  }
}

spec fn solstice_day(year: Int, zone: Int) -> Int {
  require 1899 <= year <= 2200

  local_day(almanac.solar_term(24 * (year + 1)), zone)
}

pub proof fn the_winter_solstice_is_in_month_eleven(year: Int, zone: Zone) {
  require 1900 <= year <= 2199
  claim from_gregorian(gregorian_date(solstice_day(year, zone)), zone) returns answer
    and answer.lunar.year == year
    and answer.lunar.month == 11
    and not answer.lunar.is_leap

  sky = Sky { zone }
  lunation = months.solstice_month(sky, year)
  prove sky.lunation_on(solstice_day(year, zone)) == lunation
  prove months.find(sky, year, 11, false) == some(lunation)
  lookup(solstice_day(year, zone), zone)
}

spec fn has_major_term(lunation: Month, zone: Int) -> Bool {
  any term: Term {
    term % 2 == 0 and holds(lunation, local_day(almanac.solar_term(term), zone), zone)
  }
}

pub proof fn the_leap_month_is_the_first_of_thirteen_without_a_major_term(
  year: Int,
  eleventh: Month,
  next_eleventh: Month,
  lunation: Month,
  day: NearDay,
  zone: Zone,
) {
  require 1900 <= year <= 2200
  require holds(eleventh, solstice_day(year - 1, zone), zone)
  require holds(next_eleventh, solstice_day(year, zone), zone)
  require eleventh <= lunation < next_eleventh and holds(lunation, day, zone)
  claim if from_gregorian(gregorian_date(day), zone) returns answer {
    answer.lunar.is_leap
      == (next_eleventh - eleventh == 13
        and not has_major_term(lunation, zone)
        and every earlier in eleventh..lunation { has_major_term(earlier, zone) })
  }

  sky = Sky { zone }
  sky.day_is_in_one_month(solstice_day(year - 1, zone), eleventh)
  sky.day_is_in_one_month(solstice_day(year, zone), next_eleventh)
  sky.day_is_in_one_month(day, lunation)
  prove months.solstice_month(sky, year - 1) == eleventh
    and months.solstice_month(sky, year) == next_eleventh
  prove every month in eleventh..=lunation {
    has_major_term(month, zone) == months.has_major_term(sky, month)
  } by {
    same_major_terms(month, zone)
  }

  months.leap_rule(sky, year, lunation)
  lookup(day, zone)
}

proof fn same_major_terms(lunation: Month, zone: Zone) {
  claim has_major_term(lunation, zone) == months.has_major_term(Sky { zone }, lunation)

  sky = Sky { zone }
  unfold months.has_major_term(sky, lunation)
  prove every term: Term {
    sky.term_day(term) == local_day(almanac.solar_term(term), zone)
  }
}

proof fn lookup(day: NearDay, zone: Zone) {
  claim (from_gregorian(gregorian_date(day), zone) succeeds)
    == dates.is_supported(Sky { zone }, day)
  claim if from_gregorian(gregorian_date(day), zone) returns answer {
    answer.lunar == dates.lunar_date(Sky { zone }, day)
      and answer.month_length == Sky { zone }.month_length(Sky { zone }.lunation_on(day))
  }
}
