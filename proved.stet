// The calendar's rules, stated of the functions that the firmware calls.

part proved_entries, proofs/proved, proofs/entries

import time
import ./almanac { Lunation, Minute, Term }
import ./dates { GregorianDate, LunarDate, NearDay, Problem, SupportedDate, gregorian_date }
import ./doubts { Doubts }
import ./entries { Coming, DateForm, Entry, EntryKind, LeapCustom, Observance, SavedDate }
import ./festivals { Festival }
import ./lunar {
  CalendarDay, Uncertain, from_gregorian, from_lunar, next_anniversary, next_festival,
}
import ./months { Month }
import ./occasions { Anniversary, Countdown, MissingDay, Occasion }
import ./origins { Origin }
import ./outcomes { Keeping, Outcome, best_estimate, outcome_of }
import ./sky { Sky, Zone }
import ./terms { SolarTerm }

pub proof fn gregorian_date_converts_back(date: GregorianDate, zone: Int) {
  claim if from_gregorian(date, zone) returns day {
    day.gregorian == date and from_lunar(day.lunar, zone) returns back and is_same_day(back, day)
  }

  if dates.sky_over(zone) returns sky and dates.day_of_gregorian(sky, date) returns day {
    dates.day_is_found_by_its_date(sky, day)
  }
}

pub proof fn lunar_date_converts_back(date: LunarDate, zone: Int) {
  claim if from_lunar(date, zone) returns day {
    day.lunar == date
      and from_gregorian(day.gregorian, zone) returns back
      and is_same_day(back, day)
  }
}

// True if two answers agree in all but the term's mark, which depends on the date that was asked
// for.
spec fn is_same_day(a: CalendarDay, b: CalendarDay) -> Bool {
  uncertain = Uncertain { ..b.uncertain, solar_term: a.uncertain.solar_term }
  a == CalendarDay { ..b, uncertain }
}

// 1900 and 2200 are left out, since they're only partly supported. The round trips cover the rest:
// a lunar date is accepted exactly if some accepted Gregorian date has it.
pub proof fn only_dates_that_do_not_exist_are_refused(date: GregorianDate, zone: Zone) {
  require 1901 <= date.year <= 2199
  claim (from_gregorian(date, zone) succeeds)
    == (time.Date.of(date.year, date.month, date.day) is not none)
}

pub proof fn every_year_has_twelve_ordinary_months(date: LunarDate, zone: Zone) {
  require 1900 <= date.year <= 2199 and 1 <= date.month <= 12 and 1 <= date.day <= 29
  claim if date.is_leap == 0 { from_lunar(date, zone) succeeds }
}

// The spec's words, in terms of the almanac's minutes alone.
spec fn local_day(minute: Int, zone: Int) -> Int { (minute + zone).floor_div(1440) }

spec fn first_day(lunation: Month, zone: Int) -> Int { local_day(almanac.new_moon(lunation), zone) }

spec fn length(lunation: Month, zone: Int) -> Int {
  local_day(almanac.new_moon(lunation + 1), zone) - first_day(lunation, zone)
}

spec fn holds(lunation: Month, day: Int, zone: Int) -> Bool {
  0 <= day - first_day(lunation, zone) < length(lunation, zone)
}

pub proof fn months_begin_with_the_new_moon(lunation: Month, day: NearDay, zone: Zone) {
  require holds(lunation, day, zone)
  claim if from_gregorian(gregorian_date(day), zone) returns answer {
    answer.lunar.day == day - first_day(lunation, zone) + 1
      and answer.month_length == length(lunation, zone)
      and 29 <= answer.month_length <= 30
  }

  Sky { zone }.day_is_in_one_month(day, lunation)
}

pub proof fn each_date_follows_the_one_before(day: NearDay, next_day: NearDay, zone: Zone) {
  require next_day == day + 1
  claim if from_gregorian(gregorian_date(day), zone) returns today
      and from_gregorian(gregorian_date(next_day), zone) returns tomorrow {
    follows(tomorrow.lunar, today.lunar, today.month_length)
  }

  sky = Sky { zone }
  lunation = sky.lunation_on(day)
  sky.day_is_in_one_month(
    next_day,
    if next_day < sky.new_moon_day(lunation + 1) { lunation } else { lunation + 1 },
  )
  months.numbered_in_order(sky, lunation)
  lookup(day, zone)
  lookup(next_day, zone)
}

spec fn follows(next: LunarDate, date: LunarDate, month_length: Int) -> Bool {
  months_on = 12 * (next.year - date.year) + next.month - date.month
  if date.day < month_length {
    months_on == 0 and next.is_leap == date.is_leap and next.day == date.day + 1
  } else {
    next.day == 1
      and if next.is_leap == 1 { months_on == 0 and date.is_leap == 0 } else { months_on == 1 }
  }
}

pub proof fn the_solar_term_is_the_last_to_have_begun(
  term: Term,
  next: Term,
  day: NearDay,
  zone: Zone,
) {
  require next == term + 1
  require local_day(almanac.solar_term(term), zone)
    <= day
    < local_day(almanac.solar_term(next), zone)

  // Term 0 is a winter solstice, which has place 21 in the traditional order.
  claim if from_gregorian(gregorian_date(day), zone) returns answer {
    Int(answer.solar_term) == (term + 21) % 24
  }

  prove Sky { zone }.term_on(day) == term
}

spec fn solstice_day(year: Int, zone: Int) -> Int {
  require 1899 <= year <= 2200

  local_day(almanac.solar_term(24 * (year + 1)), zone)
}

pub proof fn the_winter_solstice_is_in_month_eleven(year: Int, zone: Zone) {
  require 1900 <= year <= 2199
  claim from_gregorian(gregorian_date(solstice_day(year, zone)), zone) returns answer
    and answer.lunar.year == year
    and answer.lunar.month == 11
    and answer.lunar.is_leap == 0

  sky = Sky { zone }
  lunation = months.solstice_month(sky, year)
  prove months.find(sky, year, 11, false) == some(lunation)
}

spec fn has_major_term(lunation: Month, zone: Int) -> Bool {
  any term: Term {
    term % 2 == 0 and holds(lunation, local_day(almanac.solar_term(term), zone), zone)
  }
}

pub proof fn the_leap_month_is_the_first_of_thirteen_without_a_major_term(
  year: Int,
  eleventh: Month,
  next_eleventh: Month,
  lunation: Month,
  day: NearDay,
  zone: Zone,
) {
  require 1900 <= year <= 2200
  require holds(eleventh, solstice_day(year - 1, zone), zone)
  require holds(next_eleventh, solstice_day(year, zone), zone)
  require eleventh <= lunation < next_eleventh and holds(lunation, day, zone)
  claim if from_gregorian(gregorian_date(day), zone) returns answer {
    answer.lunar.is_leap == u8(
      next_eleventh - eleventh == 13
        and not has_major_term(lunation, zone)
        and every earlier in eleventh..lunation { has_major_term(earlier, zone) }
    )
  }

  sky = Sky { zone }
  sky.day_is_in_one_month(solstice_day(year - 1, zone), eleventh)
  sky.day_is_in_one_month(solstice_day(year, zone), next_eleventh)
  sky.day_is_in_one_month(day, lunation)
  prove months.solstice_month(sky, year - 1) == eleventh
    and months.solstice_month(sky, year) == next_eleventh
  prove every month in eleventh..=lunation {
    has_major_term(month, zone) == months.has_major_term(sky, month)
  } by {
    same_major_terms(month, zone)
  }

  months.leap_rule(sky, year, lunation)
}

// The days on which an anniversary is kept, as README.md describes them.
spec fn is_kept_on(anniversary: Anniversary, day: CalendarDay, zone: Zone) -> Bool {
  leap_month = LunarDate { year: day.lunar.year, month: anniversary.month, is_leap: 1, day: 1 }
  day.lunar.month == anniversary.month
    and day.lunar.is_leap == u8(anniversary.is_leap == 1 and from_lunar(leap_month, zone) succeeds)
    and day.lunar.day == min(anniversary.day, day.month_length)
}

spec fn is_possible(anniversary: Anniversary) -> Bool {
  has_month_and_day(anniversary) and anniversary.is_leap <= 1
}

spec fn has_month_and_day(anniversary: Anniversary) -> Bool {
  1 <= anniversary.month <= 12 and 1 <= anniversary.day <= 30
}

pub proof fn a_countdown_ends_on_the_birthday(birthday: Anniversary, today: NearDay, zone: Zone) {
  claim if next_anniversary(birthday, gregorian_date(today), zone) returns countdown {
    countdown.days_left >= 0
      and countdown.date == gregorian_date(today + countdown.days_left)
      and from_gregorian(countdown.date, zone) returns day
      and is_kept_on(birthday, day, zone)
  }

  counts_to_birthday(birthday, gregorian_date(today), zone)
  if next_anniversary(birthday, gregorian_date(today), zone) returns countdown {
    counts_to_next_kept(on_day_29(birthday), today, zone)
    end = today + countdown.days_left
    same_support(end, zone)
    lookup(end, zone)
    same_days_kept(birthday, end, zone)
  }
}

pub proof fn no_birthday_is_skipped(
  birthday: Anniversary,
  today: NearDay,
  later: NearDay,
  zone: Zone,
) {
  require is_possible(birthday) and today <= later
  require from_gregorian(gregorian_date(today), zone) succeeds
  require from_gregorian(gregorian_date(later), zone) returns day
    and is_kept_on(birthday, day, zone)
  claim next_anniversary(birthday, gregorian_date(today), zone) returns countdown
    and countdown.days_left <= later - today

  lookup(today, zone)
  lookup(later, zone)
  same_support(today, zone)
  same_support(later, zone)
  same_days_kept(birthday, later, zone)
  skips_no_day_kept(on_day_29(birthday), today, later, zone)
  counts_to_birthday(birthday, gregorian_date(today), zone)
}

pub proof fn a_birthday_comes_once_in_every_year(birthday: Anniversary, year: Int, zone: Zone) {
  require is_possible(birthday) and 1900 <= year <= 2199
  claim any day: NearDay { is_kept_in(birthday, year, day, zone) }
  claim every day: NearDay, other: NearDay {
    if is_kept_in(birthday, year, day, zone) and is_kept_in(birthday, year, other, zone) {
      day == other
    }
  }

  occasion = occasion_for(on_day_29(birthday))
  kept = occasion.day_of(Sky { zone }, year)
  occasion.has_a_date_of_its_year(Sky { zone }, year)
  prove every day: NearDay { is_kept_in(birthday, year, day, zone) == (day == kept) } by {
    lookup(day, zone)
    same_support(day, zone)
    same_days_kept(birthday, day, zone)
    is_kept_in_year(on_day_29(birthday), year, day, zone)
  }

  prove is_kept_in(birthday, year, kept, zone)
}

spec fn is_kept_in(birthday: Anniversary, year: Int, day: NearDay, zone: Zone) -> Bool {
  from_gregorian(gregorian_date(day), zone) returns answer
    and answer.lunar.year == year
    and is_kept_on(birthday, answer, zone)
}

pub proof fn the_margin_grows_every_25_years_from_2025(minute: Minute) {
  spec year = time.Date.from_day_number(local_day(minute, 0)).year
  claim almanac.margin(minute) == if year < 2025 { 1 } else { 2 + (year - 2025) / 25 }
}

// The claims from here on compare the library with outcomes.stet, which applies the spec's rules
// with each event anywhere in its margin.

pub proof fn an_answer_is_the_best_estimate(day: NearDay, zone: Zone) {
  spec best = best_estimate(zone)
  claim if from_gregorian(gregorian_date(day), zone) returns answer {
    answer.lunar == best.date_on(day)
      and answer.month_length == best.month_length(best.month_on(day))
      and Int(answer.solar_term) == (best.term_on(day) + 21) % 24
  }

  best.same_day(Sky { zone }, day)
}

// An answer is marked exactly if it would be different in some outcome. So one that isn't marked
// stays the same, wherever each event falls within its margin.
pub proof fn a_date_is_marked_exactly_if_it_may_be_wrong(day: NearDay, zone: Zone) {
  claim if from_gregorian(gregorian_date(day), zone) returns answer {
    answer.uncertain.date == any outcome: Outcome {
      outcome.zone == zone and outcome.date_on(day) != answer.lunar
    }
  }

  date_mark(day, zone)
  same_doubt_of_date(day, zone)
}

pub proof fn a_length_is_marked_exactly_if_it_may_be_wrong(day: NearDay, zone: Zone) {
  claim if from_gregorian(gregorian_date(day), zone) returns answer {
    answer.uncertain.month_length == any outcome: Outcome {
      outcome.zone == zone and not has_right_length(answer, day, outcome)
    }
  }

  if from_gregorian(gregorian_date(day), zone) returns answer {
    sky = Sky { zone }
    year = months.cycle_holding(sky, sky.lunation_on(day))
    LunarDate { year: lunar_year, month, is_leap, .. } = answer.lunar
    lookup(day, zone)
    length_mark(day, zone)
    months.name_tells_cycle(sky, sky.lunation_on(day))
    prove every other: Sky {
      has_right_length(answer, day, outcome_of(other)) == has_same_length(answer, day, other)
    } by {
      outcome_of(other).same_day(other, day)
      outcome_of(other).same_length(other, lunar_year, month, is_leap == 1, answer.month_length)
    }

    prove every outcome: Outcome {
      if outcome.zone == zone {
        has_right_length(answer, day, outcome) == has_same_length(answer, day, outcome.sky_in(year))
      }
    } by {
      outcome.same_month_and_term(outcome.sky_in(year), year, day)
      outcome.same_length(
        outcome.sky_in(year),
        lunar_year,
        month,
        is_leap == 1,
        answer.month_length,
      )
    }
  }
}

// The length has to be that of the month which has the day, and of the one which has the name.
spec fn has_right_length(answer: CalendarDay, day: NearDay, outcome: Outcome) -> Bool {
  LunarDate { year, month, is_leap, .. } = answer.lunar
  outcome.month_length(outcome.month_on(day)) == answer.month_length
    and outcome.has_month(months.Name { year, month, is_leap: is_leap == 1 }, answer.month_length)
}

pub proof fn a_term_is_marked_exactly_if_it_may_be_wrong(day: NearDay, zone: Zone) {
  claim if from_gregorian(gregorian_date(day), zone) returns answer {
    answer.uncertain.solar_term == any outcome: Outcome {
      outcome.zone == zone and (outcome.term_on(day) + 21) % 24 != Int(answer.solar_term)
    }
  }

  sky = Sky { zone }
  year = months.cycle_holding(sky, sky.lunation_on(day))
  term_mark(day, zone)
  prove every other: Sky {
    outcome_of(other).term_on(day) == other.term_on(day)
      and (other.term_on(day) - sky.term_on(day)).abs() <= 1
  } by {
    outcome_of(other).same_day(other, day)
  }

  prove every outcome: Outcome {
    if outcome.zone == zone { outcome.term_on(day) == outcome.sky_in(year).term_on(day) }
  } by {
    outcome.same_month_and_term(outcome.sky_in(year), year, day)
  }
}

// A lunar date may be on another day in some outcome, or on none.
pub proof fn the_term_of_a_lunar_date_is_marked_exactly_if_it_may_be_wrong(
  date: LunarDate,
  zone: Zone,
) {
  claim if from_lunar(date, zone) returns answer {
    answer.uncertain.solar_term == any outcome: Outcome {
      outcome.zone == zone and not outcome.has_date_in(date, answer.solar_term)
    }
  }

  sky = Sky { zone }
  if date.checked() returns checked
      and dates.day_of_lunar(sky, checked) returns day
      and from_lunar(date, zone) returns answer {
    year = months.cycle_naming(date.year, date.month)
    term = sky.term_on(day)
    lunar_term_mark(checked, day, zone)
    prove every other: Sky {
      if other.zone == zone {
        outcome_of(other).has_date_in(date, answer.solar_term)
          == has_same_term(checked, term, other)
      }
    } by {
      same_term_in(outcome_of(other), other, checked, day, answer.solar_term)
    }

    prove every outcome: Outcome {
      if outcome.zone == zone {
        outcome.has_date_in(date, answer.solar_term)
          == has_same_term(checked, term, outcome.sky_in(year))
      }
    } by {
      same_term_in(outcome, outcome.sky_in(year), checked, day, answer.solar_term)
    }
  }
}

pub proof fn a_lunar_date_is_refused_as_doubtful_exactly_if_it_may_exist(
  date: LunarDate,
  zone: Zone,
) {
  claim if date.is_leap > 1 {
    from_lunar(date, zone) fails :bad_entry
  } else if not 1900 <= date.year <= 2199 {
    from_lunar(date, zone) fails :out_of_range
  } else if best_estimate(zone).has_date(date) {
    from_lunar(date, zone) succeeds
  } else if any outcome: Outcome { outcome.zone == zone and outcome.has_date(date) } {
    from_lunar(date, zone) fails :doubtful_date
  } else {
    from_lunar(date, zone) fails :no_such_date
  }

  prove every outcome: Outcome {
    if outcome.has_date(date) { 1 <= date.month <= 12 }
  } by {
    outcome.has_twelve_numbers(date)
  }

  if date.checked() returns checked {
    year = months.cycle_naming(date.year, date.month)
    dates.refusals(Sky { zone }, checked)
    best_estimate(zone).same_existence(Sky { zone }, checked)
    prove every other: Sky {
      outcome_of(other).has_date(date) == dates.exists(other, checked)
    } by {
      outcome_of(other).same_existence(other, checked)
    }

    prove every outcome: Outcome {
      outcome.has_date(date) == dates.exists(outcome.sky_in(year), checked)
    } by {
      outcome.same_existence(outcome.sky_in(year), checked)
    }
  }
}

pub proof fn only_a_zone_that_no_place_has_is_refused(
  gregorian: GregorianDate,
  lunar: LunarDate,
  zone: Int,
) {
  spec is_real = -12 * 60 <= zone <= 14 * 60
  claim (from_gregorian(gregorian, zone) fails :bad_zone) == not is_real
  claim (from_lunar(lunar, zone) fails :bad_zone) == not is_real
}

pub proof fn a_countdown_only_starts_from_a_real_day(
  birthday: Anniversary,
  festival: Int,
  today: GregorianDate,
  zone: Int,
) {
  claim if next_anniversary(birthday, today, zone) succeeds { from_gregorian(today, zone) succeeds }
  claim if next_festival(festival, today, zone) succeeds { from_gregorian(today, zone) succeeds }
}

pub proof fn a_birthday_is_refused_for_the_right_reason(
  birthday: Anniversary,
  today: GregorianDate,
  zone: Int,
) {
  claim if next_anniversary(birthday, today, zone) fails problem {
    problem == :no_such_date and not has_month_and_day(birthday)
      or problem == :bad_entry and birthday.is_leap > 1
      or stops_countdown(problem, today, zone)
  } else {
    is_possible(birthday)
  }
}

pub proof fn a_festival_is_refused_for_the_right_reason(
  festival: Int,
  today: GregorianDate,
  zone: Int,
) {
  spec is_festival = 0 <= festival < Festival.all.size
  claim if next_festival(festival, today, zone) fails problem {
    problem == :no_such_festival and not is_festival or stops_countdown(problem, today, zone)
  } else {
    is_festival
  }
}

// True if a countdown's start is refused for this reason, or it may run past the last year.
spec fn stops_countdown(problem: Problem, today: GregorianDate, zone: Int) -> Bool {
  if from_gregorian(today, zone) returns day {
    problem == :out_of_range and day.lunar.year == 2199
  } else {
    from_gregorian(today, zone) fails reason and reason == problem
  }
}

pub proof fn a_gregorian_date_is_refused_for_the_right_reason(date: GregorianDate, zone: Zone) {
  claim if not 1900 <= date.year <= 2200 {
    from_gregorian(date, zone) fails :out_of_range
  } else if time.Date.of(date.year, date.month, date.day) is some(real) {
    if 1900 <= best_estimate(zone).date_on(real.day_number()).year <= 2199 {
      from_gregorian(date, zone) succeeds
    } else {
      from_gregorian(date, zone) fails :out_of_range
    }
  } else {
    from_gregorian(date, zone) fails :no_such_date
  }

  if 1900 <= date.year <= 2200 and time.Date.of(date.year, date.month, date.day) is some(real) {
    best_estimate(zone).same_day(Sky { zone }, real.day_number())
  }
}

// True if a countdown from today ends on a festival's day, with none before it.
spec fn is_next_festival(
  festival: Festival,
  today: NearDay,
  countdown: Countdown,
  outcome: Outcome,
) -> Bool {
  end = today + countdown.days_left
  today <= end and NearDay.of(end) is not none and every day: NearDay {
    if today <= day <= end { outcome.is_festival(festival, day) == (day == end) }
  }
}

pub proof fn a_countdown_ends_on_the_next_festival(festival: Festival, today: NearDay, zone: Zone) {
  claim if next_festival(Int(festival), gregorian_date(today), zone) returns countdown {
    is_next_festival(festival, today, countdown, best_estimate(zone))
      and countdown.date == gregorian_date(today + countdown.days_left)
  }

  if next_festival(Int(festival), gregorian_date(today), zone) returns countdown {
    counts_to_the_next(festivals.occasion_of(festival), today, zone)
    next_festival_is_kept(festival, today, countdown, best_estimate(zone))
  }
}

// A countdown is only refused in the last year, once its festival is over.
pub proof fn no_festival_is_refused(
  festival: Festival,
  today: NearDay,
  later: NearDay,
  zone: Zone,
) {
  claim if from_gregorian(gregorian_date(today), zone) returns answer
      and (answer.lunar.year < 2199
        or today <= later
          and from_gregorian(gregorian_date(later), zone) succeeds
          and best_estimate(zone).is_festival(festival, later)) {
    next_festival(Int(festival), gregorian_date(today), zone) succeeds
  }

  sky = Sky { zone }
  occasion = festivals.occasion_of(festival)
  lookup(today, zone)
  counts_to_festival(festival, today, zone)
  if dates.is_supported(sky, today) {
    year = occasion.next_year(sky, today)
    occasion.counts_to_next_year(sky, today, year)
    occasion.next_year_is_next(sky, today, year)
    if year == 2200 and today <= later and dates.is_supported(sky, later) {
      outcomes.best_estimate_moves_nothing(zone)
      best_estimate(zone).none_is_left(sky, occasion, later)
      best_estimate(zone).keeps_festival(festival, later)
    }
  }
}

pub proof fn a_festival_is_marked_exactly_if_it_may_be_wrong(
  festival: Festival,
  today: NearDay,
  zone: Zone,
) {
  claim if next_festival(Int(festival), gregorian_date(today), zone) returns countdown {
    countdown.is_uncertain == any outcome: Outcome {
      outcome.zone == zone and not is_next_festival(festival, today, countdown, outcome)
    }
  }

  if next_festival(Int(festival), gregorian_date(today), zone) returns countdown {
    occasion = festivals.occasion_of(festival)
    counts_to_festival(festival, today, zone)
    countdown_mark(occasion, today, zone)
    prove every outcome: Outcome {
      is_next_festival(festival, today, countdown, outcome)
        == outcome.next_keeps(occasion, today, today + countdown.days_left)
    } by {
      next_festival_is_kept(festival, today, countdown, outcome)
    }
  }
}

// How `next_anniversary` keeps a date.
spec fn on_day_29(anniversary: Anniversary) -> Keeping {
  Keeping { anniversary, if_missing: :day_29 }
}

pub proof fn a_birthday_is_marked_exactly_if_it_may_be_wrong(
  birthday: Anniversary,
  today: NearDay,
  zone: Zone,
) {
  spec keeping = on_day_29(birthday)
  claim if next_anniversary(birthday, gregorian_date(today), zone) returns countdown {
    is_next_kept(keeping, today, countdown.days_left, best_estimate(zone))
      and countdown.is_uncertain == may_be_another_day(keeping, today, countdown.days_left, zone)
  }

  counts_to_birthday(birthday, gregorian_date(today), zone)
  if is_possible(birthday) { counts_to_next_kept(keeping, today, zone) }
}
