// The claims for the rules that README.md lists under Uncertainty.

part of proved

// ---- Margins ----

pub proof fn the_margin_grows_every_25_years_from_2025(minute: Minute) {
  spec year = time.Date.from_day_number(local_day(minute, 0)).year
  claim almanac.margin(minute) == if year < 2025 { 1 } else { 2 + (year - 2025) / 25 }
}

// ---- Best estimates ----

pub proof fn an_answer_is_the_best_estimate(day: NearDay, zone: Zone) {
  spec best = best_estimate(zone)
  claim if from_gregorian(gregorian_date(day), zone) returns answer {
    answer.lunar == best.date_on(day)
      and answer.month_length == best.month_length(best.month_on(day))
      and Int(answer.solar_term) == (best.term_on(day) + 21) % 24
  }

  best.same_day(Sky { zone }, day)
}

// ---- Marked dates ----

// An answer is marked exactly if it would be different in some outcome. So one that isn't marked
// stays the same, wherever each event falls within its margin.
pub proof fn a_date_is_marked_exactly_if_it_may_be_wrong(day: NearDay, zone: Zone) {
  claim if from_gregorian(gregorian_date(day), zone) returns answer {
    answer.uncertain.date == any outcome: Outcome {
      outcome.zone == zone and outcome.date_on(day) != answer.lunar
    }
  }

  date_mark(day, zone)
  same_doubt_of_date(day, zone)
}

pub proof fn a_length_is_marked_exactly_if_it_may_be_wrong(day: NearDay, zone: Zone) {
  claim if from_gregorian(gregorian_date(day), zone) returns answer {
    answer.uncertain.month_length == any outcome: Outcome {
      outcome.zone == zone and not has_right_length(answer, day, outcome)
    }
  }

  if from_gregorian(gregorian_date(day), zone) returns answer {
    sky = Sky { zone }
    year = months.cycle_holding(sky, sky.lunation_on(day))
    LunarDate { year: lunar_year, month, is_leap, .. } = answer.lunar
    lookup(day, zone)
    length_mark(day, zone)
    months.name_tells_cycle(sky, sky.lunation_on(day))
    prove every other: Sky {
      has_right_length(answer, day, outcome_of(other)) == has_same_length(answer, day, other)
    } by {
      outcome_of(other).same_day(other, day)
      outcome_of(other).same_length(other, lunar_year, month, is_leap == 1, answer.month_length)
    }

    prove every outcome: Outcome {
      if outcome.zone == zone {
        has_right_length(answer, day, outcome) == has_same_length(answer, day, outcome.sky_in(year))
      }
    } by {
      outcome.same_month_and_term(outcome.sky_in(year), year, day)
      outcome.same_length(
        outcome.sky_in(year),
        lunar_year,
        month,
        is_leap == 1,
        answer.month_length,
      )
    }
  }
}

// The length has to be that of the month which has the day, and of the one which has the name.
spec fn has_right_length(answer: CalendarDay, day: NearDay, outcome: Outcome) -> Bool {
  LunarDate { year, month, is_leap, .. } = answer.lunar
  outcome.month_length(outcome.month_on(day)) == answer.month_length
    and outcome.has_month(months.Name { year, month, is_leap: is_leap == 1 }, answer.month_length)
}

pub proof fn a_term_is_marked_exactly_if_it_may_be_wrong(day: NearDay, zone: Zone) {
  claim if from_gregorian(gregorian_date(day), zone) returns answer {
    answer.uncertain.solar_term == any outcome: Outcome {
      outcome.zone == zone and (outcome.term_on(day) + 21) % 24 != Int(answer.solar_term)
    }
  }

  sky = Sky { zone }
  year = months.cycle_holding(sky, sky.lunation_on(day))
  term_mark(day, zone)
  prove every other: Sky {
    outcome_of(other).term_on(day) == other.term_on(day)
      and (other.term_on(day) - sky.term_on(day)).abs() <= 1
  } by {
    outcome_of(other).same_day(other, day)
  }

  prove every outcome: Outcome {
    if outcome.zone == zone { outcome.term_on(day) == outcome.sky_in(year).term_on(day) }
  } by {
    outcome.same_month_and_term(outcome.sky_in(year), year, day)
  }
}

// A lunar date may be on another day in some outcome, or on none.
pub proof fn the_term_of_a_lunar_date_is_marked_exactly_if_it_may_be_wrong(
  date: LunarDate,
  zone: Zone,
) {
  claim if from_lunar(date, zone) returns answer {
    answer.uncertain.solar_term == any outcome: Outcome {
      outcome.zone == zone and not outcome.has_date_in(date, answer.solar_term)
    }
  }

  sky = Sky { zone }
  if date.checked() returns checked
      and dates.day_of_lunar(sky, checked) returns day
      and from_lunar(date, zone) returns answer {
    year = months.cycle_naming(date.year, date.month)
    term = sky.term_on(day)
    lunar_term_mark(checked, day, zone)
    prove every other: Sky {
      if other.zone == zone {
        outcome_of(other).has_date_in(date, answer.solar_term)
          == has_same_term(checked, term, other)
      }
    } by {
      same_term_in(outcome_of(other), other, checked, day, answer.solar_term)
    }

    prove every outcome: Outcome {
      if outcome.zone == zone {
        outcome.has_date_in(date, answer.solar_term)
          == has_same_term(checked, term, outcome.sky_in(year))
      }
    } by {
      same_term_in(outcome, outcome.sky_in(year), checked, day, answer.solar_term)
    }
  }
}

// ---- Marked countdowns ----

pub proof fn a_festival_is_marked_exactly_if_it_may_be_wrong(
  festival: Festival,
  today: NearDay,
  zone: Zone,
) {
  claim if next_festival(Int(festival), gregorian_date(today), zone) returns countdown {
    countdown.is_uncertain == any outcome: Outcome {
      outcome.zone == zone and not is_next_festival(festival, today, countdown, outcome)
    }
  }

  if next_festival(Int(festival), gregorian_date(today), zone) returns countdown {
    occasion = festivals.occasion_of(festival)
    counts_to_festival(festival, today, zone)
    countdown_mark(occasion, today, zone)
    prove every outcome: Outcome {
      is_next_festival(festival, today, countdown, outcome)
        == outcome.next_keeps(occasion, today, today + countdown.days_left)
    } by {
      next_festival_is_kept(festival, today, countdown, outcome)
    }
  }
}

pub proof fn a_birthday_is_marked_exactly_if_it_may_be_wrong(
  birthday: Anniversary,
  today: NearDay,
  zone: Zone,
) {
  spec keeping = on_day_29(birthday)
  claim if next_anniversary(birthday, gregorian_date(today), zone) returns countdown {
    is_next_kept(keeping, today, countdown.days_left, best_estimate(zone))
      and countdown.is_uncertain == may_be_another_day(keeping, today, countdown.days_left, zone)
  }

  if is_possible(birthday) { counts_to_next_kept(keeping, today, zone) }
}
