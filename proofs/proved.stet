// Steps for the proofs in proved.stet. None of its claims needs these to be understood.

part of proved

proof fn years_are_in_order(a: NearDay, b: NearDay, zone: Zone) {
  spec sky = Sky { zone }
  claim if a <= b {
    dates.lunar_date(sky, a).year <= dates.lunar_date(sky, b).year
  }

  if a <= b {
    months.years_are_in_order(sky, sky.lunation_on(a), sky.lunation_on(b))
  }
}

proof fn same_major_terms(lunation: Month, zone: Zone) {
  claim has_major_term(lunation, zone) == months.has_major_term(Sky { zone }, lunation)
}

proof fn lookup(day: NearDay, zone: Zone) {
  claim (from_gregorian(gregorian_date(day), zone) succeeds)
    == dates.is_supported(Sky { zone }, day)
  claim if from_gregorian(gregorian_date(day), zone) returns answer {
    answer.lunar == dates.lunar_date(Sky { zone }, day).for_firmware()
      and answer.month_length == Sky { zone }.month_length(Sky { zone }.lunation_on(day))
  }
}

proof fn date_mark(day: NearDay, zone: Zone) {
  spec sky = Sky { zone }
  spec doubts = Doubts.about(sky, months.cycle_holding(sky, sky.lunation_on(day)))
  claim if from_gregorian(gregorian_date(day), zone) returns answer {
    answer.lunar == dates.lunar_date(sky, day).for_firmware()
      and answer.uncertain.date == any other: Sky {
        doubts.cover(other) and dates.lunar_date(other, day) != dates.lunar_date(sky, day)
      }
  }
}

spec fn has_same_length(answer: CalendarDay, day: NearDay, other: Sky) -> Bool {
  answer.lunar.checked() returns date
    and other.month_length(other.lunation_on(day)) == answer.month_length
    and months.find(other, date.year, date.month, date.is_leap) is some(namesake)
    and other.month_length(namesake) == answer.month_length
}

proof fn length_mark(day: NearDay, zone: Zone) {
  spec sky = Sky { zone }
  spec doubts = Doubts.about(sky, months.cycle_holding(sky, sky.lunation_on(day)))
  claim if from_gregorian(gregorian_date(day), zone) returns answer {
    answer.uncertain.month_length == any other: Sky {
      doubts.cover(other) and not has_same_length(answer, day, other)
    }
  }
}

proof fn term_mark(day: NearDay, zone: Zone) {
  spec sky = Sky { zone }
  spec doubts = Doubts.about(sky, months.cycle_holding(sky, sky.lunation_on(day)))
  claim if from_gregorian(gregorian_date(day), zone) returns answer {
    Int(answer.solar_term) == (sky.term_on(day) + 21) % 24
      and answer.uncertain.solar_term == any other: Sky {
        doubts.cover(other) and other.term_on(day) != sky.term_on(day)
      }
  }
}

spec fn has_same_term(date: SupportedDate, term: Int, other: Sky) -> Bool {
  dates.find(other, date) is some(day) and other.term_on(day) == term
}

proof fn lunar_term_mark(date: SupportedDate, day: NearDay, zone: Zone) {
  spec sky = Sky { zone }
  spec doubts = Doubts.about(sky, months.cycle_holding(sky, sky.lunation_on(day)))

  require dates.day_of_lunar(sky, date) == day

  claim from_lunar(date.for_firmware(), zone) returns answer
    and Int(answer.solar_term) == (sky.term_on(day) + 21) % 24
    and answer.uncertain.solar_term == any other: Sky {
      doubts.cover(other) and not has_same_term(date, sky.term_on(day), other)
    }
}

// A lunar date never moves so far that a term's name could come round again.
proof fn term_stays_near(sky: Sky, other: Sky, a: NearDay, b: NearDay) {
  require dates.lunar_date(sky, a) == dates.lunar_date(other, b)
  claim (sky.term_on(a) - other.term_on(b)).abs() < 24

  months.stays_near(sky, sky.lunation_on(a))
  months.stays_near(other, other.lunation_on(b))
  prove (a - b).abs() <= 160
}

proof fn same_term_in(
  outcome: Outcome,
  other: Sky,
  date: SupportedDate,
  day: NearDay,
  name: SolarTerm,
) {
  spec sky = Sky { zone: outcome.zone }

  require dates.lunar_date(sky, day) == date and Int(name) == (sky.term_on(day) + 21) % 24
  require outcome.agrees_with(other, months.cycle_naming(date.year, date.month))

  claim outcome.has_date_in(date.for_firmware(), name)
    == has_same_term(date, sky.term_on(day), other)

  outcome.same_term_of_date(other, date, name)
  if dates.find(other, date) is some(moved) { term_stays_near(sky, other, day, moved) }
}

proof fn counts_to_festival(festival: Festival, today: NearDay, zone: Zone) {
  spec from = gregorian_date(today)
  claim if festivals.occasion_of(festival).count_down(Sky { zone }, from) returns countdown {
    next_festival(Int(festival), from, zone) == countdown
  } else {
    next_festival(Int(festival), from, zone) fails
  }
}

proof fn counts_to_the_next(occasion: Occasion, today: NearDay, zone: Zone) {
  claim if occasion.count_down(Sky { zone }, gregorian_date(today)) returns countdown {
    best_estimate(zone).next_keeps(occasion, today, today + countdown.days_left)
      and countdown.date == gregorian_date(today + countdown.days_left)
  }

  sky = Sky { zone }
  if dates.is_supported(sky, today) {
    year = occasion.next_year(sky, today)
    occasion.counts_to_next_year(sky, today, year)
    occasion.next_year_is_next(sky, today, year)
    if year < 2200 {
      outcomes.best_estimate_moves_nothing(zone)
      occasion.stays_near(sky, year)
      best_estimate(zone)
        .same_countdown(sky, sky, occasion, year, today, occasion.day_of(sky, year))
    }
  }
}

proof fn next_festival_is_kept(
  festival: Festival,
  today: NearDay,
  countdown: Countdown,
  outcome: Outcome,
) {
  claim is_next_festival(festival, today, countdown, outcome)
    == outcome.next_keeps(festivals.occasion_of(festival), today, today + countdown.days_left)

  occasion = festivals.occasion_of(festival)
  prove every day: NearDay {
    outcome.is_festival(festival, day) == outcome.keeps(occasion, day)
  }
}

proof fn countdown_mark(occasion: Occasion, today: NearDay, zone: Zone) {
  claim if occasion.count_down(Sky { zone }, gregorian_date(today)) returns countdown {
    countdown.is_uncertain == any outcome: Outcome {
      outcome.zone == zone and not outcome.next_keeps(occasion, today, today + countdown.days_left)
    }
  }

  sky = Sky { zone }
  if dates.is_supported(sky, today) {
    year = occasion.next_year(sky, today)
    occasion.counts_to_next_year(sky, today, year)
    occasion.next_year_is_next(sky, today, year)
    if year < 2200 {
      end = occasion.day_of(sky, year)
      cycle_before = occasion.cycle_in(year - 1)
      occasion.mark(sky, today, year)
      occasion.stays_near(sky, year)
      prove every other: Sky {
        if other.zone == zone {
          outcome_of(other).next_keeps(occasion, today, end)
            == (occasion.day_of(other, year) == end and occasion.day_of(other, year - 1) < today)
        }
      } by {
        outcome_of(other).same_countdown(other, other, occasion, year, today, end)
      }

      prove every outcome: Outcome {
        if outcome.zone == zone {
          outcome.next_keeps(occasion, today, end)
            == (occasion.day_of(outcome.sky_in(occasion.cycle_in(year)), year) == end
              and occasion.day_of(outcome.sky_in(cycle_before), year - 1) < today)
        }
      } by {
        this = outcome.sky_in(occasion.cycle_in(year))
        last = outcome.sky_in(cycle_before)
        outcome.same_countdown(this, last, occasion, year, today, end)
      }
    }
  }
}

proof fn counts_to_birthday(birthday: Anniversary, today: GregorianDate, zone: Zone) {
  claim if is_possible(birthday)
      and occasion_for(on_day_29(birthday)).count_down(Sky { zone }, today) returns countdown {
    next_anniversary(birthday, today, zone) == countdown
  } else {
    next_anniversary(birthday, today, zone) fails
  }
}

// The days that the firmware sees a birthday on are those that the spec's calendar keeps it on.
proof fn same_days_kept(birthday: Anniversary, day: NearDay, zone: Zone) {
  claim if from_gregorian(gregorian_date(day), zone) returns answer {
    is_kept_on(birthday, answer, zone) == best_estimate(zone).is_kept(on_day_29(birthday), day)
  }

  an_answer_is_the_best_estimate(day, zone)
  lookup(day, zone)
  if from_gregorian(gregorian_date(day), zone) returns answer {
    leap_month = LunarDate { year: answer.lunar.year, month: birthday.month, is_leap: 1, day: 1 }
    a_lunar_date_is_refused_as_doubtful_exactly_if_it_may_exist(leap_month, zone)
  }
}
