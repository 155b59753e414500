// Steps for the proofs in more than one file of claims/.

part of proved

proof fn lookup(day: NearDay, zone: Zone) {
  claim (from_gregorian(gregorian_date(day), zone) succeeds)
    == dates.is_supported(Sky { zone }, day)
  claim if from_gregorian(gregorian_date(day), zone) returns answer {
    answer.lunar == dates.lunar_date(Sky { zone }, day).for_firmware()
      and answer.month_length == Sky { zone }.month_length(Sky { zone }.lunation_on(day))
  }
}

proof fn counts_to_festival(festival: Festival, today: NearDay, zone: Zone) {
  spec from = gregorian_date(today)
  claim if festivals.occasion_of(festival).count_down(Sky { zone }, from) returns countdown {
    next_festival(Int(festival), from, zone) == countdown
  } else {
    next_festival(Int(festival), from, zone) fails
  }
}

proof fn counts_to_the_next(occasion: Occasion, today: NearDay, zone: Zone) {
  claim if occasion.count_down(Sky { zone }, gregorian_date(today)) returns countdown {
    best_estimate(zone).next_keeps(occasion, today, today + countdown.days_left)
      and countdown.date == gregorian_date(today + countdown.days_left)
  }

  sky = Sky { zone }
  if dates.is_supported(sky, today) {
    year = occasion.next_year(sky, today)
    occasion.counts_to_next_year(sky, today, year)
    occasion.next_year_is_next(sky, today, year)
    if year < 2200 {
      outcomes.best_estimate_moves_nothing(zone)
      occasion.stays_near(sky, year)
      best_estimate(zone)
        .same_countdown(sky, sky, occasion, year, today, occasion.day_of(sky, year))
    }
  }
}

proof fn next_festival_is_kept(
  festival: Festival,
  today: NearDay,
  countdown: Countdown,
  outcome: Outcome,
) {
  claim is_next_festival(festival, today, countdown, outcome)
    == outcome.next_keeps(festivals.occasion_of(festival), today, today + countdown.days_left)

  occasion = festivals.occasion_of(festival)
  prove every day: NearDay {
    outcome.is_festival(festival, day) == outcome.keeps(occasion, day)
  }
}

proof fn countdown_mark(occasion: Occasion, today: NearDay, zone: Zone) {
  claim if occasion.count_down(Sky { zone }, gregorian_date(today)) returns countdown {
    countdown.is_uncertain == any outcome: Outcome {
      outcome.zone == zone and not outcome.next_keeps(occasion, today, today + countdown.days_left)
    }
  }

  sky = Sky { zone }
  if dates.is_supported(sky, today) {
    year = occasion.next_year(sky, today)
    occasion.counts_to_next_year(sky, today, year)
    occasion.next_year_is_next(sky, today, year)
    if year < 2200 {
      end = occasion.day_of(sky, year)
      cycle_before = occasion.cycle_in(year - 1)
      occasion.mark(sky, today, year)
      occasion.stays_near(sky, year)
      prove every other: Sky {
        if other.zone == zone {
          outcome_of(other).next_keeps(occasion, today, end)
            == (occasion.day_of(other, year) == end and occasion.day_of(other, year - 1) < today)
        }
      } by {
        outcome_of(other).same_countdown(other, other, occasion, year, today, end)
      }

      prove every outcome: Outcome {
        if outcome.zone == zone {
          outcome.next_keeps(occasion, today, end)
            == (occasion.day_of(outcome.sky_in(occasion.cycle_in(year)), year) == end
              and occasion.day_of(outcome.sky_in(cycle_before), year - 1) < today)
        }
      } by {
        this = outcome.sky_in(occasion.cycle_in(year))
        last = outcome.sky_in(cycle_before)
        outcome.same_countdown(this, last, occasion, year, today, end)
      }
    }
  }
}

proof fn counts_to_birthday(birthday: Anniversary, today: GregorianDate, zone: Zone) {
  claim if is_possible(birthday)
      and occasion_for(on_day_29(birthday)).count_down(Sky { zone }, today) returns countdown {
    next_anniversary(birthday, today, zone) == countdown
  } else {
    next_anniversary(birthday, today, zone) fails
  }
}

proof fn same_support(day: NearDay, zone: Zone) {
  claim best_estimate(zone).date_on(day) == dates.lunar_date(Sky { zone }, day).for_firmware()
  claim is_supported(day, zone) == dates.is_supported(Sky { zone }, day)

  best_estimate(zone).same_day(Sky { zone }, day)
}

proof fn finds_day(sky: Sky, day: NearDay) {
  claim if dates.is_supported(sky, day) {
    dates.day_of_gregorian(sky, gregorian_date(day)) == day
  } else {
    dates.day_of_gregorian(sky, gregorian_date(day)) fails :out_of_range
  }
}

spec fn occasion_for(keeping: Keeping) -> Occasion {
  require is_possible(keeping.anniversary)

  Anniversary { month, is_leap, day } = keeping.anniversary
  :on_date(occasions.Date { month, is_leap: is_leap == 1, day, if_missing: keeping.if_missing })
}

proof fn counts_to_next_kept(keeping: Keeping, today: NearDay, zone: Zone) {
  require is_possible(keeping.anniversary)

  spec occasion = occasion_for(keeping)
  claim if occasion.count_down(Sky { zone }, gregorian_date(today)) returns countdown {
    is_next_kept(keeping, today, countdown.days_left, best_estimate(zone))
      and is_supported(today + countdown.days_left, zone)
      and countdown.date == gregorian_date(today + countdown.days_left)
      and countdown.is_uncertain == may_be_another_day(keeping, today, countdown.days_left, zone)
  }

  if occasion.count_down(Sky { zone }, gregorian_date(today)) returns countdown {
    sky = Sky { zone }
    occasion.counts_to_next_year(sky, today, occasion.next_year(sky, today))
    occasion.has_a_date_of_its_year(sky, occasion.next_year(sky, today))
    same_support(today + countdown.days_left, zone)
    counts_to_the_next(occasion, today, zone)
    countdown_mark(occasion, today, zone)
    prove every outcome: Outcome {
      is_next_kept(keeping, today, countdown.days_left, outcome)
        == outcome.next_keeps(occasion, today, today + countdown.days_left)
    }
  }
}

proof fn is_kept_in_year(keeping: Keeping, year: occasions.Year, day: NearDay, zone: Zone) {
  require is_possible(keeping.anniversary)

  spec best = best_estimate(zone)
  claim (best.is_kept(keeping, day) and best.date_on(day).year == year)
    == (day == occasion_for(keeping).day_of(Sky { zone }, year))

  if occasion_for(keeping) is :on_date(date) {
    best.same_anniversary(Sky { zone }, date, year, day)
  }
}

proof fn skips_no_day_kept(keeping: Keeping, today: NearDay, later: NearDay, zone: Zone) {
  require is_possible(keeping.anniversary) and best_estimate(zone).is_kept(keeping, later)
  require today <= later and is_supported(today, zone) and is_supported(later, zone)

  spec sky = Sky { zone }
  spec occasion = occasion_for(keeping)
  claim occasion.count_down(sky, gregorian_date(today)) returns countdown
    and countdown.days_left <= later - today

  year = dates.lunar_date(sky, later).year
  same_support(today, zone)
  same_support(later, zone)
  is_kept_in_year(keeping, year, later, zone)
  occasion.next_year_is_first(sky, today, year)
  occasion.counts_to_next_year(sky, today, occasion.next_year(sky, today))
}

proof fn same_doubt_of_date(day: NearDay, zone: Zone) {
  spec sky = Sky { zone }
  spec date = dates.lunar_date(sky, day)
  spec year = months.cycle_holding(sky, sky.lunation_on(day))
  claim (any outcome: Outcome {
    outcome.zone == zone and outcome.date_on(day) != date.for_firmware()
  })
    == any other: Sky {
      Doubts.about(sky, year).cover(other) and dates.lunar_date(other, day) != date
    }

  prove every other: Sky {
    outcome_of(other).date_on(day) == dates.lunar_date(other, day).for_firmware()
  } by {
    outcome_of(other).same_day(other, day)
  }

  prove every outcome: Outcome {
    if outcome.zone == zone and outcome.date_on(day) != date.for_firmware() {
      dates.lunar_date(outcome.sky_in(year), day) != date
    }
  } by {
    other = outcome.sky_in(year)
    months.name_tells_cycle(sky, sky.lunation_on(day))
    if dates.lunar_date(other, day) == date { outcome.same_date(other, year, day) }
  }
}
