// The claims for the rules that README.md lists under Countdowns.

part of proved

// ---- Anniversaries ----

// The days on which an anniversary is kept, as README.md describes them.
spec fn is_kept_on(anniversary: Anniversary, day: CalendarDay, zone: Zone) -> Bool {
  leap_month = LunarDate { year: day.lunar.year, month: anniversary.month, is_leap: 1, day: 1 }
  day.lunar.month == anniversary.month
    and day.lunar.is_leap == u8(anniversary.is_leap == 1 and from_lunar(leap_month, zone) succeeds)
    and day.lunar.day == min(anniversary.day, day.month_length)
}

pub proof fn a_countdown_ends_on_the_birthday(birthday: Anniversary, today: NearDay, zone: Zone) {
  claim if next_anniversary(birthday, gregorian_date(today), zone) returns countdown {
    countdown.days_left >= 0
      and countdown.date == gregorian_date(today + countdown.days_left)
      and from_gregorian(countdown.date, zone) returns day
      and is_kept_on(birthday, day, zone)
  }

  counts_to_birthday(birthday, gregorian_date(today), zone)
  if next_anniversary(birthday, gregorian_date(today), zone) returns countdown {
    counts_to_next_kept(on_day_29(birthday), today, zone)
    end = today + countdown.days_left
    same_support(end, zone)
    same_days_kept(birthday, end, zone)
  }
}

pub proof fn no_birthday_is_skipped(
  birthday: Anniversary,
  today: NearDay,
  later: NearDay,
  zone: Zone,
) {
  require is_possible(birthday) and today <= later
  require from_gregorian(gregorian_date(today), zone) succeeds
  require from_gregorian(gregorian_date(later), zone) returns day
    and is_kept_on(birthday, day, zone)
  claim next_anniversary(birthday, gregorian_date(today), zone) returns countdown
    and countdown.days_left <= later - today

  same_support(today, zone)
  same_support(later, zone)
  same_days_kept(birthday, later, zone)
  skips_no_day_kept(on_day_29(birthday), today, later, zone)
}

pub proof fn a_birthday_comes_once_in_every_year(birthday: Anniversary, year: Int, zone: Zone) {
  require is_possible(birthday) and 1900 <= year <= 2199
  claim any day: NearDay { is_kept_in(birthday, year, day, zone) }
  claim every day: NearDay, other: NearDay {
    if is_kept_in(birthday, year, day, zone) and is_kept_in(birthday, year, other, zone) {
      day == other
    }
  }

  occasion = occasion_for(on_day_29(birthday))
  kept = occasion.day_of(Sky { zone }, year)
  occasion.has_a_date_of_its_year(Sky { zone }, year)
  prove every day: NearDay { is_kept_in(birthday, year, day, zone) == (day == kept) } by {
    same_support(day, zone)
    same_days_kept(birthday, day, zone)
    is_kept_in_year(on_day_29(birthday), year, day, zone)
  }

  prove is_kept_in(birthday, year, kept, zone)
}

spec fn is_kept_in(birthday: Anniversary, year: Int, day: NearDay, zone: Zone) -> Bool {
  from_gregorian(gregorian_date(day), zone) returns answer
    and answer.lunar.year == year
    and is_kept_on(birthday, answer, zone)
}

// ---- Festivals ----

pub proof fn a_countdown_ends_on_the_next_festival(festival: Festival, today: NearDay, zone: Zone) {
  claim if next_festival(Int(festival), gregorian_date(today), zone) returns countdown {
    is_next_festival(festival, today, countdown, best_estimate(zone))
      and countdown.date == gregorian_date(today + countdown.days_left)
  }

  if next_festival(Int(festival), gregorian_date(today), zone) returns countdown {
    counts_to_the_next(festivals.occasion_of(festival), today, zone)
    next_festival_is_kept(festival, today, countdown, best_estimate(zone))
  }
}

// A countdown is only refused in the last year, once its festival is over.
pub proof fn no_festival_is_refused(
  festival: Festival,
  today: NearDay,
  later: NearDay,
  zone: Zone,
) {
  claim if from_gregorian(gregorian_date(today), zone) returns answer
      and (answer.lunar.year < 2199
        or today <= later
          and from_gregorian(gregorian_date(later), zone) succeeds
          and best_estimate(zone).is_festival(festival, later)) {
    next_festival(Int(festival), gregorian_date(today), zone) succeeds
  }

  sky = Sky { zone }
  occasion = festivals.occasion_of(festival)
  lookup(today, zone)
  counts_to_festival(festival, today, zone)
  if dates.is_supported(sky, today) {
    year = occasion.next_year(sky, today)
    occasion.counts_to_next_year(sky, today, year)
    occasion.next_year_is_next(sky, today, year)
    if year == 2200 and today <= later and dates.is_supported(sky, later) {
      outcomes.best_estimate_moves_nothing(zone)
      best_estimate(zone).none_is_left(sky, occasion, later)
      best_estimate(zone).keeps_festival(festival, later)
    }
  }
}

// ---- Refused countdowns ----

pub proof fn a_countdown_only_starts_from_a_real_day(
  birthday: Anniversary,
  festival: Int,
  today: GregorianDate,
  zone: Int,
) {
  claim if next_anniversary(birthday, today, zone) succeeds { from_gregorian(today, zone) succeeds }
  claim if next_festival(festival, today, zone) succeeds { from_gregorian(today, zone) succeeds }
}

pub proof fn a_birthday_is_refused_for_the_right_reason(
  birthday: Anniversary,
  today: GregorianDate,
  zone: Int,
) {
  claim if next_anniversary(birthday, today, zone) fails problem {
    problem == :no_such_date and not has_month_and_day(birthday)
      or problem == :bad_entry and birthday.is_leap > 1
      or stops_countdown(problem, today, zone)
  } else {
    is_possible(birthday)
  }
}

pub proof fn a_festival_is_refused_for_the_right_reason(
  festival: Int,
  today: GregorianDate,
  zone: Int,
) {
  spec is_festival = 0 <= festival < Festival.all.size
  claim if next_festival(festival, today, zone) fails problem {
    problem == :no_such_festival and not is_festival or stops_countdown(problem, today, zone)
  } else {
    is_festival
  }
}
