// Steps for the proofs in claims/countdowns.stet.

part of proved

// The days that the firmware sees a birthday on are those that the spec's calendar keeps it on.
proof fn same_days_kept(birthday: Anniversary, day: NearDay, zone: Zone) {
  claim if from_gregorian(gregorian_date(day), zone) returns answer {
    is_kept_on(birthday, answer, zone) == best_estimate(zone).is_kept(on_day_29(birthday), day)
  }

  an_answer_is_the_best_estimate(day, zone)
  lookup(day, zone)
  if from_gregorian(gregorian_date(day), zone) returns answer {
    leap_month = LunarDate { year: answer.lunar.year, month: birthday.month, is_leap: 1, day: 1 }
    a_lunar_date_is_refused_as_doubtful_exactly_if_it_may_exist(leap_month, zone)
  }
}
