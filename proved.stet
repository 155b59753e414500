// The calendar's rules, stated of the functions that the firmware calls.
//
// claims/ has a file for each group of rules under "What's proved" in README.md, with a heading for
// each rule. This file has the definitions that they share. The steps are in proofs/claims/, and no
// claim needs those to be understood.
//
// An Outcome is the spec's calendar with each event anywhere in its margin, and `best_estimate` is
// the one in which every event is on time. Both are in outcomes.stet.

part claims/dates, claims/countdowns, claims/uncertainty, claims/list, claims/every_call
part proofs/claims/shared
part proofs/claims/dates
part proofs/claims/countdowns
part proofs/claims/uncertainty
part proofs/claims/list

import time
import ./almanac { Lunation, Minute, Term }
import ./dates { GregorianDate, LunarDate, NearDay, Problem, SupportedDate, gregorian_date }
import ./doubts { Doubts }
import ./entries { Coming, DateForm, Entry, EntryKind, LeapCustom, Observance, SavedDate }
import ./festivals { Festival }
import ./lunar {
  CalendarDay, Uncertain, from_gregorian, from_lunar, next_anniversary, next_festival,
}
import ./months { Month }
import ./occasions { Anniversary, Countdown, MissingDay, Occasion }
import ./origins { Origin }
import ./outcomes { Keeping, Outcome, best_estimate, outcome_of }
import ./sky { Sky, Zone }
import ./terms { SolarTerm }

spec fn local_day(minute: Int, zone: Int) -> Int { (minute + zone).floor_div(1440) }

spec fn is_supported(day: NearDay, zone: Int) -> Bool {
  -720 <= zone <= 840 and 1900 <= best_estimate(zone).date_on(day).year <= 2199
}

spec fn is_possible(anniversary: Anniversary) -> Bool {
  has_month_and_day(anniversary) and anniversary.is_leap <= 1
}

spec fn has_month_and_day(anniversary: Anniversary) -> Bool {
  1 <= anniversary.month <= 12 and 1 <= anniversary.day <= 30
}

// How `next_anniversary` keeps a date.
spec fn on_day_29(anniversary: Anniversary) -> Keeping {
  Keeping { anniversary, if_missing: :day_29 }
}

// True if a countdown from today ends on a day when an anniversary is kept, with none before it.
spec fn is_next_kept(keeping: Keeping, today: NearDay, days_left: Int, outcome: Outcome) -> Bool {
  end = today + days_left
  today <= end and NearDay.of(end) is not none and every day: NearDay {
    if today <= day <= end { outcome.is_kept(keeping, day) == (day == end) }
  }
}

spec fn may_be_another_day(keeping: Keeping, today: NearDay, days_left: Int, zone: Int) -> Bool {
  opaque

  any outcome: Outcome {
    outcome.zone == zone and not is_next_kept(keeping, today, days_left, outcome)
  }
}

// True if a countdown from today ends on a festival's day, with none before it.
spec fn is_next_festival(
  festival: Festival,
  today: NearDay,
  countdown: Countdown,
  outcome: Outcome,
) -> Bool {
  end = today + countdown.days_left
  today <= end and NearDay.of(end) is not none and every day: NearDay {
    if today <= day <= end { outcome.is_festival(festival, day) == (day == end) }
  }
}

// True if a countdown's start is refused for this reason, or it may run past the last year.
spec fn stops_countdown(problem: Problem, today: GregorianDate, zone: Int) -> Bool {
  if from_gregorian(today, zone) returns day {
    problem == :out_of_range and day.lunar.year == 2199
  } else {
    from_gregorian(today, zone) fails reason and reason == problem
  }
}
