// The claims for the rules that README.md lists under The list. They're about `Entry.next`, and the
// claims on `Row.of` say that this is what an entry's row holds.

part of proved

// True if an entry is a birthday or a memorial, with a known form, custom and leap flag.
spec fn is_family_entry(entry: Entry) -> Bool {
  (entry.kind == Int(EntryKind.birthday) or entry.kind == Int(EntryKind.memorial))
    and 0 <= entry.custom < LeapCustom.all.size
    and 0 <= entry.date.form < DateForm.all.size
    and (entry.date.form == Int(DateForm.gregorian) or 0 <= entry.date.is_leap <= 1)
}

spec fn has_no_year(entry: Entry) -> Bool {
  is_family_entry(entry) and entry.date.form == Int(DateForm.lunar_without_year)
}

spec fn as_gregorian(date: SavedDate) -> GregorianDate {
  GregorianDate { year: date.year, month: date.month, day: date.day }
}

spec fn as_lunar(date: SavedDate) -> LunarDate {
  LunarDate { year: date.year, month: date.month, is_leap: u8(date.is_leap == 1), day: date.day }
}

// These two go by the numbers that are in flash, so that a custom can't change its meaning.
spec fn waits_for_leap_month(entry: Entry) -> Bool { entry.custom == 0 or entry.custom == 2 }

spec fn chose_day_after(entry: Entry) -> Bool { entry.custom == 2 or entry.custom == 3 }

spec fn anniversary_of(entry: Entry, date: LunarDate) -> Anniversary {
  is_leap = u8(date.is_leap == 1 and waits_for_leap_month(entry))
  Anniversary { month: date.month, is_leap, day: date.day }
}

spec fn keeping_of(entry: Entry, date: LunarDate) -> Keeping {
  if_missing: MissingDay = if chose_day_after(entry) { :day_after } else { :day_29 }
  Keeping { anniversary: anniversary_of(entry, date), if_missing }
}

// True if nothing is wrong with an entry, and its birth or death was on this day.
spec fn begins_on(entry: Entry, first: NearDay) -> Bool {
  is_family_entry(entry)
    and -720 <= entry.zone <= 840
    and is_supported(first, entry.date.zone)
    and (entry.date.form == Int(DateForm.gregorian)
        and as_gregorian(entry.date) == gregorian_date(first)
      or entry.date.form == Int(DateForm.lunar)
        and as_lunar(entry.date) == first_date(entry, first))
}

spec fn first_date(entry: Entry, first: NearDay) -> LunarDate {
  require -720 <= entry.date.zone <= 840

  best_estimate(entry.date.zone).date_on(first)
}

// ---- Order ----

// These claims are on `list_coming_days`, in lunar.stet.

// ---- Festival rows ----

pub proof fn a_festival_entry_is_its_countdown(entry: Entry, today: GregorianDate) {
  require entry.kind == Int(EntryKind.festival)
  claim if next_festival(entry.festival, today, entry.zone) returns countdown {
    entry.next(today) == Coming { observance: :festival, number: 0, countdown }
  } else {
    entry.next(today) fails problem
      and next_festival(entry.festival, today, entry.zone) fails reason
      and problem == reason
  }
}

// ---- Dates without a year ----

// This holds for every custom, and gives the row's mark too.
pub proof fn an_entry_without_a_year_ends_on_its_next_day(entry: Entry, today: NearDay) {
  require has_no_year(entry) and -720 <= entry.zone <= 840

  spec keeping = keeping_of(entry, as_lunar(entry.date))
  claim if entry.next(gregorian_date(today)) returns coming {
    Countdown { date, days_left, is_uncertain } = coming.countdown
    coming.observance is :anniversary
      and coming.number == 0
      and is_next_kept(keeping, today, days_left, best_estimate(entry.zone))
      and is_supported(today + days_left, entry.zone)
      and date == gregorian_date(today + days_left)
      and is_uncertain == may_be_another_day(keeping, today, days_left, entry.zone)
  }

  counts_without_a_year(entry, gregorian_date(today))
  if is_possible(keeping.anniversary) { counts_to_next_kept(keeping, today, entry.zone) }
}

// ---- Dates with a year ----

// True if an entry that begins on `first` has this observance, with this number, on a day.
spec fn observes(
  entry: Entry,
  first: NearDay,
  observance: Observance,
  number: Int,
  day: NearDay,
) -> Bool {
  require begins_on(entry, first)

  date = first_date(entry, first)
  calendar = best_estimate(entry.zone)
  match observance {
    :festival => false
    :day_49 => entry.kind == Int(EntryKind.memorial) and day == first + 48 and number == 0
    :day_100 => day == first + 99 and number == 0
    :anniversary => calendar.is_kept(keeping_of(entry, date), day)
      and number == calendar.date_on(day).year - date.year
      and number >= 1
  }
}

pub proof fn a_row_is_one_of_the_observances(entry: Entry, first: NearDay, today: NearDay) {
  require begins_on(entry, first)
  claim if entry.next(gregorian_date(today)) returns coming {
    NearDay.of(today + coming.countdown.days_left) is some(day)
      and today <= day
      and is_supported(day, entry.zone)
      and coming.countdown.date == gregorian_date(day)
      and observes(entry, first, coming.observance, coming.number, day)
  }

  sky = Sky { zone: entry.zone }
  if today <= first + 99 {
    counts_to_counted_day(entry, first, today)
    if NearDay.of(first + next_count(entry, first, today) - 1) is some(day) {
      same_support(day, entry.zone)
    }
  } else if dates.is_supported(sky, today) {
    counts_to_anniversary(entry, first, today)
    occasion = occasion_kept(entry, first)
    year = occasion.next_year(sky, today)
    if year < 2200 {
      anniversaries_follow_day_100(entry, first, sky, year)
      is_kept_in_year(
        keeping_of(entry, first_date(entry, first)),
        year,
        occasion.day_of(sky, year),
        entry.zone,
      )
    }
  }
}

pub proof fn no_observance_is_skipped(
  entry: Entry,
  first: NearDay,
  observance: Observance,
  number: Int,
  today: NearDay,
  later: NearDay,
) {
  require begins_on(entry, first) and observes(entry, first, observance, number, later)
  require today <= later and is_supported(today, entry.zone) and is_supported(later, entry.zone)
  claim entry.next(gregorian_date(today)) returns coming
    and coming.countdown.days_left <= later - today

  sky = Sky { zone: entry.zone }
  has_origin(entry, first)
  has_row_of_its_event(entry, gregorian_date(today))
  same_support(today, entry.zone)
  same_support(later, entry.zone)
  year = dates.lunar_date(sky, later).year
  is_kept_in_year(keeping_of(entry, first_date(entry, first)), year, later, entry.zone)
  anniversaries_follow_day_100(entry, first, sky, year)
  if today <= first + 99 {
    day = first + next_count(entry, first, today) - 1
    prove day <= later
    years_are_in_order(today, day, entry.zone)
    years_are_in_order(day, later, entry.zone)
  } else {
    counts_to_anniversary(entry, first, today)
    occasion_kept(entry, first).next_year_is_first(sky, today, year)
  }
}

pub proof fn anniversaries_are_numbered_in_turn(
  entry: Entry,
  first: NearDay,
  today: NearDay,
  tomorrow: NearDay,
) {
  require begins_on(entry, first) and tomorrow == today + 1
  claim if entry.next(gregorian_date(today)) returns last
      and last.countdown.days_left == 0
      and last.observance is not :day_49
      and entry.next(gregorian_date(tomorrow)) returns next {
    next.observance is :anniversary and next.number == last.number + 1
  }

  sky = Sky { zone: entry.zone }
  if not (dates.is_supported(sky, today) and dates.is_supported(sky, tomorrow)) { return }

  if today <= first + 99 {
    counts_to_counted_day(entry, first, today)
  } else {
    counts_to_anniversary(entry, first, today)
  }

  if tomorrow <= first + 99 { return }
  counts_to_anniversary(entry, first, tomorrow)
  occasion = occasion_kept(entry, first)
  year = if today == first + 99 {
    first_date(entry, first).year
  } else {
    occasion.next_year(sky, today)
  }

  if year < 2200 {
    anniversaries_follow_day_100(entry, first, sky, year)
    occasion.next_year_is_first(sky, tomorrow, year)
    occasion.stays_near(sky, year)
  }

  if year < 2199 {
    anniversaries_follow_day_100(entry, first, sky, year + 1)
    occasion.next_year_is_first(sky, tomorrow, year + 1)
    occasion.stays_near(sky, year + 1)
  }
}

// ---- Once a year ----

// True if a day is in this lunar year, and the entry's row then says that its anniversary is today.
spec fn falls_on(entry: Entry, year: Int, day: NearDay) -> Bool {
  from_gregorian(gregorian_date(day), entry.zone) returns answer
    and answer.lunar.year == year
    and entry.next(gregorian_date(day)) returns coming
    and coming.observance is :anniversary
    and coming.countdown.days_left == 0
}

// True if nothing is wrong with a birthday or a memorial, and its date has no year or an earlier
// one.
spec fn is_due_in(entry: Entry, year: Int) -> Bool {
  1900 <= year <= 2199
    and -720 <= entry.zone <= 840
    and if has_no_year(entry) {
      is_possible(anniversary_of(entry, as_lunar(entry.date)))
    } else {
      any first: NearDay {
        begins_on(entry, first) and first_date(entry, first).year < year
      }
    }
}

// This only goes by what the clock shows. It doesn't matter here which day `day_due` is, only that
// there's one such day and no other.
pub proof fn an_anniversary_comes_once_in_every_year(entry: Entry, year: Int, day: NearDay) {
  require is_due_in(entry, year)
  claim falls_on(entry, year, day) == (day == day_due(entry, year))

  if day == day_due(entry, year) { falls_on_its_day(entry, year, day) }
  falls_on_no_other_day(entry, year, day)
}

// ---- Marked rows ----

// True if the first day has another lunar date in some outcome. Its own is then on another day, or
// doesn't exist.
spec fn has_doubtful_start(entry: Entry, first: NearDay) -> Bool {
  require begins_on(entry, first)

  any outcome: Outcome {
    outcome.zone == entry.date.zone and outcome.date_on(first) != first_date(entry, first)
  }
}

// True if a lunar date's 100th day is today or later in some outcome.
spec fn day_100_may_remain(date: LunarDate, zone: Int, today: NearDay) -> Bool {
  any outcome: Outcome, day: NearDay {
    outcome.zone == zone and outcome.date_on(day) == date and day + 99 >= today
  }
}

// True if a doubt about the birth or the death marks the next anniversary.
spec fn start_matters(entry: Entry, first: NearDay, today: NearDay) -> Bool {
  opaque

  require begins_on(entry, first)

  if entry.date.form == Int(DateForm.gregorian) {
    has_doubtful_start(entry, first)
  } else {
    day_100_may_remain(first_date(entry, first), entry.date.zone, today)
  }
}

pub proof fn a_counted_day_is_marked_exactly_if_it_may_be_wrong(
  entry: Entry,
  first: NearDay,
  today: NearDay,
) {
  require begins_on(entry, first)
  claim if entry.next(gregorian_date(today)) returns coming
      and coming.observance is not :anniversary {
    coming.countdown.is_uncertain
      == (entry.date.form == Int(DateForm.lunar) and has_doubtful_start(entry, first))
  }

  has_origin(entry, first)
  has_row_of_its_event(entry, gregorian_date(today))
  same_doubt_of_date(first, entry.date.zone)
}

pub proof fn an_anniversary_is_marked_exactly_if_it_may_be_wrong(
  entry: Entry,
  first: NearDay,
  today: NearDay,
) {
  require begins_on(entry, first)

  spec keeping = keeping_of(entry, first_date(entry, first))
  claim if entry.next(gregorian_date(today)) returns coming and coming.observance is :anniversary {
    coming.countdown.is_uncertain
      == (may_be_another_day(keeping, today, coming.countdown.days_left, entry.zone)
        or start_matters(entry, first, today))
  }

  has_origin(entry, first)
  if entry.next(gregorian_date(today)) returns coming and coming.observance is :anniversary {
    row_is_a_countdown(entry, first, today)
    sky = Sky { zone: entry.zone }
    occasion = occasion_for(keeping)
    occasion.counts_to_next_year(sky, today, occasion.next_year(sky, today))
    if occasion.count_down(sky, gregorian_date(today)) returns next {
      kept_mark(keeping, today, entry.zone, next)
    }
  }
}

// ---- Rows and countdowns ----

pub proof fn an_entry_without_a_year_is_its_countdown(entry: Entry, today: GregorianDate) {
  require has_no_year(entry) and not chose_day_after(entry)

  spec anniversary = anniversary_of(entry, as_lunar(entry.date))
  claim if next_anniversary(anniversary, today, entry.zone) returns countdown {
    entry.next(today) == Coming { observance: :anniversary, number: 0, countdown }
  } else {
    entry.next(today) fails problem
      and next_anniversary(anniversary, today, entry.zone) fails reason
      and problem == reason
  }
}

pub proof fn an_anniversary_agrees_with_its_countdown(
  entry: Entry,
  first: NearDay,
  today: NearDay,
) {
  require begins_on(entry, first) and not chose_day_after(entry)

  spec anniversary = anniversary_of(entry, first_date(entry, first))
  claim if entry.next(gregorian_date(today)) returns coming and coming.observance is :anniversary {
    plain = next_anniversary(anniversary, gregorian_date(today), entry.zone)
    coming.countdown.days_left == plain.days_left
      and coming.countdown.is_uncertain
        == (plain.is_uncertain or start_matters(entry, first, today))
  }

  has_origin(entry, first)
  row_is_a_countdown(entry, first, today)
}

// ---- The day after ----

// The claims below compare an entry's rows with the day after and without, apart from any calendar.
spec fn with_day_after(entry: Entry) -> Entry {
  require 0 <= entry.custom <= 1

  Entry { ..entry, custom: entry.custom + 2 }
}

pub proof fn the_day_after_only_moves_anniversaries(entry: Entry, today: GregorianDate) {
  require 0 <= entry.custom <= 1
  claim if entry.next(today) returns plain and plain.observance is not :anniversary {
    with_day_after(entry).next(today) returns chosen and chosen == plain
  }

  claim if with_day_after(entry).next(today) returns chosen
      and chosen.observance is not :anniversary {
    entry.next(today) returns plain and plain == chosen
  }

  has_row_of_its_event(entry, today)
  has_row_of_its_event(with_day_after(entry), today)
}

pub proof fn the_day_after_never_loses_an_anniversary(entry: Entry, today: NearDay) {
  require 0 <= entry.custom <= 1
  claim if entry.next(gregorian_date(today)) succeeds {
    with_day_after(entry).next(gregorian_date(today)) succeeds
  }

  the_day_after_only_moves_anniversaries(entry, gregorian_date(today))
  if entry.next(gregorian_date(today)) returns plain and plain.observance is :anniversary {
    row_is_of_next_year(entry, today)
    finds_origin(entry)
    has_row_of_its_event(entry, gregorian_date(today))
    sky = Sky { zone: entry.zone }
    chosen = with_day_after(entry)
    occasion = occasion_for(keeping_of(chosen, date_kept(entry)))
    if occasion is :on_date(date) { date.same_year_is_due(sky, today) }
    prove occasion.next_year(sky, today) < 2200
    if origin_of(entry) is some(origin) {
      counts_to_anniversary(chosen, origin.day, today)
    } else {
      counts_without_a_year(chosen, gregorian_date(today))
    }
  }
}

pub proof fn the_day_after_moves_an_anniversary_by_a_day_at_most(
  entry: Entry,
  yesterday: NearDay,
  today: NearDay,
) {
  require 0 <= entry.custom <= 1 and yesterday == today - 1

  // On the day after itself, the plain entry has already gone on to the next year.
  claim if entry.next(gregorian_date(today)) returns plain
      and with_day_after(entry).next(gregorian_date(today)) returns chosen {
    chosen.number == plain.number
        and 0 <= chosen.countdown.days_left - plain.countdown.days_left <= 1
      or chosen.countdown.days_left == 0
        and if entry.next(gregorian_date(yesterday)) returns last {
          last.countdown.days_left == 0 and last.number == chosen.number
        }
  }

  the_day_after_only_moves_anniversaries(entry, gregorian_date(today))
  if entry.next(gregorian_date(today)) returns plain
      and plain.observance is :anniversary
      and with_day_after(entry).next(gregorian_date(today)) succeeds {
    row_is_of_next_year(entry, today)
    row_is_of_next_year(with_day_after(entry), today)
    sky = Sky { zone: entry.zone }
    occasion = occasion_for(keeping_of(with_day_after(entry), date_kept(entry)))
    year = occasion.next_year(sky, today)
    if occasion is :on_date(date) {
      date.same_year_is_due(sky, today)
      date.moves_a_day_at_most(sky, year)
      if date.on_day_29().day_of(sky, year) == yesterday { row_on_its_day(entry, year, yesterday) }
    }
  }
}

// ---- Refused entries ----

// True if an entry or today has a fault that this names.
spec fn has_fault(entry: Entry, today: GregorianDate, problem: Problem) -> Bool {
  SavedDate { form, zone, .. } = entry.date
  problem == :bad_entry and not is_family_entry(entry)
    or (from_gregorian(today, entry.zone) fails reason and reason == problem)
    or (form == Int(DateForm.gregorian)
      and from_gregorian(as_gregorian(entry.date), zone) fails reason
      and reason == problem)
    or (form == Int(DateForm.lunar)
      and from_lunar(as_lunar(entry.date), zone) fails reason
      and reason == problem)
}

// Festivals and dates without a year have claims of their own.
// `no_observance_is_skipped` says when a sound entry can't be out of range.
pub proof fn an_entry_is_refused_for_the_right_reason(entry: Entry, today: GregorianDate) {
  require entry.kind != Int(EntryKind.festival)
  require not has_no_year(entry)

  spec is_sound = from_gregorian(today, entry.zone) succeeds
    and any first: NearDay { begins_on(entry, first) }
  claim if entry.next(today) succeeds { is_sound }
  claim if entry.next(today) fails problem {
    has_fault(entry, today, problem) or problem == :out_of_range and is_sound
  }

  has_row_of_its_event(entry, today)
  if is_family_entry(entry) and -720 <= entry.zone <= 840 and origin_of(entry) is some(origin) {
    same_support(origin.day, origin.sky.zone)
    has_origin(entry, origin.day)
  }
}

pub proof fn an_entry_without_a_year_is_refused_for_the_right_reason(
  entry: Entry,
  today: GregorianDate,
) {
  require has_no_year(entry)

  spec is_real = is_possible(anniversary_of(entry, as_lunar(entry.date)))
  spec is_sound = is_real and from_gregorian(today, entry.zone) succeeds
  claim if entry.next(today) succeeds { is_sound }
  claim if entry.next(today) fails problem {
    problem == :no_such_date and not is_real or stops_countdown(problem, today, entry.zone)
  }
}

pub proof fn an_entry_without_a_year_is_not_refused_while_it_has_a_day_left(
  entry: Entry,
  today: NearDay,
  later: NearDay,
) {
  spec keeping = keeping_of(entry, as_lunar(entry.date))

  require has_no_year(entry) and is_possible(keeping.anniversary)
  require today <= later and is_supported(today, entry.zone) and is_supported(later, entry.zone)
  require best_estimate(entry.zone).is_kept(keeping, later)

  claim entry.next(gregorian_date(today)) succeeds

  skips_no_day_kept(keeping, today, later, entry.zone)
  counts_without_a_year(entry, gregorian_date(today))
}
