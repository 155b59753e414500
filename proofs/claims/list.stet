// Steps for the proofs in claims/list.stet.

part of proved

proof fn years_are_in_order(a: NearDay, b: NearDay, zone: Zone) {
  spec sky = Sky { zone }
  claim if a <= b {
    dates.lunar_date(sky, a).year <= dates.lunar_date(sky, b).year
  }

  if a <= b {
    months.years_are_in_order(sky, sky.lunation_on(a), sky.lunation_on(b))
  }
}

// The birth or the death, if the entry is sound and its date has a year.
spec fn origin_of(entry: Entry) -> Origin? {
  if entry.checked() returns checked and checked.subject is :with_year(event) {
    event.origin
  } else {
    none
  }
}

spec fn is_origin_of(origin: Origin, entry: Entry, first: NearDay) -> Bool {
  origin.sky.zone == entry.date.zone
    and origin.sky.moved == 0
    and origin.day == first
    and (origin.known_in is :lunar) == (entry.date.form == Int(DateForm.lunar))
}

proof fn has_origin(entry: Entry, first: NearDay) {
  require begins_on(entry, first)

  spec date = first_date(entry, first)
  claim date == dates.lunar_date(Sky { zone: entry.date.zone }, first).for_firmware()
  claim is_possible(anniversary_of(entry, date))
  claim origin_of(entry) is some(origin) and is_origin_of(origin, entry, first)
  claim entry.checked() returns checked
    and checked.sky == Sky { zone: entry.zone }
    and checked.subject is :with_year(event)
    and event.is_death == (entry.kind == Int(EntryKind.memorial))
    and Int(event.custom) == entry.custom

  sky = Sky { zone: entry.date.zone }
  same_support(first, entry.date.zone)
  dates.day_is_found_by_its_date(sky, first)
}

proof fn has_row_of_its_event(entry: Entry, today: GregorianDate) {
  claim if entry.checked() returns checked and checked.subject is :with_year(event) {
    if event.next(checked.sky, today) returns coming {
      entry.next(today) == coming
    } else {
      entry.next(today) fails problem
        and event.next(checked.sky, today) fails reason
        and problem == reason
    }
  }
}

spec fn occasion_kept(entry: Entry, first: NearDay) -> Occasion {
  opaque

  require begins_on(entry, first)
  claim result is :on_date(date)
    and outcomes.as_keeping(date) == keeping_of(entry, first_date(entry, first))

  proof has_origin(entry, first)

  occasion_for(keeping_of(entry, first_date(entry, first)))
}

spec fn next_count(entry: Entry, first: NearDay, today: NearDay) -> Int {
  if entry.kind == Int(EntryKind.memorial) and today <= first + 48 { 49 } else { 100 }
}

proof fn counts_to_counted_day(entry: Entry, first: NearDay, today: NearDay) {
  require begins_on(entry, first) and today <= first + 99

  spec sky = Sky { zone: entry.zone }
  spec count = next_count(entry, first, today)
  spec day = first + count - 1
  claim if dates.is_supported(sky, today) and day <= 84_370 and dates.is_supported(sky, day) {
    entry.next(gregorian_date(today)) returns coming
      and coming.observance == (if count == 49 { Observance.day_49 } else { Observance.day_100 })
      and coming.number == 0
      and coming.countdown.days_left == day - today
      and coming.countdown.date == gregorian_date(day)
  } else {
    entry.next(gregorian_date(today)) fails :out_of_range
  }

  has_origin(entry, first)
  has_row_of_its_event(entry, gregorian_date(today))
}

proof fn has_number_of_year_due(entry: Entry, first: NearDay, today: NearDay) {
  require begins_on(entry, first) and today > first + 99
  require dates.is_supported(Sky { zone: entry.zone }, today)

  spec sky = Sky { zone: entry.zone }
  spec occasion = occasion_kept(entry, first)
  claim if entry.next(gregorian_date(today)) returns coming {
    coming.number == occasion.next_year(sky, today) - first_date(entry, first).year
  }

  has_origin(entry, first)
  has_row_of_its_event(entry, gregorian_date(today))
  finds_day(sky, today)
  occasion.next_year_is_due(sky, today)
  prove occasion == occasion_for(keeping_of(entry, first_date(entry, first)))
}

proof fn counts_to_anniversary(entry: Entry, first: NearDay, today: NearDay) {
  require begins_on(entry, first) and today > first + 99
  require dates.is_supported(Sky { zone: entry.zone }, today)

  spec sky = Sky { zone: entry.zone }
  spec occasion = occasion_kept(entry, first)
  spec year = occasion.next_year(sky, today)
  claim if year >= 2200 { entry.next(gregorian_date(today)) fails :out_of_range }
  claim if year < 2200 { entry.next(gregorian_date(today)) succeeds }
  claim if entry.next(gregorian_date(today)) returns coming {
    year < 2200
      and today <= occasion.day_of(sky, year) <= 84_370
      and coming.observance is :anniversary
      and coming.number == year - first_date(entry, first).year
      and coming.countdown.days_left == occasion.day_of(sky, year) - today
      and coming.countdown.date == gregorian_date(occasion.day_of(sky, year))
  }

  has_origin(entry, first)
  has_row_of_its_event(entry, gregorian_date(today))
  finds_day(sky, today)
  occasion.next_year_is_next(sky, today, year)
  occasion.next_year_is_due(sky, today)
  has_number_of_year_due(entry, first, today)
}

proof fn anniversaries_follow_day_100(
  entry: Entry,
  first: NearDay,
  sky: Sky,
  year: occasions.Year,
) {
  require begins_on(entry, first)
  claim (occasion_kept(entry, first).day_of(sky, year) > first + 99)
    == (year > first_date(entry, first).year)

  has_origin(entry, first)
  if occasion_kept(entry, first) is :on_date(date) {
    occasions.only_later_years_follow_day_100(Sky { zone: entry.date.zone }, first, date, sky, year)
  }
}

spec fn has_day_100_left(sky: Sky, date: SupportedDate, today: NearDay) -> Bool {
  dates.find(sky, date) is some(day) and day + 99 >= today
}

proof fn same_doubt_of_day_100(first: NearDay, zone: Zone, today: NearDay) {
  spec sky = Sky { zone }
  spec date = dates.lunar_date(sky, first)
  spec year = months.cycle_holding(sky, sky.lunation_on(first))

  require dates.is_supported(sky, first)

  claim day_100_may_remain(date.for_firmware(), zone, today) == any other: Sky {
    Doubts.about(sky, year).cover(other) and has_day_100_left(other, date, today)
  }

  prove every other: Sky {
    if other.zone == zone and has_day_100_left(other, date, today) {
      day_100_may_remain(date.for_firmware(), zone, today)
    }
  } by {
    if dates.find(other, date) is some(day) { outcome_of(other).same_day(other, day) }
  }

  prove every outcome: Outcome, day: NearDay {
    if outcome.zone == zone and outcome.date_on(day) == date.for_firmware() and day + 99 >= today {
      has_day_100_left(outcome.sky_in(year), date, today)
    }
  } by {
    outcome.same_namesake(outcome.sky_in(year), date.year, date.month, date.is_leap)
  }
}

proof fn same_doubt_of_start(entry: Entry, first: NearDay, today: NearDay) {
  require begins_on(entry, first) and today > first + 99
  claim origin_of(entry) is some(origin)
    and origin.puts_anniversary_in_doubt(today) == start_matters(entry, first, today)

  has_origin(entry, first)
  same_doubt_of_date(first, entry.date.zone)
  same_doubt_of_day_100(first, entry.date.zone, today)
}

// An anniversary's row is its occasion's countdown, with the doubt about its start added.
proof fn row_is_a_countdown(entry: Entry, first: NearDay, today: NearDay) {
  require begins_on(entry, first)

  spec keeping = keeping_of(entry, first_date(entry, first))

  require is_possible(keeping.anniversary)

  spec sky = Sky { zone: entry.zone }
  spec occasion = occasion_for(keeping)
  claim if entry.next(gregorian_date(today)) returns coming and coming.observance is :anniversary {
    dates.is_supported(sky, today) and occasion.next_year(sky, today) < 2200
  }

  claim if entry.next(gregorian_date(today)) returns coming and coming.observance is :anniversary {
    occasion.count_down(sky, gregorian_date(today)) returns next
      and coming.countdown.days_left == next.days_left
      and coming.countdown.is_uncertain == (next.is_uncertain or start_matters(entry, first, today))
  }

  has_origin(entry, first)
  has_row_of_its_event(entry, gregorian_date(today))
  finds_day(sky, today)
  if today > first + 99 and dates.is_supported(sky, today) {
    same_doubt_of_start(entry, first, today)
    counts_to_anniversary(entry, first, today)
  }
}

// This is one part of `counts_to_next_kept`, whose others would slow down the proof that uses it.
proof fn kept_mark(keeping: Keeping, today: NearDay, zone: Zone, next: Countdown) {
  require is_possible(keeping.anniversary)
  require occasion_for(keeping).count_down(Sky { zone }, gregorian_date(today)) == next
  claim next.is_uncertain == may_be_another_day(keeping, today, next.days_left, zone)

  counts_to_next_kept(keeping, today, zone)
}

proof fn counts_without_a_year(entry: Entry, today: GregorianDate) {
  require has_no_year(entry) and -720 <= entry.zone <= 840

  spec keeping = keeping_of(entry, as_lunar(entry.date))
  claim if is_possible(keeping.anniversary)
      and occasion_for(keeping).count_down(Sky { zone: entry.zone }, today) returns countdown {
    entry.next(today) == Coming { observance: :anniversary, number: 0, countdown }
  } else {
    entry.next(today) fails
  }
}

spec fn date_kept(entry: Entry) -> LunarDate {
  if origin_of(entry) is some(origin) {
    origin.lunar_date().for_firmware()
  } else {
    as_lunar(entry.date)
  }
}

spec fn number_in(entry: Entry, year: Int) -> Int {
  if has_no_year(entry) { 0 } else { year - date_kept(entry).year }
}

proof fn finds_origin(entry: Entry) {
  require is_family_entry(entry) and -720 <= entry.zone <= 840
  claim if origin_of(entry) is some(origin) {
    begins_on(entry, origin.day) and date_kept(entry) == first_date(entry, origin.day)
  }

  if origin_of(entry) is some(origin) { same_support(origin.day, origin.sky.zone) }
}

proof fn row_is_of_next_year(entry: Entry, today: NearDay) {
  require entry.next(gregorian_date(today)) returns coming and coming.observance is :anniversary

  spec keeping = keeping_of(entry, date_kept(entry))
  claim is_family_entry(entry)
    and is_possible(keeping.anniversary)
    and -720 <= entry.zone <= 840
    and dates.is_supported(Sky { zone: entry.zone }, today)
    and if entry.next(gregorian_date(today)) returns row {
      sky = Sky { zone: entry.zone }
      year = occasion_for(keeping).next_year(sky, today)
      1900 <= year <= 2199
        and today + row.countdown.days_left == occasion_for(keeping).day_of(sky, year)
        and row.number == number_in(entry, year)
        and (has_no_year(entry) or row.number >= 1)
    }

  sky = Sky { zone: entry.zone }
  finds_origin(entry)
  has_row_of_its_event(entry, gregorian_date(today))
  if origin_of(entry) is some(origin) {
    counts_to_anniversary(entry, origin.day, today)
    anniversaries_follow_day_100(
      entry,
      origin.day,
      sky,
      occasion_for(keeping).next_year(sky, today),
    )
  } else {
    occasion = occasion_for(keeping)
    occasion.counts_to_next_year(sky, today, occasion.next_year(sky, today))
  }
}

proof fn row_on_its_day(entry: Entry, year: occasions.Year, day: NearDay) {
  spec keeping = keeping_of(entry, date_kept(entry))

  require is_family_entry(entry) and is_possible(keeping.anniversary) and -720 <= entry.zone <= 840
  require occasion_for(keeping).day_of(Sky { zone: entry.zone }, year) == day
  require has_no_year(entry) or number_in(entry, year) >= 1

  claim if entry.next(gregorian_date(day)) returns row {
    row.countdown.days_left == 0 and row.number == number_in(entry, year)
  }

  if entry.next(gregorian_date(day)) succeeds {
    sky = Sky { zone: entry.zone }
    occasion = occasion_for(keeping)
    finds_origin(entry)
    has_row_of_its_event(entry, gregorian_date(day))
    if origin_of(entry) is some(origin) {
      anniversaries_follow_day_100(entry, origin.day, sky, year)
    }

    row_is_of_next_year(entry, day)
    occasion.is_next_on_its_day(sky, day, year)
  }
}

proof fn has_date_kept(entry: Entry, year: Int) {
  require is_due_in(entry, year)
  claim is_possible(anniversary_of(entry, date_kept(entry)))
  claim has_no_year(entry)
    or origin_of(entry) is some(origin)
      and begins_on(entry, origin.day)
      and date_kept(entry) == first_date(entry, origin.day)
      and date_kept(entry).year < year

  prove every first: NearDay {
    if begins_on(entry, first) { origin_of(entry) is some(origin) and origin.day == first }
  } by {
    has_origin(entry, first)
  }

  if origin_of(entry) is some(origin) { has_origin(entry, origin.day) }
}

spec fn day_due(entry: Entry, year: Int) -> NearDay {
  opaque

  require is_due_in(entry, year)

  spec keeping = keeping_of(entry, date_kept(entry))
  spec sky = Sky { zone: entry.zone }
  claim is_possible(keeping.anniversary) and result == occasion_for(keeping).day_of(sky, year)

  proof has_date_kept(entry, year)
  occasion = occasion_for(keeping_of(entry, date_kept(entry)))
  proof occasion.has_a_date_of_its_year(Sky { zone: entry.zone }, year)
  occasion.day_of(Sky { zone: entry.zone }, year)
}

proof fn falls_on_its_day(entry: Entry, year: Int, day: NearDay) {
  spec keeping = keeping_of(entry, date_kept(entry))

  require is_due_in(entry, year) and is_possible(keeping.anniversary)
  require occasion_for(keeping).day_of(Sky { zone: entry.zone }, year) == day

  claim falls_on(entry, year, day)

  sky = Sky { zone: entry.zone }
  occasion = occasion_for(keeping)
  has_date_kept(entry, year)
  occasion.has_a_date_of_its_year(sky, year)
  occasion.is_next_on_its_day(sky, day, year)
  lookup(day, entry.zone)
  if origin_of(entry) is some(origin) {
    anniversaries_follow_day_100(entry, origin.day, sky, year)
    counts_to_anniversary(entry, origin.day, day)
  } else {
    occasion.counts_to_next_year(sky, day, year)
    counts_without_a_year(entry, gregorian_date(day))
  }
}

proof fn falls_on_no_other_day(entry: Entry, year: Int, day: NearDay) {
  spec keeping = keeping_of(entry, date_kept(entry))

  require is_due_in(entry, year) and is_possible(keeping.anniversary)

  spec sky = Sky { zone: entry.zone }
  spec occasion = occasion_for(keeping)
  claim if falls_on(entry, year, day) { day == occasion.day_of(sky, year) }

  if entry.next(gregorian_date(day)) returns coming and coming.observance is :anniversary {
    row_is_of_next_year(entry, day)
    occasion.has_a_date_of_its_year(sky, occasion.next_year(sky, day))
  }
}
