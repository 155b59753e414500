part of dates

pub proof fn day_is_found_by_its_date(sky: Sky, day: NearDay) {
  require is_supported(sky, day)
  claim day_of_lunar(sky, lunar_date(sky, day)) == day

  prove find(sky, lunar_date(sky, day)) == some(day)
}

pub spec fn exists(sky: Sky, date: SupportedDate) -> Bool {
  months.find(sky, date.year, date.month, date.is_leap) is some(month)
    and 1 <= date.day <= sky.month_length(month)
}

pub proof fn refusals(sky: Sky, date: SupportedDate) {
  spec doubts = Doubts.about(sky, months.cycle_naming(date.year, date.month))
  claim if exists(sky, date) {
    day_of_lunar(sky, date) succeeds
  } else if any other: Sky {
    doubts.cover(other) and other.moved != 0 and exists(other, date)
  } {
    day_of_lunar(sky, date) fails :doubtful_date
  } else {
    day_of_lunar(sky, date) fails :no_such_date
  }
}
