// The days on which new moons and solar terms fall in one time zone.

import ./almanac { Lunation, Minute, Term, minutes_per_day }

// Minutes east of Greenwich. Real time zones run from 12 hours behind to 14 ahead.
pub type Zone = Int where -720 <= it <= 840

// Counts local days from January 1, 1970. The range runs from the middle of 1898 to that of 2202.
pub type Day = Int where -26_100 <= it <= 84_900

pub data Sky { zone: Zone }

pub fn Sky.new_moon_day(self, lunation: Lunation) -> Int { @day_of(almanac.new_moon(lunation)) }

pub fn Sky.term_day(self, term: Term) -> Int { @day_of(almanac.solar_term(term)) }

fn Sky.day_of(self, minute: Minute) -> Int { (minute + @zone).floor_div(minutes_per_day) }

// Returns how many days a month has.
pub fn Sky.month_length(self, lunation: Lunation) -> Int {
  require Lunation.of(lunation + 1) is not none
  claim result == 29 or result == 30

  @new_moon_day(lunation + 1) - @new_moon_day(lunation)
}

// Returns the month that a day is in. The whole day of a new moon belongs to the new month.
pub fn Sky.lunation_on(self, day: Day) -> Lunation {
  claim @new_moon_day(result) <= day < @new_moon_day(result + 1)

  // No moon is two weeks from its mean time, so only the nearest one has to be looked up.
  nearest = almanac.mean_lunation_at((day + 15) * minutes_per_day)
  if @new_moon_day(nearest) <= day { nearest } else { nearest - 1 }
}

// Returns the last solar term that began on or before a day.
pub fn Sky.term_on(self, day: Day) -> Term {
  claim @term_day(result) <= day < @term_day(result + 1)

  nearest = almanac.mean_term_at((day + 8) * minutes_per_day)
  if @term_day(nearest) <= day { nearest } else { nearest - 1 }
}
