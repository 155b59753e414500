// The days on which new moons and solar terms fall in one time zone.

import ./almanac { Lunation, Minute, Term, minutes_per_day }

// Minutes east of Greenwich. Real time zones run from 12 hours behind to 14 ahead.
pub type Zone = Int where -720 <= it <= 840

// Counts local days from January 1, 1970. The range runs from the middle of 1898 to that of 2202.
pub type Day = Int where -26_100 <= it <= 84_900

// One way that things may turn out. In the best estimate nothing is `moved`. In the others, some of
// the events that are too near midnight to call fall on its other side.
pub data Sky { zone: Zone, moved: Events = 0 }

// A set of events, with a bit for each. The bits repeat after 32 moons and after 32 terms, which is
// more than one answer ever depends on.
pub type Events = u64

fn new_moon_bit(lunation: Lunation) -> Events { u64(1) << lunation.floor_mod(32) }
fn term_bit(term: Term) -> Events { u64(1) << (32 + term % 32) }

pub spec fn has_new_moon(events: Events, lunation: Int) -> Bool {
  has_bit(events, lunation.floor_mod(32))
}

pub spec fn has_term(events: Events, term: Term) -> Bool { has_bit(events, 32 + term % 32) }

// True if an error within its margin could put an event on another day.
pub spec fn is_too_near_midnight(minute: Minute, zone: Zone) -> Bool {
  margin = almanac.margin(minute)
  (minute - margin + zone).floor_div(1440) != (minute + margin + zone).floor_div(1440)
}

pub fn Sky.new_moon_day(self, lunation: Lunation) -> Int {
  @day_of(almanac.new_moon(lunation), (@moved & new_moon_bit(lunation)) != 0)
}

pub fn Sky.term_day(self, term: Term) -> Int {
  @day_of(almanac.solar_term(term), (@moved & term_bit(term)) != 0)
}

fn Sky.day_of(self, minute: Minute, is_moved: Bool) -> Int {
  shift = if is_moved { @past_midnight(minute) else 0 } else { 0 }
  (minute + shift + @zone).floor_div(minutes_per_day)
}

// Returns the error, in minutes, that would put an event on another day. Returns none if its margin
// doesn't allow one.
fn Sky.past_midnight(self, minute: Minute) -> Int? {
  margin = almanac.margin(minute)
  time_of_day = (minute + @zone).floor_mod(minutes_per_day)
  if time_of_day < margin { return -margin }
  if time_of_day + margin >= minutes_per_day { margin } else { none }
}

// Returns a set that has this new moon if it's too near midnight to call, and is otherwise empty.
pub fn Sky.doubtful_new_moon(self, lunation: Lunation) -> Events {
  claim has_new_moon(result, lunation) == is_too_near_midnight(almanac.new_moon(lunation), @zone)

  if @past_midnight(almanac.new_moon(lunation)) is none { 0 } else { new_moon_bit(lunation) }
}

// The same, for a solar term.
pub fn Sky.doubtful_term(self, term: Term) -> Events {
  claim has_term(result, term) == is_too_near_midnight(almanac.solar_term(term), @zone)

  if @past_midnight(almanac.solar_term(term)) is none { 0 } else { term_bit(term) }
}

// Returns how many days a month has.
pub fn Sky.month_length(self, lunation: Lunation) -> Int {
  require Lunation.of(lunation + 1) is not none
  claim result == 29 or result == 30

  @new_moon_day(lunation + 1) - @new_moon_day(lunation)
}

// Returns the month that a day is in. The whole day of a new moon belongs to the new month.
pub fn Sky.lunation_on(self, day: Day) -> Lunation {
  claim @new_moon_day(result) <= day < @new_moon_day(result + 1)

  // No moon is two weeks from its mean time, so only the nearest one has to be looked up.
  nearest = almanac.mean_lunation_at((day + 15) * minutes_per_day)
  if @new_moon_day(nearest) <= day { nearest } else { nearest - 1 }
}

// Returns the last solar term that began on or before a day.
pub fn Sky.term_on(self, day: Day) -> Term {
  claim @term_day(result) <= day < @term_day(result + 1)

  nearest = almanac.mean_term_at((day + 8) * minutes_per_day)
  if @term_day(nearest) <= day { nearest } else { nearest - 1 }
}

pub proof fn Sky.day_is_in_one_month(self, day: Day, lunation: Lunation) {
  require Lunation.of(lunation + 1) is not none
  require @new_moon_day(lunation) <= day < @new_moon_day(lunation + 1)
  claim @lunation_on(day) == lunation
}

// Moving an event is the same as giving it the largest error that its margin allows.
pub proof fn Sky.moves_new_moon(self, lunation: Lunation) {
  claim @new_moon_day(lunation)
    == day_if(has_new_moon(@moved, lunation), almanac.new_moon(lunation), @zone)
}

pub proof fn Sky.moves_term(self, term: Term) {
  claim @term_day(term) == day_if(has_term(@moved, term), almanac.solar_term(term), @zone)
}

pub spec fn day_if(is_moved: Bool, minute: Minute, zone: Zone) -> Int {
  (minute + error_if(is_moved, minute, zone) + zone).floor_div(1440)
}

// The error that takes an event toward the nearer midnight, if it's moved.
pub spec fn error_if(is_moved: Bool, minute: Minute, zone: Zone) -> Int {
  margin = almanac.margin(minute)
  if not is_moved { 0 } else if (minute + zone).floor_mod(1440) < 720 { -margin } else { margin }
}
