// Finds out whether an answer hangs on events that are too near midnight to call, by asking the
// question again with each combination of them on the other side. One at a time wouldn't do, since
// it can take both a term and a new moon to move the leap month.

part proofs/doubts

import ./almanac { Lunation, Term }
import ./months { CycleYear }
import ./sky { Events, Sky, Zone, has_new_moon, has_term, is_too_near_midnight }

pub type Doubts { pub readonly zone: Zone, pub readonly events: Events }

// True if a sky moves no events but these.
pub spec fn Doubts.cover(self, other: Sky) -> Bool {
  other.zone == @zone and (other.moved & ~@events) == 0
}

// True if a set has each of these new moons that's too near midnight to call.
pub spec fn has_doubtful_moons(events: Events, zone: Zone, from: Int, end: Int) -> Bool {
  every lunation: Lunation {
    if from <= lunation < end and is_too_near_midnight(almanac.new_moon(lunation), zone) {
      has_new_moon(events, lunation)
    }
  }
}

// The same, for solar terms.
pub spec fn has_doubtful_terms(events: Events, zone: Zone, from: Int, end: Int) -> Bool {
  every term: Term {
    if from <= term < end and is_too_near_midnight(almanac.solar_term(term), zone) {
      has_term(events, term)
    }
  }
}

// Collects the doubtful events that any date in a cycle may depend on. Most cycles have none.
pub fn Doubts.about(sky: Sky, year: CycleYear) -> Doubts {
  spec eleventh = months.solstice_month(sky, year - 1)
  claim result.zone == sky.zone
  claim has_doubtful_moons(result.events, sky.zone, eleventh - 1, eleventh + 15)
  claim has_doubtful_terms(result.events, sky.zone, 24 * year - 2, 24 * year + 25)

  var events: Events = 0

  // The cycle has up to 13 months, and a doubtful solstice can move either end by a month.
  first = months.solstice_month(sky, year - 1)
  for lunation in first - 1..first + 15 {
    invariant has_doubtful_moons(events, sky.zone, first - 1, lunation)

    proof union(events, sky.doubtful_new_moon(lunation))
    events |= sky.doubtful_new_moon(lunation)
  }

  // Its first month can begin two terms before the solstice.
  for term in 24 * year - 2..24 * year + 25 {
    // Adding terms loses none of the new moons.
    invariant has_doubtful_moons(events, sky.zone, first - 1, first + 15)

    // Each term so far is in the set, if it's doubtful.
    invariant has_doubtful_terms(events, sky.zone, 24 * year - 2, term)

    proof union(events, sky.doubtful_term(term))
    events |= sky.doubtful_term(term)
  }

  Doubts { zone: sky.zone, events }
}

// Returns true if something would be so in any sky but the best estimate.
pub fn Doubts.allow(self, is_so: pure fn(Sky) -> Bool) -> Bool {
  claim result == any other: Sky { @cover(other) and other.moved != 0 and is_so(other) }

  var moved = @events
  while moved != 0 {
    invariant (moved & ~@events) == 0
    invariant every other: Sky {
      if @cover(other) and other.moved > moved { not is_so(other) }
    }

    decreases moved

    if is_so(Sky { zone: @zone, moved }) { return true }
    proof no_subset_is_skipped(@events, moved)
    moved = (moved - 1) & @events  // This steps down through every subset.
  }

  false
}
