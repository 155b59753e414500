// Finds out whether an answer hangs on events that are too near midnight to call, by asking the
// question again with each combination of them on the other side. One at a time wouldn't do, since
// it can take both a term and a new moon to move the leap month.

import ./months { CycleYear }
import ./sky { Events, Sky, Zone }

pub type Doubts { zone: Zone, events: Events }

// Collects the doubtful events that any date in a cycle may depend on. Most cycles have none.
pub fn Doubts.about(sky: Sky, year: CycleYear) -> Doubts {
  var events: Events = 0

  // The cycle has up to 13 months, and a doubtful solstice can move either end by a month.
  first = months.solstice_month(sky, year - 1)
  for lunation in first - 1..=first + 14 { events |= sky.doubtful_new_moon(lunation) }

  // Its first month can begin two terms before the solstice.
  for term in 24 * year - 2..=24 * year + 24 { events |= sky.doubtful_term(term) }
  Doubts { zone: sky.zone, events }
}

// Returns true if something would be so in any sky but the best estimate.
pub fn Doubts.allow(self, is_so: pure fn(Sky) -> Bool) -> Bool {
  var moved = @events
  while moved != 0 {
    decreases moved

    if is_so(Sky { zone: @zone, moved }) { return true }
    moved = (moved - 1) & @events  // This steps down through every subset.
  }

  false
}
