// Puts the entries' next observances in order, in the room that the firmware has for them.

import ./dates { GregorianDate }
import ./entries { Coming, Entry }
import ./occasions { Countdown }

// An entry's next observance, or the reason why it's refused. Fields that don't apply are 0.
//
// Constants are held as plain numbers, since a variant would be tested on the way in, and room that
// wasn't cleared would then stop the clock.
pub data Row {
  // The entry's place, from 0.
  entry: Int,
  is_refused: Bool = false,

  // One of Problem's constants, if it's refused.
  problem: u8 = 0,

  // One of Observance's constants.
  observance: u8 = 0,

  // Which anniversary it is, from 1. It's 0 if the year isn't known, and for other observances.
  number: Int = 0,
  countdown: Countdown = no_countdown,
}

const no_countdown = Countdown {
  date: GregorianDate { year: 0, month: 0, day: 0 },
  days_left: 0,
  is_uncertain: false,
}

pub data Listed {
  // How many rows were written. The rest of the room is left as it was.
  written: Int,

  // How many of all the entries were refused, whether or not their rows had room.
  refused: Int,
}

pub fn list(entries: [Entry], today: GregorianDate, edit rows: [Row]) -> Listed {
  var refused = 0
  for place, entry in entries {
    row = Row.of(entry, place, today)
    if row.is_refused { refused += 1 }

    // Once the room is full, a row only gets in by pushing out the last.
    if place < rows.size {
      insert(edit rows, place, row)
    } else if rows.last() is some(last) and row.is_before(last) {
      insert(edit rows, rows.size - 1, row)
    }
  }

  Listed { written: min(entries.size, rows.size), refused }
}

pub fn Row.of(entry: Entry, place: Int, today: GregorianDate) -> Row {
  Coming { observance, number, countdown } = entry.next(today) catch problem {
    return Row { entry: place, is_refused: true, problem: u8(Int(problem)) }
  }

  Row { entry: place, observance: u8(Int(observance)), number, countdown }
}

fn Row.is_before(self, other: Row) -> Bool {
  (@is_refused, @countdown.days_left, @entry)
    < (other.is_refused, other.countdown.days_left, other.entry)
}

// Puts a row in order among those before `end`, and overwrites whatever was at `end`.
fn insert(edit rows: [Row], end: Int, row: Row) {
  require 0 <= end < rows.size

  var at = end
  while at > 0 and row.is_before(rows[at - 1]) {
    // A plain assignment would copy it through floating-point registers, which the clock may lack.
    rows[at] = Row { ..rows[at - 1] }
    at -= 1
  }

  rows[at] = row
}
