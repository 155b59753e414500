// Puts the entries' next observances in order, in the room that the firmware has for them.

part proofs/agenda

import ./dates { GregorianDate }
import ./entries { Coming, Entry }
import ./occasions { Countdown }

// An entry's next observance, or the reason why it's refused. Fields that don't apply are 0.
//
// Constants are held as plain numbers, since a variant would be tested on the way in, and room that
// wasn't cleared would then stop the clock.
pub data Row {
  // The entry's place, from 0.
  entry: Int,
  is_refused: Bool = false,

  // One of Problem's constants, if it's refused.
  problem: u8 = 0,

  // One of Observance's constants.
  observance: u8 = 0,

  // Which anniversary it is, from 1. It's 0 if the year isn't known, and for other observances.
  number: Int = 0,
  countdown: Countdown = no_countdown,
}

const no_countdown = Countdown {
  date: GregorianDate { year: 0, month: 0, day: 0 },
  days_left: 0,
  is_uncertain: false,
}

pub data Listed {
  // How many rows were written. The rest of the room is left as it was.
  written: Int,

  // How many of all the entries were refused, whether or not their rows had room.
  refused: Int,
}

// The row that an entry gets, which no other entry can change.
pub spec fn row_of(entry: Entry, place: Size, today: GregorianDate) -> Row {
  opaque

  Row.of(entry, place, today)
}

pub spec fn is_refused(entry: Entry, today: GregorianDate) -> Bool {
  opaque

  entry.next(today) fails
}

spec fn goes_before(a: Row, b: Row) -> Bool {
  if a.is_refused != b.is_refused { return b.is_refused }
  if a.countdown.days_left == b.countdown.days_left { return a.entry < b.entry }
  a.countdown.days_left < b.countdown.days_left
}

spec fn is_in_order(rows: [Row]) -> Bool {
  every i in 0..rows.size, j in i + 1..rows.size { goes_before(rows[i], rows[j]) }
}

// True if these are the entries' own rows, in order, and any that's left out goes after them all.
pub spec fn are_first_rows(rows: [Row], entries: [Entry], today: GregorianDate) -> Bool {
  is_in_order(rows)
    and (every row in rows {
      0 <= row.entry < entries.size and row == row_of(entries[row.entry], row.entry, today)
    })
    and every place in 0..entries.size {
      rows.has(row_of(entries[place], place, today))
        or every row in rows { goes_before(row, row_of(entries[place], place, today)) }
    }
}

// True if no good entry has lost its row to one that's refused, or that's due later.
pub spec fn hides_nothing(rows: [Row], entries: [Entry], today: GregorianDate) -> Bool {
  every place in 0..entries.size, shown in rows {
    own = row_of(entries[place], place, today)
    if not own.is_refused
        and (shown.is_refused or own.countdown.days_left < shown.countdown.days_left) {
      rows.has(own)
    }
  }
}

pub fn list(entries: [Entry], today: GregorianDate, edit rows: [Row]) -> Listed {
  var refused = 0
  for place, entry in entries {
    invariant lists_up_to(rows, entries, place, today)

    row = Row.of(entry, place, today)
    if row.is_refused { refused += 1 }
    prove row == row_of(entry, place, today)
    prove row.is_refused == is_refused(entry, today)
    spec before = rows

    // Once the room is full, a row only gets in by pushing out the last.
    if place < rows.size {
      insert(edit rows, place, row)
    } else if rows.last() is some(last) and row.is_before(last) {
      insert(edit rows, rows.size - 1, row)
    }

    proof one_more_entry(rows, before, entries, place, today)
  }

  Listed { written: min(entries.size, rows.size), refused }
}

pub fn Row.of(entry: Entry, place: Int, today: GregorianDate) -> Row {
  claim result.entry == place and result.is_refused == (entry.next(today) fails)
  claim if entry.next(today) fails reason { result.problem == Int(reason) }
  claim if entry.next(today) returns coming {
    result.observance == Int(coming.observance)
      and result.number == coming.number
      and result.countdown == coming.countdown
  } else {
    result.countdown.days_left == 0
  }

  Coming { observance, number, countdown } = entry.next(today) catch problem {
    return Row { entry: place, is_refused: true, problem: u8(Int(problem)) }
  }

  Row { entry: place, observance: u8(Int(observance)), number, countdown }
}

fn Row.is_before(self, other: Row) -> Bool {
  (@is_refused, @countdown.days_left, @entry)
    < (other.is_refused, other.countdown.days_left, other.entry)
}

// Puts a row in order among those before `end`, and overwrites whatever was at `end`.
fn insert(edit rows: [Row], end: Int, row: Row) {
  require 0 <= end < rows.size
  claim any at in 0..=end { is_inserted(rows, old rows, at, end, row) }

  var at = end
  while at > 0 and row.is_before(rows[at - 1]) {
    invariant every i in at..end { goes_before(row, (old rows)[i]) }

    // A plain assignment would copy it through floating-point registers, which the clock may lack.
    rows[at] = Row { ..rows[at - 1] }
    at -= 1
  }

  rows[at] = row
}
