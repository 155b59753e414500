part of agenda

// True if a row has been put at its place in the order, and those after it moved down to `end`.
spec fn is_inserted(rows: [Row], before: [Row], at: Int, end: Int, row: Row) -> Bool {
  0 <= at <= end < rows.size
    and rows.size == before.size
    and rows[at] == row
    and (at == 0 or not goes_before(row, before[at - 1]))
    and (every i in 0..rows.size {
      if i < at or i > end { rows[i] == before[i] }
    })
    and every i in at + 1..=end { rows[i] == before[i - 1] and goes_before(row, rows[i]) }
}

spec fn are_own_rows(rows: [Row], entries: [Entry], done: Int, today: GregorianDate) -> Bool {
  every i in 0..min(done, rows.size) {
    0 <= rows[i].entry < min(done, entries.size)
      and rows[i] == row_of(entries[rows[i].entry], rows[i].entry, today)
  }
}

spec fn is_ordered_up_to(rows: [Row], done: Int) -> Bool {
  every j in 0..min(done, rows.size), i in 0..j { goes_before(rows[i], rows[j]) }
}

// True if a row is shown, or the room is full of rows that go before it.
spec fn is_placed(row: Row, rows: [Row], done: Int) -> Bool {
  opaque

  (any i in 0..min(done, rows.size) { rows[i] == row })
    or done > rows.size and every i in 0..rows.size { goes_before(rows[i], row) }
}

spec fn lists_up_to(rows: [Row], entries: [Entry], done: Int, today: GregorianDate) -> Bool {
  is_ordered_up_to(rows, done)
    and are_own_rows(rows, entries, done, today)
    and every place in 0..min(done, entries.size) {
      is_placed(row_of(entries[place], place, today), rows, done)
    }
}

// True if a row has room, or pushes out the last.
spec fn gets_in(row: Row, rows: [Row], done: Int) -> Bool {
  done < rows.size or rows.size > 0 and goes_before(row, rows[rows.size - 1])
}

proof fn one_more_entry(
  rows: [Row],
  before: [Row],
  entries: [Entry],
  place: Size,
  today: GregorianDate,
) {
  require place < entries.size and lists_up_to(before, entries, place, today)

  spec row = row_of(entries[place], place, today)

  require row.entry == place

  spec end = min(place, rows.size - 1)

  require if gets_in(row, before, place) {
    any at in 0..=end { is_inserted(rows, before, at, end, row) }
  } else {
    rows == before
  }

  claim lists_up_to(rows, entries, place + 1, today)
}

pub proof fn first_rows_hide_nothing(rows: [Row], entries: [Entry], today: GregorianDate) {
  require are_first_rows(rows, entries, today)
  claim hides_nothing(rows, entries, today)
}
