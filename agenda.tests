import ./dates { Problem }
import ./entries { Observance }
import ./festivals { Festival }
import ./lunar { list_coming_days }
import ./tests/helpers {
  birthday, festival, leap, memorial, on, ordinary, saved_gregorian, saved_lunar, yearless,
}

// This would sort before any real row, if the list took it for one.
const stale = Row { entry: -1 }

// Returns the rows that are written, and how many entries are refused.
fn listed(entries: [Entry], today: GregorianDate, room: Size) -> (List<Row>, Int) {
  var rows = List.filled(room, stale)
  Listed { written, refused } = list_coming_days(entries, today, edit rows)
  expect rows[written..].all(row => row == stale)
  rows.truncate(written)
  (rows, refused)
}

fn due(
  entry: Int,
  observance: Observance,
  number: Int,
  date: GregorianDate,
  days_left: Int,
) -> Row {
  countdown = Countdown { date, days_left, is_uncertain: false }
  Row { entry, observance: u8(Int(observance)), number, countdown }
}

fn refusal(entry: Int, problem: Problem) -> Row {
  Row { entry, is_refused: true, problem: u8(Int(problem)) }
}

// Expects the first of these rows with any amount of room, and always the same count of refusals.
fn expect_rows(entries: [Entry], today: GregorianDate, rows: [Row], refused: Int) {
  for room in 0..=rows.size + 1 {
    expect listed(entries, today, room) == (rows.first_items(room).list(), refused)
  }
}

test "rows go soonest first, with ties in the entries' order" {
  entries = [
    birthday(saved_gregorian(on(1952, 7, 21))),
    festival(:new_year, 540),
    festival(:new_year),
    memorial(saved_gregorian(on(2026, 12, 20))),
    birthday(yearless(12, 8)),
    festival(:laba),
  ]
  rows = [
    due(4, :anniversary, 0, on(2027, 1, 15), 9),
    due(5, :festival, 0, on(2027, 1, 15), 9),
    due(2, :festival, 0, on(2027, 2, 6), 31),
    due(3, :day_49, 0, on(2027, 2, 6), 31),
    due(1, :festival, 0, on(2027, 2, 7), 32),
    due(0, :anniversary, 75, on(2027, 7, 3), 178),
  ]
  expect_rows(entries, on(2027, 1, 6), rows, refused: 0)
}

test "a day 30 that's kept on the day after follows one that's kept on day 29" {
  date = saved_gregorian(on(1952, 7, 21))
  entries = [birthday(date, :leap_month_if_any_day_after), birthday(date)]
  rows = [
    due(1, :anniversary, 75, on(2027, 7, 3), 178),
    due(0, :anniversary, 75, on(2027, 7, 4), 179),
  ]
  expect_rows(entries, on(2027, 1, 6), rows, refused: 0)
}

test "in 2030, New Year in Vietnam ties with its eve in China" {
  entries = [
    festival(:new_year, 480),
    festival(:new_year, 420),
    festival(:new_year, 540),
    festival(:new_years_eve, 480),
  ]
  rows = [
    due(1, :festival, 0, on(2030, 2, 2), 32),
    due(3, :festival, 0, on(2030, 2, 2), 32),
    due(0, :festival, 0, on(2030, 2, 3), 33),
    due(2, :festival, 0, on(2030, 2, 3), 33),
  ]
  expect_rows(entries, on(2030, 1, 1), rows, refused: 0)
}

test "no entries give no rows" { expect_rows([], on(2027, 1, 6), [], refused: 0) }

const mostly_bad = [
  birthday(saved_lunar(leap(2027, 5, 1))),
  festival(:new_year, 900),
  birthday(yearless(5, 1, is_leap: 1)),
  memorial(saved_lunar(ordinary(2057, 9, 30))),
  birthday(yearless(5, 1, is_leap: 2)),
]

test "refused entries follow in their order, and are counted even without room" {
  rows = [
    due(2, :anniversary, 0, on(2027, 6, 5), 150),
    refusal(0, :no_such_date),
    refusal(1, :bad_zone),
    refusal(3, :doubtful_date),
    refusal(4, :bad_entry),
  ]
  expect_rows(mostly_bad, on(2027, 1, 6), rows, refused: 4)
}

test "a bad today refuses every entry" {
  (rows, refused) = listed(mostly_bad, on(2027, 2, 30), 5)
  expect refused == 5 and rows.all(row => row.is_refused)
  expect rows.map(row => row.entry) == [0, 1, 2, 3, 4] and rows[2] == refusal(2, :no_such_date)
}

test "an observance after lunar year 2199 is refused" {
  entries = [
    memorial(saved_lunar(ordinary(2199, 11, 1))),
    festival(:new_year),
    festival(:new_years_eve),
  ]
  rows = [
    due(2, :festival, 0, on(2200, 2, 14), 4),
    refusal(0, :out_of_range),
    refusal(1, :out_of_range),
  ]
  expect_rows(entries, on(2200, 2, 10), rows, refused: 2)
}

// There are few festivals, so they often tie.
type Saved = good(Festival) | junk(Entry)

test "any list is a stable sort of the rows that its entries get alone" (saved: List<Saved>) {
  today = on(2027, 1, 6)
  entries = saved.map(item => match item {
    :good(name) => festival(name)
    :junk(entry) => entry
  })

  alone =
    List.filled_by(entries.size, at => Row { ..listed([entries[at]], today, 1).0[0], entry: at })
  good = alone.filter(row => not row.is_refused).sorted_by(row => row.countdown.days_left)
  bad = alone.filter(row => row.is_refused)
  expect_rows(entries, today, good + bad, bad.size)
}
