# Notes

## Open questions about the spec
None.

## Rules that must always hold
1. Converting a date and back gives me the same day, whichever calendar I start from.
2. A date that doesn't exist is refused, and one that does exist in the supported years never is.
3. A month begins on the day of the new moon in my time zone, and lasts 29 or 30 days.
4. The winter solstice is in month eleven. There's a leap month only when thirteen months run from
   one eleventh month to the next, and it's the first with no major solar term in my time zone.
5. An answer that hangs on an event too near midnight to call is marked uncertain, and the others
   aren't.
6. Grandmother's birthday comes once in every lunar year, and the countdown never skips it. The
   clock's face never gives it two days.
7. The countdown to a festival ends on its next day, and never skips it.
8. No numbers that the firmware passes can crash or hang the clock, and nor can any bytes in an
   entry.
9. The list never leaves out an entry that's due sooner than one it shows, and a bad entry never
   hides or changes a good one.
10. No observance is skipped. Under every custom, an anniversary falls on exactly one day of each
    lunar year from its first on, going by the year that the day is really in. It's numbered one
    higher than the last where the year is known.
11. Nothing that's saved in flash needs rewriting. Entries, dates and anniversaries keep their size,
    their layout and the meaning of their numbers, and their unused bytes may hold anything.
12. Choosing the day after for a missing day 30 never moves an anniversary by more than a day, and
    never moves a 49th or 100th day.
13. A lunar date whose leap flag isn't 0 or 1 is refused wherever it's used.

## Other rules
- Old dates follow the spec's rules and modern astronomy, whatever the almanacs of the time said.
- The supported years begin and end by the best estimate. A day just outside them is `out_of_range`
  even if a doubtful New Year might bring it inside, and so is a countdown or an entry whose last
  day in 2199 seems to be over, but may not be.
- Only days are compared, and not times. A major term that's hours before a new moon on the same day
  is in the new month, and a solar term is current for the whole day on which it begins.
- A lunar year has the number of the Gregorian year in which it begins.
- A lunar date that doesn't exist by the best estimate, but might, is refused as `doubtful_date`.
- A countdown is also marked uncertain while the occasion that seems just over may still be to come.
- A countdown that would end after lunar year 2199 is refused as `out_of_range`. For an entry, that
  year ends in the entry's own zone.
- An anniversary in an ordinary month isn't kept again in its leap month, and nor is a festival. New
  Year's Eve is the year's last day, even if that's in a leap month.
- An entry has one row, for its next observance, today included. Rows go soonest first, with ties in
  the entries' order, and then the refused entries in theirs. Short room gets the first of those.
- A festival, or a date without a year, comes every lunar year with number 0. With a year, a birthday
  has a 100th day and a memorial a 49th and a 100th, where the date itself is day 1. Anniversaries
  begin in the following lunar year, from number 1.
- A birthday's or a memorial's custom also says whether day 30 of a short month is kept on day 29 or
  on the day after. The month is picked first, and the anniversary's number is the same either way.
  In a lunar year's last month, ordinary or leap, it's day 29 under every custom.
- A date with a year is checked and converted in the zone of its time. Today is checked in each
  entry's own zone, so at the ends of the supported years it can be good for only some entries.
- A festival ignores the date, the date's zone and the custom, and other entries ignore the festival.
  A Gregorian date ignores the leap flag. A date without a year ignores the year and the date's zone.
- A row is marked as a countdown is. A lunar date that might not exist also marks its 49th and 100th
  days, but no anniversary. A Gregorian date whose lunar date is uncertain marks every anniversary,
  but never those days.
- An unknown kind, form of date or custom, or a leap flag other than 0 or 1, is `bad_entry`. An
  unknown custom is refused whatever the date.
