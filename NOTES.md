# Notes

## Open questions about the spec
None.

## Rules that must always hold
1. Converting a date and back gives me the same day, whichever calendar I start from.
2. A date that doesn't exist is refused, and one that does exist in the supported years never is.
3. A month begins on the day of the new moon in my time zone, and lasts 29 or 30 days.
4. The winter solstice is in month eleven. There's a leap month only when thirteen months run from
   one eleventh month to the next, and it's the first with no major solar term in my time zone.
5. An answer that hangs on an event too near midnight to call is marked uncertain, and the others
   aren't.
6. No countdown or row skips a festival or an observance. Each ends on its next day.
7. Under every custom, an anniversary falls on exactly one day of each lunar year from its first on,
   going by the year that the day is really in, and the clock's face never gives it two. It's
   numbered one higher than the last where the year is known.
8. Choosing the day after for a missing day 30 never moves an anniversary by more than a day, and
   never moves a 49th or 100th day.
9. The list never leaves out an entry that's due sooner than one it shows, and a bad entry never
   hides or changes a good one.
10. No numbers that the firmware passes can crash or hang the clock, and nor can any bytes in an
    entry.
11. An unknown kind, form of date or custom, or a leap flag that isn't 0 or 1, is refused as
    `bad_entry` wherever it's used. An unknown custom is refused whatever the date.
12. Entries, dates and anniversaries are saved in flash. So they keep their size, their layout and
    the meaning of their numbers, and their unused bytes may hold anything.

## Other rules
- Old dates follow the spec's rules and modern astronomy, whatever the almanacs of the time said.
- A lunar year has the number of the Gregorian year in which it begins.
- Only days are compared, and not times. A major term that's hours before a new moon on the same day
  is in the new month, and a solar term is current for the whole day on which it begins.
- The supported years begin and end by the best estimate. A day just outside them is `out_of_range`
  even if a doubtful New Year might bring it inside. So is a countdown or a row that would end after
  lunar year 2199, even if its day in 2199 only seems to be over.
- For an entry, the supported years are those of its own zone. So at their ends, today can be good
  for only some entries.
- An anniversary in an ordinary month isn't kept again in its leap month, and nor is a festival. New
  Year's Eve is the year's last day, even if that's in a leap month.
- A festival ignores the date, the date's zone and the custom, and other entries ignore the festival.
  A Gregorian date ignores the leap flag. A date without a year ignores the year and the date's zone.
