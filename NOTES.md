# Notes

## Open questions about the spec
- **Is a time zone a fixed offset?** It's taken as one, in whole minutes, with no summer time. Some
  countries have changed their calendar's offset, so for an old date the firmware has to pass the
  offset of that time. It matters for birth dates: `china` gives February 4 for New Year 1916, and
  Beijing's old offset of 466 gives February 3. From 1930 to 1967, offsets 420 and 480, which
  Vietnam has both used, differ on one day in 23. The alternative is a table of past offsets.
- **Should old dates match the almanacs that were printed then?** They follow the spec's rules and
  modern astronomy, even where an almanac of the time did otherwise.
- **Which festivals?** The spec names none but New Year. The library has the widely kept Chinese
  ones, and any other with a fixed lunar date can be saved as an anniversary.
- **Should a damaged `is_leap` be refused?** It's a C `bool`, so the library can't check it. With a
  byte of 2, a birthday in leap month 6 of 2025 comes 30 days early, unmarked. As a `uint8_t` it
  could be refused, but so would a caller's `.is_leap = flags & 0x10`, which works today.
- **Should the ends of the supported years allow for doubt?** They go by the best estimate. A day
  just outside them is refused as `out_of_range`, even if a doubtful New Year might bring it inside,
  which only happens in zones -82 and 312 to 320. So is a countdown whose day in 2199 seems to be
  over, but may not be. The alternative is to refuse those as `doubtful_date`.
- **Does the clock have a 64-bit processor?** Stet builds for no other, and many clocks have less.

## Rules that must always hold
1. Converting a date and back gives me the same day, whichever calendar I start from.
2. A date that doesn't exist is refused, and one that does exist in the supported years never is.
3. A month begins on the day of the new moon in my time zone, and lasts 29 or 30 days.
4. The winter solstice is in month eleven. There's a leap month only when thirteen months run from
   one eleventh month to the next, and it's the first with no major solar term in my time zone.
5. An answer that hangs on an event too near midnight to call is marked uncertain, and the others
   aren't.
6. Grandmother's birthday comes once in every lunar year, and the countdown never skips it.
7. The countdown to a festival ends on its next day, and never skips it.
8. No numbers that the firmware passes can crash or hang the clock.

## Other rules
- Only days are compared, and not times. A major term that's hours before a new moon on the same day
  is in the new month, and a solar term is current for the whole day on which it begins.
- A lunar year has the number of the Gregorian year in which it begins.
- A lunar date that doesn't exist by the best estimate, but might, is refused as `doubtful_date`.
- A countdown is also marked uncertain while the occasion that seems just over may still be to come.
- A countdown that would end after lunar year 2199 is refused as `out_of_range`.
- An anniversary in an ordinary month isn't kept again in its leap month, and nor is a festival. New
  Year's Eve is the year's last day, even if that's in a leap month.
