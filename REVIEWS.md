# Reviews

## 2027-01-06, at ce69437
**No bug found.**

### What I tried
Everything went through the released, freestanding C library.
- The ticket's seven cases, and the sample clock on 2033's leap month 11, Vietnam's New Year of 2007,
  Korea's month 4 of 2012, and the first and last supported days.
- A model of my own, which shares only the table of events with the library. I chose zones that put
  midnight on a new moon or a term, often around New Year, the solstice and the ends of the supported
  years. They agree on about 40,000 days, converted both ways, and on about 996,000 rows, of which
  49,000 were marked. Those cover each kind of entry, form of date and custom, dates from another
  zone, refusals, ties and short room.
- 400,000 entries with extreme numbers, bad values of today, null empty lists and uncleared room.
  None stopped a call.
- A million tied rows took 0.8 s, and 30,000 rows in descending runs took 1.4 s. Both came in order.

I had no printed almanac or outside ephemeris, so this doesn't check the table itself.

### For the owner to decide
These look deliberate, but could hurt a user. Zones are 480 unless given.
1. **Should the table be checked against print before it ships?** The coefficients, and the calendar
   that the tests compare them with, were all written from memory. A mistake that they share would
   give a wrong date with no mark.
2. **Should the firmware keep a checksum of its entries?** Damage that leaves another valid entry
   isn't refused. Of the 640 one-bit changes to Grandmother's (Gregorian 1952-07-21, custom 0), 17
   are accepted and change her row on 2027-01-06. One makes the custom 2, which used to be refused,
   and now moves her birthday to 2027-07-04. An entry of all zeros is New Year in Greenwich.
3. **Should a forgotten `date.zone` be caught?** With it left at 0, the same entry gives 2027-07-04
   for 2027-07-03, unmarked. About a third of days have another lunar date in Greenwich.
4. **Should the other calls check the leap flag, as the list does?** Bytes 2 to 255 all act as 1 in
   this build. So from 2028-01-01, `lunar_next_anniversary` of month 5, day 10, with an erased flag
   of 255, gives 2028-07-02, unmarked. The ordinary month's is 2028-06-02.
5. **Should a birth on a doubtful date be listed, with a mark?** Lunar 1967, month 5, day 30, in zone
   420, is refused as `doubtful_date`, and gets no anniversaries. So is lunar 2097, month 7, day 30,
   which the tests' published calendar has. The family has to drop the year or give a Gregorian date.
6. **Should a doubtful Gregorian birth mark even an anniversary that's the same either way?**
   2057-09-28 is month 8, day 30, or month 9, day 1. With custom 2, both give 2058-10-17, yet on
   2058-06-01 the row is marked. README.md says so, but rule 5 of NOTES.md and the ticket's case 7
   would suggest no mark.
7. **Should a birth in the future be refused?** With 2052-07-21 typed for 1952, the row on 2027-01-06
   is a 100th day in 9,427 days, so a short list silently loses the birthday.
8. **The two open questions in NOTES.md** behave as written there. With custom 2, a birthday of lunar
   2023, month 12, day 30 has anniversary 3 on New Year's Day, 2027-02-06. In zone 0 on 2199-12-01,
   month 12, day 30 is on 2200-02-13 with custom 0, and `out_of_range` with custom 2.

## 2027-01-06, at f756844
**One small bug, in the sample clock. None found in the library.**

### The bug: outside China's zone, the sample clock can give Grandmother two birthdays
| Input | The countdown says | The list below it says |
|-|-|-|
| `dist/clock 2029-07-10 540` | 2029-07-11, tomorrow | 2029-07-10, today! |
| `dist/clock 2029-07-11 540` | 2029-07-11, today! | Nothing, since hers is over |
| `dist/clock 2027-07-02 -480` | 2027-07-02, today! | 2027-07-03, tomorrow |
| `dist/clock 2027-07-03 -480` | 2028-07-20, in 383 days | 2027-07-03, today! |

Both lines should give the same day, since her birthday comes once in every lunar year (rule 6 of
NOTES.md). Either day would do: one is right in the clock's zone, and the other in China's. But the
face shows both, with no mark and no zone.

### What I tried
I looked where the last review didn't, through the released C library.
- **An outside calendar, ICU 72.** I compared 3,711 Chinese months from 1900, and 3,563 Korean ones
  from 1912. All but 34 begin on the same day, and those have a new moon within 17 minutes of
  midnight. The leap month differs in China in 1917, 1922, 1987, 2147, 2172 and 2199, and in Korea
  in 2128, 2147 and 2199. That looks like ICU's rougher astronomy. Its sun is up to three hours from
  the table, but once I allow for the slow change in the earth's orbit, all 7,200 terms agree to
  26 minutes. So I saw no gross mistake, but ICU is too rough to check the margins, and point 1
  above stands.
- **The build from before the ticket** (6346f61). It gives the same 13 million rows, for festivals
  and customs 0 and 1. The other calls agree too, on every supported day in five zones.
- **Whole lives.** I followed a memorial for every day 30, and for days 1 and 29 of every leap month,
  from its 49th day to 2199. Under all four customs in three zones, that's 4 million observances,
  and each fell on the day that the conversions give.
- **What firmware does.** Five threads at once, calls from a timer's signal, read-only entries and
  room that ends at a guard page all gave the same answers, from -O0 to -O3, and valgrind found
  nothing. The stack stays under 2 KB at -O0, and `-fpack-struct` is refused when compiling.
  README.md's two examples print what it says.
- **An arm64 build,** which I could only read. Its archive takes 65 KiB, and uses no floating-point
  register and nothing from the C library.

### For the owner to decide
1. **Should README.md warn that another calendar may disagree about the coming New Year?** In China
   the library has 2027-02-06 and 2030-02-03, unmarked, where ICU 72 has 2027-02-07 and 2030-02-02.
   The new moons are at 23:56 and 00:07, and the tests' published calendar sides with the library.
   But a family whose phone goes by ICU may think that the clock is wrong.
2. **Should a zone that no country has used be refused?** Hours typed for minutes are accepted. With
   8 for 480, 2027-01-07 is month 12, day 1, unmarked, and not month 11, day 30. The sample clock
   reads `+0800` as 800 minutes, and puts New Year on 2027-02-07.
3. **Will the firmware be compiled with floating point turned off?** On x86-64, with `-mno-sse` or
   `-mgeneral-regs-only`, gcc 12 warns that Stet's generated lunar_rt.h uses an undeclared
   `__builtin_ia32_stmxcsr`. The library still links and runs, but `-Werror` stops the build.
