<!-- test/readme.sh runs or compares each block that has a "test:" line above it. Keep the two
together, and change each C example here and in hosts/c/ alike. -->

# Lunar calendar for wall clocks
This is a library for the C firmware of a wall clock. It works out the traditional East Asian date
from the sun and the moon, in any time zone, for the lunar years 1900 to 2199. It converts dates
both ways, counts down to festivals and lunar birthdays, and lists a family's coming days.

The library keeps no state, and needs no heap, floating point or C library. It takes at most 80 KiB
of flash and under 2 KB of stack. It's written in Stet, which only builds for 64-bit processors.

## Build it, and run the sample clock
You need `stet` and a C compiler. Run all of this page's commands in the project's top folder. The
first proves the library, tests it and writes it to dist/c, which can take a few minutes.
```sh
stet release --lib c lunar.stet --freestanding -o dist/c
```
The sample clock, hosts/c/clock.c, prints a clock's face for a date and a time zone.
<!-- test: clock commands -->
```sh
cc -O2 -iquote dist/c hosts/c/clock.c dist/c/lunar_rt.c dist/c/liblunar.a -o dist/clock
dist/clock 2027-01-06 480
```
<!-- test: clock output -->
```text
2027-01-06
Lunar year 2026, month 11, day 29
The month has 30 days
Solar term: Minor Cold

Laba Festival           2027-01-15  in 9 days
New Year                2027-02-06  in 31 days
Grandmother's birthday  2027-07-03  in 178 days

Coming days
Aunt in Seoul           2027-01-15  in 9 days  birthday
Laba Festival           2027-01-15  in 9 days
New Year's Eve          2027-02-05  in 30 days
Great-uncle             2027-02-06  in 31 days  49th day
New Year                2027-02-06  in 31 days
```
The zone is in minutes, and the clock refuses one with a leading zero, such as `+0800`. The date and
the festivals follow that zone. The family's days keep their own, so Grandmother's keeps China's.

On x86-64, firmware that's built with `-mno-sse` or `-mgeneral-regs-only` needs one more option, for
lunar_rt.c and each file that includes lunar.h. Stet's header reads the floating-point mode with a
builtin, though never for this library, and the option removes it.
<!-- test: build without floating point -->
```sh
cc -O2 -Werror -mno-sse '-D__builtin_ia32_stmxcsr()=0' -iquote dist/c \
  hosts/c/clock.c dist/c/lunar_rt.c dist/c/liblunar.a -o dist/clock
```

## Convert a date, and count down to it
This program is hosts/c/birthday.c.
<!-- test: birthday source -->
```c
#include "lunar.h"
#include <stdio.h>

int main(void) {
  // Grandmother's birth date gives the anniversary to save.
  lunar_GregorianDate birth = {.year = 1952, .month = 7, .day = 21};
  lunar_CalendarDayOrProblem born = lunar_from_gregorian(&birth, lunar_china);
  if (born.kind != lunar_CalendarDayOrProblem_ok) return 1;
  if (born.ok.uncertain.date) puts("Ask her which day she keeps");

  lunar_LunarDate date = born.ok.lunar;
  lunar_Anniversary birthday = {.month = date.month, .is_leap = date.is_leap, .day = date.day};
  lunar_GregorianDate today = {.year = 2027, .month = 1, .day = 6};
  lunar_CountdownOrProblem next = lunar_next_anniversary(&birthday, &today, lunar_china);
  if (next.kind != lunar_CountdownOrProblem_ok) return 1;
  printf("%d days to go%s\n", (int)next.ok.days_left, next.ok.is_uncertain ? "?" : "");
}
```
<!-- test: birthday commands -->
```sh
cc -O2 -iquote dist/c hosts/c/birthday.c dist/c/lunar_rt.c dist/c/liblunar.a -o dist/birthday
dist/birthday
```
<!-- test: birthday output -->
```text
178 days to go
```
The library has five functions. The header, dist/c/lunar.h, describes each field and each refusal.

| Function | Returns |
|-|-|
| `lunar_from_gregorian(&date, zone)`, `lunar_from_lunar(&date, zone)` | Both dates, the month's length, the solar term, and which of those are uncertain |
| `lunar_next_anniversary(&anniversary, &today, zone)` | The day on which it's next kept, the days left, and whether that's uncertain |
| `lunar_next_festival(lunar_Festival_new_year, &today, zone)` | The same, for one of eleven festivals |
| `lunar_list_coming_days(entries, &today, rows)` | How many rows it wrote, and how many of all the entries were refused |

A number that's out of range is refused, and so is a lunar date whose `is_leap` isn't 0 or 1.

### Zones
The zone is the calendar's, in minutes east of Greenwich, without summer time. `lunar_china`,
`lunar_japan`, `lunar_korea` and `lunar_vietnam` are today's zones, and an old birth date may need
the offset of its time. The library takes every zone from -720 to 840, and can't tell what a number
meant. So 8 is eight minutes, not eight hours, and gives that zone's dates with no warning.

## List the coming days
An entry is a festival, a birthday or a memorial that the firmware has saved. The list gives each
entry one row, for its next observance, which may be today. This program is hosts/c/list.c.
<!-- test: list source -->
```c
#include "lunar.h"
#include <stdio.h>

int main(void) {
  const char *names[] = {"New Year in Seoul", "Great-uncle"};
  lunar_Entry entries[] = {
      {.kind = lunar_EntryKind_festival, .zone = lunar_korea, .festival = lunar_Festival_new_year},
      {.kind = lunar_EntryKind_memorial,
       .zone = lunar_china,
       .date = {.form = lunar_DateForm_gregorian, .year = 2026, .month = 12, .day = 20,
                .zone = lunar_china},
       .custom = lunar_LeapCustom_leap_month_if_any},
  };
  lunar_GregorianDate today = {.year = 2027, .month = 1, .day = 6};
  lunar_Row rows[5];
  lunar_Listed listed = lunar_list_coming_days((lunar_EntrySlice){entries, 2}, &today,
                                               (lunar_MutableRowSlice){rows, 5});

  for (int i = 0; i < listed.written; i++) {
    lunar_Row row = rows[i];
    if (row.is_refused) {
      printf("%s: refused, for reason %d\n", names[row.entry], row.problem);
    } else {
      printf("%s: in %d days%s\n", names[row.entry], (int)row.countdown.days_left,
             row.countdown.is_uncertain ? "?" : "");
    }
  }
}
```
<!-- test: list commands -->
```sh
cc -O2 -iquote dist/c hosts/c/list.c dist/c/lunar_rt.c dist/c/liblunar.a -o dist/list
dist/list
```
<!-- test: list output -->
```text
Great-uncle: in 31 days
New Year in Seoul: in 32 days
```
Rows go soonest first, with ties in the entries' order. Refused entries follow in their order, with
their reasons. If room runs out, you get the first rows.

An entry may hold any bytes, and the rows needn't be cleared. But the rows mustn't overlap the
entries or `today`, which stops the call. Damage that leaves another valid entry isn't noticed: all
zeros, for example, is New Year in Greenwich. The time is at worst the number of entries times the
number of rows written, and the stack doesn't grow with either.

### Observances
A festival, or a date without a year, comes every lunar year with number 0. With a year, a birthday
has a 100th day, and a memorial has a 49th and a 100th, where the date itself is day 1.
Anniversaries follow from the next lunar year, numbered from 1.

A date with a year is checked and converted in `date.zone`, the zone of its time, and it's kept in
the entry's `zone`. Set both, since 0 is Greenwich.

### Customs
Some years lack an anniversary's leap month, and some months lack its day 30. A birthday's or a
memorial's `custom` says when it's kept then. `lunar_next_anniversary` always follows custom 0.

| `.custom = lunar_LeapCustom_…` | Saved as | A date in a leap month is kept in | A missing day 30 is kept on |
|-|-|-|-|
| `leap_month_if_any` | 0 | That leap month if the year has it, or else the ordinary month of its number | Day 29 |
| `ordinary_month` | 1 | The ordinary month of its number | Day 29 |
| `leap_month_if_any_day_after` | 2 | The same month as under custom 0 | The day after day 29 |
| `ordinary_month_day_after` | 3 | The same month as under custom 1 | The day after day 29 |

The month is picked first, and the anniversary has the same number on either day. In a lunar year's
last month, every custom keeps a missing day 30 on day 29, so that the anniversary stays in its
year. That includes a leap month 12, but not the ordinary month 12 before one.

## How far to trust a date
New moons, the sun (VSOP87) and nutation follow Meeus's *Astronomical Algorithms*. The code in
astronomy/ runs when the library is built, and leaves a table of the minute of each new moon and
solar term. **That table hasn't been checked against print.** Its coefficients were written down
from memory, and so were the second theory and the published calendar that the tests compare it
with.

Another calendar may disagree with this one, even about a date that isn't marked uncertain. ICU 72
puts China's New Year on 2027-02-07 and 2030-02-02. This library has those new moons at 23:56 on
2027-02-06 and at 00:07 on 2030-02-03, and so it puts New Year on those two days.

### Marks
An event is too near midnight to call if it's within a margin of one minute. From 2025 the margin is
two minutes, and it grows by one every 25 years, since the earth's spin can't be foreseen. An answer
is always the best estimate. It's marked uncertain if any combination of such events on the other
side of midnight would change it. In China no lunar date is uncertain until September 28, 2057.

- A lunar date that doesn't exist by the best estimate, but might, is refused as `doubtful_date`.
- A month's length is marked if it may be wrong either for the month that has the day or for the
  month that the answer names.
- The solar term's mark is about the date that you passed. A Gregorian day can certainly be in a
  term while its lunar date, which may really be the day before, isn't.
- A countdown or a row is also marked while an observance that seems over may still be to come.
- A birth or a death that's saved as a lunar date may really be on another day, or on none. That
  marks its 49th and 100th days, and not its anniversaries.
- One that's saved as a Gregorian date may have an uncertain lunar date. That marks all its
  anniversaries instead, even one whose day would be the same either way.

## What's proved
These rules hold in every zone and supported year. The proofs take the table of events as right,
though it's only tested, and they rely on the claims of Stet's `time` module for Gregorian dates.
Except where a rule speaks of marks or margins, it goes by the best estimate.

Each group names the file that has its claims, and each rule has a heading of the same name there.

### Dates: claims/dates.stet
- **Round trips.** Converting a date and back gives the same answer, from either calendar, apart
  from the solar term's mark.
- **Refused dates.** A date is accepted exactly if it exists, it's in the supported lunar years, and
  its zone is in range. Otherwise it's refused for the right reason. In a supported year, that's
  `doubtful_date` exactly if it only exists with events moved within their margins.
- **Months and terms.** A month begins on the local day of its new moon and has 29 or 30 days. Days
  and months are numbered in order, and the solar term is the last to have begun.
- **Leap months.** The winter solstice is in ordinary month 11. A month is a leap month exactly if
  it's the first without a major term, of thirteen from one eleventh month to the next.

### Countdowns: claims/countdowns.stet
- **Anniversaries.** `lunar_next_anniversary` keeps an anniversary on exactly one day of each lunar
  year. Its countdown ends on such a day, and never passes over one.
- **Festivals.** A festival's countdown ends on the first day, from today on, that has the
  festival's date or begins its term. From a supported day, it's only refused in lunar year 2199,
  once the festival is over.
- **Refused countdowns.** A countdown is refused if today or the zone is bad, the anniversary is
  impossible or the festival is unknown. The reason that it gives is one that applies.

### Uncertainty: claims/uncertainty.stet
- **Margins.** The margin is the one under Marks, and each step comes on January 1 in Greenwich.
- **Best estimates.** A day's lunar date, month length and solar term are what the calendar's rules
  give with every event at the table's minute.
- **Marked dates.** Each of those three is marked exactly as described under Marks.
- **Marked countdowns.** A countdown is marked exactly if moving events within their margins could
  make it end on another day.

### The list: claims/list.stet
- **Order.** The list has the first rows of the order above, as many as there's room for, and it
  counts every refusal. A row depends only on its own entry, its place and today. No good entry
  loses its row to one that's refused or due later, and spare room is left alone.
- **Festival rows.** A festival's row is its countdown, with number 0.
- **Dates without a year.** The row is the first day from today on that its custom keeps the date,
  with number 0. It's marked exactly if moving events could make that another day.
- **Dates with a year.** The row is the entry's first observance from today on, with the right name
  and number. Anniversary 1 follows the 100th day, and each later one is numbered one higher.
- **Once a year.** Under every custom, a good birthday or memorial says "today" for its anniversary
  on exactly one day of each lunar year, from its first on. That goes by the year that
  `lunar_from_gregorian` gives for the day, in the entry's zone.
- **Marked rows.** The row of a date with a year is marked exactly as described under Marks.
- **Rows and countdowns.** Under customs 0 and 1, an anniversary's row has the day that
  `lunar_next_anniversary` gives, taking the month as ordinary under custom 1. It has the same mark
  too, unless a doubt about the birth or the death adds one.
- **The day after.** Choosing it doesn't change the row of a festival, a 49th day or a 100th. An
  anniversary keeps its number, is a day later at most, and is never refused for that choice.
- **Refused entries.** An entry is refused, with a reason that applies, if today is bad or a field
  that it uses is invalid. Otherwise it's only refused if it has no observance left in the supported
  years.

### Every call: claims/every_call.stet
- **No crashes.** No call panics or loops forever, whatever an entry holds. That assumes that the
  firmware passes good pointers and sizes, and rows that don't overlap the other arguments.
- **Leap flags.** A bad leap flag is refused in a conversion, in a countdown and in the list.

## What's only tested
`stet prove --thorough` checks the proofs, and `stet test --thorough --scripts` runs all the tests
but slow/every-zone.sh.

- **The table and its margins are only tested.** Every event is within its margin of a second theory
  of the sun and the moon, and each month from 1929 to 2100 is compared with the published Chinese
  calendar. They differ only over one new moon in 2097, which is marked uncertain. The build also
  checks that events are evenly spaced, which the proofs rely on.
- **The claims could misread the spec.** So answers and their marks are compared with a slow model
  that's written from the spec, with midnight on the events where it matters most. Birthdays and
  memorials are compared around each day on which their rows can change. The festivals' dates and
  the terms' names are compared with the published ones of 2024.
- **Plain tests check the four countries' zones,** and which reason an input with several faults is
  refused for.
- **The layouts in flash are tested from C.** test/hosts.sh lists an entry from its saved words,
  under each custom. It also reads a saved lunar date and anniversary, with every value of the flag.
- **The built library is tested from C.** test/hosts.sh converts every date in 105 zones, and
  slow/every-zone.sh tries all 1,561. Both also give each byte of an entry every value, in room that
  isn't cleared, and list a million entries.
- **The sample clock is tested by test/clock.sh.** It compares whole faces, checks that no face
  gives a birthday or a festival two days, over three years in seven zones, and checks that an
  offset such as `+0800` isn't read as minutes.
- **This page's examples are run by test/readme.sh,** apart from the `stet` commands. The build
  without floating point is tried with each of the two options, but only on x86-64.
- **What the library needs of the firmware is measured.** test/bare.sh links and runs it with no C
  library, looks for floating-point registers in its code, and checks its size. It measures the
  stack over calls on a doubtful month in every zone, and over a list of 4,683 rows. It only runs on
  x86-64 Linux.
