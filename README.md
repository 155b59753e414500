<!-- test/readme.sh uses each block that has a "test:" line above it, so keep the two together. -->

# Lunar calendar for wall clocks
A library for C firmware that works out the traditional East Asian date from the sun and the moon,
in any time zone, for the lunar years 1900 to 2199. It converts dates both ways, counts down to
festivals and lunar birthdays, and lists a family's coming days. It keeps no state, and needs no
heap, floating point or C library: just 80 KiB of flash at most, and under 2 KB of stack. Stet only
builds for 64-bit processors.

## Build it, and run the sample clock
```sh
stet release --lib c lunar.stet --freestanding -o dist/c
cc -O2 -iquote dist/c hosts/c/clock.c dist/c/lunar_rt.c dist/c/liblunar.a -o dist/clock
dist/clock 2027-01-06 480
```
<!-- test: clock output -->
```text
2027-01-06
Lunar year 2026, month 11, day 29
The month has 30 days
Solar term: Minor Cold

Laba Festival           2027-01-15  in 9 days
New Year                2027-02-06  in 31 days
Grandmother's birthday  2027-07-03  in 178 days

Coming days
Aunt in Seoul           2027-01-15  in 9 days  birthday
Laba Festival           2027-01-15  in 9 days
New Year's Eve          2027-02-05  in 30 days
Great-uncle             2027-02-06  in 31 days  49th day
New Year                2027-02-06  in 31 days
```
The date and the festivals follow the clock's zone. The family's days keep their own zones, so
Grandmother's countdown keeps China's. The zone is in minutes, and the clock refuses one with a
leading zero, such as `+0800`.

**Without floating point.** On x86-64, firmware that's built with `-mno-sse` or
`-mgeneral-regs-only` needs one more option, for lunar_rt.c and each file that includes lunar.h:
<!-- test: build without floating point -->
```sh
cc -O2 -Werror -mno-sse '-D__builtin_ia32_stmxcsr()=0' -iquote dist/c \
  hosts/c/clock.c dist/c/lunar_rt.c dist/c/liblunar.a -o dist/clock
```
Stet's header reads the floating-point mode with that builtin, but never does so for this library.

## Call it
```c
#include "lunar.h"
#include <stdio.h>

int main(void) {
  // Grandmother's birth date gives the anniversary to save.
  lunar_GregorianDate birth = {.year = 1952, .month = 7, .day = 21};
  lunar_CalendarDayOrProblem born = lunar_from_gregorian(&birth, lunar_china);
  if (born.kind != lunar_CalendarDayOrProblem_ok) return 1;
  if (born.ok.uncertain.date) puts("Ask her which day she keeps");

  lunar_LunarDate date = born.ok.lunar;
  lunar_Anniversary birthday = {.month = date.month, .is_leap = date.is_leap, .day = date.day};
  lunar_GregorianDate today = {.year = 2027, .month = 1, .day = 6};
  lunar_CountdownOrProblem next = lunar_next_anniversary(&birthday, &today, lunar_china);
  if (next.kind != lunar_CountdownOrProblem_ok) return 1;
  printf("%d days to go%s\n", (int)next.ok.days_left, next.ok.is_uncertain ? "?" : "");  // 178
}
```

| Function | Returns |
|-|-|
| `lunar_from_gregorian(&date, zone)`, `lunar_from_lunar(&date, zone)` | Both dates, the month's length, the solar term, and which of those are uncertain |
| `lunar_next_anniversary(&anniversary, &today, zone)` | The day on which it's next kept, the days left, and whether that's uncertain |
| `lunar_next_festival(lunar_Festival_new_year, &today, zone)` | The same, for one of eleven festivals |
| `lunar_list_coming_days(entries, &today, rows)` | How many rows it wrote, and how many of all the entries were refused |

The zone is the calendar's, in minutes east of Greenwich, without summer time. `lunar_china`,
`lunar_japan`, `lunar_korea` and `lunar_vietnam` are today's, and an old birth date may need the
offset of its time. The library takes every zone from -720 to 840, and can't tell what a number
meant: 8 is eight minutes, not eight hours, and gives that zone's dates with no mark.

A number that's out of range is refused. So is a lunar date whose `is_leap` isn't 0 or 1, as
`bad_entry`. The header describes each field and each refusal.

**Birthdays.** One in a leap month is kept in that leap month if the year has it, and otherwise in
the ordinary month of the same number. One on day 30 is kept on day 29 of a short month, though an
entry in the list can choose the day after.

**Uncertainty.** An event is too near midnight to call if it's within a minute of it. From 2025 the
margin is two minutes, and it grows by one every 25 years, since the earth's spin can't be foreseen.
An answer is then the best estimate, and is marked if any combination of such events on the other
side of midnight would change it. In China no lunar date is uncertain until September 28, 2057.
The solar term's mark is about the date that you passed. A Gregorian day can certainly be in a term
while its lunar date, which may really be the day before, isn't. A month's length is marked if it
may be wrong either for the month that has the day or for the month that the answer names.

**Astronomy.** New moons, the sun (VSOP87) and nutation follow Meeus's *Astronomical Algorithms*.
The code in astronomy/ runs when the library is built, and leaves a table of each event's minute.

## List the coming days
```c
lunar_Entry entries[] = {
    {.kind = lunar_EntryKind_festival, .zone = lunar_korea, .festival = lunar_Festival_new_year},
    {.kind = lunar_EntryKind_memorial,
     .zone = lunar_china,
     .date = {.form = lunar_DateForm_gregorian, .year = 2026, .month = 12, .day = 20,
              .zone = lunar_china},
     .custom = lunar_LeapCustom_leap_month_if_any},
};
lunar_GregorianDate today = {.year = 2027, .month = 1, .day = 6};
lunar_Row rows[5];
lunar_Listed listed = lunar_list_coming_days((lunar_EntrySlice){entries, 2}, &today,
                                             (lunar_MutableRowSlice){rows, 5});

// This prints entry 1, whose 49th day is in 31 days, and then entry 0, in 32.
for (int i = 0; i < listed.written && !rows[i].is_refused; i++) {
  printf("Entry %d in %d days\n", (int)rows[i].entry, (int)rows[i].countdown.days_left);
}
```
Each entry gets one row, for its next observance, today included. Rows go soonest first, with ties in
the entries' order, and refused entries follow with their reasons. If room runs out, you get the
first rows. An entry may hold any bytes, and the rows needn't be cleared. But they mustn't overlap
the entries or `today`, which stops the call. The time is at worst the number of entries times the
number of rows written, and the stack doesn't grow with either.

A festival, or a date without a year, comes every lunar year with number 0. With a year, a birthday
has a 100th day, and a memorial a 49th and a 100th, where the date itself is day 1. Anniversaries
follow from the next lunar year, numbered from 1. Such a date is checked and converted in
`date.zone`, the zone of its time, and kept in the entry's `zone`. Set both, since 0 is Greenwich.
For a date in a leap month, the custom `leap_month_if_any` is the rule under Birthdays, and
`ordinary_month` never waits for a leap month.

**A missing day 30.** Those two customs keep it on day 29. To keep it on the day after day 29, set
the entry's `custom` to the one that ends in `_day_after`. Entries that are already in flash need no
change.

| `.custom = lunar_LeapCustom_…` | Saved as | A date in a leap month | A missing day 30 |
|-|-|-|-|
| `leap_month_if_any` | 0 | The leap month, if the year has it | Day 29 |
| `ordinary_month` | 1 | The ordinary month | Day 29 |
| `leap_month_if_any_day_after` | 2 | The leap month, if the year has it | The day after |
| `ordinary_month_day_after` | 3 | The ordinary month | The day after |

Any other number is `bad_entry`, except in a festival, which ignores it. The month is picked first,
and the anniversary keeps its number. In a lunar year's last month, every custom keeps a missing day
30 on day 29, so that the anniversary stays in its year. That includes a leap month 12, but not the
ordinary month 12 before one.

A row is marked as a countdown is, including while an observance that seems over may remain. A lunar
date that may be on another day, or not exist, marks its 49th and 100th days. A Gregorian date whose
lunar date is uncertain marks all its anniversaries instead.

## What's proved
These hold in every zone and supported year. They take the table of events as right, though it's
only tested, and they rely on the claims of Stet's `time` module for Gregorian dates. Except where a
rule speaks of margins, it goes by the best estimate. The claims are in proved.stet,
proved_entries.stet, lunar.stet and agenda.stet.

**Dates**
- Converting a date and back gives the same answer, from either calendar, apart from the solar
  term's mark.
- A date is accepted exactly if it exists, it's in the supported lunar years, and its zone is from
  -720 to 840. Otherwise it's refused for the right reason.
- A month begins on the local day of its new moon and has 29 or 30 days. Days and months are
  numbered in order, and the solar term is the last to have begun.
- The winter solstice is in ordinary month 11. A month is a leap month exactly if it's the first
  without a major term, of thirteen from one eleventh month to the next.

**Countdowns**
- `lunar_next_anniversary` keeps an anniversary on exactly one day of each lunar year. Its countdown
  ends on such a day, and never passes over one.
- A festival's countdown ends on the first day, from today on, that has the festival's date or
  begins its term. From a supported day, it's only refused in lunar year 2199, once the festival is
  over.
- A countdown is refused if today or the zone is bad, the anniversary is impossible or the festival
  is unknown. The reason that it gives is one that applies.

**Uncertainty**
- A date, a month's length, a solar term or a countdown is marked exactly if moving events within
  their margins could change it, as described under Uncertainty above.
- A lunar date of a supported year is refused as `doubtful_date` exactly if it only exists with
  events moved in that way.
- The margin is the one given above, and each step comes on January 1 in Greenwich.

**The list**
- It has the first rows of the order above, as many as there's room for, and counts every refusal.
  A row depends only on its own entry, its place and today. No good entry loses its row to one
  that's refused or due later, and spare room is left alone.
- A festival's row is its countdown, with number 0.
- The row of a date without a year is the first day from today on that its custom keeps it, with
  number 0. Under customs 0 and 1, that's what `lunar_next_anniversary` gives, taking the month as
  ordinary under custom 1.
- With a year, a row is the entry's first observance from today on, with the right name and number.
  Anniversary 1 follows the 100th day, and each later one is numbered one higher than the last.
- Under every custom, a good birthday or memorial says "today" for its anniversary on exactly one
  day of each lunar year, from its first on. That goes by the year that `lunar_from_gregorian` gives
  for the day, in the entry's zone.
- Rows are marked exactly as described under List the coming days. So a doubt about the birth or the
  death can mark a row whose day would be the same either way.
- Choosing the day after doesn't change the row of a festival, a 49th day or a 100th. An anniversary
  keeps its number, is a day later at most, and is never refused for that choice.
- An entry is refused, with a reason that applies, if today is bad or a field that it uses is
  invalid. Otherwise it's only refused if it has no observance left in the supported years. Damage
  that leaves another valid entry isn't noticed: all zeros, for example, is New Year in Greenwich.

**Every call**
- No call panics or loops forever, whatever an entry holds. That assumes that the firmware passes
  good pointers and sizes, and rows that don't overlap the entries or `today`.
- A lunar date whose leap flag isn't 0 or 1 is refused, in a conversion, a countdown or the list.

## What's only tested
- **The table, and that the margins are wide enough.** Every event is within its margin of a second
  theory of the sun and the moon, and each month from 1929 to 2100 is compared with the published
  Chinese calendar. They differ only over one new moon in 2097, which is marked uncertain. The build
  also checks that events are evenly spaced, which the proofs rely on. Both theories' coefficients
  and the published calendar were written down from memory, and haven't been checked against print.
- **That the claims read the spec rightly.** Answers and their marks are compared with a slow model
  that's written from the spec, with midnight on the events where it matters most. The festivals'
  dates and the terms' names are compared with the published ones of 2024. Birthdays and memorials
  are compared with the model too, around each day on which their rows can change.
- **The four countries' zones.**
- **That layouts in flash haven't changed.** test/hosts.sh lists an entry from its saved words, under
  each custom. It also reads a saved lunar date and anniversary, with every value of the leap flag.
- **The built library,** from C. test/hosts.sh converts every date in 105 zones,
  and slow/every-zone.sh tries all 1,561 zones. Both also give each byte of an entry
  every value, in room that isn't cleared, and list a million entries.
- **The sample clock.** test/clock.sh checks that no face gives a birthday or a festival two days,
  over three years in seven zones, and that an offset such as `+0800` isn't read as minutes. On
  x86-64, test/readme.sh runs this page's build without floating point, with each of the two options.
- **What it needs of the firmware.** test/bare.sh links and runs it with no C library, looks for
  floating-point registers in its code, and checks its size. It measures the stack over calls on a
  doubtful month in every zone, and over a list of 4,683 rows. It only runs on x86-64 Linux.
