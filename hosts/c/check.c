// Tests the built library through its header, as firmware would call it.

#include "lunar.h"

#include <stdio.h>
#include <stdlib.h>
#include <string.h>

#define CHECK(condition) \
  do { \
    if (!(condition)) { \
      fprintf(stderr, "%s:%d: failed: %s\n", __FILE__, __LINE__, #condition); \
      exit(1); \
    } \
  } while (0)

static bool same_gregorian(lunar_GregorianDate a, lunar_GregorianDate b) {
  return a.year == b.year && a.month == b.month && a.day == b.day;
}

static bool same_lunar(lunar_LunarDate a, lunar_LunarDate b) {
  return a.year == b.year && a.month == b.month && a.is_leap == b.is_leap && a.day == b.day;
}

static lunar_GregorianDate day_after(lunar_GregorianDate date) {
  static const int lengths[] = {31, 28, 31, 30, 31, 30, 31, 31, 30, 31, 30, 31};
  bool is_leap_year = date.year % 4 == 0 && (date.year % 100 != 0 || date.year % 400 == 0);
  if (++date.day <= lengths[date.month - 1] + (date.month == 2 && is_leap_year)) return date;
  return (lunar_GregorianDate){
      .year = date.year + date.month / 12, .month = date.month % 12 + 1, .day = 1};
}

static bool is_refused(lunar_CalendarDayOrProblem answer, lunar_Problem problem) {
  return answer.kind == lunar_CalendarDayOrProblem_failed && answer.failed == problem;
}

static bool is_countdown_refused(lunar_CountdownOrProblem answer, lunar_Problem problem) {
  return answer.kind == lunar_CountdownOrProblem_failed && answer.failed == problem;
}

// Tries every lunar date in order. Those that exist have to be one Gregorian day after another,
// and convert back.
static void check_every_date(int zone) {
  lunar_LunarDate date = {.year = lunar_first_year, .month = 1, .is_leap = false, .day = 1};
  lunar_CalendarDayOrProblem first = lunar_from_lunar(&date, zone);
  CHECK(first.kind == lunar_CalendarDayOrProblem_ok);

  lunar_GregorianDate expected = first.ok.gregorian;
  for (date.year = lunar_first_year; date.year <= lunar_last_year; date.year++) {
    for (int slot = 0; slot < 24; slot++) {
      date.month = slot / 2 + 1;
      date.is_leap = slot % 2;
      int64_t length = 0;
      for (date.day = 1;; date.day++) {
        lunar_CalendarDayOrProblem there = lunar_from_lunar(&date, zone);
        if (there.kind != lunar_CalendarDayOrProblem_ok) break;
        CHECK(same_gregorian(there.ok.gregorian, expected));

        lunar_CalendarDayOrProblem back = lunar_from_gregorian(&expected, zone);
        CHECK(back.kind == lunar_CalendarDayOrProblem_ok && same_lunar(back.ok.lunar, date));
        length = back.ok.month_length;
        expected = day_after(expected);
      }

      CHECK(date.day - 1 == length);
      CHECK(length == 29 || length == 30 || (date.is_leap && length == 0));
    }
  }

  CHECK(is_refused(lunar_from_gregorian(&expected, zone), lunar_Problem_out_of_range));
}

// A clock with a flat battery or erased flash can pass anything.
static void check_corrupt_numbers(void) {
  static const int64_t wrong[] = {INT64_MIN, INT32_MIN, -1000, 0xffff, INT32_MAX, INT64_MAX};
  for (size_t i = 0; i < sizeof wrong / sizeof *wrong; i++) {
    lunar_GregorianDate today = {.year = 2027, .month = 1, .day = 6};
    CHECK(is_refused(lunar_from_gregorian(&today, wrong[i]), lunar_Problem_bad_zone));
    today.day = wrong[i];
    CHECK(is_refused(lunar_from_gregorian(&today, lunar_china), lunar_Problem_no_such_date));
    today.year = wrong[i];
    CHECK(is_refused(lunar_from_gregorian(&today, lunar_china), lunar_Problem_out_of_range));

    lunar_LunarDate date = {.year = 2027, .month = wrong[i], .is_leap = true, .day = wrong[i]};
    CHECK(is_refused(lunar_from_lunar(&date, lunar_china), lunar_Problem_no_such_date));

    lunar_Anniversary saved = {.month = 1, .is_leap = false, .day = wrong[i]};
    today = (lunar_GregorianDate){.year = 2027, .month = 1, .day = 6};
    lunar_CountdownOrProblem next = lunar_next_anniversary(&saved, &today, lunar_china);
    CHECK(is_countdown_refused(next, lunar_Problem_no_such_date));
    next = lunar_next_festival(wrong[i], &today, lunar_china);
    CHECK(is_countdown_refused(next, lunar_Problem_no_such_festival));
  }
}

// Month 5, day 10 of 2028 as it lies in flash. The flag is a byte, and the next seven are unused.
static void check_saved_flag(uint8_t flag, uint8_t unused) {
  struct {
    int64_t year, month;
    uint8_t flag, unused[7];
    int64_t day;
  } flash = {.year = 2028, .month = 5, .flag = flag, .day = 10};
  memset(flash.unused, unused, sizeof flash.unused);

  lunar_LunarDate date;
  lunar_Anniversary birthday;
  CHECK(sizeof date == sizeof flash && sizeof birthday == sizeof flash - sizeof flash.year);
  memcpy(&date, &flash, sizeof date);
  memcpy(&birthday, (uint8_t *)&flash + sizeof flash.year, sizeof birthday);

  lunar_GregorianDate today = {.year = 2028, .month = 1, .day = 1};
  lunar_CountdownOrProblem next = lunar_next_anniversary(&birthday, &today, lunar_china);
  lunar_CalendarDayOrProblem day = lunar_from_lunar(&date, lunar_china);
  if (flag > 1) {
    CHECK(is_countdown_refused(next, lunar_Problem_bad_entry));
    CHECK(is_refused(day, lunar_Problem_bad_entry));
    return;
  }

  lunar_GregorianDate expected = {.year = 2028, .month = flag ? 7 : 6, .day = 2};
  CHECK(next.kind == lunar_CountdownOrProblem_ok && same_gregorian(next.ok.date, expected));
  CHECK(next.ok.days_left == (flag ? 183 : 153) && !next.ok.is_uncertain);
  CHECK(day.kind == lunar_CalendarDayOrProblem_ok && same_gregorian(day.ok.gregorian, expected));
  CHECK(same_lunar(day.ok.lunar, date) && !day.ok.uncertain.date);
}

static void check_saved_flags(void) {
  for (int flag = 0; flag < 256; flag++) {
    check_saved_flag(flag, 0);
    check_saved_flag(flag, 255);
  }
}

static lunar_Listed list(const lunar_Entry *entries, size_t count, lunar_Row *rows, size_t room) {
  lunar_GregorianDate today = {.year = 2027, .month = 1, .day = 6};
  return lunar_list_coming_days((lunar_EntrySlice){entries, count}, &today,
                                (lunar_MutableRowSlice){rows, room});
}

static const lunar_Entry grandmother = {
    .kind = lunar_EntryKind_birthday,
    .zone = lunar_china,
    .date = {.form = lunar_DateForm_lunar, .year = 1952, .month = 5, .is_leap = 1, .day = 30,
             .zone = lunar_china}};

static void check_empty_lists(void) {
  lunar_Row row;
  lunar_Entry erased;
  memset(&erased, 0xff, sizeof erased);
  CHECK(list(NULL, 0, NULL, 0).written == 0 && list(NULL, 0, &row, 1).written == 0);

  lunar_Listed listed = list(&erased, 1, NULL, 0);
  CHECK(listed.written == 0 && listed.refused == 1);
}

// Erased flash is refused, but cleared flash is New Year in Greenwich.
static void check_blank_entries(void) {
  lunar_Entry entries[2];
  memset(&entries[0], 255, sizeof *entries);
  memset(&entries[1], 0, sizeof *entries);

  lunar_GregorianDate today = {.year = 2027, .month = 1, .day = 7};
  lunar_Row rows[2];
  lunar_Listed listed = lunar_list_coming_days((lunar_EntrySlice){entries, 2}, &today,
                                               (lunar_MutableRowSlice){rows, 2});
  CHECK(listed.written == 2 && listed.refused == 1);

  lunar_GregorianDate new_year = {.year = 2027, .month = 2, .day = 6};
  lunar_Countdown next = rows[0].countdown;
  CHECK(rows[0].entry == 1 && !rows[0].is_refused);
  CHECK(rows[0].observance == lunar_Observance_festival);
  CHECK(same_gregorian(next.date, new_year) && next.days_left == 30 && !next.is_uncertain);
  CHECK(rows[1].entry == 0 && rows[1].is_refused && rows[1].problem == lunar_Problem_bad_entry);
}

// Gives each byte of an entry every value, beside a good entry and in room that isn't cleared.
static void check_damage_to(lunar_Entry entry) {
  for (size_t at = 0; at < sizeof entry; at++) {
    for (int byte = 0; byte < 256; byte++) {
      lunar_Entry entries[] = {entry, grandmother};
      ((uint8_t *)entries)[at] = byte;
      lunar_Row rows[3], spare;
      memset(rows, byte, sizeof rows);
      memset(&spare, byte, sizeof spare);

      lunar_Listed listed = list(entries, 2, rows, 3);
      CHECK(listed.written == 2 && listed.refused == rows[1].is_refused && !rows[0].is_refused);
      CHECK(memcmp(&rows[2], &spare, sizeof spare) == 0);

      lunar_Row good = rows[rows[0].entry == 1 ? 0 : 1];
      CHECK(good.entry == 1 && good.number == 75 && good.countdown.days_left == 178);
    }
  }
}

static void check_damaged_entries(void) {
  lunar_Entry entry = grandmother;
  for (entry.kind = 0; entry.kind <= lunar_last_entry_kind; entry.kind++) {
    for (entry.date.form = 0; entry.date.form <= lunar_last_date_form; entry.date.form++) {
      for (entry.custom = 0; entry.custom <= lunar_last_leap_custom; entry.custom++) {
        check_damage_to(entry);
      }
    }
  }
}

// Grandmother's entry as it lies in flash, with junk in the fields that it doesn't use. Clocks have
// saved these words, so each custom has to keep its number and its row.
static void check_saved_customs(void) {
  static const struct {
    int64_t custom, days_left[2];
  } saved[] = {
      {lunar_LeapCustom_leap_month_if_any, {183, 202}},
      {lunar_LeapCustom_ordinary_month, {183, 173}},
      {lunar_LeapCustom_leap_month_if_any_day_after, {184, 203}},
      {lunar_LeapCustom_ordinary_month_day_after, {184, 173}},
  };
  for (size_t number = 0; number < sizeof saved / sizeof *saved; number++) {
    const int64_t flash[] = {1, 480, -1, 0, 1952, 7, -1, 21, 480, number};
    lunar_Entry entry;
    CHECK(sizeof entry == sizeof flash);
    memcpy(&entry, flash, sizeof entry);
    CHECK(entry.custom == saved[number].custom);

    for (int i = 0; i < 2; i++) {
      lunar_GregorianDate today = {.year = 2027 + i, .month = 1, .day = 1};
      lunar_Row row;
      lunar_list_coming_days((lunar_EntrySlice){&entry, 1}, &today,
                             (lunar_MutableRowSlice){&row, 1});
      CHECK(!row.is_refused && row.number == 75 + i);
      CHECK(row.countdown.days_left == saved[number].days_left[i]);
    }
  }
}

// The last entries are the soonest, so they have to push out the rest.
static void check_long_list(void) {
  enum { count = 1000000, room = 5 };
  static lunar_Entry entries[count];
  lunar_Entry laba = {
      .kind = lunar_EntryKind_festival, .zone = lunar_china, .festival = lunar_Festival_laba};
  for (int i = 0; i < count; i++) entries[i] = i < count - room ? grandmother : laba;

  lunar_Row rows[room];
  lunar_Listed listed = list(entries, count, rows, room);
  CHECK(listed.written == room && listed.refused == 0);
  for (int i = 0; i < room; i++) CHECK(rows[i].entry == count - room + i);
}

// The argument is how many minutes apart the zones that it tries are.
int main(int argc, char **argv) {
  CHECK(argc == 2 && atoi(argv[1]) > 0);
  check_corrupt_numbers();
  check_saved_flags();
  check_empty_lists();
  check_blank_entries();
  check_damaged_entries();
  check_saved_customs();
  check_long_list();
  for (int zone = -720; zone <= 840; zone += atoi(argv[1])) check_every_date(zone);
}
