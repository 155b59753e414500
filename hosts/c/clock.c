// The face of a kitchen clock, printed as text. It does what firmware would: it keeps the time, the
// names and the saved anniversaries, and asks the library for the rest.
//
//     clock [YYYY-MM-DD [MINUTES_EAST_OF_GREENWICH]]

#include "lunar.h"

#include <inttypes.h>
#include <stdio.h>
#include <string.h>
#include <time.h>

static const char *const term_names[] = {
    "Start of Spring",      "Rain Water",           "Awakening of Insects", "Spring Equinox",
    "Clear and Bright",     "Grain Rain",           "Start of Summer",      "Grain Buds",
    "Grain in Ear",         "Summer Solstice",      "Minor Heat",           "Major Heat",
    "Start of Autumn",      "End of Heat",          "White Dew",            "Autumn Equinox",
    "Cold Dew",             "Frost's Descent",      "Start of Winter",      "Minor Snow",
    "Major Snow",           "Winter Solstice",      "Minor Cold",           "Major Cold",
};

static const char *const festival_names[] = {
    [lunar_Festival_new_year] = "New Year",
    [lunar_Festival_lantern] = "Lantern Festival",
    [lunar_Festival_qingming] = "Qingming",
    [lunar_Festival_dragon_boat] = "Dragon Boat Festival",
    [lunar_Festival_double_seventh] = "Double Seventh",
    [lunar_Festival_ghost] = "Ghost Festival",
    [lunar_Festival_mid_autumn] = "Mid-Autumn Festival",
    [lunar_Festival_double_ninth] = "Double Ninth",
    [lunar_Festival_winter_solstice] = "Winter Solstice",
    [lunar_Festival_laba] = "Laba Festival",
    [lunar_Festival_new_years_eve] = "New Year's Eve",
};

static const char *const problem_texts[] = {
    [lunar_Problem_bad_zone] = "no such time zone",
    [lunar_Problem_out_of_range] = "outside the supported years",
    [lunar_Problem_no_such_date] = "no such date",
    [lunar_Problem_doubtful_date] = "probably no such date",
    [lunar_Problem_no_such_festival] = "no such festival",
    [lunar_Problem_bad_entry] = "damaged entry",
};

static const struct {
  const char *name;
  lunar_Entry entry;
} family[] = {
    {"Grandmother",
     {.kind = lunar_EntryKind_birthday,
      .zone = lunar_china,
      .date = {.form = lunar_DateForm_gregorian, .year = 1952, .month = 7, .day = 21,
               .zone = lunar_china},
      .custom = lunar_LeapCustom_leap_month_if_any}},
    {"Great-uncle",
     {.kind = lunar_EntryKind_memorial,
      .zone = lunar_china,
      .date = {.form = lunar_DateForm_gregorian, .year = 2026, .month = 12, .day = 20,
               .zone = lunar_china},
      .custom = lunar_LeapCustom_ordinary_month}},
    {"Aunt in Seoul",
     {.kind = lunar_EntryKind_birthday,
      .zone = lunar_korea,
      .date = {.form = lunar_DateForm_lunar_without_year, .month = 12, .is_leap = 0, .day = 8},
      .custom = lunar_LeapCustom_ordinary_month}},
};

enum {
  grandmother = 0,  // Her place in the family.
  family_size = sizeof family / sizeof *family,
  entry_count = family_size + sizeof festival_names / sizeof *festival_names,
  rows_shown = 5,
};

static const char *mark(bool is_uncertain) { return is_uncertain ? " (uncertain)" : ""; }

static void print_date(lunar_GregorianDate date) {
  printf("%" PRId64 "-%02" PRId64 "-%02" PRId64, date.year, date.month, date.day);
}

static void show_day(const lunar_CalendarDay *day) {
  print_date(day->gregorian);
  printf("\nLunar year %" PRId64 ", %smonth %" PRId64 ", day %" PRId64 "%s\n", day->lunar.year,
         day->lunar.is_leap ? "leap " : "", day->lunar.month, day->lunar.day,
         mark(day->uncertain.date));
  printf("The month has %" PRId64 " days%s\n", day->month_length,
         mark(day->uncertain.month_length));
  printf("Solar term: %s%s\n\n", term_names[day->solar_term], mark(day->uncertain.solar_term));
}

static void print_countdown(lunar_Countdown countdown) {
  print_date(countdown.date);
  if (countdown.days_left <= 1) {
    printf("  %s", countdown.days_left == 0 ? "today!" : "tomorrow");
  } else {
    printf("  in %" PRId64 " days", countdown.days_left);
  }

  fputs(mark(countdown.is_uncertain), stdout);
}

static void show_countdown(const char *name, lunar_CountdownOrProblem next) {
  printf("%-24s", name);
  if (next.kind != lunar_CountdownOrProblem_ok) {
    puts(problem_texts[next.failed]);
    return;
  }

  print_countdown(next.ok);
  putchar('\n');
}

// Counts down to the lunar birthday of an entry that has a Gregorian date. It's kept in the entry's
// zone, as its row is, wherever the clock hangs. lunar_next_anniversary follows the custom
// leap_month_if_any, so under any other custom, take the countdown from the entry's row instead.
static lunar_CountdownOrProblem next_birthday(const lunar_Entry *entry,
                                              const lunar_GregorianDate *today) {
  const lunar_SavedDate *saved = &entry->date;
  lunar_GregorianDate birth = {.year = saved->year, .month = saved->month, .day = saved->day};
  lunar_CalendarDayOrProblem born = lunar_from_gregorian(&birth, saved->zone);
  if (born.kind != lunar_CalendarDayOrProblem_ok) {
    return (lunar_CountdownOrProblem){.kind = lunar_CountdownOrProblem_failed,
                                      .failed = born.failed};
  }

  lunar_LunarDate date = born.ok.lunar;
  lunar_Anniversary birthday = {.month = date.month, .is_leap = date.is_leap, .day = date.day};
  return lunar_next_anniversary(&birthday, today, entry->zone);
}

// Gives every entry its row, soonest first. The family's days keep their own zones, and the
// festivals follow the clock's.
static void list_days(const lunar_GregorianDate *today, int zone, lunar_Row rows[entry_count]) {
  lunar_Entry entries[entry_count];
  for (int i = 0; i < family_size; i++) entries[i] = family[i].entry;
  for (int i = family_size; i < entry_count; i++) {
    entries[i] =
        (lunar_Entry){.kind = lunar_EntryKind_festival, .zone = zone, .festival = i - family_size};
  }

  lunar_list_coming_days((lunar_EntrySlice){entries, entry_count}, today,
                         (lunar_MutableRowSlice){rows, entry_count});
}

static bool is_family(const lunar_Row *row) { return row->entry < family_size; }
static lunar_Festival festival_of(const lunar_Row *row) { return row->entry - family_size; }

static void show_row(const lunar_Row *row) {
  printf("%-24s", is_family(row) ? family[row->entry].name : festival_names[festival_of(row)]);
  if (row->is_refused) {
    puts(problem_texts[row->problem]);
    return;
  }

  print_countdown(row->countdown);
  if (row->observance == lunar_Observance_day_49) printf("  49th day");
  if (row->observance == lunar_Observance_day_100) printf("  100th day");
  if (row->observance == lunar_Observance_anniversary) {
    bool is_birthday = family[row->entry].entry.kind == lunar_EntryKind_birthday;
    printf("  %s", is_birthday ? "birthday" : "memorial");
    if (row->number > 0) printf(" %" PRId64, row->number);
  }

  putchar('\n');
}

// Shows the list's first festival, unless that's New Year, which always has its own line.
static void show_nearest_festival(const lunar_Row rows[entry_count]) {
  const lunar_Row *row = rows;
  while (is_family(row)) row++;
  if (!row->is_refused && festival_of(row) != lunar_Festival_new_year) show_row(row);
}

static lunar_GregorianDate today_in_china(void) {
  time_t now = time(NULL) + 60 * lunar_china;
  const struct tm *parts = gmtime(&now);
  return (lunar_GregorianDate){
      .year = parts->tm_year + 1900, .month = parts->tm_mon + 1, .day = parts->tm_mday};
}

// This only reads the numbers. The library decides whether there's such a date.
static bool read_date(const char *text, lunar_GregorianDate *date) {
  char extra;
  return sscanf(text, "%4" SCNd64 "-%2" SCNd64 "-%2" SCNd64 "%c", &date->year, &date->month,
                &date->day, &extra) == 3;
}

// A leading zero is refused, since +0800 means eight hours and not 800 minutes.
static bool read_zone(const char *text, int *zone) {
  const char *digits = text + strcspn(text, "0123456789");
  if (digits[0] == '0' && digits[1] != '\0') return false;

  char extra;
  return sscanf(text, "%6d%c", zone, &extra) == 1;
}

int main(int argc, char **argv) {
  lunar_GregorianDate today = today_in_china();
  int zone = lunar_china;
  if (argc > 3 || (argc > 1 && !read_date(argv[1], &today)) ||
      (argc > 2 && !read_zone(argv[2], &zone))) {
    fputs("usage: clock [YYYY-MM-DD [MINUTES_EAST_OF_GREENWICH]]\n", stderr);
    return 2;
  }

  lunar_CalendarDayOrProblem day = lunar_from_gregorian(&today, zone);
  if (day.kind != lunar_CalendarDayOrProblem_ok) {
    fprintf(stderr, "clock: %s\n", problem_texts[day.failed]);
    return 1;
  }

  lunar_Row rows[entry_count];
  list_days(&today, zone, rows);

  show_day(&day.ok);
  show_nearest_festival(rows);
  show_countdown("New Year", lunar_next_festival(lunar_Festival_new_year, &today, zone));
  show_countdown("Grandmother's birthday", next_birthday(&family[grandmother].entry, &today));
  puts("\nComing days");
  for (int i = 0; i < rows_shown && i < entry_count; i++) show_row(&rows[i]);
}
