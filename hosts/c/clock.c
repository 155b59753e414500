// The face of a kitchen clock, printed as text. It does what firmware would: it keeps the time, the
// names and the saved anniversaries, and asks the library for the rest.
//
//     clock [YYYY-MM-DD [MINUTES_EAST_OF_GREENWICH]]

#include "lunar.h"

#include <inttypes.h>
#include <stdio.h>
#include <string.h>
#include <time.h>

static const char *const term_names[] = {
    "Start of Spring",      "Rain Water",           "Awakening of Insects", "Spring Equinox",
    "Clear and Bright",     "Grain Rain",           "Start of Summer",      "Grain Buds",
    "Grain in Ear",         "Summer Solstice",      "Minor Heat",           "Major Heat",
    "Start of Autumn",      "End of Heat",          "White Dew",            "Autumn Equinox",
    "Cold Dew",             "Frost's Descent",      "Start of Winter",      "Minor Snow",
    "Major Snow",           "Winter Solstice",      "Minor Cold",           "Major Cold",
};

static const char *const festival_names[] = {
    [lunar_Festival_new_year] = "New Year",
    [lunar_Festival_lantern] = "Lantern Festival",
    [lunar_Festival_qingming] = "Qingming",
    [lunar_Festival_dragon_boat] = "Dragon Boat Festival",
    [lunar_Festival_double_seventh] = "Double Seventh",
    [lunar_Festival_ghost] = "Ghost Festival",
    [lunar_Festival_mid_autumn] = "Mid-Autumn Festival",
    [lunar_Festival_double_ninth] = "Double Ninth",
    [lunar_Festival_winter_solstice] = "Winter Solstice",
    [lunar_Festival_laba] = "Laba Festival",
    [lunar_Festival_new_years_eve] = "New Year's Eve",
};

static const char *const problem_texts[] = {
    [lunar_Problem_bad_zone] = "no such time zone",
    [lunar_Problem_out_of_range] = "outside the supported years",
    [lunar_Problem_no_such_date] = "no such date",
    [lunar_Problem_doubtful_date] = "probably no such date",
    [lunar_Problem_no_such_festival] = "no such festival",
    [lunar_Problem_bad_entry] = "damaged entry",
};

// Grandmother was born on July 21, 1952, which was day 30 of leap month 5. Her countdown and her
// row keep one zone, wherever the clock hangs.
static const lunar_Anniversary grandmother = {.month = 5, .is_leap = 1, .day = 30};
enum { grandmothers_zone = lunar_china };

static const struct {
  const char *name;
  lunar_Entry entry;
} family[] = {
    {"Grandmother",
     {.kind = lunar_EntryKind_birthday,
      .zone = grandmothers_zone,
      .date = {.form = lunar_DateForm_gregorian, .year = 1952, .month = 7, .day = 21,
               .zone = lunar_china},
      .custom = lunar_LeapCustom_leap_month_if_any}},
    {"Great-uncle",
     {.kind = lunar_EntryKind_memorial,
      .zone = lunar_china,
      .date = {.form = lunar_DateForm_gregorian, .year = 2026, .month = 12, .day = 20,
               .zone = lunar_china},
      .custom = lunar_LeapCustom_ordinary_month}},
    {"Aunt in Seoul",
     {.kind = lunar_EntryKind_birthday,
      .zone = lunar_korea,
      .date = {.form = lunar_DateForm_lunar_without_year, .month = 12, .is_leap = 0, .day = 8},
      .custom = lunar_LeapCustom_ordinary_month}},
};

enum {
  family_size = sizeof family / sizeof *family,
  entry_count = family_size + sizeof festival_names / sizeof *festival_names,
  rows_shown = 5,
};

static const char *mark(bool is_uncertain) { return is_uncertain ? " (uncertain)" : ""; }

static void print_date(lunar_GregorianDate date) {
  printf("%" PRId64 "-%02" PRId64 "-%02" PRId64, date.year, date.month, date.day);
}

static void show_day(const lunar_CalendarDay *day) {
  print_date(day->gregorian);
  printf("\nLunar year %" PRId64 ", %smonth %" PRId64 ", day %" PRId64 "%s\n", day->lunar.year,
         day->lunar.is_leap ? "leap " : "", day->lunar.month, day->lunar.day,
         mark(day->uncertain.date));
  printf("The month has %" PRId64 " days%s\n", day->month_length,
         mark(day->uncertain.month_length));
  printf("Solar term: %s%s\n\n", term_names[day->solar_term], mark(day->uncertain.solar_term));
}

static void print_countdown(lunar_Countdown countdown) {
  print_date(countdown.date);
  if (countdown.days_left <= 1) {
    printf("  %s", countdown.days_left == 0 ? "today!" : "tomorrow");
  } else {
    printf("  in %" PRId64 " days", countdown.days_left);
  }

  fputs(mark(countdown.is_uncertain), stdout);
}

static void show_countdown(const char *name, lunar_CountdownOrProblem next) {
  printf("%-24s", name);
  if (next.kind != lunar_CountdownOrProblem_ok) {
    puts(problem_texts[next.failed]);
    return;
  }

  print_countdown(next.ok);
  putchar('\n');
}

// Shows the nearest festival, unless that's New Year, which always has its own line.
static void show_nearest_festival(const lunar_GregorianDate *today, int zone) {
  lunar_Festival nearest = lunar_Festival_new_year;
  int64_t days_left = INT64_MAX;
  for (lunar_Festival festival = 0; festival <= lunar_last_festival; festival++) {
    lunar_CountdownOrProblem next = lunar_next_festival(festival, today, zone);
    if (next.kind == lunar_CountdownOrProblem_ok && next.ok.days_left < days_left) {
      nearest = festival;
      days_left = next.ok.days_left;
    }
  }

  if (nearest == lunar_Festival_new_year) return;
  show_countdown(festival_names[nearest], lunar_next_festival(nearest, today, zone));
}

static void show_row(const lunar_Row *row, const lunar_Entry *entry) {
  bool is_family = row->entry < family_size;
  printf("%-24s", is_family ? family[row->entry].name : festival_names[entry->festival]);
  if (row->is_refused) {
    puts(problem_texts[row->problem]);
    return;
  }

  print_countdown(row->countdown);
  if (row->observance == lunar_Observance_day_49) printf("  49th day");
  if (row->observance == lunar_Observance_day_100) printf("  100th day");
  if (row->observance == lunar_Observance_anniversary) {
    printf("  %s", entry->kind == lunar_EntryKind_birthday ? "birthday" : "memorial");
    if (row->number > 0) printf(" %" PRId64, row->number);
  }

  putchar('\n');
}

// The family's days keep their own zones, and the festivals follow the clock's.
static void show_coming_days(const lunar_GregorianDate *today, int zone) {
  lunar_Entry entries[entry_count];
  for (int i = 0; i < family_size; i++) entries[i] = family[i].entry;
  for (int i = family_size; i < entry_count; i++) {
    entries[i] =
        (lunar_Entry){.kind = lunar_EntryKind_festival, .zone = zone, .festival = i - family_size};
  }

  lunar_Row rows[rows_shown];
  lunar_Listed listed = lunar_list_coming_days((lunar_EntrySlice){entries, entry_count}, today,
                                               (lunar_MutableRowSlice){rows, rows_shown});
  puts("\nComing days");
  for (int i = 0; i < listed.written; i++) show_row(&rows[i], &entries[rows[i].entry]);
}

static lunar_GregorianDate today_in_china(void) {
  time_t now = time(NULL) + 60 * lunar_china;
  const struct tm *parts = gmtime(&now);
  return (lunar_GregorianDate){
      .year = parts->tm_year + 1900, .month = parts->tm_mon + 1, .day = parts->tm_mday};
}

// A leading zero is refused, since +0800 means eight hours and not 800 minutes.
static bool read_zone(const char *text, int *zone) {
  const char *digits = text + strcspn(text, "0123456789");
  if (digits[0] == '0' && digits[1] != '\0') return false;

  char extra;
  return sscanf(text, "%6d%c", zone, &extra) == 1;
}

int main(int argc, char **argv) {
  lunar_GregorianDate today = today_in_china();
  int zone = lunar_china;
  char extra;
  if (argc > 3 || (argc > 2 && !read_zone(argv[2], &zone)) ||
      (argc > 1 && sscanf(argv[1], "%4" SCNd64 "-%2" SCNd64 "-%2" SCNd64 "%c", &today.year,
                          &today.month, &today.day, &extra) != 3)) {
    fputs("usage: clock [YYYY-MM-DD [MINUTES_EAST_OF_GREENWICH]]\n", stderr);
    return 2;
  }

  lunar_CalendarDayOrProblem day = lunar_from_gregorian(&today, zone);
  if (day.kind != lunar_CalendarDayOrProblem_ok) {
    fprintf(stderr, "clock: %s\n", problem_texts[day.failed]);
    return 1;
  }

  show_day(&day.ok);
  show_nearest_festival(&today, zone);
  show_countdown("New Year", lunar_next_festival(lunar_Festival_new_year, &today, zone));
  show_countdown("Grandmother's birthday",
                 lunar_next_anniversary(&grandmother, &today, grandmothers_zone));
  show_coming_days(&today, zone);
}
