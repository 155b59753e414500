// Calls the library as the barest firmware would, with no C library and no start-up code. It exits
// with 1 if a call is refused, and with 2 if one takes more stack than README.md says.

#include "lunar.h"

enum { promised_stack = 2048, painted_stack = 16384, paint = 0xa5 };

// These are all that it knows of its host, which is Linux on x86-64.
#define READ_STACK_POINTER(into) __asm__ volatile("mov %%rsp, %0" : "=r"(into))
#define EXIT(status) __asm__ volatile("syscall" : : "a"(60), "D"(status))

// A doubtful answer goes deepest, since it's worked out again. Month 9 of 2057 has such a start.
__attribute__((noinline)) static bool ask_everything(void) {
  lunar_GregorianDate today = {.year = 2057, .month = 10, .day = 1};
  lunar_LunarDate date = {.year = 2057, .month = 9, .is_leap = false, .day = 1};
  lunar_Anniversary birthday = {.month = 9, .is_leap = true, .day = 30};
  bool is_ok = true;
  for (int zone = -720; zone <= 840; zone++) {
    is_ok &= lunar_from_gregorian(&today, zone).kind == lunar_CalendarDayOrProblem_ok;
    is_ok &= lunar_next_anniversary(&birthday, &today, zone).kind == lunar_CountdownOrProblem_ok;
    for (lunar_Festival festival = 0; festival <= lunar_last_festival; festival++) {
      is_ok &= lunar_next_festival(festival, &today, zone).kind == lunar_CountdownOrProblem_ok;
    }

    for (date.day = 1; date.day <= 30; date.day++) {
      lunar_CalendarDayOrProblem day = lunar_from_lunar(&date, zone);
      is_ok &= day.kind == lunar_CalendarDayOrProblem_ok || date.day == 30;
    }
  }

  return is_ok;
}

// Room for the two lists below, which each write every entry that they use.
enum { zone_count = 1561, entry_count = 3 * zone_count };
static lunar_Entry entries[entry_count];
static lunar_Row rows[entry_count];

// A long list, with a memorial for month 9 of 2057 in each zone and each form.
__attribute__((noinline)) static bool list_everything(void) {
  for (int i = 0; i < entry_count; i++) {
    int zone = i % zone_count - 720;
    entries[i] = (lunar_Entry){
        .kind = lunar_EntryKind_memorial,
        .zone = zone,
        .date = {.form = i / zone_count, .year = 2057, .month = 9, .day = 29, .zone = zone},
        .custom = lunar_LeapCustom_leap_month_if_any};
  }

  // The first list has 49th days, and the second anniversaries.
  bool is_ok = true;
  for (int year = 2057; year <= 2058; year++) {
    lunar_GregorianDate today = {.year = year, .month = 6, .day = 1};
    lunar_Listed listed = lunar_list_coming_days((lunar_EntrySlice){entries, entry_count}, &today,
                                                 (lunar_MutableRowSlice){rows, entry_count});
    is_ok &= listed.written == entry_count && listed.refused == 0;
  }

  return is_ok;
}

// With the day after, month 12 also has to look for New Year. In Korea, this is its eve.
__attribute__((noinline)) static bool list_days_after(void) {
  for (int i = 0; i < zone_count; i++) {
    entries[i] = (lunar_Entry){
        .kind = lunar_EntryKind_memorial,
        .zone = i - 720,
        .date = {.form = lunar_DateForm_lunar_without_year, .month = 12, .day = 30},
        .custom = lunar_LeapCustom_leap_month_if_any_day_after};
  }

  lunar_GregorianDate today = {.year = 2027, .month = 2, .day = 6};
  lunar_Listed listed = lunar_list_coming_days((lunar_EntrySlice){entries, zone_count}, &today,
                                               (lunar_MutableRowSlice){rows, zone_count});
  return listed.refused == 0 && rows[0].countdown.days_left == 0;
}

// Paints the unused stack, and sees how much of the paint the calls leave.
__attribute__((force_align_arg_pointer)) void _start(void) {
  volatile uint8_t *top;
  READ_STACK_POINTER(top);
  for (int depth = 1; depth <= painted_stack; depth++) top[-depth] = paint;

  if (!ask_everything() || !list_everything() || !list_days_after()) EXIT(1);
  for (int depth = promised_stack; depth <= painted_stack; depth++) {
    if (top[-depth] != paint) EXIT(2);
  }

  EXIT(0);
}
