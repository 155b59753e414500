#include "lunar.h"
#include <stdio.h>

int main(void) {
  const char *names[] = {"New Year in Seoul", "Great-uncle"};
  lunar_Entry entries[] = {
      {.kind = lunar_EntryKind_festival, .zone = lunar_korea, .festival = lunar_Festival_new_year},
      {.kind = lunar_EntryKind_memorial,
       .zone = lunar_china,
       .date = {.form = lunar_DateForm_gregorian, .year = 2026, .month = 12, .day = 20,
                .zone = lunar_china},
       .custom = lunar_LeapCustom_leap_month_if_any},
  };
  lunar_GregorianDate today = {.year = 2027, .month = 1, .day = 6};
  lunar_Row rows[5];
  lunar_Listed listed = lunar_list_coming_days((lunar_EntrySlice){entries, 2}, &today,
                                               (lunar_MutableRowSlice){rows, 5});

  for (int i = 0; i < listed.written; i++) {
    lunar_Row row = rows[i];
    if (row.is_refused) {
      printf("%s: refused, for reason %d\n", names[row.entry], row.problem);
    } else {
      printf("%s: in %d days%s\n", names[row.entry], (int)row.countdown.days_left,
             row.countdown.is_uncertain ? "?" : "");
    }
  }
}
