#include "lunar.h"
#include <stdio.h>

int main(void) {
  // Grandmother's birth date gives the anniversary to save.
  lunar_GregorianDate birth = {.year = 1952, .month = 7, .day = 21};
  lunar_CalendarDayOrProblem born = lunar_from_gregorian(&birth, lunar_china);
  if (born.kind != lunar_CalendarDayOrProblem_ok) return 1;
  if (born.ok.uncertain.date) puts("Ask her which day she keeps");

  lunar_LunarDate date = born.ok.lunar;
  lunar_Anniversary birthday = {.month = date.month, .is_leap = date.is_leap, .day = date.day};
  lunar_GregorianDate today = {.year = 2027, .month = 1, .day = 6};
  lunar_CountdownOrProblem next = lunar_next_anniversary(&birthday, &today, lunar_china);
  if (next.kind != lunar_CountdownOrProblem_ok) return 1;
  printf("%d days to go%s\n", (int)next.ok.days_left, next.ok.is_uncertain ? "?" : "");
}
