// The calendar's rules, stated of the functions that the firmware calls.

import ./dates { GregorianDate, LunarDate }
import ./lunar { from_gregorian, from_lunar }

pub proof fn gregorian_date_converts_back(date: GregorianDate, zone: Int) {
  claim if from_gregorian(date, zone) returns day {
    day.gregorian == date and from_lunar(day.lunar, zone) == day
  }
}

pub proof fn lunar_date_converts_back(date: LunarDate, zone: Int) {
  claim if from_lunar(date, zone) returns day {
    day.lunar == date and from_gregorian(day.gregorian, zone) == day
  }
}
