import time
import ../dates { GregorianDate, LunarDate }
import ../entries { DateForm, Entry, EntryKind, LeapCustom, SavedDate }
import ../festivals { Festival }
import ../sky { Zone }

pub fn on(year: Int, month: Int, day: Int) -> GregorianDate { GregorianDate { year, month, day } }

pub fn gregorian(day: Int) -> GregorianDate {
  date = time.Date.from_day_number(day)
  on(date.year, date.month, date.day)
}

// Returns the zone in which a minute is the first of its day.
pub fn zone_with_midnight_at(minute: Int) -> Zone { (720 - minute).floor_mod(1440) - 720 }

pub fn ordinary(year: Int, month: Int, day: Int) -> LunarDate {
  LunarDate { year, month, is_leap: 0, day }
}

pub fn leap(year: Int, month: Int, day: Int) -> LunarDate {
  LunarDate { year, month, is_leap: 1, day }
}

pub fn yearless(month: Int, day: Int, is_leap: Int = 0) -> SavedDate {
  SavedDate { form: Int(DateForm.lunar_without_year), year: 0, month, is_leap, day, zone: 480 }
}

pub fn saved_gregorian(date: GregorianDate, zone: Int = 480) -> SavedDate {
  GregorianDate { year, month, day } = date
  SavedDate { form: Int(DateForm.gregorian), year, month, is_leap: 0, day, zone }
}

pub fn saved_lunar(date: LunarDate, zone: Int = 480) -> SavedDate {
  LunarDate { year, month, is_leap, day } = date
  SavedDate { form: Int(DateForm.lunar), year, month, is_leap, day, zone }
}

pub fn birthday(date: SavedDate, custom: LeapCustom = :leap_month_if_any) -> Entry {
  Entry { kind: Int(EntryKind.birthday), zone: 480, festival: 0, date, custom: Int(custom) }
}

pub fn memorial(date: SavedDate) -> Entry {
  Entry { ..birthday(date), kind: Int(EntryKind.memorial) }
}

pub fn festival(name: Festival, zone: Int = 480) -> Entry {
  Entry { ..birthday(yearless(0, 0)), kind: Int(EntryKind.festival), zone, festival: Int(name) }
}
