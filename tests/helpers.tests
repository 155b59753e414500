import ../dates { GregorianDate, LunarDate }

pub fn on(year: Int, month: Int, day: Int) -> GregorianDate { GregorianDate { year, month, day } }

pub fn ordinary(year: Int, month: Int, day: Int) -> LunarDate {
  LunarDate { year, month, is_leap: false, day }
}

pub fn leap(year: Int, month: Int, day: Int) -> LunarDate {
  LunarDate { year, month, is_leap: true, day }
}
