// The claims for the rules that README.md lists under Every call.

part of proved

// ---- No crashes ----

// Each export in lunar.stet claims `never panics` and `terminates`.

// ---- Leap flags ----

pub proof fn a_bad_leap_flag_is_refused_wherever_it_is_used(
  date: LunarDate,
  anniversary: Anniversary,
  entry: Entry,
  today: GregorianDate,
  zone: Int,
) {
  claim if from_lunar(date, zone) succeeds { date.is_leap <= 1 }
  claim if next_anniversary(anniversary, today, zone) succeeds { anniversary.is_leap <= 1 }
  claim if entry.next(today) succeeds and entry.kind != Int(EntryKind.festival) {
    entry.date.form == Int(DateForm.gregorian) or 0 <= entry.date.is_leap <= 1
  }
}
