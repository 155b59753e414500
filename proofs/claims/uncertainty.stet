// Steps for the proofs in claims/uncertainty.stet.

part of proved

proof fn date_mark(day: NearDay, zone: Zone) {
  spec sky = Sky { zone }
  spec doubts = Doubts.about(sky, months.cycle_holding(sky, sky.lunation_on(day)))
  claim if from_gregorian(gregorian_date(day), zone) returns answer {
    answer.lunar == dates.lunar_date(sky, day).for_firmware()
      and answer.uncertain.date == any other: Sky {
        doubts.cover(other) and dates.lunar_date(other, day) != dates.lunar_date(sky, day)
      }
  }
}

spec fn has_same_length(answer: CalendarDay, day: NearDay, other: Sky) -> Bool {
  answer.lunar.checked() returns date
    and other.month_length(other.lunation_on(day)) == answer.month_length
    and months.find(other, date.year, date.month, date.is_leap) is some(namesake)
    and other.month_length(namesake) == answer.month_length
}

proof fn length_mark(day: NearDay, zone: Zone) {
  spec sky = Sky { zone }
  spec doubts = Doubts.about(sky, months.cycle_holding(sky, sky.lunation_on(day)))
  claim if from_gregorian(gregorian_date(day), zone) returns answer {
    answer.uncertain.month_length == any other: Sky {
      doubts.cover(other) and not has_same_length(answer, day, other)
    }
  }
}

proof fn term_mark(day: NearDay, zone: Zone) {
  spec sky = Sky { zone }
  spec doubts = Doubts.about(sky, months.cycle_holding(sky, sky.lunation_on(day)))
  claim if from_gregorian(gregorian_date(day), zone) returns answer {
    Int(answer.solar_term) == (sky.term_on(day) + 21) % 24
      and answer.uncertain.solar_term == any other: Sky {
        doubts.cover(other) and other.term_on(day) != sky.term_on(day)
      }
  }
}

spec fn has_same_term(date: SupportedDate, term: Int, other: Sky) -> Bool {
  dates.find(other, date) is some(day) and other.term_on(day) == term
}

proof fn lunar_term_mark(date: SupportedDate, day: NearDay, zone: Zone) {
  spec sky = Sky { zone }
  spec doubts = Doubts.about(sky, months.cycle_holding(sky, sky.lunation_on(day)))

  require dates.day_of_lunar(sky, date) == day

  claim from_lunar(date.for_firmware(), zone) returns answer
    and Int(answer.solar_term) == (sky.term_on(day) + 21) % 24
    and answer.uncertain.solar_term == any other: Sky {
      doubts.cover(other) and not has_same_term(date, sky.term_on(day), other)
    }
}

// A lunar date never moves so far that a term's name could come round again.
proof fn term_stays_near(sky: Sky, other: Sky, a: NearDay, b: NearDay) {
  require dates.lunar_date(sky, a) == dates.lunar_date(other, b)
  claim (sky.term_on(a) - other.term_on(b)).abs() < 24

  months.stays_near(sky, sky.lunation_on(a))
  months.stays_near(other, other.lunation_on(b))
  prove (a - b).abs() <= 160
}

proof fn same_term_in(
  outcome: Outcome,
  other: Sky,
  date: SupportedDate,
  day: NearDay,
  name: SolarTerm,
) {
  spec sky = Sky { zone: outcome.zone }

  require dates.lunar_date(sky, day) == date and Int(name) == (sky.term_on(day) + 21) % 24
  require outcome.agrees_with(other, months.cycle_naming(date.year, date.month))

  claim outcome.has_date_in(date.for_firmware(), name)
    == has_same_term(date, sky.term_on(day), other)

  outcome.same_term_of_date(other, date, name)
  if dates.find(other, date) is some(moved) { term_stays_near(sky, other, day, moved) }
}
