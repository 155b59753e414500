import ./tests/ephemeris
import ./tests/model

fn printed(minute: Int) -> Text { "{Moment.from_seconds(minute * 60)}".first_bytes(16) }

test "the tables have the published minutes of some well-known events" {
  expect printed(new_moon(0)) == "2000-01-06T18:13"
  expect printed(new_moon(218)) == "2017-08-21T18:30"
  expect printed(solar_term(24 * 2022)) == "2021-12-21T15:59"
  expect printed(solar_term(24 * 2024 + 6)) == "2024-03-20T03:06"
}

test "the margin is a minute in the past, and grows to eight by 2199" {
  margins = [1900, 2024, 2025, 2051, 2099, 2199].map(year => margin(solar_term(24 * year + 12)))
  expect margins == [1, 1, 2, 3, 4, 8]
}

test "every event has the margin of its Gregorian year" {
  for minute in new_moons { expect margin(minute) == model.margin_at(minute) }
  for minute in solar_terms { expect margin(minute) == model.margin_at(minute) }
}

// Tests that an angle passes 0 within the margin of a minute. That has to hold whether the earth
// slows as has been forecast or clocks keep today's delta T.
fn passes_zero_near(minute: Int, angle: fn(F64) -> F64) -> Bool {
  year = 1970.0 + F64(minute) / 525_949.0
  forecast = ephemeris.delta_t(year)
  before = centuries(minute - margin(minute), min(forecast, 69.2))
  after = centuries(minute + 1 + margin(minute), min(forecast, 69.2))
  slowed_before = centuries(minute - margin(minute), forecast)
  angle(before).floor_mod(360.0) > 359.0
    and angle(slowed_before).floor_mod(360.0) > 359.0
    and angle(after).floor_mod(360.0) < 1.0
}

fn centuries(minute: Int, delta_t: F64) -> F64 {
  ((F64(minute) * 60.0 + delta_t) / 86400.0 - 10957.5) / 36525.0
}

test "another theory of the moon puts every new moon within its margin" {
  for lunation in first_lunation..=last_lunation {
    expect passes_zero_near(new_moon(lunation), t => {
      ephemeris.moon_longitude(t) - ephemeris.sun_longitude(t)
    })
  }
}

test "another theory of the sun puts every solar term within its margin" {
  for term in first_term..=last_term {
    longitude = F64(270 + 15 * (term % 24))
    expect passes_zero_near(solar_term(term), t => ephemeris.sun_longitude(t) - longitude)
  }
}
