const second = 1.0 / 86400.0

test "the sun of October 13, 1992 is within an arcsecond of Meeus's example 25.b" {
  expect (apparent_longitude(2448908.5).floor_mod(360.0) - 199.905989).abs() < 1.0 / 3600.0
}

test "the June solstice of 1962 is within 30 seconds of the full theory's 21:24:42" {
  expect (solar_term(24 * 1962 + 12) - 2437837.39215).abs() < 30.0 * second
}

test "the search ends within a second of each term" {
  year = each(1898, 2000, 2100, 2203)
  for step in 0..24 {
    degrees = apparent_longitude(solar_term(24 * year + step)) - 270.0 - 15.0 * F64(step)
    expect (degrees - 360.0 * F64(year - 2000)).abs() * days_per_degree < second
  }
}
