test "the new moon of February 1977 is where Meeus's example 49.a puts it" {
  expect (new_moon(-283) - 2443192.65118).abs() < 0.00001
}

test "the shortest and longest lunations of the twentieth century have their known lengths" {
  minutes_over_29_days =
    List.filled_by(1236, i => { ((new_moon(-i) - new_moon(-i - 1) - 29.0) * 1440.0).round() })

  // They were 29 days 6 hours 35 minutes in 1903, and 29 days 19 hours 55 minutes in 1973.
  expect minutes_over_29_days.min() == 6.0 * 60.0 + 35.0
  expect minutes_over_29_days.max() == 19.0 * 60.0 + 55.0
}
