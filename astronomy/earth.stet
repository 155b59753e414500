// The sun and the moon keep Terrestrial Time, but midnight follows the earth's uneven spin.

import ./series { polynomial }

const julian_day_of_1970 = 2440587.5

// Turns a Julian day in Terrestrial Time into minutes of Universal Time since 1970.
pub fn universal_minutes(julian_day: F64) -> F64 {
  days = julian_day - julian_day_of_1970
  days * 1440.0 - delta_t(1970.0 + days / 365.2425) / 60.0
}

// Delta T as it was measured in each tenth year, from 1890 to 2020.
const measured: [F64; _] = [
  -5.9, -2.8, 10.4, 21.2, 24.0, 24.3, 29.1, 33.2, 40.2, 50.5, 56.9, 63.8, 66.1, 69.4,
]

// Returns how many seconds Terrestrial Time is ahead of Universal Time.
fn delta_t(year: F64) -> F64 {
  for index in 1..measured.size {
    decades_early = (1890.0 + 10.0 * F64(index) - year) / 10.0
    if decades_early >= 0.0 {
      return measured[index] - decades_early * (measured[index] - measured[index - 1])
    }
  }

  // Nobody can predict it. This runs midway between staying as it is, as it would for clocks if
  // leap seconds ended, and the forecast of Espenak and Meeus. `almanac.margin` covers both.
  polynomial(year - 2020.0, [69.4, 0.1, 0.006])
}

expect delta_t(1900.0).is_near(-2.8, 0.001)
expect delta_t(1975.0).is_near(45.5, 0.5)
expect delta_t(2020.001).is_near(delta_t(2019.999), 0.01)
