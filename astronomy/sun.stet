// The time of each solar term, from the VSOP87 series for the earth as Meeus shortens them in
// Astronomical Algorithms (2nd edition, chapters 22, 25 and 32). It's good to about 30 seconds.

import ./series { polynomial, sine }

const j2000 = 2451545.0
const days_per_degree = 365.2422 / 360.0

// Returns when the sun reaches a solar term, as a Julian day in Terrestrial Time. The terms are 15
// degrees apart, and term `24 * year` is the winter solstice just before that Gregorian year.
pub fn solar_term(term: Int) -> F64 {
  longitude = 270.0 + 15.0 * (F64(term) - 24.0 * 2000.0)
  mean_day = j2000 + (longitude - 280.46) * days_per_degree

  // The first guess is within two hours, and each pass divides the error by at least 28.
  var day = mean_day - 1.915 * sine(mean_anomaly((mean_day - j2000) / 36525.0)) * days_per_degree
  for _ in 0..3 {
    day += (longitude - apparent_longitude(day)) * days_per_degree
  }

  day
}

// Returns where the sun appears, in degrees from the March equinox of 1999. It doesn't wrap at 360.
fn apparent_longitude(julian_day: F64) -> F64 {
  centuries = (julian_day - j2000) / 36525.0
  to_fk5_frame = -0.09033
  arcseconds = to_fk5_frame + aberration(centuries) + nutation(centuries)
  earth_longitude(centuries / 10.0) + 180.0 + arcseconds / 3600.0
}

fn mean_anomaly(centuries: F64) -> F64 { 357.528 + 35999.05 * centuries }

// In arcseconds. The sun seems to lag by more when it's nearer.
fn aberration(centuries: F64) -> F64 {
  -20.4898 / (1.00014 - 0.01671 * mean_anomaly(centuries).to_radians().cos())
}

// In arcseconds.
fn nutation(centuries: F64) -> F64 {
  node = 125.04452 - 1934.136261 * centuries
  sun = 280.4665 + 36000.7698 * centuries
  moon = 218.3165 + 481267.8813 * centuries
  -17.20 * sine(node)
    - 1.32 * sine(2.0 * sun)
    - 0.23 * sine(2.0 * moon)
    + 0.21 * sine(2.0 * node)
    + 0.14 * sine(mean_anomaly(centuries))
    + 0.07 * sine(134.963 + 477198.867 * centuries)
}

// In degrees, as seen from the sun.
fn earth_longitude(millennia: F64) -> F64 {
  coefficients = [
    sum_of(constant_waves, millennia),
    sum_of(linear_waves, millennia),
    sum_of(square_waves, millennia),
    sum_of(cubic_waves, millennia),
  ]

  (polynomial(millennia, coefficients) * 1e-8).to_degrees()
}

// An amplitude in 1e-8 radians, a phase in radians, and its change in a thousand years.
type Wave = (F64, F64, F64)

fn sum_of(waves: [Wave], millennia: F64) -> F64 {
  waves.sum(((amplitude, phase, rate)) => amplitude * (phase + rate * millennia).cos())
}

const constant_waves: [Wave; _] = [
  (175347046, 0, 0),
  (3341656, 4.6692568, 6283.0758500),
  (34894, 4.62610, 12566.15170),
  (3497, 2.7441, 5753.3849),
  (3418, 2.8289, 3.5231),
  (3136, 3.6277, 77713.7715),
  (2676, 4.4181, 7860.4194),
  (2343, 6.1352, 3930.2097),
  (1324, 0.7425, 11506.7698),
  (1273, 2.0371, 529.6910),
  (1199, 1.1096, 1577.3435),
  (990, 5.233, 5884.927),
  (902, 2.045, 26.298),
  (857, 3.508, 398.149),
  (780, 1.179, 5223.694),
  (753, 2.533, 5507.553),
  (505, 4.583, 18849.228),
  (492, 4.205, 775.523),
  (357, 2.920, 0.067),
  (317, 5.849, 11790.629),
  (284, 1.899, 796.298),
  (271, 0.315, 10977.079),
  (243, 0.345, 5486.778),
  (206, 4.806, 2544.314),
  (205, 1.869, 5573.143),
  (202, 2.458, 6069.777),
  (156, 0.833, 213.299),
  (132, 3.411, 2942.463),
  (126, 1.083, 20.775),
  (115, 0.645, 0.980),
  (103, 0.636, 4694.003),
  (102, 0.976, 15720.839),
  (102, 4.267, 7.114),
  (99, 6.21, 2146.17),
  (98, 0.68, 155.42),
  (86, 5.98, 161000.69),
  (85, 1.30, 6275.96),
  (85, 3.67, 71430.70),
  (80, 1.81, 17260.15),
  (79, 3.04, 12036.46),
  (75, 1.76, 5088.63),
  (74, 3.50, 3154.69),
  (74, 4.68, 801.82),
  (70, 0.83, 9437.76),
  (62, 3.98, 8827.39),
  (61, 1.82, 7084.90),
  (57, 2.78, 6286.60),
  (56, 4.39, 14143.50),
  (56, 3.47, 6279.55),
  (52, 0.19, 12139.55),
  (52, 1.33, 1748.02),
  (51, 0.28, 5856.48),
  (49, 0.49, 1194.45),
  (41, 5.37, 8429.24),
  (41, 2.40, 19651.05),
  (39, 6.17, 10447.39),
  (37, 6.04, 10213.29),
  (37, 2.57, 1059.38),
  (36, 1.71, 2352.87),
  (36, 1.78, 6812.77),
  (33, 0.59, 17789.85),
  (30, 0.44, 83996.85),
  (30, 2.74, 1349.87),
  (25, 3.16, 4690.48),
]

const linear_waves: [Wave; _] = [
  (628331966747, 0, 0),
  (206059, 2.678235, 6283.075850),
  (4303, 2.6351, 12566.1517),
  (425, 1.590, 3.523),
  (119, 5.796, 26.298),
  (109, 2.966, 1577.344),
  (93, 2.59, 18849.23),
  (72, 1.14, 529.69),
  (68, 1.87, 398.15),
  (67, 4.41, 5507.55),
  (59, 2.89, 5223.69),
  (56, 2.17, 155.42),
  (45, 0.40, 796.30),
  (36, 0.47, 775.52),
  (29, 2.65, 7.11),
  (21, 5.34, 0.98),
  (19, 1.85, 5486.78),
  (19, 4.97, 213.30),
  (17, 2.99, 6275.96),
  (16, 0.03, 2544.31),
]

const square_waves: [Wave; _] = [
  (52919, 0, 0),
  (8720, 1.0721, 6283.0758),
  (309, 0.867, 12566.152),
  (27, 0.05, 3.52),
  (16, 5.19, 26.30),
  (16, 3.68, 155.42),
]

const cubic_waves: [Wave; _] = [(289, 5.844, 6283.076), (35, 0, 0), (17, 5.49, 12566.15)]
