// The time of each new moon, from chapter 49 of Meeus, Astronomical Algorithms (2nd edition).
// It's good to about 20 seconds.

import ./series { polynomial, sine }

// Returns the time of a new moon, as a Julian day in Terrestrial Time. Lunation 0 began on
// January 6, 2000.
pub fn new_moon(lunation: Int) -> F64 {
  k = F64(lunation)
  centuries = k / 1236.85
  mean = 29.530588861 * k
    + polynomial(centuries, [2451550.09766, 0.0, 0.00015437, -0.000000150, 0.00000000073])

  mean + orbit_correction(k, centuries) + planet_correction(k, centuries)
}

// Each row is an amplitude in days, and then the multiples of the sun's mean anomaly, the moon's
// mean anomaly and the moon's argument of latitude that make up its angle.
const orbit_waves: [(F64, F64, F64, F64); _] = [
  (-0.40720, 0, 1, 0),
  (0.17241, 1, 0, 0),
  (0.01608, 0, 2, 0),
  (0.01039, 0, 0, 2),
  (0.00739, -1, 1, 0),
  (-0.00514, 1, 1, 0),
  (0.00208, 2, 0, 0),
  (-0.00111, 0, 1, -2),
  (-0.00057, 0, 1, 2),
  (0.00056, 1, 2, 0),
  (-0.00042, 0, 3, 0),
  (0.00042, 1, 0, 2),
  (0.00038, 1, 0, -2),
  (-0.00024, -1, 2, 0),
  (-0.00007, 2, 1, 0),
  (0.00004, 0, 2, -2),
  (0.00004, 3, 0, 0),
  (0.00003, 1, 1, -2),
  (0.00003, 0, 2, 2),
  (-0.00003, 1, 1, 2),
  (0.00003, -1, 1, 2),
  (-0.00002, -1, 1, -2),
  (-0.00002, 1, 3, 0),
  (0.00002, 0, 4, 0),
]

fn orbit_correction(k: F64, centuries: F64) -> F64 {
  sun = 29.10535670 * k + polynomial(centuries, [2.5534, 0.0, -0.0000014, -0.00000011])
  moon = 385.81693528 * k + polynomial(centuries, [201.5643, 0.0, 0.0107582, 0.00001238])
  latitude = 390.67050284 * k + polynomial(centuries, [160.7108, 0.0, -0.0016118, -0.00000227])
  node = -1.56375588 * k + polynomial(centuries, [124.7746, 0.0, 0.0020672, 0.00000215])

  // The earth's orbit is slowly getting rounder, which weakens the waves that depend on the sun.
  eccentricity = polynomial(centuries, [1.0, -0.002516, -0.0000074])

  var days = -0.00017 * sine(node)
  for (amplitude, suns, moons, latitudes) in orbit_waves {
    angle = suns * sun + moons * moon + latitudes * latitude
    days += amplitude * eccentricity.pow(suns.abs()) * sine(angle)
  }

  days
}

// Each row is an amplitude in days, a phase in degrees, and its change in one lunation.
const planet_waves: [(F64, F64, F64); _] = [
  (0.000165, 251.88, 0.016321),
  (0.000164, 251.83, 26.651886),
  (0.000126, 349.42, 36.412478),
  (0.000110, 84.66, 18.206239),
  (0.000062, 141.74, 53.303771),
  (0.000060, 207.14, 2.453732),
  (0.000056, 154.84, 7.306860),
  (0.000047, 34.52, 27.261239),
  (0.000042, 207.19, 0.121824),
  (0.000040, 291.34, 1.844379),
  (0.000037, 161.72, 24.198154),
  (0.000035, 239.56, 25.513099),
  (0.000023, 331.55, 3.592518),
]

fn planet_correction(k: F64, centuries: F64) -> F64 {
  var days = 0.000325 * sine(299.77 + 0.107408 * k - 0.009173 * centuries * centuries)
  for (amplitude, phase, rate) in planet_waves { days += amplitude * sine(phase + rate * k) }
  days
}
