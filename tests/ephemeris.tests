// A second opinion on where the sun and the moon are, from other theories than the library's. The
// sun is Bretagnon and Simon's, and the moon is ELP-2000 (Meeus, chapter 47). Each function takes
// Julian centuries of Terrestrial Time since 2000, and longitudes are in degrees.

fn sine(degrees: F64) -> F64 { degrees.to_radians().sin() }

fn nutation(t: F64) -> F64 {
  -0.004778 * sine(124.90 - 1934.134 * t) - 0.0003667 * sine(201.11 + 72001.5377 * t)
}

pub fn sun_longitude(t: F64) -> F64 {
  waves = sun_waves.sum(((amplitude, phase, rate)) => amplitude * sine(phase + rate * t))
  aberration = 0.0000974 * sine(267.63 + 35999.01848 * t) - 0.005575
  282.7771834 + 36000.76953744 * t + (waves * 1e-7).to_degrees() + aberration + nutation(t)
}

pub fn moon_longitude(t: F64) -> F64 {
  mean = 218.3164477 + 481267.88123421 * t - 0.0015786 * t * t
  elongation = 297.8501921 + 445267.1114034 * t - 0.0018819 * t * t
  sun = 357.5291092 + 35999.0502909 * t - 0.0001536 * t * t
  moon = 134.9633964 + 477198.8675055 * t + 0.0087414 * t * t
  latitude = 93.2720950 + 483202.0175233 * t - 0.0036539 * t * t

  var total = 3958.0 * sine(119.75 + 131.849 * t)
    + 1962.0 * sine(mean - latitude)
    + 318.0 * sine(53.09 + 479264.290 * t)
  for (amplitude, d, m, n, f) in moon_waves {
    angle = d * elongation + m * sun + n * moon + f * latitude
    total += amplitude * (1.0 - 0.002516 * t).pow(m.abs()) * sine(angle)
  }

  mean + total * 1e-6 + nutation(t)
}

// Delta T in seconds, by the polynomials of Espenak and Meeus.
pub fn delta_t(year: F64) -> F64 {
  if year < 1920.0 {
    t = year - 1900.0
    -2.79 + t * (1.494119 + t * (-0.0598939 + t * (0.0061966 - 0.000197 * t)))
  } else if year < 1941.0 {
    t = year - 1920.0
    21.20 + t * (0.84493 + t * (-0.076100 + 0.0020936 * t))
  } else if year < 1961.0 {
    t = year - 1950.0
    29.07 + t * (0.407 + t * (-1.0 / 233.0 + t / 2547.0))
  } else if year < 1986.0 {
    t = year - 1975.0
    45.45 + t * (1.067 + t * (-1.0 / 260.0 - t / 718.0))
  } else if year < 2005.0 {
    t = year - 2000.0
    63.86 + t * (0.3345 + t * (-0.060374 + t * (0.0017275 + t * (0.000651814 + 0.00002373599 * t))))
  } else if year < 2050.0 {
    t = year - 2000.0
    62.92 + t * (0.32217 + 0.005589 * t)
  } else {
    -20.0 + 32.0 * ((year - 1820.0) / 100.0).powi(2) - 0.5628 * max(2150.0 - year, 0.0)
  }
}

// Each row is an amplitude in 1e-7 radians, a phase in degrees, and its change in one century.
const sun_waves: [(F64, F64, F64); _] = [
  (403406, 270.54861, 0.9287892),
  (195207, 340.19128, 35999.1376958),
  (119433, 63.91854, 35999.4089666),
  (112392, 331.26220, 35998.7287385),
  (3891, 317.843, 71998.20261),
  (2819, 86.631, 71998.4403),
  (1721, 240.052, 36000.35726),
  (660, 310.26, 71997.4812),
  (350, 247.23, 32964.4678),
  (334, 260.87, -19.4410),
  (314, 297.82, 445267.1117),
  (268, 343.14, 45036.8840),
  (242, 166.79, 3.1008),
  (234, 81.53, 22518.4434),
  (158, 3.50, -19.9739),
  (132, 132.75, 65928.9345),
  (129, 182.95, 9038.0293),
  (114, 162.03, 3034.7684),
  (99, 29.8, 33718.148),
  (93, 266.4, 3034.448),
  (86, 249.2, -2280.773),
  (78, 157.6, 29929.992),
  (72, 257.8, 31556.493),
  (68, 185.1, 149.588),
  (64, 69.9, 9037.750),
  (46, 8.0, 107997.405),
  (38, 197.1, -4444.176),
  (37, 250.4, 151.771),
  (32, 65.3, 67555.316),
  (29, 162.7, 31556.080),
  (28, 341.5, -4561.540),
  (27, 291.6, 107996.706),
  (27, 98.5, 1221.655),
  (25, 146.7, 62894.167),
  (24, 110.0, 31437.369),
  (21, 5.2, 14578.298),
  (21, 342.6, -31931.757),
  (20, 230.9, 34777.243),
  (18, 256.1, 1221.999),
  (17, 45.3, 62894.511),
  (14, 242.9, -4442.039),
  (13, 115.2, 107997.909),
  (13, 151.8, 119.066),
  (13, 285.3, 16859.071),
  (12, 53.3, -4.578),
  (10, 126.6, 26895.292),
  (10, 205.7, -39.127),
  (10, 85.9, 12297.536),
  (10, 146.1, 90073.778),
]

// Each row is an amplitude in 1e-6 degrees, and the multiples of the four angles.
const moon_waves: [(F64, F64, F64, F64, F64); _] = [
  (6288774, 0, 0, 1, 0),
  (1274027, 2, 0, -1, 0),
  (658314, 2, 0, 0, 0),
  (213618, 0, 0, 2, 0),
  (-185116, 0, 1, 0, 0),
  (-114332, 0, 0, 0, 2),
  (58793, 2, 0, -2, 0),
  (57066, 2, -1, -1, 0),
  (53322, 2, 0, 1, 0),
  (45758, 2, -1, 0, 0),
  (-40923, 0, 1, -1, 0),
  (-34720, 1, 0, 0, 0),
  (-30383, 0, 1, 1, 0),
  (15327, 2, 0, 0, -2),
  (-12528, 0, 0, 1, 2),
  (10980, 0, 0, 1, -2),
  (10675, 4, 0, -1, 0),
  (10034, 0, 0, 3, 0),
  (8548, 4, 0, -2, 0),
  (-7888, 2, 1, -1, 0),
  (-6766, 2, 1, 0, 0),
  (-5163, 1, 0, -1, 0),
  (4987, 1, 1, 0, 0),
  (4036, 2, -1, 1, 0),
  (3994, 2, 0, 2, 0),
  (3861, 4, 0, 0, 0),
  (3665, 2, 0, -3, 0),
  (-2689, 0, 1, -2, 0),
  (-2602, 2, 0, -1, 2),
  (2390, 2, -1, -2, 0),
  (-2348, 1, 0, 1, 0),
  (2236, 2, -2, 0, 0),
  (-2120, 0, 1, 2, 0),
  (-2069, 0, 2, 0, 0),
  (2048, 2, -2, -1, 0),
  (-1773, 2, 0, 1, -2),
  (-1595, 2, 0, 0, 2),
  (1215, 4, -1, -1, 0),
  (-1110, 0, 0, 2, 2),
  (-892, 3, 0, -1, 0),
  (-810, 2, 1, 1, 0),
  (759, 4, -1, -2, 0),
  (-713, 0, 2, -1, 0),
  (-700, 2, 2, -1, 0),
  (691, 2, 1, -2, 0),
  (596, 2, -1, 0, -2),
  (549, 4, 0, 1, 0),
  (537, 0, 0, 4, 0),
  (520, 4, -1, 0, 0),
  (-487, 1, 0, -2, 0),
  (-399, 2, 1, 0, -2),
  (-381, 0, 0, 2, -2),
  (351, 1, 1, 1, 0),
  (-340, 3, 0, -2, 0),
  (330, 4, 0, -3, 0),
  (327, 2, -1, 2, 0),
  (-323, 0, 2, 1, 0),
  (299, 1, 1, -1, 0),
  (294, 2, 0, 3, 0),
]
