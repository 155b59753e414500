// The names of the 24 solar terms.

import ./almanac { Term }

// In their traditional order, from early February, when the sun is at 315 degrees. The second, the
// fourth and so on are the major terms.
pub type SolarTerm =
  | start_of_spring
  | rain_water
  | awakening_of_insects
  | spring_equinox
  | clear_and_bright
  | grain_rain
  | start_of_summer
  | grain_buds
  | grain_in_ear
  | summer_solstice
  | minor_heat
  | major_heat
  | start_of_autumn
  | end_of_heat
  | white_dew
  | autumn_equinox
  | cold_dew
  | frost_descent
  | start_of_winter
  | minor_snow
  | major_snow
  | winter_solstice
  | minor_cold
  | major_cold

// The almanac counts from the winter solstice, which is three terms before the start of spring.
pub fn name_of(term: Term) -> SolarTerm { SolarTerm.all[(term - 3) % 24] }
