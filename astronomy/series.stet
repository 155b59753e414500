// Arithmetic that the sun's and the moon's series share.

pub fn sine(degrees: F64) -> F64 { degrees.to_radians().sin() }

// The coefficients start with the constant one.
pub fn polynomial(x: F64, coefficients: [F64]) -> F64 {
  var total = 0.0
  for coefficient in reverse coefficients { total = total * x + coefficient }
  total
}

expect polynomial(10.0, [3.0, 2.0, 1.0]) == 123.0
