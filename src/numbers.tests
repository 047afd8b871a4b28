import ./units { Celsius, CubicMeters, SquareMeters }

test "a comma is a decimal point, and digits are never dropped" {
  expect decimal<Celsius>(" -7,5 ") == some(-7.5) and decimal<Celsius>("19.5") == some(19.5)
  expect decimal<Celsius>(each("", "warm", "19.55", "1,2,3", "9e99")) is none
}

test "lengths are multiplied" {
  expect size<SquareMeters>(each("5,4 x 2,6", "5.4*2.6", "5.4X2.6", "5.4×2.6", "14.04"), 2)
    == some(14.04)
  expect size<SquareMeters>("1.25 x 1.25", 2) == some(1.56)
  expect size<CubicMeters>(each("4 x 5 x 2.5", "20 x 2.5"), 3) == some(50)
}

test "a product that isn't a size is refused" {
  expect size<SquareMeters>(each("1x2x3", "-2x-3", "2x", "x", "9e14x9e14"), 2) is none
}

test "an Rc value becomes a U-value" {
  expect transmittance("1,1") == some(1.1)
  expect transmittance(each("Rc 3,5", "rc3.5")) == some(0.272)
  expect transmittance(each("Rc", "Rc -0.17", "Rc 9223372036854775.8")) is none

  // This is below the range of a UValue, so a form refuses it.
  expect transmittance("Rc 9223372036854775") == some(0)
}
