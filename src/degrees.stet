// Converts a sheet's temperatures and margin, from either unit, to the Fahrenheit that the rules
// keep. It's proved that nothing is rounded, and that the unit makes no difference.

import ./rules { Margin }
import ./units {
  Celsius, Fahrenheit, SheetTemperature, Temperature, fahrenheit, fahrenheit_difference,
  in_fahrenheit,
}

pub table Scale | letter: Str {
  celsius       | "c"
  fahrenheit    | "f"
}

pub type Tenths = Decimal(1)

// A temperature or a margin, as it's written.
pub data Degrees { number: Tenths, scale: Scale }

pub fn Degrees.as_temperature(self) -> SheetTemperature? {
  // Both units have the same range, and nothing is rounded. The claims here spell out the ranges
  // that README.md promises, so that they'd catch a slip in the types that the code goes by.
  claim (result is not none) == (-100 * 90 <= @ninetieths(zero: 32) <= 150 * 90)
  claim if result is some(kept) { (kept - 32).units == 2 * @ninetieths(zero: 32) }

  match @scale {
    :celsius => fahrenheit(try as_celsius(@number))
    :fahrenheit => SheetTemperature.of(try as_fahrenheit(@number))
  }
}

pub fn Degrees.as_margin(self) -> Margin? {
  claim (result is not none) == (0 < @ninetieths(zero: 0) <= 150 * 90)
  claim if result is some(kept) { kept.units == 2 * @ninetieths(zero: 0) }

  match @scale {
    :celsius => Margin.of(fahrenheit_difference(try as_celsius(@number)))
    :fahrenheit => Margin.of(try as_fahrenheit(@number))
  }
}

// No number in Celsius may be outside a temperature's range, whatever it's for.
fn as_celsius(number: Tenths) -> Temperature? { Temperature.of(Celsius.units(number.units)) }

// Gives a number of degrees Fahrenheit a second decimal place. It's none if that would overflow.
fn as_fahrenheit(number: Tenths) -> Fahrenheit? {
  Fahrenheit.units(try number.units.checked_mul(10))
}

// What it means, in ninetieths of a degree Celsius: 9 degrees Fahrenheit are 5 degrees Celsius.
// `zero` is 0 C in Fahrenheit, which is 32 for a temperature and 0 for a margin.
spec fn Degrees.ninetieths(self, zero: Tenths) -> Int {
  match @scale {
    :celsius => 9 * @number.units
    :fahrenheit => 5 * (@number - zero).units
  }
}

// Temperatures are equal, or in order, just when those that they mean are, whatever their units.
// One is refused only if any other way of writing it would be.
pub proof fn units_make_no_difference(a: Degrees, b: Degrees) {
  claim if a.ninetieths(zero: 32) == b.ninetieths(zero: 32) {
    a.as_temperature() == b.as_temperature()
  }

  claim if a.ninetieths(zero: 0) == b.ninetieths(zero: 0) { a.as_margin() == b.as_margin() }
  claim if a.as_temperature() is some(first) and b.as_temperature() is some(second) {
    (first < second) == (a.ninetieths(zero: 32) < b.ninetieths(zero: 32))
  }
}

// A number in Celsius is compared with the records just as if nothing had been converted. `steps`
// are those of 10 C, or 18 F, by which the maximum wait is halved.
pub proof fn celsius_keeps_its_meaning(written: Degrees, steel: Celsius, dew: Celsius, steps: Int) {
  spec number = Celsius.units(written.number.units)

  require written.scale is :celsius

  claim if written.as_temperature() is some(kept) {
    (in_fahrenheit(steel) >= kept) == (steel >= number)
      and (in_fahrenheit(steel) > kept + Fahrenheit(18) * steps)
        == (steel > number + Celsius(10) * steps)
  }

  claim if written.as_margin() is some(kept) {
    (in_fahrenheit(steel) >= in_fahrenheit(dew) + kept) == (steel >= dew + number)
  }
}
