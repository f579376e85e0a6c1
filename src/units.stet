// The units that the library and its caller share.

// A time, in whole minutes since the start of 1970 (UTC).
pub type Minute = Int

// Degrees Celsius. C counts in tenths, so 215 is 21.5 degrees.
pub type Celsius = Decimal(1)

// A percentage. C counts in tenths, so 850 is 85%.
pub type Percent = Decimal(1)

// A temperature outside this range comes from a broken sensor or a slip of the pen.
pub type Temperature = Celsius where -100 <= it <= 150

// A dew or frost point. In dry air it's far below the air's own temperature.
pub type CondensationPoint = Celsius where -273 <= it <= 150

// Degrees Fahrenheit, in which a sheet's temperatures are kept. A tenth of a degree Celsius is
// 0.18 F, so hundredths hold a tenth of either unit with no rounding.
pub type Fahrenheit = Decimal(2)

// The same range as a Temperature's.
pub type SheetTemperature = Fahrenheit where -148 <= it <= 302

pub fn fahrenheit(degrees: Celsius) -> Fahrenheit {
  proved require -273 <= degrees <= 150
  claim result == in_fahrenheit(degrees)

  fahrenheit_difference(degrees) + 32
}

// Converts a margin, which doesn't depend on where a scale has its zero.
pub fn fahrenheit_difference(degrees: Celsius) -> Fahrenheit {
  proved require -273 <= degrees <= 150
  claim 5 * result.units == 9 * 10 * degrees.units

  Fahrenheit.units(18 * degrees.units)
}

// 32 F is 0 C, and 9 degrees Fahrenheit are 5 degrees Celsius.
pub spec fn in_fahrenheit(degrees: Celsius) -> Fahrenheit {
  claim 5 * (result - 32).units == 9 * 10 * degrees.units

  Fahrenheit.units(3200 + 18 * degrees.units)
}

// Outdoor air is never at 0%. A dead sensor is, and would make any steel look dry.
pub type Humidity = Percent where 0 < it <= 100

// Times go about 19,000 years each way, so that no difference between two can overflow.
pub const end_of_time = 10_000_000_000
pub type Time = Minute where -end_of_time <= it <= end_of_time

// In minutes, up to a year.
pub type JobLength = Int where 1 <= it <= 525_600
