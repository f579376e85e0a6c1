// Works out the dew point and the frost point, at which steel gets wet or frosted.

import ./units { Celsius, Humidity, Temperature }

// The constants of the Magnus formula over water, as the WMO gives them.
const magnus_slope = 17.62
const magnus_offset = 243.12

// The same over ice.
const ice_slope = 22.46
const ice_offset = 272.62

// Returns the dew point, rounded up so that the steel never looks drier than it is.
pub fn dew_point(air: Temperature, humidity: Humidity) -> Celsius {
  // The formula gives the same, but its rounding errors could add a tenth of a degree.
  if humidity == 100 { return air }

  gamma = log_vapor_pressure(air, humidity)
  tenths = (10.0 * magnus_offset * gamma / (magnus_slope - gamma)).ceil()
  Celsius.units(tenths.to_int(-2730, 1500) else panic("a dew point is no warmer than its air"))
}

// Returns the frost point, rounded up. It only means anything where the dew point is below 0 C.
// There it's the higher of the two, and in damp air it's above the air's own temperature.
pub fn frost_point(air: Temperature, humidity: Humidity) -> Celsius {
  gamma = log_vapor_pressure(air, humidity)
  tenths = (10.0 * ice_offset * gamma / (ice_slope - gamma)).ceil()
  Celsius.units(tenths.to_int(-2730, 1500) else panic("a frost point is from -126 C to 117 C"))
}

// Returns the logarithm of the air's vapor pressure, as a share of saturated vapor's at 0 C.
// Sensors give the humidity over water, even below freezing.
fn log_vapor_pressure(air: Temperature, humidity: Humidity) -> F64 {
  degrees = F64(air.units) / 10.0
  (F64(humidity.units) / 1000.0).ln() + magnus_slope * degrees / (magnus_offset + degrees)
}
