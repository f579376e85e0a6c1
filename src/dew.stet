// Works out the dew point, which is the temperature at which steel gets wet.

import ./units { Celsius, Humidity, Temperature }

// The constants of the Magnus formula over water, as the WMO gives them.
const magnus_slope = 17.62
const magnus_offset = 243.12

// Returns the dew point, rounded up so that the steel never looks drier than it is.
pub fn dew_point(air: Temperature, humidity: Humidity) -> Celsius {
  // The formula gives the same, but its rounding errors could add a tenth of a degree.
  if humidity == 100 { return air }

  degrees = F64(air.units) / 10.0
  gamma = (F64(humidity.units) / 1000.0).ln() + magnus_slope * degrees / (magnus_offset + degrees)
  tenths = (10.0 * magnus_offset * gamma / (magnus_slope - gamma)).ceil()
  Celsius.units(tenths.to_int(-2730, 1500) else panic("a dew point is no warmer than its air"))
}
