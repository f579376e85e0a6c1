import ./units { Percent }

// The Hyland-Wexler equation gives 9.27, 16.70, 23.93, 0.06, -9.18 and 12.78 for the first six.
test dew_point {
  20, 50     => 9.3
  25, 60     => 16.7
  30, 70     => 24.0
  10, 50     => 0.1
  0, 50      => -9.2
  40, 20     => 12.8
  7.3, 100   => 7.3

  // Damp air is where the margin decides a window. Each comment is that equation's answer.
  20, 75     => 15.5   // 15.44
  20, 80     => 16.5   // 16.45
  20, 90     => 18.4   // 18.31
  20, 99.9   => 20.0   // 19.98
  12, 95     => 11.3   // 11.23
  35, 80     => 31.1   // 31.03
  5, 85      => 2.7    // 2.69
  2, 75      => -1.9   // -1.96
  -0.1, 99.9 => -0.1   // -0.11
  -5, 80     => -7.9   // -7.91
  -10, 90    => -11.3  // -11.33
  -20, 70    => -24.0  // -24.07
  -40, 75    => -42.7  // -42.75
}

test "at every temperature, damper air has a higher dew point, up to that of the air itself" {
  for tenths in -1000..=1500 {
    air = Temperature.of(Celsius.units(tenths)) else panic("that's in range")
    var previous: Celsius = -273
    for permille in 1..=1000 {
      dew = dew_point(air, Humidity.of(Percent.units(permille)) else panic("that's in range"))
      expect previous <= dew <= air
      previous = dew
    }
  }
}

// The next two tests go the other way from the code. The air holds a share of the vapor that it
// could, and its dew point is where that much would be all that it could hold.

// The pressure of saturated vapor over water, in pascals, by the Magnus formula.
fn magnus_pressure(tenths: Int) -> F64 {
  degrees = F64(tenths) / 10.0
  611.2 * (17.62 * degrees / (243.12 + degrees)).exp()
}

// The same by the Hyland-Wexler equation, which has nothing in common with the code.
fn reference_pressure(tenths: Int) -> F64 {
  kelvin = F64(tenths) / 10.0 + 273.15
  series = 1.3914993 + kelvin * (-4.8640239e-2 + kelvin * (4.1764768e-5 - kelvin * 1.4452093e-8))
  (series - 5800.2206 / kelvin + 6.5459673 * kelvin.ln()).exp()
}

fn dew_tenths(air_tenths: Int, permille: Int) -> Int {
  air = Temperature.of(Celsius.units(air_tenths)) else panic("that's in range")
  dew_point(air, Humidity.of(Percent.units(permille)) else panic("that's in range")).units
}

test "every dew point is the Magnus formula's, rounded up to the next tenth" {
  for air in -1000..=1500 {
    saturated = magnus_pressure(air)
    for permille in 1..=1000 {
      dew = dew_tenths(air, permille)
      vapor = saturated * (F64(permille) / 1000.0)
      expect magnus_pressure(dew - 1) < vapor <= magnus_pressure(dew)
    }
  }
}

test "no dew point is over 0.1 C too low, and none in outdoor air is over 0.2 C too high" {
  for air in -1000..=1500 {
    saturated = reference_pressure(air)
    for permille in 1..=1000 {
      dew = dew_tenths(air, permille)
      vapor = saturated * (F64(permille) / 1000.0)
      expect vapor <= reference_pressure(dew + 1)
      if -300 <= air <= 500 and permille >= 200 { expect reference_pressure(dew - 2) <= vapor }
    }
  }
}

// Each comment is the Hyland-Wexler equations' answer.
test frost_point {
  -10, 85   => -10.7  // -10.73
  5, 40     => -6.6   // -6.64
  20, 20    => -3.2   // -3.21
  2, 75     => -1.7   // -1.73
  0, 50     => -8.1   // -8.16
  -0.1, 100 => 0      // -0.09
  -5, 80    => -7.0   // -7.02
  -10, 100  => -8.8   // -8.90
  -20, 70   => -21.6  // -21.66
  -40, 75   => -39.0  // -39.06
}

// The pressure of saturated vapor over ice, in pascals, by the Magnus formula.
fn magnus_ice_pressure(tenths: Int) -> F64 {
  degrees = F64(tenths) / 10.0
  611.2 * (22.46 * degrees / (272.62 + degrees)).exp()
}

// The same by the Hyland-Wexler equation for ice.
fn reference_ice_pressure(tenths: Int) -> F64 {
  kelvin = F64(tenths) / 10.0 + 273.15
  tail = 6.2215701e-7 + kelvin * (2.0747825e-9 - kelvin * 9.484024e-13)
  series = 6.3925247 + kelvin * (-9.677843e-3 + kelvin * tail)
  (series - 5674.5359 / kelvin + 4.1635019 * kelvin.ln()).exp()
}

fn frost_tenths(air_tenths: Int, permille: Int) -> Int {
  air = Temperature.of(Celsius.units(air_tenths)) else panic("that's in range")
  frost_point(air, Humidity.of(Percent.units(permille)) else panic("that's in range")).units
}

test "where the dew point is below 0 C, the frost point is from there up to 0 C" {
  for air in -1000..=1500 {
    for permille in 1..=1000 {
      dew = dew_tenths(air, permille)
      if dew >= 0 { break }
      expect dew <= frost_tenths(air, permille) <= 0
    }
  }
}

test "every frost point is the Magnus formula's over ice, rounded up to the next tenth" {
  for air in -1000..=1500 {
    saturated = magnus_pressure(air)
    for permille in 1..=1000 {
      if dew_tenths(air, permille) >= 0 { break }
      frost = frost_tenths(air, permille)
      vapor = saturated * (F64(permille) / 1000.0)
      expect magnus_ice_pressure(frost - 1) < vapor <= magnus_ice_pressure(frost)
    }
  }
}

// In very cold air, the two formulas disagree on how much vapor a humidity over water stands for.
// That cancels out of a dew point, but not out of a frost point.
test "no frost point from -50 C up is over 0.1 C too low, or in outdoor air 0.2 C too high" {
  for air in -1000..=1500 {
    saturated = reference_pressure(air)
    for permille in 1..=1000 {
      if dew_tenths(air, permille) >= 0 { break }
      frost = frost_tenths(air, permille)
      vapor = saturated * (F64(permille) / 1000.0)
      expect vapor <= reference_ice_pressure(frost + if air >= -500 { 1 } else { 14 })
      if -300 <= air <= 500 and permille >= 200 {
        expect reference_ice_pressure(frost - 2) <= vapor
      }
    }
  }
}
