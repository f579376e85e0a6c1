import ./units { Percent }

// The Hyland-Wexler equation gives 9.27, 16.70, 23.93, 0.06, -9.18 and 12.78 for the first six.
test dew_point {
  20, 50     => 9.3
  25, 60     => 16.7
  30, 70     => 24.0
  10, 50     => 0.1
  0, 50      => -9.2
  40, 20     => 12.8
  7.3, 100   => 7.3

  // Damp air is where the margin decides a window. Each comment is that equation's answer.
  20, 75     => 15.5   // 15.44
  20, 80     => 16.5   // 16.45
  20, 90     => 18.4   // 18.31
  20, 99.9   => 20.0   // 19.98
  12, 95     => 11.3   // 11.23
  35, 80     => 31.1   // 31.03
  5, 85      => 2.7    // 2.69
  2, 75      => -1.9   // -1.96
  -0.1, 99.9 => -0.1   // -0.11
  -5, 80     => -7.9   // -7.91
  -10, 90    => -11.3  // -11.33
  -20, 70    => -24.0  // -24.07
  -40, 75    => -42.7  // -42.75
}

test "at every temperature, damper air has a higher dew point, up to that of the air itself" {
  for tenths in -1000..=1500 {
    air = Temperature.of(Celsius.units(tenths)) else panic("that's in range")
    var previous: Celsius = -273
    for permille in 1..=1000 {
      dew = dew_point(air, Humidity.of(Percent.units(permille)) else panic("that's in range"))
      expect previous <= dew <= air
      previous = dew
    }
  }
}

// The next two tests go the other way from the code. The air holds a share of the vapor that it
// could, and its dew point is where that much would be all that it could hold.

// The pressure of saturated vapor over water, in pascals, by the Magnus formula.
fn magnus_pressure(tenths: Int) -> F64 {
  degrees = F64(tenths) / 10.0
  611.2 * (17.62 * degrees / (243.12 + degrees)).exp()
}

// The same by the Hyland-Wexler equation, which has nothing in common with the code.
fn reference_pressure(tenths: Int) -> F64 {
  kelvin = F64(tenths) / 10.0 + 273.15
  series = 1.3914993 + kelvin * (-4.8640239e-2 + kelvin * (4.1764768e-5 - kelvin * 1.4452093e-8))
  (series - 5800.2206 / kelvin + 6.5459673 * kelvin.ln()).exp()
}

fn dew_tenths(air_tenths: Int, permille: Int) -> Int {
  air = Temperature.of(Celsius.units(air_tenths)) else panic("that's in range")
  dew_point(air, Humidity.of(Percent.units(permille)) else panic("that's in range")).units
}

test "every dew point is the Magnus formula's, rounded up to the next tenth" {
  for air in -1000..=1500 {
    saturated = magnus_pressure(air)
    for permille in 1..=1000 {
      dew = dew_tenths(air, permille)
      vapor = saturated * (F64(permille) / 1000.0)
      expect magnus_pressure(dew - 1) < vapor <= magnus_pressure(dew)
    }
  }
}

test "no dew point is over 0.1 C too low, and none in outdoor air is over 0.2 C too high" {
  for air in -1000..=1500 {
    saturated = reference_pressure(air)
    for permille in 1..=1000 {
      dew = dew_tenths(air, permille)
      vapor = saturated * (F64(permille) / 1000.0)
      expect vapor <= reference_pressure(dew + 1)
      if -300 <= air <= 500 and permille >= 200 { expect reference_pressure(dew - 2) <= vapor }
    }
  }
}
