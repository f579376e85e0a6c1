import ./units { Percent }

// The Hyland-Wexler equation gives 9.27, 16.70, 23.93, 0.06, -9.18 and 12.78 for the first six.
test dew_point {
  20, 50   => 9.3
  25, 60   => 16.7
  30, 70   => 24.0
  10, 50   => 0.1
  0, 50    => -9.2
  40, 20   => 12.8
  7.3, 100 => 7.3
}

test "at every temperature, damper air has a higher dew point, up to that of the air itself" {
  for tenths in -1000..=1500 {
    air = Temperature.of(Celsius.units(tenths)) else panic("that's in range")
    var previous: Celsius = -273
    for permille in 1..=1000 {
      dew = dew_point(air, Humidity.of(Percent.units(permille)) else panic("that's in range"))
      expect previous <= dew <= air
      previous = dew
    }
  }
}
