fn mild(at: Minute) -> Sample { Sample { at, steel: 20, air: 20, humidity: 50 } }

fn check(readings: [Sample], forecast: [Sample], now: Minute = 100, coated_at: Minute = 0) {
  section = Section {
    coated_at,
    readings: Series { samples: readings, max_spacing: 10 },
    forecast: Series { samples: forecast, max_spacing: 60 },
  }

  section.check(now)
}

test "no records at all, a coat that's still to come and an old forecast are all accepted" {
  check([], [])
  check([mild(-5), mild(100)], [mild(0), mild(200)], coated_at: 500)
}

fn second_sample_fault(at: Minute, steel: Celsius, air: Celsius, humidity: Percent) -> InputFault? {
  first_fault([mild(0), Sample { at, steel, air, humidity }]).map(((_, fault)) => fault)
}

test second_sample_fault {
  1, -100, 150, 0.1          => none
  1, 150, -100, 100          => none
  1, -100.1, 20, 50          => some(:bad_temperature)
  1, 20, 150.1, 50           => some(:bad_temperature)
  1, 20, 20, 0               => some(:bad_humidity)
  1, 20, 20, 100.1           => some(:bad_humidity)
  0, 20, 20, 50              => some(:out_of_order)
  -1, 20, 20, 50             => some(:out_of_order)
  10_000_000_001, 20, 20, 50 => some(:bad_time)
}

// That's what makes it safe to pass 100% for a humidity that's unknown.
test "no humidity gives a higher dew or frost point than 100% does" {
  for tenths in -1000..=1500 {
    saturated = Sample { ..mild(0), air: Celsius.units(tenths), humidity: 100 }
    highest = saturated.condensation_point()
    for humidity in 1..1000 {
      expect Sample { ..saturated, humidity: Percent.units(humidity) }.condensation_point()
        <= highest
    }
  }
}

test "a refusal names the input" {
  expect check([], [], now: Int.max_value()) fails BadInput { input: :now, fault: :bad_time }
  expect check([], [], coated_at: Int.min_value()) fails BadInput {
    input: :coated_at,
    fault: :bad_time,
  }

  expect check([mild(1), mild(2), mild(2)], []) fails BadInput {
    input: :reading(2),
    fault: :out_of_order,
  }

  expect check([mild(100), mild(101)], []) fails BadInput {
    input: :reading(1),
    fault: :in_the_future,
  }

  expect check([], [mild(200), mild(150)]) fails BadInput {
    input: :forecast_point(1),
    fault: :out_of_order,
  }
}

test "a spacing that C left at zero is refused" {
  unset = Series { samples: [], max_spacing: 0 }
  hourly = Series { samples: [], max_spacing: 60 }
  expect Section { coated_at: 0, readings: unset, forecast: hourly }.check(0) fails BadInput {
    input: :readings,
    fault: :bad_spacing,
  }

  expect Section { coated_at: 0, readings: hourly, forecast: unset }.check(0) fails BadInput {
    input: :forecast,
    fault: :bad_spacing,
  }
}
