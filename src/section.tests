import ../tests/helpers { Records, sample }

fn check(readings: [Sample], forecast: [Sample], now: Minute = 100, coated_at: Minute = 0) {
  Records { now, readings, forecast, coated_at, reading_spacing: 10 }.section().check(now)
}

test "no records at all, a coat that's still to come and an old forecast are all accepted" {
  check([], [])
  check([sample(-5), sample(100)], [sample(0), sample(200)], coated_at: 500)
}

fn second_sample_fault(at: Minute, steel: Celsius, air: Celsius, humidity: Percent) -> InputFault? {
  first_fault([sample(0), Sample { at, steel, air, humidity }]).map(((_, fault)) => fault)
}

test second_sample_fault {
  1, -100, 150, 0.1          => none
  1, 150, -100, 100          => none
  1, -100.1, 20, 50          => some(:bad_temperature)
  1, 20, 150.1, 50           => some(:bad_temperature)
  1, 20, 20, 0               => some(:bad_humidity)
  1, 20, 20, 100.1           => some(:bad_humidity)
  0, 20, 20, 50              => some(:out_of_order)
  -1, 20, 20, 50             => some(:out_of_order)
  10_000_000_001, 20, 20, 50 => some(:bad_time)
}

// That's what makes it safe to pass 100% for a humidity that's unknown.
test "no humidity gives a higher dew or frost point than 100% does" {
  for tenths in -1000..=1500 {
    saturated = Sample { ..sample(0), air: Celsius.units(tenths), humidity: 100 }
    highest = saturated.condensation_point()
    for humidity in 1..1000 {
      expect Sample { ..saturated, humidity: Percent.units(humidity) }.condensation_point()
        <= highest
    }
  }
}

test "a refusal names the input" {
  expect check([], [], now: Int.max_value()) fails BadInput { input: :now, fault: :bad_time }
  expect check([], [], coated_at: Int.min_value()) fails BadInput {
    input: :coated_at,
    fault: :bad_time,
  }

  expect check([sample(1), sample(2), sample(2)], []) fails BadInput {
    input: :reading(2),
    fault: :out_of_order,
  }

  expect check([sample(100), sample(101)], []) fails BadInput {
    input: :reading(1),
    fault: :in_the_future,
  }

  expect check([], [sample(200), sample(150)]) fails BadInput {
    input: :forecast_point(1),
    fault: :out_of_order,
  }
}

test "a spacing that C left at zero is refused" {
  expect Records { now: 0, reading_spacing: 0 }.section().check(0) fails BadInput {
    input: :readings,
    fault: :bad_spacing,
  }

  expect Records { now: 0, forecast_spacing: 0 }.section().check(0) fails BadInput {
    input: :forecast,
    fault: :bad_spacing,
  }
}
