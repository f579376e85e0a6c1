// What the caller knows about one section of the tower, and the checks on it.

import ./dew
import ./units {
  Celsius, CondensationPoint, Fahrenheit, Humidity, Minute, Percent, Temperature, Time, end_of_time,
  fahrenheit, in_fahrenheit,
}

// A reading, or one point of a forecast.
pub data Sample {
  // Whole minutes since the start of 1970 (UTC).
  at: Minute,

  // In tenths of a degree Celsius, from -100 to 150 degrees.
  steel: Celsius,
  air: Celsius,

  // The air's relative humidity over water, in tenths of a percent, from 0.1% to 100%.
  humidity: Percent,
}

// Samples in order of time, with at most one for any minute.
pub data Series {
  samples: [Sample],

  // If two neighbors are more minutes apart than this, the time between them is a gap.
  max_spacing: Int,
}

// A part of the tower that has its own steel temperature, such as the sunny side.
pub data Section {
  // When the last coat went on.
  coated_at: Minute,
  readings: Series,
  forecast: Series,
}

// The input that's at fault. A reading or a forecast point is given by its index.
pub type Input =
  | now
  | coated_at
  | readings
  | forecast
  | reading(Size)
  | forecast_point(Size)
  | length

pub table InputFault | message: Str {
  bad_time           | "the time is more than 10,000,000,000 minutes from 1970"
  bad_spacing        | "max_spacing has to be at least 1 minute"
  bad_temperature    | "a temperature is outside -100 C to 150 C"
  bad_humidity       | "the humidity is outside 0.1 % to 100 %"
  out_of_order       | "the time isn't later than that of the sample before it"
  in_the_future      | "the reading is later than now"
  bad_length         | "the job's length is outside 1 to 525,600 minutes"
}

pub data BadInput { input: Input, fault: InputFault }

// Says in English what's wrong. The text lasts for good, and isn't to be freed.
export fn BadInput.message(self) -> Str { @fault.message }

pub spec fn Section.makes_sense(self, now: Int) -> Bool {
  -end_of_time <= now <= end_of_time
    and -end_of_time <= @coated_at <= end_of_time
    and @readings.max_spacing >= 1
    and @forecast.max_spacing >= 1
    and are_sound(@readings.samples)
    and are_sound(@forecast.samples)
    and every reading in @readings.samples { reading.at <= now }
}

pub spec fn are_sound(samples: [Sample]) -> Bool {
  (every sample in samples { sample.is_possible() }) and every j in 0..samples.size {
    every i in 0..j { samples[i].at < samples[j].at }
  }
}

pub spec fn Sample.is_possible(self) -> Bool {
  -end_of_time <= @at <= end_of_time
    and -100 <= @steel <= 150
    and -100 <= @air <= 150
    and 0 < @humidity <= 100
}

// The input that's named really has that fault.
pub spec fn Section.has_fault(self, bad: BadInput, now: Int) -> Bool {
  match bad.input {
    :now => bad.fault is :bad_time and now.abs() > end_of_time
    :coated_at => bad.fault is :bad_time and @coated_at.abs() > end_of_time
    :readings => bad.fault is :bad_spacing and @readings.max_spacing < 1
    :forecast => bad.fault is :bad_spacing and @forecast.max_spacing < 1
    :reading(index) => has_fault_at(@readings.samples, index, bad.fault)
      or (bad.fault is :in_the_future
        and @readings.samples.get(index) is some(reading)
        and reading.at > now)
    :forecast_point(index) => has_fault_at(@forecast.samples, index, bad.fault)
    :length => false
  }
}

spec fn has_fault_at(samples: [Sample], index: Int, fault: InputFault) -> Bool {
  sample = samples.get(index) else return false
  match fault {
    :bad_time => sample.at.abs() > end_of_time
    :bad_temperature => not (-100 <= sample.steel <= 150 and -100 <= sample.air <= 150)
    :bad_humidity => not 0 < sample.humidity <= 100
    :out_of_order => index > 0 and sample.at <= samples[index - 1].at
    :bad_spacing | :in_the_future | :bad_length => false
  }
}

// If a sample is named, none before it in its series is at fault, so it isn't blamed for another's
// mistake. And one that's impossible isn't just called late.
pub spec fn Section.is_first_fault(self, bad: BadInput, now: Int) -> Bool {
  match bad.input {
    :reading(index) => @readings.samples.get(index) is some(named)
      and are_sound(@readings.samples[..index])
      and (every reading in @readings.samples[..index] { reading.at <= now })
      and if bad.fault is :in_the_future { named.is_possible() }
    :forecast_point(index) =>
      index < @forecast.samples.size and are_sound(@forecast.samples[..index])
    else => true
  }
}

// The sample is a reading, or a forecast point that no reading has overruled, however old it is.
pub spec fn Section.has_standing_record(self, sample: Sample) -> Bool {
  @readings.samples.has(sample) or (@forecast.samples.has(sample) and not @is_measured(sample.at))
}

// There's a reading for that very minute, or two around it that are within their spacing.
pub spec fn Section.is_measured(self, minute: Int) -> Bool {
  readings = @readings.samples
  (any reading in readings { reading.at == minute }) or any before in readings {
    any after in readings {
      before.at < minute < after.at <= before.at + @readings.max_spacing
    }
  }
}

// The sample is one of the section's records, and nothing nearer to the minute takes its place.
// Only a reading, or a forecast point that's still to come, can take another's place.
pub spec fn Section.speaks_for(self, sample: Sample, minute: Int, now: Int) -> Bool {
  @has_standing_record(sample)
    and (every reading in @readings.samples { not is_nearer(reading, sample, minute) })
    and every point in @forecast.samples { point.at <= now or not is_nearer(point, sample, minute) }
}

spec fn is_nearer(other: Sample, sample: Sample, minute: Int) -> Bool {
  sample.at < other.at <= minute or minute < other.at < sample.at
}

// The minute is between two records that are within the larger spacing of each other.
pub spec fn Section.has_records_around(self, minute: Int) -> Bool {
  records = @readings.samples + @forecast.samples
  spacing = max(@readings.max_spacing, @forecast.max_spacing)
  any before in records {
    any after in records { before.at <= minute < after.at <= before.at + spacing }
  }
}

// Fails at the first input that makes no sense.
pub fn Section.check(self, now: Minute) fails BadInput {
  claim succeeds == @makes_sense(now)
  claim if fails bad { @has_fault(bad, now) and @is_first_fault(bad, now) }

  if not is_time(now) { fail BadInput { input: :now, fault: :bad_time } }
  if not is_time(@coated_at) { fail BadInput { input: :coated_at, fault: :bad_time } }

  if @readings.max_spacing < 1 { fail BadInput { input: :readings, fault: :bad_spacing } }
  if first_fault(@readings.samples, until: now) is some((index, fault)) {
    fail BadInput { input: :reading(index), fault }
  }

  if @forecast.max_spacing < 1 { fail BadInput { input: :forecast, fault: :bad_spacing } }
  if first_fault(@forecast.samples) is some((index, fault)) {
    fail BadInput { input: :forecast_point(index), fault }
  }
}

// A sample that's later than `until` is in the future.
fn first_fault(samples: [Sample], until: Minute = end_of_time) -> (Size, InputFault)? {
  claim (result is none) == (are_sound(samples) and every each in samples { each.at <= until })
  claim if result is some((index, fault)) {
    has_fault_at(samples, index, fault) or (fault is :in_the_future and samples[index].at > until)
  }

  for index, sample in samples {
    if sample.fault() is some(fault) { return (index, fault) }
    if sample.at > until { return (index, :in_the_future) }
    if index > 0 and sample.at <= samples[index - 1].at { return (index, :out_of_order) }
  }

  none
}

fn Sample.fault(self) -> InputFault? {
  if not is_time(@at) { return :bad_time }
  if Temperature.of(@steel) is none or Temperature.of(@air) is none { return :bad_temperature }
  if Humidity.of(@humidity) is none { :bad_humidity } else { none }
}

fn is_time(minute: Minute) -> Bool { Time.of(minute) is not none }

// Returns the records whose steel is hotter than the limit, apart from any that are overruled.
pub fn Section.records_hotter_than(self, limit: Fahrenheit) -> List<Sample> {
  proved require are_sound(@readings.samples) and are_sound(@forecast.samples)
  claim every sample: Sample {
    if @has_standing_record(sample) and in_fahrenheit(sample.steel) > limit { result.has(sample) }
  }

  var records = @readings.samples.filter(reading => fahrenheit(reading.steel) > limit)
  for point in @forecast.samples {
    if fahrenheit(point.steel) > limit and not @overrules(point) { records.push(point) }
  }

  records
}

// Returns the forecast points for now or earlier that no reading has overruled.
pub fn Section.come_due(self, now: Minute) -> List<Sample> {
  proved require are_sound(@readings.samples) and are_sound(@forecast.samples)
  claim are_sound(result)
  claim every point: Sample {
    result.has(point)
      == (@forecast.samples.has(point) and point.at <= now and not @is_measured(point.at))
  }

  @forecast.samples.filter(point => point.at <= now and not @overrules(point))
}

fn Section.overrules(self, point: Sample) -> Bool {
  claim if are_sound(@readings.samples) { result == @is_measured(point.at) }

  // Most points are later than every reading, and need no search.
  readings = @readings.samples
  if readings.is_empty() or readings[readings.size - 1].at < point.at { return false }

  next = readings.partition_point(reading => reading.at < point.at)
  if readings[next].at == point.at { return true }
  next > 0 and i128(readings[next].at) - readings[next - 1].at <= @readings.max_spacing
}

// Returns the temperature that the steel has to keep its margin from. That's the dew point, or
// where that's below 0 C, the frost point, which is the higher of the two.
pub fn Sample.condensation_point(self) -> CondensationPoint {
  require -100 <= @air <= 150 and 0 < @humidity <= 100
  claim result >= @dew_point() and if @dew_point() < 0 { result >= @frost_point() }
  claim result == @dew_point() or (@dew_point() < 0 and result == @frost_point())

  over_water = @dew_point()
  if over_water < 0 { max(over_water, @frost_point()) } else { over_water }
}

pub fn Sample.dew_point(self) -> Celsius {
  require -100 <= @air <= 150 and 0 < @humidity <= 100

  // Other claims call this too, so only this one would notice if it used the steel's temperature.
  claim result == dew.dew_point(@air, @humidity)

  dew.dew_point(@air, @humidity)
}

pub fn Sample.frost_point(self) -> Celsius {
  require -100 <= @air <= 150 and 0 < @humidity <= 100
  claim result == dew.frost_point(@air, @humidity)

  dew.frost_point(@air, @humidity)
}
