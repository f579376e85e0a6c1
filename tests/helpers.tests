// Makes the sheets, the weather and the sections that tests share. Every time is in minutes.

import ../recoat { Job, Plan, plan, plan_job }
import ../src/rules { Rules }
import ../src/section { Sample, Section, Series }
import ../src/sheet
import ../src/starts { StartSpan }
import ../src/units { Celsius, Minute, Percent }
import ../src/windows { Window }

pub const hour = 60

// The settings are lines 1 to 4, in this order, so the rows begin at line 5.
pub fn sheet_text(
  rows: Str,
  product: Str = "Test paint",
  min_curing: Str = "5 C",
  max_humidity: Str = "85 %",
  margin: Str = "3 C",
) -> Text {
  """
    product: {product}
    minimum curing temperature: {min_curing}
    maximum humidity: {max_humidity}
    dew point margin: {margin}
    {rows}
    """
}

// A paint with these rows and the usual settings.
pub fn paint_with(rows: Str) -> Rules { sheet.compile(sheet_text(rows)) }

pub fn primer() -> Rules {
  paint_with("at 5 C: 16 h to 96 h\nat 15 C: 8 h to 48 h\nat 25 C: 4 h to 24 h")
}

// On steel at 40 C, its window is from 120 to 1920.
pub fn summer_paint() -> Rules { paint_with("at 10 C: 24 h to 14 d\nat 40 C: 2 h to 32 h") }

pub data Air { degrees: Celsius, humidity: Percent }

// Its frost point is -8.1 C.
pub const dry_air = Air { degrees: 0, humidity: 50 }

// Their dew points are 6.0 C and 10.5 C.
pub const mild_air = Air { degrees: 20, humidity: 40 }
pub const summer_air = Air { degrees: 25, humidity: 40 }

pub fn sample(at: Minute, steel: Celsius = 20, air: Air = dry_air) -> Sample {
  Sample { at, steel, air: air.degrees, humidity: air.humidity }
}

// The same weather once an hour, from `first` through `last`.
pub fn steady(first: Minute, last: Minute, steel: Celsius, air: Air = dry_air) -> List<Sample> {
  List.filled_by((last - first) / hour + 1, i => sample(first + i * hour, steel, air))
}

// A section and the present time. A Section only borrows its samples, but this owns them.
pub data Records {
  now: Minute,
  readings: List<Sample> = [],
  forecast: List<Sample> = [],
  coated_at: Minute = 0,
  reading_spacing: Int = hour,
  forecast_spacing: Int = hour,
}

// The samples up to now are readings, and the rest are the forecast.
pub fn records_at(now: Minute, samples: [Sample]) -> Records {
  Records {
    now,
    readings: samples.filter(each => each.at <= now),
    forecast: samples.filter(each => each.at > now),
  }
}

pub fn Records.section(self) -> Section {
  Section {
    coated_at: @coated_at,
    readings: Series { samples: @readings, max_spacing: @reading_spacing },
    forecast: Series { samples: @forecast, max_spacing: @forecast_spacing },
  }
}

pub fn Records.planned(self, rules: Rules) -> Plan { plan(rules, @section(), @now) }

// Plans a job, and expects it to come with the plan that `plan` gives.
pub fn Records.planned_job(self, rules: Rules, new_paint: Rules, length: Int) -> Job {
  job = plan_job(rules, @section(), @now, new_paint, length)
  expect job.plan == @planned(rules)
  job
}

pub fn plan_at(now: Minute, samples: [Sample], rules: Rules = primer()) -> Plan {
  records_at(now, samples).planned(rules)
}

pub fn window(start: Minute, end: Minute) -> Window { Window { start, end } }

pub fn span(first: Minute, last: Minute, dry_at: Minute) -> StartSpan {
  StartSpan { first, last, dry_at }
}
