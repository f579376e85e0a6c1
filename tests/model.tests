// Compares the library with a slow model that walks through time a minute at a time. The model has
// its own sheet, dew points and arithmetic, and calls nothing of the library's.

import ../recoat { Plan, Verdict, plan }
import ../src/section { Sample, Section, Series }
import ../src/sheet
import ../src/units { Celsius, Percent }

const sheet_text = """
  product: Quick paint
  minimum curing temperature: 5 C
  maximum humidity: 85 %
  dew point margin: 3 C
  at 0 C: 12 min to 120 min
  at 15 C: 5 min to 60 min
  at 25 C: 3 min to 24 min
  """

// Each wait is counted in 120ths, which is exact. These are the 120ths that pass in one minute.
table Steel | degrees: Celsius | cures: Int | ages: Int {
  frozen    | -5               | 0          | 1
  cold      | 4.9              | 0          | 2
  cool      | 5                | 10         | 2
  mild      | 15               | 24         | 2
  warm      | 15.1             | 24         | 5
  hot       | 25               | 40         | 5
  baking    | 60               | 40         | 5
}

const whole = 120
const fastest_aging = 5

table Air | degrees: Celsius | humidity: Percent | dew: Celsius {
  dry     | 0                | 50                | -9.2
  fresh   | 10               | 50                | 0.1
  damp    | 0                | 85                | -2.2
  foggy   | 0                | 85.1              | -2.2
  muggy   | 20               | 60                | 12.0
  sultry  | 25               | 60                | 16.7
}

type Small = Int where 1 <= it <= 7

// The same weather is sampled `count` times, each `spacing` minutes after the one before.
data Spell { steel: Steel, air: Air, spacing: Small, count: Small }
data Point { at: Int, steel: Steel, air: Air }

fn points_of(spells: [Spell], start: Int) -> List<Point> {
  var points = List<Point>(), at = start
  for spell in spells.first_items(8) {
    for _ in 0..spell.count {
      at += spell.spacing
      points.push(Point { at, steel: spell.steel, air: spell.air })
    }
  }

  points
}

const reading_spacing = 4
const forecast_spacing = 6

data World { coated_at: Int, now: Int, readings: List<Point>, forecast: List<Point> }

// Returns the samples on each side of a minute, unless it's in a gap.
fn World.around(self, minute: Int) -> (Point, Point)? {
  usable = @readings + @forecast.filter(point => point.at > @now)
  before = try usable.last_where(point => point.at <= minute)
  after = try usable.first_where(point => point.at > minute)
  is_close = if after.at <= @now {
    after.at - before.at <= reading_spacing
  } else if before.at > @now {
    after.at - before.at <= forecast_spacing
  } else {
    @now - before.at <= reading_spacing and after.at - @now <= forecast_spacing
  }

  if is_close { (before, after) } else { none }
}

fn is_fit(a: Point, b: Point) -> Bool {
  [a.steel, b.steel].all(steel => [a.air, b.air].all(air => {
    steel.degrees >= 5 and air.humidity <= 85 and steel.degrees >= air.dew + 3
  }))
}

fn World.planned(self) -> Plan {
  readings = samples_of(@readings)
  forecast = samples_of(@forecast)
  section = Section {
    coated_at: @coated_at,
    readings: Series { samples: readings, max_spacing: reading_spacing },
    forecast: Series { samples: forecast, max_spacing: forecast_spacing },
  }

  plan(sheet.compile(sheet_text), section, @now)
}

fn samples_of(points: [Point]) -> List<Sample> {
  points.map(point => Sample {
    at: point.at,
    steel: point.steel.degrees,
    air: point.air.degrees,
    humidity: point.air.humidity,
  })
}

fn minutes_of(found: Plan) -> List<Int> {
  found.windows.flat_map(window => List.filled_by(window.end - window.start, i => window.start + i))
}

fn World.expect_agreement(self) {
  found = @planned()
  last_sample =
    (@readings + @forecast.filter(point => point.at > @now)).last().map(point => point.at)

  var cured = 0, aged = 0, cured_by_now = 0, gap_minutes = 0, hot_minutes = 0
  var earliest: Int? = none, latest: Int? = none, allowed = List<Int>()
  for minute in @coated_at..max(@coated_at, max(@now, last_sample else @now)) + whole + 1 {
    ends = @around(minute)
    aged += if ends is some((a, b)) { max(a.steel.ages, b.steel.ages) } else { fastest_aging }
    if aged > whole and latest is none { latest = minute }

    if ends is some((a, b)) {
      if minute >= @now and cured >= whole and aged <= whole and is_fit(a, b) {
        allowed.push(minute)
      }

      if aged <= whole and (a.steel is :baking or b.steel is :baking) { hot_minutes += 1 }
      cured += min(a.steel.cures, b.steel.cures)
    } else if minute < @now {
      gap_minutes += 1
    }

    if cured >= whole and earliest is none { earliest = minute + 1 }
    if minute < @now { cured_by_now = cured }
  }

  deadline = latest else panic("this paint ages in any weather")
  verdict: Verdict = if allowed.size > 0 {
    :paint
  } else if deadline <= @now {
    :sand_first
  } else if last_sample is some(at) and deadline <= at {
    :will_need_sanding
  } else {
    :no_window_yet
  }

  expect minutes_of(found) == allowed
  expect (found.verdict, found.earliest, found.latest) == (verdict, earliest, latest)
  expect found.cured_percent == min(100, cured_by_now * 100 / whole)
  expect (found.gap_minutes, found.hot_minutes) == (gap_minutes, hot_minutes)
  for i in 1..found.windows.size { expect found.windows[i - 1].end < found.windows[i].start }
}

// The forecast begins a little before now, so that it overlaps the readings.
fn world_of(past: [Spell], future: [Spell], delay: Small, coat: u8) -> World {
  readings = points_of(past, 0)
  now = (readings.last()?.at else 0) + delay - 1
  World {
    coated_at: Int(coat) % (now + 20) - 5,
    now,
    readings,
    forecast: points_of(future, now - 8),
  }
}

test "a plan agrees with the model" (past: [Spell], future: [Spell], delay: Small, coat: u8) {
  world_of(past, future, delay, coat).expect_agreement()
}

test "a plan agrees with the model for every change of weather" {
  for first in Steel.all {
    for second in Steel.all {
      for air in Air.all {
        past = [Spell { steel: first, air: :dry, spacing: 3, count: 3 }]
        future = [
          Spell { steel: second, air, spacing: 5, count: 4 },
          Spell { steel: first, air: :fresh, spacing: 6, count: 7 },
        ]

        world_of(past, future, 2, 8).expect_agreement()
      }
    }
  }
}

test "an outage never offers a minute that the lost readings would have ruled out" (
  past: [Spell],
  future: [Spell],
  delay: Small,
  coat: u8,
  outage: u8,
) {
  full = world_of(past, future, delay, coat)

  // The outage is over by now. One that has lasted no longer than the spacing isn't a gap yet.
  from = full.now - reading_spacing - Int(outage) % (full.now + 1)
  kept = full.readings.filter(point => not from <= point.at <= from + reading_spacing)
  informed = full.planned()
  guessed = World { ..full, readings: kept }.planned()

  expect minutes_of(guessed).all(minute => minutes_of(informed).has(minute))
  expect guessed.latest is some(early) and informed.latest is some(late) and early <= late
  if guessed.earliest is some(late) { expect informed.earliest is some(early) and early <= late }
}

test "a reading that's missing but not yet overdue leaves no gap" {
  world = World {
    coated_at: 6,
    now: 9,
    readings: [Point { at: 6, steel: :mild, air: :muggy }],
    forecast: [Point { at: 10, steel: :hot, air: :dry }, Point { at: 12, steel: :hot, air: :dry }],
  }

  world.expect_agreement()
  expect world.planned().gap_minutes == 0 and world.planned().earliest == 11
}
