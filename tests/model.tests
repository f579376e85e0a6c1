// Compares the library with a slow model that walks through time a minute at a time. The model has
// its own sheets, dew points and arithmetic, and calls nothing of the library's.

import random
import ../recoat { Job, Plan, Verdict }
import ../src/section { Sample }
import ../src/sheet
import ../src/units { Celsius, Percent }
import ./helpers { Records, sheet_text }

type Tenths = Decimal(1)

// A temperature or a margin, as a sheet gives it.
type Degrees = c(Celsius) | f(Tenths)

fn Degrees.text(self) -> Text {
  match self {
    :c(number) => "{number} C"
    :f(number) => "{number} F"
  }
}

// The model works in ninths of a degree Celsius, of which a degree Fahrenheit is five.
fn ninths(degrees: Celsius) -> Tenths { Tenths.units(degrees.units) * 9 }

fn Degrees.level(self) -> Tenths {
  match self {
    :c(number) => ninths(number)
    :f(number) => (number - 32) * 5
  }
}

fn Degrees.difference(self) -> Tenths {
  match self {
    :c(number) => ninths(number)
    :f(number) => number * 5
  }
}

data Row { steel: Degrees, min_wait: Int, max_wait: Int?, dry_in: Int? = none }
data Paint { min_curing: Degrees, max_humidity: Percent, margin: Degrees, rows: List<Row> }

fn Paint.sheet_text(self) -> Text {
  rows = @rows.map(row => {
    longest = if row.max_wait is some(wait) { "{wait} min" } else { "unlimited" }
    ending = if row.dry_in is some(time) { ", dry in {time} min" } else { "" }
    "at {row.steel.text()}: {row.min_wait} min to {longest}{ending}"
  })

  sheet_text(
    rows.join("\n"),
    min_curing: @min_curing.text(),
    max_humidity: "{@max_humidity} %",
    margin: @margin.text(),
  )
}

// The shortest minimum wait that the sheet promises for this steel. It's none if it doesn't cure.
fn Paint.min_wait(self, steel: Celsius) -> Int? {
  if ninths(steel) < @min_curing.level() { return none }
  @rows.filter(row => row.steel.level() <= ninths(steel)).map(row => row.min_wait).min()
}

// The shortest drying time that the sheet promises for this steel. It's none if it doesn't dry.
fn Paint.drying_time(self, steel: Celsius) -> Int? {
  @rows
    .filter(row => row.steel.level() <= ninths(steel))
    .map(row => row.dry_in else row.min_wait)
    .min()
}

// The longest maximum wait that the sheet promises for this steel, halved for each 10 C or part of
// 10 C past the end of the sheet. It's none if that's unlimited.
fn Paint.max_wait(self, steel: Tenths) -> Int? {
  rows = @rows.filter(row => row.steel.level() >= min(steel, @hottest()))
  if rows.any(row => row.max_wait is none) { return none }
  var wait = try rows.filter_map(row => row.max_wait).max(), over = steel - @hottest()
  while over > 0 and wait > 1 {
    wait /= 2
    over -= ninths(10)
  }

  wait
}

fn Paint.hottest(self) -> Tenths {
  @rows.map(row => row.steel.level()).max() else panic("it has a row")
}

const quick_paint = Paint {
  min_curing: :c(5),
  max_humidity: 85,
  margin: :c(3),
  rows: [
    Row { steel: :c(0), min_wait: 12, max_wait: 120 },
    Row { steel: :c(15), min_wait: 5, max_wait: 60 },
    Row { steel: :c(25), min_wait: 3, max_wait: 24 },
  ],
}

// Its minimum curing temperature is below its coldest row, which is unlimited, and the library has
// to round two of its waits.
const awkward_paint = Paint {
  min_curing: :c(-5),
  max_humidity: 60,
  margin: :c(0.1),
  rows: [
    Row { steel: :c(5), min_wait: 37, max_wait: none },
    Row { steel: :c(15.1), min_wait: 12, max_wait: 41 },
  ],
}

const lasting_paint = Paint {
  min_curing: :c(15),
  max_humidity: 100,
  margin: :c(8.3),
  rows: [Row { steel: :c(4.9), min_wait: 5, max_wait: none }],
}

// It may go on steel that's cold enough for frost.
const winter_paint = Paint {
  min_curing: :c(-5),
  max_humidity: 85,
  margin: :c(0.1),
  rows: [Row { steel: :c(-5), min_wait: 3, max_wait: 120 }],
}

// Each of its temperatures is a little off a tenth of a degree Celsius that the weather has. The
// hottest row is just under 25 C, so steel at 35 C is two steps over it.
const fahrenheit_paint = Paint {
  min_curing: :f(40.9),
  max_humidity: 85,
  margin: :f(5.5),
  rows: [
    Row { steel: :f(40.8), min_wait: 12, max_wait: 120 },
    Row { steel: :f(59.1), min_wait: 5, max_wait: 60 },
    Row { steel: :f(76.9), min_wait: 3, max_wait: 40 },
  ],
}

// Each wait is counted in these parts, which is exact for all the waits here, halved or not.
const whole = 120 * 7 * 37 * 41
const longest_wait = 120

// How much of a wait has passed. The library has to round waits of 37 and 41 minutes, which only
// shows where the exact sum is just at a limit. There it has to come down on the safe side.
data Progress { parts: Int = 0, rounding: Int = 0 }

fn Progress.add_minute(edit self, wait: Int?) {
  minutes = wait else return
  @parts += whole / minutes
  if minutes is 37 | 41 { @rounding = 1 }
}

fn Progress.percent(self) -> Int { min(100, (@parts * 100 - @rounding) / whole) }
fn Progress.is_overrun(self) -> Bool { @parts + @rounding > whole }

table Steel | degrees: Celsius {
  frozen    | -5
  cold      | 4.9
  cool      | 5
  mild      | 15
  warm      | 15.1
  hot       | 25
  sunny     | 35
  baking    | 60
}

table Air | degrees: Celsius | humidity: Percent | dew: Celsius | frost: Celsius? {
  dry     | 0                | 50                | -9.2         | -8.1
  crisp   | 4                | 50                | -5.5         | -4.8
  fresh   | 10               | 50                | 0.1          | none
  damp    | 0                | 85                | -2.2         | -1.9
  foggy   | 0                | 85.1              | -2.2         | -1.9
  muggy   | 20               | 60                | 12.0         | none
  sultry  | 25               | 60                | 16.7         | none
}

type Choice = Int where 0 <= it <= 4

// A sheet gives a number in Celsius, or as the tenth of a degree Fahrenheit on either side of it.
type Writing = celsius | fahrenheit_below | fahrenheit_above

// `zero` is what 0 C comes to, which is 32 for a temperature and 0 for a margin.
fn Writing.of(self, degrees: Celsius, zero: Tenths) -> Degrees {
  match self {
    :celsius => :c(degrees)
    :fahrenheit_below => :f(zero + Tenths.units((9 * degrees.units).floor_div(5)))
    :fahrenheit_above => :f(zero + Tenths.units((9 * degrees.units).ceil_div(5)))
  }
}

data RowChoice { steel: Steel, writing: Writing, min_wait: Choice, max_wait: Choice }

data PaintChoice {
  min_curing: Steel,
  min_curing_writing: Writing,
  max_humidity: Choice,
  margin: Choice,
  margin_writing: Writing,
  first_row: RowChoice,
  more_rows: List<RowChoice>,
}

// Each column is sorted by itself, so that a warmer row never waits longer.
fn paint_of(choice: PaintChoice) -> Paint {
  humidities: [Percent; 5] = [85, 100, 85.1, 60, 50]
  margins: [Celsius; 5] = [3, 0.1, 3.1, 4.9, 8.3]
  min_waits = [37, 12, 5, 3, 1]
  max_waits: [Int?; 5] = [none, 120, 60, 41, 40]

  chosen = [choice.first_row] + choice.more_rows.first_items(4)
  steels = Steel.all.filter_map(
    steel => chosen
      .first_where(row => row.steel == steel)
      .map(row => row.writing.of(steel.degrees, 32))
  )
  shortest = chosen.map(row => row.min_wait).sorted()
  longest = chosen.map(row => row.max_wait).sorted()
  Paint {
    min_curing: choice.min_curing_writing.of(choice.min_curing.degrees, 32),
    max_humidity: humidities[choice.max_humidity],
    margin: choice.margin_writing.of(margins[choice.margin], 0),
    rows: List.filled_by(steels.size, i => Row {
      steel: steels[i],
      min_wait: min_waits[shortest[i]],
      max_wait: max_waits[longest[i]],
    }),
  }
}

type Small = Int where 1 <= it <= 7

// The same weather is sampled `count` times, each `spacing` minutes after the one before.
data Spell { steel: Steel, air: Air, spacing: Small, count: Small }
data Point { at: Int, steel: Steel, air: Air }

fn points_of(spells: [Spell], start: Int) -> List<Point> {
  var points = List<Point>(), at = start
  for spell in spells.first_items(8) {
    for _ in 0..spell.count {
      at += spell.spacing
      points.push(Point { at, steel: spell.steel, air: spell.air })
    }
  }

  points
}

const reading_spacing = 4
const forecast_spacing = 6

data World { paint: Paint, coated_at: Int, now: Int, readings: List<Point>, forecast: List<Point> }

// Returns the samples that speak for a minute, unless it's in a gap.
fn World.around(self, minute: Int) -> List<Point>? {
  usable = @readings + @forecast.filter(point => point.at > @now)
  before = try usable.last_where(point => point.at <= minute)
  after = try usable.first_where(point => point.at > minute)
  is_close = if after.at <= @now {
    after.at - before.at <= reading_spacing
  } else if before.at > @now {
    after.at - before.at <= forecast_spacing
  } else {
    @now - before.at <= reading_spacing and after.at - @now <= forecast_spacing
  }

  if not is_close { return none }

  var points: List<Point> = [before, after]
  if @readings.last() == before {
    points.extend(@forecast.filter(point => before.at < point.at < after.at))
  }

  times = points.map(point => point.at).sorted()
  for i in 1..times.size {
    if times[i] - times[i - 1] > max(reading_spacing, forecast_spacing) { return none }
  }

  points
}

// Returns the record for a minute of a gap. A reading takes the place of a forecast point.
fn World.record_at(self, minute: Int) -> Point? {
  try (@readings + @forecast).first_where(point => point.at == minute)
}

// A gap is as hot as the hottest row, the records at its ends, or any forecast point inside it.
fn World.gap_steel(self, minute: Int) -> Tenths {
  usable = @readings + @forecast.filter(point => point.at > @now)
  start = usable.last_where(point => point.at <= minute)?.at else Int.min_value()
  end = usable.first_where(point => point.at > minute)?.at else Int.max_value()
  inside = @forecast.filter(point => start < point.at < end)
  var steel = @paint.hottest()
  for record in usable + inside {
    if start <= record.at <= end { steel = max(steel, ninths(record.steel.degrees)) }
  }

  steel
}

fn Paint.is_fit(self, points: [Point]) -> Bool {
  points.map(point => point.steel).all(steel => points.map(point => point.air).all(air => {
    ninths(steel.degrees) >= @min_curing.level()
      and air.humidity <= @max_humidity
      and ninths(steel.degrees - air.dew) >= @margin.difference()
      and ninths(steel.degrees - (air.frost else air.dew)) >= @margin.difference()
  }))
}

fn World.records(self) -> Records {
  Records {
    now: @now,
    readings: samples_of(@readings),
    forecast: samples_of(@forecast),
    coated_at: @coated_at,
    reading_spacing,
    forecast_spacing,
  }
}

fn World.planned(self) -> Plan { @records().planned(sheet.compile(@paint.sheet_text())) }

fn World.planned_job(self, new_paint: Paint, length: Int) -> Job {
  rules = sheet.compile(@paint.sheet_text())
  @records().planned_job(rules, sheet.compile(new_paint.sheet_text()), length)
}

fn samples_of(points: [Point]) -> List<Sample> {
  points.map(point => Sample {
    at: point.at,
    steel: point.steel.degrees,
    air: point.air.degrees,
    humidity: point.air.humidity,
  })
}

fn minutes_of(found: Plan) -> List<Int> {
  found.windows.flat_map(window => List.filled_by(window.end - window.start, i => window.start + i))
}

fn World.last_sample(self) -> Int? {
  (@readings + @forecast.filter(point => point.at > @now)).last().map(point => point.at)
}

fn World.verdict(self, offered: [Int], latest: Int?) -> Verdict {
  if offered.size > 0 {
    :paint
  } else if latest is some(deadline) and deadline <= @now {
    :sand_first
  } else if latest is some(deadline) and @last_sample() is some(at) and deadline <= at {
    :will_need_sanding
  } else {
    :no_window_yet
  }
}

fn World.expect_agreement(self) {
  found = @planned()
  last_sample = @last_sample()

  var cured = Progress {}, aged = Progress {}, cured_percent = 0, gap_minutes = 0, hot_minutes = 0
  var earliest: Int? = none, latest: Int? = none, allowed = List<Int>()
  for minute in @coated_at..max(@coated_at, max(@now, last_sample else @now)) + longest_wait + 1 {
    known = @around(minute)
    steels = (known else []).map(point => point.steel.degrees)
    warmest = steels.map(ninths).max() else @gap_steel(minute)
    aged.add_minute(@paint.max_wait(warmest))
    if aged.is_overrun() and latest is none { latest = minute }

    if known is some(points) and steels.min() is some(coldest) {
      if minute >= @now and earliest is not none and latest is none and @paint.is_fit(points) {
        allowed.push(minute)
      }

      if latest is none and warmest > @paint.hottest() { hot_minutes += 1 }
      cured.add_minute(@paint.min_wait(coldest))
    } else {
      if minute < @now { gap_minutes += 1 }
      if latest is none and @record_at(minute) is some(point) {
        if ninths(point.steel.degrees) > @paint.hottest() { hot_minutes += 1 }
      }
    }

    if cured.percent() == 100 and earliest is none { earliest = minute + 1 }
    if minute < @now { cured_percent = cured.percent() }
  }

  verdict = @verdict(allowed, latest)

  expect minutes_of(found) == allowed
  expect (found.verdict, found.earliest, found.latest) == (verdict, earliest, latest)
  expect found.cured_percent == cured_percent
  expect (found.gap_minutes, found.hot_minutes) == (gap_minutes, hot_minutes)
  for i in 1..found.windows.size { expect found.windows[i - 1].end < found.windows[i].start }
}

// The forecast begins a little before now, so that it overlaps the readings.
fn world_of(paint: Paint, past: [Spell], future: [Spell], delay: Small, coat: u8) -> World {
  readings = points_of(past, 0)
  now = (readings.last()?.at else 0) + delay - 1
  World {
    paint,
    coated_at: Int(coat) % (now + 20) - 5,
    now,
    readings,
    forecast: points_of(future, now - 8),
  }
}

test "a plan agrees with the model" (past: [Spell], future: [Spell], delay: Small, coat: u8) {
  world_of(quick_paint, past, future, delay, coat).expect_agreement()
}

test "a plan agrees with the model for any sheet" (
  choice: PaintChoice,
  past: [Spell],
  future: [Spell],
  delay: Small,
  coat: u8,
) {
  world_of(paint_of(choice), past, future, delay, coat).expect_agreement()
}

// The forecast begins before the readings do, and the two know nothing of each other.
fn World.with_old_forecast(self, spells: [Spell]) -> World {
  first = @forecast.first()?.at else (@now + 1)
  World { ..self, forecast: points_of(spells, -8).filter(point => point.at < first) + @forecast }
}

test "a plan agrees with the model when old forecast points are still passed" (
  choice: PaintChoice,
  past: [Spell],
  old_forecast: [Spell],
  future: [Spell],
  delay: Small,
  coat: u8,
) {
  world = world_of(each(quick_paint, paint_of(choice)), past, future, delay, coat)
  world.with_old_forecast(old_forecast).expect_agreement()
}

test "a plan agrees with the model for a hot point among any readings" {
  // Each bit says whether there's a reading in one of these minutes.
  times = [0, 1, 4, 5, 6, 9, 10]
  for bits in 0..1 << times.size {
    var readings = List<Point>()
    for bit, at in times {
      if ((bits >> bit) & 1) == 1 { readings.push(Point { at, steel: :mild, air: :dry }) }
    }

    for at in -1..=13 {
      forecast = [Point { at, steel: :sunny, air: :dry }, Point { at: 14, steel: :hot, air: :dry }]
      World { paint: quick_paint, coated_at: 0, now: 12, readings, forecast }.expect_agreement()
    }
  }
}

test "a plan agrees with the model for every change of weather" {
  paint = each(quick_paint, awkward_paint, lasting_paint, winter_paint, fahrenheit_paint)
  for first in Steel.all {
    for second in Steel.all {
      for air in Air.all {
        past = [Spell { steel: first, air: :dry, spacing: 3, count: 3 }]
        future = [
          Spell { steel: second, air, spacing: 5, count: 4 },
          Spell { steel: first, air: :fresh, spacing: 6, count: 7 },
        ]

        world_of(paint, past, future, 2, 8).expect_agreement()
      }
    }
  }
}

// Nobody can know that a lost record was hotter than the sheet, so then only readiness is promised.
fn World.expect_no_help_from_losing(self, lost: [Point], guessed: Plan) {
  informed = @planned()
  if guessed.earliest is some(late) { expect informed.earliest is some(early) and early <= late }
  if lost.any(point => ninths(point.steel.degrees) > @paint.hottest()) { return }

  expect minutes_of(guessed).all(minute => minutes_of(informed).has(minute))
  if informed.latest is some(late) { expect guessed.latest is some(early) and early <= late }
}

test "an outage never offers a minute that the lost readings would have ruled out" (
  past: [Spell],
  future: [Spell],
  delay: Small,
  coat: u8,
  outage: u8,
  choice: PaintChoice,
  old_forecast: [Spell],
) {
  full = world_of(each(quick_paint, paint_of(choice)), past, future, delay, coat)
    .with_old_forecast(each([], old_forecast))

  // The outage is over by now. One that has lasted no longer than the spacing isn't a gap yet.
  from = full.now - reading_spacing - Int(outage) % (full.now + 1)
  kept = full.readings.filter(point => not from <= point.at <= from + reading_spacing)
  lost = full.readings.filter(point => not kept.has(point))
  full.expect_no_help_from_losing(lost, World { ..full, readings: kept }.planned())
  expect (full.planned().latest is none) == full.paint.rows.all(row => row.max_wait is none)
}

test "a hole in the forecast never offers a minute that the lost points would have ruled out" (
  past: [Spell],
  future: [Spell],
  delay: Small,
  coat: u8,
  hole: u8,
) {
  full = world_of(quick_paint, past, future, delay, coat)

  // The hole begins after the last reading, and may take in now.
  from = full.now - delay + 2 + Int(hole) % 12
  kept = full.forecast.filter(point => not from <= point.at < from + forecast_spacing)
  lost = full.forecast.filter(point => not kept.has(point))
  full.expect_no_help_from_losing(lost, World { ..full, forecast: kept }.planned())
}

test "a reading that's missing but not yet overdue leaves no gap" {
  world = World {
    paint: quick_paint,
    coated_at: 6,
    now: 9,
    readings: [Point { at: 6, steel: :mild, air: :muggy }],
    forecast: [Point { at: 10, steel: :hot, air: :dry }, Point { at: 12, steel: :hot, air: :dry }],
  }

  world.expect_agreement()
  expect world.planned().gap_minutes == 0 and world.planned().earliest == 11
}

// What one minute does to a new coat.
data Effect { is_fit: Bool, drying_time: Int? }

// Returns the effect of each minute from now until the forecast's last point.
fn World.effects_on(self, new_paint: Paint) -> List<Effect> {
  List.filled_by(max(0, (@forecast.last()?.at else @now) - @now), i => {
    points = @around(@now + i) else []
    coldest = points.map(point => point.steel.degrees).min()
      else return Effect { is_fit: false, drying_time: none }
    Effect { is_fit: new_paint.is_fit(points), drying_time: new_paint.drying_time(coldest) }
  })
}

// Returns how long after its start a job is dry, unless the weather harms it first.
fn time_until_dry(effects: [Effect], length: Int) -> Int? {
  var dried = Progress {}
  for minute, effect in effects {
    if not effect.is_fit { return none }
    if minute >= length { dried.add_minute(effect.drying_time) }
    if dried.percent() == 100 { return minute + 1 }
  }

  none
}

fn starts_of(found: Job) -> List<Int> {
  found.starts.flat_map(span => List.filled_by(span.last - span.first + 1, i => span.first + i))
}

// Tries each length of job at each minute of a window, and returns the library's answer.
fn World.expect_job_agreement(self, new_paint: Paint, length: Int) -> Job {
  @expect_agreement()
  found = @planned_job(new_paint, length)
  expect found.plan == @planned()

  open = Set.of(minutes_of(found.plan))
  effects = @effects_on(new_paint)
  var allowed = List<Int>(), longest = 0
  for start in open {
    var minutes = 1
    while open.has(start + minutes - 1) {
      if time_until_dry(effects[start - @now..], minutes) is not none {
        longest = max(longest, minutes)
        if minutes == length { allowed.push(start) }
      }

      minutes += 1
    }
  }

  expect starts_of(found) == allowed and found.longest_job == longest
  expect found.verdict == @verdict(allowed, found.plan.latest)
  for i, span in found.starts {
    expect span.first <= span.last and (i == 0 or found.starts[i - 1].last + 1 < span.first)
    expect time_until_dry(effects[span.last - @now..], length) == span.dry_at - span.last
  }

  found
}

// It minds damp that the quick paint doesn't, and may go on steel that's too cold for it to dry.
const fussy_topcoat = Paint {
  min_curing: :c(5),
  max_humidity: 60,
  margin: :c(3.1),
  rows: [
    Row { steel: :c(15), min_wait: 40, max_wait: none, dry_in: 37 },
    Row { steel: :c(15.1), min_wait: 12, max_wait: none, dry_in: 7 },
    Row { steel: :c(25), min_wait: 12, max_wait: none, dry_in: 2 },
  ],
}

// Each row dries in the minimum wait of the next warmer one, and the hottest in a minute.
fn Paint.with_drying_times(self) -> Paint {
  Paint {
    ..self,
    rows: List.filled_by(@rows.size, i => Row {
      ..@rows[i],
      dry_in: @rows.get(i + 1)?.min_wait else 1,
    }),
  }
}

test "a job agrees with the model for any two sheets" (
  last: PaintChoice,
  next: PaintChoice,
  past: [Spell],
  future: [Spell],
  delay: Small,
  coat: u8,
  length: Small,
) {
  world = world_of(each(winter_paint, paint_of(last)), past, future, delay, coat)
  _ = world.expect_job_agreement(each(paint_of(next), paint_of(next).with_drying_times()), length)
}

// Generated weather seldom has a start, so this is mostly fit, with short bad spells and holes.
fn mostly_fair(edit rng: random.Rng) -> List<Spell> {
  fair: [Steel; 6] = [:cool, :mild, :warm, :warm, :hot, :hot]
  var spells = List<Spell>()
  for _ in 0..8 {
    is_fair = spells.size % 3 < 2
    spells.push(Spell {
      steel: if is_fair {
        fair[rng.below(fair.size)]
      } else {
        Steel.all[rng.below(Steel.all.size)]
      },
      air: if is_fair { :dry } else { Air.all[rng.below(Air.all.size)] },
      spacing: 1 + rng.below(if is_fair { 3 } else { 7 }),
      count: if is_fair { 2 + rng.below(4) } else { 1 },
    })
  }

  spells
}

test "a job agrees with the model in weather that's mostly fit, and a hole never adds a start" {
  paints = [quick_paint, lasting_paint, winter_paint]
  new_paints = [fussy_topcoat, winter_paint, quick_paint.with_drying_times()]
  var rng = random.new(1), with_several_spans = 0
  for round in 0..1800 {
    paint = paints[round % 3]
    new_paint = new_paints[round / 3 % 3]
    past = [Spell { steel: :mild, air: :dry, spacing: 3, count: 3 }]
    full = world_of(paint, past, mostly_fair(edit rng), 2, 8)
    length = 1 + rng.below(6)
    found = full.expect_job_agreement(new_paint, length)
    if found.starts.size > 1 { with_several_spans += 1 }

    from = full.now + rng.below(40)
    lost = full.forecast.filter(point => from <= point.at < from + forecast_spacing)
    if lost.any(point => ninths(point.steel.degrees) > paint.hottest()) { continue }

    patchy = World { ..full, forecast: full.forecast.filter(point => not lost.has(point)) }
    expect starts_of(patchy.planned_job(new_paint, length)).all(at => starts_of(found).has(at))
  }

  // Otherwise this weather would show little.
  expect with_several_spans >= 300
}
