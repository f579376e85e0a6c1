// A paint's curing rules: how fast a coat cures and ages, and what weather is fit for the next.

import ./units {
  CondensationPoint, Fahrenheit, Humidity, Percent, SheetTemperature, Temperature, fahrenheit,
  in_fahrenheit,
}

// The progress that makes up one whole wait. Any whole number of minutes, hours or days up to 36
// divides it, as do 48, 72, 90 and so on, so those waits are counted with no rounding at all.
pub const whole_wait = 1024 * 243 * 125 * 49 * 11 * 13 * 17 * 19 * 23 * 29 * 31

// The progress that's made in one minute.
pub type Rate = Int where 0 <= it <= whole_wait

// In minutes, up to 100 years. Far longer waits would lose more than a minute to rounding.
pub type Wait = Int where 1 <= it <= 100 * 365 * 24 * 60

// A margin of zero would allow painting on steel that's just getting wet.
pub type Margin = Fahrenheit where 0 < it <= 270

// The waits at one steel temperature. Some paints have no maximum wait, and some sheets don't say
// how long the paint takes to be safe from the weather.
pub data Row { steel: SheetTemperature, min_wait: Wait, max_wait: Wait?, dry_in: Wait? = none }

pub fn Row.drying_time(self) -> Wait { @dry_in else @min_wait }

pub data Limits { min_curing: SheetTemperature, max_humidity: Humidity, dew_margin: Margin }

// The extremes of the weather over a stretch of time.
pub data Conditions {
  coldest_steel: Temperature,
  warmest_steel: Temperature,
  highest_humidity: Percent,
  highest_condensation_point: CondensationPoint,
}

// What the records say of a stretch of time. Of a gap, they only give the hottest steel at its ends
// or inside it, which is none if there are no records at all.
pub type Exposure = known(Conditions) | gap(Temperature?)

pub fn Exposure.warmest_steel(self) -> Temperature? {
  match self {
    :known(known) => known.warmest_steel
    :gap(hottest) => hottest
  }
}

// A compiled data sheet. Its rows go from cold to hot.
pub type Rules { product: Text, pub readonly limits: Limits, pub readonly rows: List<Row> }
  where rows.size > 0
  claim every at in 1..@rows.size { may_follow(@rows[at - 1], @rows[at]) }

// Warmer paint never waits longer, or takes longer to dry. That's what makes it safe to round a
// temperature to a row.
pub fn may_follow(colder: Row, warmer: Row) -> Bool {
  claim result
    == (colder.steel < warmer.steel
      and not waits_longer(warmer, colder)
      and warmer.drying_time() <= colder.drying_time())

  if warmer.drying_time() > colder.drying_time() { return false }
  colder.steel < warmer.steel and warmer.min_wait <= colder.min_wait and match colder.max_wait {
    none => true
    some(longest) => warmer.max_wait is some(wait) and wait <= longest
  }
}

pub spec fn waits_longer(row: Row, other: Row) -> Bool {
  row.min_wait > other.min_wait
    or (other.max_wait is some(longest) and (row.max_wait else (longest + 1)) > longest)
}

pub fn Rules.new(take product: Text, limits: Limits, take rows: List<Row>) -> Rules {
  proved require rows.size > 0 and every at in 1..rows.size { may_follow(rows[at - 1], rows[at]) }

  Rules { product, limits, rows }
}

// Returns the paint's name, which lasts as long as the rules do.
export fn Rules.product_name(self) -> Str { @product }

// Returns how much of the minimum wait passes in a minute, at the slowest. In a gap it may have
// been too cold to cure.
pub fn Rules.curing_rate(self, exposure: Exposure) -> Rate {
  claim result == slowest_curing(self, exposure)

  // Time in a gap, or below the minimum curing temperature, never counts.
  claim if result > 0 {
    exposure is :known(known) and in_fahrenheit(known.coldest_steel) >= @limits.min_curing
  }

  // The paint never cures faster than the sheet promises for a temperature that the steel kept to.
  claim if result > 0 and exposure is :known(known) {
    any row in @rows {
      row.steel <= in_fahrenheit(known.coldest_steel) and result * row.min_wait <= whole_wait
    }
  }

  row = @curing_row(exposure) else return 0
  whole_wait / row.min_wait
}

// Returns how much of the drying time passes in a minute, at the slowest.
pub fn Rules.drying_rate(self, exposure: Exposure) -> Rate {
  claim result == slowest_drying(self, exposure)

  // The paint never dries faster than the sheet promises for a temperature that the steel kept to.
  claim if result > 0 {
    exposure is :known(known) and any row in @rows {
      row.steel <= in_fahrenheit(known.coldest_steel)
        and result * (row.dry_in else row.min_wait) <= whole_wait
    }
  }

  row = @curing_row(exposure) else return 0
  whole_wait / row.drying_time()
}

// Returns the row that the paint cures and dries by, unless it may be too cold for that.
fn Rules.curing_row(self, exposure: Exposure) -> Row? {
  :known(known) = exposure else return none
  steel = fahrenheit(known.coldest_steel)
  if steel < @limits.min_curing { return none }

  try @rows.last_where(row => row.steel <= steel)
}

// Returns how much of the maximum wait passes in a minute, at the fastest. In a gap it may have
// been as hot as the sheet goes, or as any of the gap's records.
pub fn Rules.aging_rate(self, exposure: Exposure) -> Rate {
  claim result == fastest_aging(self, exposure)

  // The paint never ages more slowly than the sheet says for a temperature that the steel reached.
  claim every row in @rows {
    is_reached = if exposure is :known(known) { in_fahrenheit(known.warmest_steel) >= row.steel }
    if row.max_wait is some(wait) and is_reached { result * wait >= whole_wait }
  }

  proof rows_are_ordered(@rows)

  steel = match exposure {
    :known(known) => fahrenheit(known.warmest_steel)
    :gap(some(recorded)) => max(fahrenheit(recorded), @hottest_row().steel)
    :gap(none) => @hottest_row().steel
  }

  row = @rows.first_where(row => row.steel >= steel) else @hottest_row()
  wait = row.max_wait else return 0
  whole_wait.ceil_div(shortened(wait, row.steel, steel))
}

// The painters' rule of thumb: a row's maximum wait halves for each 10 C, or part of 10 C, by which
// the steel is hotter than the row. 10 C is 18 F.
fn shortened(wait: Wait, row_steel: SheetTemperature, steel: SheetTemperature) -> Wait {
  claim result == halved(wait, steel - row_steel)

  if steel <= row_steel { return wait }
  max(1, wait >> (steel - row_steel).units.ceil_div(1800))
}

pub fn Rules.hottest_row(self) -> Row { @rows[@rows.size - 1] }

// Returns whether a coat may go on in this weather, if the one below is ready.
pub fn Rules.is_fit_to_paint(self, conditions: Conditions) -> Bool {
  steel = fahrenheit(conditions.coldest_steel)
  steel >= @limits.min_curing
    and conditions.highest_humidity <= @limits.max_humidity
    and steel - @limits.dew_margin >= fahrenheit(conditions.highest_condensation_point)
}

// The rate of the warmest row that the steel was sure to reach, rounded down.
pub spec fn slowest_curing(rules: Rules, exposure: Exposure) -> Int {
  claim 0 <= result <= whole_wait

  :known(known) = exposure else return 0
  at = rules.rows.find_last_where(row => row.steel <= in_fahrenheit(known.coldest_steel))
    else return 0
  if in_fahrenheit(known.coldest_steel) >= rules.limits.min_curing {
    whole_wait / rules.rows[at].min_wait
  } else {
    0
  }
}

// The same by the row's drying time, which is its minimum wait if it gives none.
pub spec fn slowest_drying(rules: Rules, exposure: Exposure) -> Int {
  claim 0 <= result <= whole_wait

  :known(known) = exposure else return 0
  at = rules.rows.find_last_where(row => row.steel <= in_fahrenheit(known.coldest_steel))
    else return 0
  time = rules.rows[at].dry_in else rules.rows[at].min_wait
  if in_fahrenheit(known.coldest_steel) >= rules.limits.min_curing { whole_wait / time } else { 0 }
}

// The rate for the warmest steel, rounded up.
pub spec fn fastest_aging(rules: Rules, exposure: Exposure) -> Int {
  claim 0 <= result <= whole_wait

  wait = max_wait_at(rules, aging_steel(rules, exposure)) else return 0
  (whole_wait + wait - 1) / wait
}

// The warmest steel. In a gap that's no cooler than the hottest row.
spec fn aging_steel(rules: Rules, exposure: Exposure) -> SheetTemperature {
  hottest = rules.hottest_row().steel
  warmest = exposure.warmest_steel() else return hottest
  recorded = in_fahrenheit(warmest)
  if exposure is :gap(_) and recorded < hottest { hottest } else { recorded }
}

// The maximum wait of the coldest row that the steel doesn't pass. If it passes them all, it's the
// last row's, halved for how far. It's none if it's unlimited.
pub spec fn max_wait_at(rules: Rules, steel: SheetTemperature) -> Int? {
  row = rules.rows[rules.rows.find_where(row => steel <= row.steel) else (rules.rows.size - 1)]
  wait = row.max_wait else return none
  halved(wait, steel - row.steel)
}

// What's left of a wait on steel that's this much hotter than its row.
pub spec fn halved(wait: Wait, over: Fahrenheit) -> Int {
  claim 1 <= result <= wait
  decreases over.units

  if over <= 0 { wait } else { max(1, halved(wait, over - 18) / 2) }
}

// It's a gap, and it has a record as hot as the other's steel if that's hotter than the sheet.
pub spec fn is_gap_over(rules: Rules, gap: Exposure, other: Exposure) -> Bool {
  gap is :gap(hottest)
    and if other.warmest_steel() is some(steel)
        and in_fahrenheit(steel) > rules.hottest_row().steel {
          hottest is some(recorded) and recorded >= steel
        }
}

// No weather cures more slowly than a gap. None ages faster, unless it's hotter than both the sheet
// and the gap's records.
pub proof fn gap_is_the_worst_case(rules: Rules, gap: Exposure, other: Exposure) {
  require gap is :gap(_)
  claim slowest_curing(rules, gap) <= slowest_curing(rules, other)
  claim if is_gap_over(rules, gap, other) {
    fastest_aging(rules, gap) >= fastest_aging(rules, other)
  }

  // A gap ages at least as the hottest row, and no row waits less.
  rows_are_ordered(rules.rows)
}

// Steel that's known to have reached a temperature ages at least as the sheet says for that, by
// the rule of thumb if it's beyond the sheet. A gap does too, and at least as the hottest row.
pub proof fn ages_as_steel_it_reached(rules: Rules, exposure: Exposure, steel: SheetTemperature) {
  spec is_reached = (exposure.warmest_steel() is some(warmest) and in_fahrenheit(warmest) >= steel)
    or (exposure is :gap(_) and rules.hottest_row().steel >= steel)

  claim if is_reached and max_wait_at(rules, steel) is some(wait) {
    fastest_aging(rules, exposure) * wait >= whole_wait
  }

  hotter_waits_no_longer(rules, steel, aging_steel(rules, exposure))
}

proof fn hotter_waits_no_longer(rules: Rules, cooler: SheetTemperature, hotter: SheetTemperature) {
  claim if cooler <= hotter and max_wait_at(rules, cooler) is some(longer) {
    max_wait_at(rules, hotter) is some(wait) and wait <= longer
  }

  rows_are_ordered(rules.rows)
}

pub proof fn hottest_row_cures_fastest(rules: Rules, exposure: Exposure) {
  claim slowest_curing(rules, exposure) * rules.rows[rules.rows.size - 1].min_wait <= whole_wait

  rows_are_ordered(rules.rows)
}

pub proof fn hottest_row_dries_fastest(rules: Rules, exposure: Exposure) {
  claim slowest_drying(rules, exposure) * rules.hottest_row().drying_time() <= whole_wait
}

pub proof fn coldest_row_ages_slowest(rules: Rules, exposure: Exposure) {
  claim if rules.rows[0].max_wait is some(longest) {
    fastest_aging(rules, exposure) * longest >= whole_wait
  }
}

pub proof fn rows_are_ordered(rows: [Row]) {
  require every at in 1..rows.size { may_follow(rows[at - 1], rows[at]) }
  claim every j in 0..rows.size {
    every i in 0..j { may_follow(rows[i], rows[j]) }
  }
}
