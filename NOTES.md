# Notes

## Open questions
None.

## Rules that must always hold
1. I'm never told to paint before the last coat has had its minimum wait.
2. Time below the minimum curing temperature never counts toward readiness.
3. I'm never told to paint after the maximum wait has run out, with that wait shortened for
   steel that's hotter than the sheet. I'm told to sand first.
4. A gap in the readings is assumed slow for the earliest time and fast for the latest. It never
   ages more slowly than the hottest row, the records at its ends, or the heat that was forecast
   inside it, even once the sensor is back.
5. No window includes a minute when the steel is too near the dew point or the frost point, the air
   is too humid, or nobody knows the weather.
6. Every minute that's fit for painting is offered to me.
7. A sheet or a reading that makes no sense is refused, and I'm told which line or reading it was.
   A reading that's later than now is never blamed on another.
8. I'm given a start just when the whole job lies in a window, and the weather is known to suit the
   new paint until its last stroke is dry.
9. A sheet in Fahrenheit gets the same answers as one in Celsius that gives the same temperatures.
10. The small caller never plans from part of a line, or part of a year.

## Other rules
These are the ones that neither SPEC.md nor README.md gives.

### Weather
- Damp weather doesn't slow or spoil the coat that's curing. The moisture limits only decide when the
  next coat may go on.
- The air's temperature is used only for the dew and frost points. It's the dew point that has to be
  below 0 C for the frost point to count, and not the air.
- Between two samples, the colder steel is compared with the higher dew or frost point, even if
  those come from different samples.
- Steel that's colder than every row doesn't cure or dry, but it may be painted if it's within the
  limits. It ages as the coldest row does, since cold time uses up the maximum wait like any other.
- A limit in Fahrenheit may lie between two tenths of a degree Celsius, and then the steel has to
  reach the higher: 1.7 C for 35 F.
- The time before the first record, and after the last, is a gap. A lone reading, or a lone point
  that's still to come, ends one gap and begins another.
- Of a gap, `hot_minutes` counts just each hot record's own minute. So a hot record from after the
  latest time can also age a gap with no warning.
- The last reading is joined to the next forecast point if the reading is within the readings'
  `max_spacing` of now, the point is within the forecast's, and the point is within the larger of the
  two of the record before it. That record is the reading, or a point that has come due since.
  Otherwise the time between is a gap. So a window includes the present minute only if a recent
  reading allows it.
- A coat may be planned for the future. Time before it counts for nothing, but a record from before
  it still speaks for the time until the next one, even in a gap.

### Verdicts and jobs
- With no window, the verdict is `will_need_sanding` if the maximum wait is still to run out and does
  so by the forecast's last point, even if a hole in the forecast is the cause. If it lasts longer, or
  there's no forecast, it's `no_window_yet`. A job's verdict is chosen in the same way, by its starts.
- Once a job has ended, the last coat's limits and its maximum wait no longer matter.
- The longest job isn't capped, so a forecast with over a year of unbroken fit weather can give one
  that would be refused as a length.

### Refusals
- A refusal names a job's length before any other input, and a forecast point only if no reading is
  at fault. A reading that's both impossible and later than now is refused as impossible.
- A forecast point that's overruled is still checked, and can be refused.
- A sheet's lines end with LF or CR LF. Any other line break inside a line is refused, even in a
  comment, since it could hide a row.
- If only some of a sheet's rows have a drying time, it's refused at the first row that has none.
