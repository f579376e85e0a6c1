# Notes

## Open questions
None.

## Rules that must always hold
1. I'm never told to paint before the last coat has had its minimum wait.
2. Time below the minimum curing temperature never counts toward readiness.
3. I'm never told to paint after the maximum wait has run out, with that wait shortened for
   steel that's hotter than the sheet. I'm told to sand first.
4. A gap in the readings is assumed slow for the earliest time and fast for the latest. It never
   ages more slowly than the hottest row, or than the records at its ends.
5. No window includes a minute when the steel is too near the dew point or the frost point, the air
   is too humid, or nobody knows the weather.
6. Every minute that's fit for painting is offered to me.
7. A sheet or a reading that makes no sense is refused, and I'm told which line or reading it was.
8. I'm never given a start unless the whole job lies in a window, and the weather is known to suit
   the new paint until its last stroke is dry.
9. Every start that meets those terms is offered to me.
10. A sheet in Fahrenheit gets the same answers as one in Celsius that gives the same temperatures.
11. Letting sheets be in Fahrenheit changes no answer for a sheet that's all in Celsius.
12. A gap never ages more slowly than the heat that was forecast inside it, even once the sensor is
    back.
13. A reading that's later than now is never blamed on another.
14. The small caller never plans from part of a line, or part of a year.

## Other rules
- Waits between two rows aren't interpolated. The minimum wait is the colder row's, and the maximum
  wait is the warmer row's.
- On steel that's hotter than the hottest row, that row's maximum wait is halved for each 10 C, or
  part of 10 C, by which the steel is over it. It's rounded down to whole minutes, but never below
  one, and an unlimited wait stays unlimited. The minimum wait stays that row's, so the maximum can
  run out before the coat is ready.
- A gap adds nothing toward readiness, and ages at least as the hottest row does. If a record at
  either end is hotter than that row, or a forecast point inside it, the whole gap ages as the
  hottest of those does. That includes the time before the first record and after the last. A lone
  reading, or a lone point that's still to come, ends one gap and begins another.
- `hot_minutes` counts just a hot record's own minute of a gap, and only from the coat until the
  latest time. So a hot record from before the coat, or after that time, can age a gap by the rule of
  thumb with no warning.
- Records that are lost and leave a gap never help, if they were no hotter than the hottest row.
- Only `max_spacing` shows that a reading is missing. If its neighbors are within it, they speak for
  that time even if it was worse. A sensor that repeats a plausible value is believed.
- A forecast point is overruled by a reading for its own minute, or by two around it that are within
  the readings' `max_spacing`, even if they're drier or cooler. It's then checked and ignored. Any
  other point that's earlier than the last reading is inside a gap, and counts only toward that gap's
  heat and its hot minutes.
- The verdict is `will_need_sanding` if the maximum wait runs out with no window by the forecast's
  last point, even if a hole in the forecast is the cause. With no forecast it's `no_window_yet`.
- No coat may go on steel that's below the minimum curing temperature.
- Damp weather doesn't slow or spoil the coat that's curing. The moisture limits only decide when the
  next coat may go on.
- Temperatures in a sheet are the steel's. The air's is used only for the dew and frost points.
- Where the dew point is below 0 C, the margin is kept from the frost point, which is higher,
  whatever the air's own temperature. Humidity is always given over water.
- The frost point is the Magnus formula's even in air below -50 C, where it's up to 1.4 C too low.
- Steel that's exactly at the minimum curing temperature or the dew point margin is fit for painting,
  and so is air that's exactly at the maximum humidity.
- Between two samples, the colder steel is compared with the higher dew or frost point, even if
  those come from different samples.
- Steel that's colder than every row doesn't cure, and ages as the coldest row does. Cold time uses
  up the maximum wait like any other.
- A forecast point for now or earlier never stands in for a reading. If it's later than the last
  reading, it counts with that reading and the next point, and the worst of them stands for all the
  time between those two.
- The last reading is joined to the next forecast point if the reading is within the readings'
  `max_spacing` of now, the point is within the forecast's, and the point is within the larger of the
  two of the record before it. That record is the reading, or a point that has come due since.
  Otherwise the time between is a gap. So a window includes the present minute only if a recent
  reading allows it.
- A wait of up to 36 whole minutes, hours or days is counted exactly, as are most round ones. Others,
  such as 37 h, are rounded to the safe side, which costs at most a minute of curing or aging. That
  goes for a halved wait too, such as 67 min, and for a drying time.
- A coat may be planned for the future. Time before it counts for nothing, but a record from before
  it still speaks for the time until the next one, even in a gap.
- A refusal names the first reading that's at fault, and a forecast point only if no reading is. One
  that's both impossible and later than now is refused as impossible.
- A humidity of 0% is refused, as the mark of a dead sensor.
- A sheet's dew point margin has to be above zero, each maximum wait has to be longer than its
  minimum, and no wait may be over 100 years.
- A sheet's Fahrenheit is never rounded to a tenth of a degree Celsius. 60 F is between 15.5 C and
  15.6 C, so steel at 15.5 C is colder than that row, steel at 15.6 C is warmer, and a row at either
  isn't a repeat of it. The 18 F steps above the hottest row are counted from just where it is.
- Only the spellings of a temperature that README.md lists are read, so a sheet can't always be copied
  as it's printed. Any other gets the message for a temperature that's out of range.
- A sheet's lines end with LF or CR LF. Any other line break inside a line is refused, even in a
  comment, since it could hide a row.
- A wait or a drying time has to come to whole minutes.
- If only some of a sheet's rows have a drying time, it's refused at the first row that has none.
- Drying is counted from the job's end, by the colder of two records and then the colder of two rows.
  Steel that's colder than every row doesn't dry, but it may be painted if it's within the limits.
- Once a job has ended, the last coat's limits and its maximum wait no longer matter.
- The longest job isn't capped, so a forecast with over a year of unbroken fit weather can give one
  that would be refused as a length.
- A job's verdict is chosen just as a plan's is, and doesn't allow for its length or its drying. So
  it's `will_need_sanding` if the forecast reaches the latest time but ends before the coat could
  dry, though a longer forecast may bring a start. And it's `no_window_yet` if the forecast ends
  before the latest time, even when too little of the maximum wait is left for the job.
- If a job's length and some other input are both at fault, the refusal names the length.
- The small caller rounds the steel down to a tenth, so steel that's less than 0.1 C over a row ages
  as that row does, which can lengthen the maximum wait. The same goes for each 10 C step above the
  hottest row. A limit in Fahrenheit may lie between two tenths, and then the steel has to reach the
  higher: 1.7 C for 35 F.
