# Notes

## Open questions
The spec is silent on these. Each has the answer that the library gives today.

1. **How long is the maximum wait on steel that's hotter than the sheet's hottest row?** That row is
   taken to mean "this or hotter". The true wait may be shorter, so a plan counts such minutes in
   `hot_minutes`, and a sheet for a sunny side should have a row as hot as its steel gets. So
   steel at 80 C is offered the windows of the example's 55 C row, with a warning. The alternative is
   to offer no window once the steel has been hotter than the sheet.
2. **What are the waits between two rows?** They aren't interpolated, since the sheet promises
   nothing there. The minimum wait is the colder row's, and the maximum wait is the warmer row's.
3. **How slow and how fast is a gap?** It may have been too cold to cure, so it adds nothing toward
   readiness. It uses up the maximum wait as the sheet's hottest row does.
4. **May a coat go on steel that's below the minimum curing temperature?** No.
5. **Does damp weather slow or spoil the coat that's curing?** No. The moisture limits only decide
   when the next coat may go on.
6. **Which is believed, if a reading and a forecast point are for the same minute?** The reading,
   even if it's the drier one. A reading overrules all that was forecast for its minute or before.
   The alternative is to take the worse of the two until the next reading.
7. **Should the margin be kept from the frost point, below freezing?** It's kept from the dew point
   over water. Frost forms about 1 C above that at -10 C and 2 C above it at -20 C, so a sheet for
   freezing steel needs a margin that allows for it. With a margin of 1 C, in air at -10 C and 85%,
   steel at -11 C is offered though frost forms at -10.7 C. The alternative is to use the higher point.
8. **Should a hole in the forecast lead to `will_need_sanding`?** It does if the maximum wait runs out
   before the forecast's last point, though the hole is only assumed to be hot and unfit. With no
   forecast at all, the verdict is `no_window_yet`. The alternative is to give that for a hole too.
9. **Should a reading that's missing or stuck be noticed?** Only by `max_spacing`. A reading whose
   neighbors are within it leaves no gap, and they speak for that time even if it was worse. So set it
   to the sensors' own interval. A sensor that repeats a plausible value is believed. The alternative
   is to treat a long run of equal readings as a gap, which would need a limit from the owner.

## Rules that must always hold
1. I'm never told to paint before the last coat has had its minimum wait.
2. Time below the minimum curing temperature never counts toward readiness.
3. I'm never told to paint after the maximum wait has run out. I'm told to sand first.
4. A gap in the readings is assumed slow for the earliest time and fast for the latest.
5. No window includes a minute when the steel is too near the dew point, the air is too humid, or
   nobody knows the weather.
6. Every minute that's fit for painting is offered to me.
7. A sheet or a reading that makes no sense is refused, and I'm told which line or reading it was.

## Other rules
- Temperatures in a sheet are the steel's. The air's is used only for the dew point, which is taken
  over water even below freezing.
- Steel that's exactly at the minimum curing temperature or the dew point margin is fit for painting,
  and so is air that's exactly at the maximum humidity.
- Between two samples, the colder steel is compared with the higher dew point, even if those come
  from different samples.
- Steel that's colder than every row doesn't cure, and ages as the coldest row does. Cold time uses
  up the maximum wait like any other.
- A forecast point for now or earlier never stands in for a reading. If it's later than the last
  reading, it counts with that reading and the next point, and the worst of them stands for all the
  time between those two. Otherwise it's checked and then ignored.
- The last reading is joined to the next forecast point if the reading is within the readings'
  `max_spacing` of now, the point is within the forecast's, and the point is within the larger of the
  two of the record before it. That record is the reading, or a point that has come due since.
  Otherwise the time between is a gap. So a window includes the present minute only if a recent
  reading allows it.
- A wait of up to 36 whole minutes, hours or days is counted exactly, as are most round ones. Others,
  such as 37 h, are rounded to the safe side, which costs at most a minute of curing or aging.
- A coat may be planned for the future. Weather from before it counts for nothing.
- A humidity of 0% is refused, as the mark of a dead sensor.
- A sheet's dew point margin has to be above zero, each maximum wait has to be longer than its
  minimum, and no wait may be over 100 years.
- A sheet's lines end with LF or CR LF. Any other line break inside a line is refused, even in a
  comment, since it could hide a row.
- A wait has to come to whole minutes.
- The small caller rounds the steel down to a tenth, so steel that's less than 0.1 C over a row ages
  as that row does.
