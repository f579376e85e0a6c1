# recoat

A library for C that says when another coat of paint may go on. It compiles a paint's data sheet
into curing rules. Then, from one section's readings and forecast, it adds up how far the last coat
has cured, and returns the windows for the next one, or says that sanding is needed first. It
can also say when a whole job can start. The caller keeps the sensors, the clock and the crews.
NOTES.md has the choices that the brief left open.

## Try it
    stet build --lib c recoat.stet -o dist/c
    cc -O2 -iquote dist/c hosts/c/next_coat.c dist/c/librecoat.a -pthread -lm -o dist/next_coat
    dist/next_coat examples/primer.sheet 2027-09-14T15:00 2027-09-14T21:00 examples/sunny.csv examples/shaded.csv

The two times are when the last coat went on, and now. They're in UTC, as is the answer:

    Meadowlark 400 epoxy primer

    examples/sunny.csv is 100% cured, and may be painted in these windows
      window      2027-09-14T21:00 to 2027-09-15T03:00
      window      2027-09-15T15:00 to 2027-09-15T21:33
      ready at    2027-09-14T19:54
      sand from   2027-09-15T21:33

    examples/shaded.csv is 20% cured, and may be painted in these windows
      window      2027-09-15T21:00 to 2027-09-16T03:00
      window      2027-09-16T15:00 to 2027-09-17T03:00
      window      2027-09-17T15:00 to 2027-09-17T21:00
      ready at    2027-09-15T21:00
      sand from   2027-09-18T03:28
      note        180 min have no readings

Each line of a records file has to end with LF or CR LF. If the last doesn't, even a comment, the file
may be cut short, so that line is refused and only the other sections are reported. **A cut between
lines can't be noticed.**

A year has to be four digits, from 1000 to 9999, in records and in arguments. **A wrong year of four
digits may go unnoticed.**

## A whole job
A window only says that one stroke may go on. For a job, give its minutes and the new paint's sheet:

    dist/next_coat --job 180 examples/topcoat.sheet examples/primer.sheet 2027-09-14T15:00 2027-09-14T21:00 examples/sunny.csv

A job may start if all of it lies in a window, and the weather is known to be within the new paint's
limits until its last stroke is dry. Here the night's cold rules out the first window:

    Meadowlark 400 epoxy primer
    Next coat: Bluestem 700 urethane topcoat

    examples/sunny.csv is 100% cured, and may be painted in these windows
      window      2027-09-14T21:00 to 2027-09-15T03:00
      window      2027-09-15T15:00 to 2027-09-15T21:33
      ready at    2027-09-14T19:54
      sand from   2027-09-15T21:33
      job         180 min, may start at these times
      start       2027-09-15T15:00 to 2027-09-15T18:33, dry by 2027-09-15T23:33
      longest job 393 min

Unlike a window's end, the last start is allowed too, and `dry by` is for a job that begins then.
The longest job is the longest that would have a start, whatever length you asked for.

**A job's verdict doesn't allow for its length or its drying.** It may say that sanding will be needed
when a longer forecast would bring a start, or only that there's no start yet when too little time is
left for one.

## A data sheet
    # A line that begins with # is a comment.
    product: Meadowlark 400 epoxy primer
    minimum curing temperature: 5 C
    maximum humidity: 85 %
    dew point margin: 3 C
    at 5 C: 36 h to unlimited
    at 20 C: 12 h to 7 d
    at 40 C: 3.5 h to 36 h

All four settings and at least one row are required, in any order. A row gives the minimum and the
maximum wait at a temperature of the steel, in `min`, `h` or `d`, and may not wait longer than a
colder row.

Each temperature, and the margin, may be in `C` or `F`. One sheet may mix the two, and rows are
compared by the temperatures that they mean:

    minimum curing temperature: 35 F
    dew point margin: 5 F
    at 60 F: 6 h to 30 h

Write `60 F`, `60F`, `60 °F` or `60°F`, in upper or lower case, and the same for `C`. **Only those
spellings are read, so a sheet can't always be copied as it's printed.** `60° F`, `60ºF`, `60℉`, a
typeset minus sign and a no-break space are all refused.

A temperature is from -100 C to 150 C, or -148 F to 302 F. A margin is from 0.1 C to 150 C, or 0.1 F
to 270 F, and is a difference, so 9 F is 5 C. Both are to a tenth of a degree, and neither is rounded
when it's converted. **Readings and forecasts are always in Celsius.**

A row may end with the time until its paint is safe from the weather, written as a wait is:

    at 10 C: 8 h to 5 d, dry in 4 h

That may not be longer than the row's minimum wait, or than a colder row's drying time. Either every
row has one or none does. **On a sheet with none, each row's minimum wait is its drying time.**

On steel that's hotter than the hottest row, that row's maximum wait is halved for each 10 C
(18 F), or part of that, over it, unless it's unlimited. Its minimum wait stays. **The halving is a
rule of thumb, and a row from the paint's maker is better,** so ask for one as hot as your steel gets.

Where the dew point is below 0 C, the margin is kept from the frost point, which is higher.

## Calling it
Times are whole minutes since 1970, temperatures are tenths of a degree Celsius, and humidity is
tenths of a percent, over water even below freezing. dist/c/recoat.h explains each field.

```c
#include <stdio.h>
#include <string.h>
#include "recoat.h"

int main(void) {
  const char *sheet = "product: Quick primer\n"
                      "minimum curing temperature: 5 C\n"
                      "maximum humidity: 85 %\n"
                      "dew point margin: 3 C\n"
                      "at 10 C: 2 h to 3 d\n"
                      "at 30 C: 1 h to 1 d\n";
  recoat_RulesOrBadSheet rules = recoat_compile((recoat_Bytes){(const uint8_t *)sheet, strlen(sheet)});
  if (rules.kind != recoat_RulesOrBadSheet_ok) return 1;  // rules.failed says where and why.

  recoat_Sample reading = {.at = 0, .steel = 215, .air = 200, .humidity = 500};
  recoat_Sample forecast = {.at = 180, .steel = 240, .air = 220, .humidity = 450};
  recoat_Section section = {
      .coated_at = 0,
      .readings = {.samples = {&reading, 1}, .max_spacing = 15},
      .forecast = {.samples = {&forecast, 1}, .max_spacing = 180},
  };
  recoat_PlanOrBadInput plan = recoat_plan(&rules.ok, &section, /* now */ 10);
  if (plan.kind != recoat_PlanOrBadInput_ok) return 1;  // plan.failed says where and why.

  if (plan.ok.hot_minutes > 0) puts("Hotter than the sheet goes: the wait is a rule of thumb.");
  if (plan.ok.verdict == recoat_Verdict_sand_first) puts("Sand first.");
  for (size_t i = 0; i < plan.ok.windows.size; i++) {
    recoat_Window window = plan.ok.windows.data[i];
    printf("Paint from minute %lld to %lld.\n", (long long)window.start, (long long)window.end);
  }

  recoat_drop_Plan(&plan.ok);
  recoat_drop_Rules(&rules.ok);
}
```
That prints `Paint from minute 120 to 180.` For a job, also pass the new paint's rules, which may be
the same ones, and a length from 1 to 525,600 minutes:

```c
recoat_JobOrBadInput job = recoat_plan_job(&rules.ok, &section, /* now */ 10, &topcoat.ok, 180);
if (job.kind != recoat_JobOrBadInput_ok) return 1;  // job.failed says where and why.

for (size_t i = 0; i < job.ok.starts.size; i++) {
  recoat_StartSpan span = job.ok.starts.data[i];
  printf("Start from minute %lld through %lld.\n", (long long)span.first, (long long)span.last);
}

recoat_drop_Job(&job.ok);  // This frees job.ok.plan too, which is the last coat's plan.
```

- If your sensors are finer than a tenth, round the steel down, and the air and the humidity up, as
  hosts/c/next_coat.c does. The nearest tenth may be on the wrong side of a limit. But **rounding the
  steel down can lengthen the maximum wait,** if it's less than 0.1 C over a row or a 10 C step.
- Samples that are more than `max_spacing` minutes apart leave a *gap*. Between closer ones, the
  worse of the two stands for the whole time. A gap ages as the hottest row does, or as the hottest
  record at its ends or forecast inside it, if that's hotter. **A hot record from before the coat can
  age a gap with no warning,** since `hot_minutes` only counts from the coat until the latest time.
- **Keep passing old forecast points:** all that are later than the last reading before the coat, or
  all of them if there's no such reading. They can't stand in for readings, but:
  - One that's later than every reading still counts for all that it warns of. Without it, the time
    from the last reading to the next point may be a gap.
  - One that's inside a gap in the readings, even the gap before the first, counts toward that gap's
    heat and `hot_minutes`, whatever readings come later. Without it, sanding may be put off.
  - You can stop passing one that's *overruled*, by a reading for its own minute or by two around it
    that are within the readings' `max_spacing`.
- The first sample that's impossible, out of order, or a reading later than now is refused by its
  index. What to do before you call again depends on the fault:
  - If only the humidity is bad, and both temperatures can be trusted, **pass the sample with 100%.**
    That keeps its heat, and takes the air to be as wet as it can be.
  - Of two samples that are out of order, the second is named, but either may be wrong. Someone has
    to check both times. **A program mustn't just drop the one that's named.**
  - Leave out any other refused sample, knowing that its warning goes with it.
- `plan` keeps no state, so pass all the readings since the last coat, and the one before it. A
  million samples take about 0.2 s and 110 MB, or 140 MB if all are hotter than the sheet. Threads
  may share one set of rules.
- `plan_job` takes about a tenth longer than `plan`, and 25 MB more for a million samples, however
  long the job or the drying. If every other sample is followed by a gap, it takes half as long again.

## What's proved
A *record* is a reading or a forecast point. The rules for plans and jobs hold for any compiled sheet
and any records, on these terms:
- The weather is what the records say, in the tenths that you pass. A forecast point that's overruled
  is left out, and any other that's earlier than the last reading counts only for its heat.
- The dew and frost points are as the library works them out, which is only tested.
- Each minute's share of a wait or a drying time is rounded to the safe side. So a wait such as 37 h
  can cost a minute of curing or aging. That it costs no more is only tested.

### Plans
The claims are on `plan` in recoat.stet, in proved.stet, and in src/curing.stet, src/rules.stet and
src/timeline.stet.
- A minute is in a window just when it isn't in the past, the minimum wait is over, the maximum
  hasn't run out, and the weather is known and within the sheet's limits. So no window has a minute
  of a gap. Windows are in order, and no two touch.
- A minute only cures, or is in a window, if it's between two records that are no further apart than
  the larger `max_spacing`.
- No window has a minute for which the nearest record on either side is too humid, too cold, too
  near the dew point or, where that's below 0 C, too near the frost point. From the last reading to
  the next forecast point, each point that has come due in between counts too.
- The earliest and latest times are the minutes at which the waits are used up. The verdict is
  `sand_first` just when the latest has come, and `paint` just when there's a window.
- Whatever the weather, no window begins before the shortest wait on the sheet is over, or lasts
  past the longest.
- Time below the minimum curing temperature, or in a gap, adds nothing toward readiness. No coat is
  ready before it has been warm for the shortest wait on its sheet.
- A coat never cures faster than the warmest row that its steel stayed at or above, and never ages
  more slowly than a row that its steel reached.
- Over the hottest row, the maximum wait is halved as above, in whole minutes and never below one.
- Once the steel has stayed at or above a temperature for longer than the maximum wait there, halved
  or not, there's never another window.
- A gap ages as the hottest row does, or as the hottest record at its ends or inside it if that's
  hotter, whatever readings come later. So if a gap in the readings since the coat has outlasted the
  maximum wait of a point that was forecast inside it, the verdict is `sand_first`.
- If records go missing and each leaves a gap, the coat is ready no sooner. If **none of them was
  hotter than the hottest row,** it also needs sanding no later, and its windows gain no minute.
  Losing a hotter one can put sanding off.
  - A missing reading leaves a gap if the one before it is more than the readings' `max_spacing`
    from the next, and from now.
  - A missing forecast point leaves a gap if the records on either side of it are more than the
    larger `max_spacing` apart.
- `hot_minutes` is above zero if any record from the coat until the latest time is hotter than the
  hottest row.
- A plan is refused just when a number is out of range, samples are out of order, or a reading is
  later than now. The input that a refusal names has the fault that it gives.
- If a sample is named, none before it in its series is at fault. So a reading that's later than now
  is never blamed on another. But `out_of_order` only means that a sample isn't later than the one
  before it, and **the wrong time may be that one's.**

### Jobs
The claims are on `plan_job` in recoat.stet, in proved.stet, and in src/starts.stet and
src/rules.stet.
- A minute is a start just when the whole job lies in a window of the last coat's plan, and the
  weather is known and within the new paint's limits from the start until the coat is dry. The spans
  are in order, and no two touch.
- Drying is counted from the job's end, by the warmest row that the steel stayed at or above.
- A span's dry time is just when a job at its last start is dry. That's at least the sheet's
  shortest drying time after the job's end, and never later than the forecast's last point.
- From a span's first start until its dry time, each minute is between two records that are no
  further apart than the larger `max_spacing`. The nearest record on either side is within the new
  paint's limits, with the same records counted as for a window.
- A job of the longest length has a start, unless that's 0, and no longer one has.
- The verdict is `paint` just when there's a start, and `sand_first` just when the latest time has
  come. The job's plan is the one that `plan` returns.
- A job is refused just when its length is out of range, or a plan would be refused. A refusal names
  the length, or else an input that's at fault, as a plan's does.

### Sheets
**Reading a line is only tested.** That covers its words, numbers and units, and whether a number is
converted as a temperature or as a margin. These rules take each line as it was read. The claims are
in src/sheet.stet and src/units.stet.
- The rules have every row and setting that a line gives, and no others. Their rows go from cold to
  hot, none waits longer than a colder one, and each maximum wait is longer than its minimum.
- No drying time is longer than its row's minimum wait, or than a colder row's drying time. Either
  every row has one or none does.
- A sheet is refused just when a line can't be read, a setting or a row's temperature is given
  twice, a row waits or dries for longer than a colder one, only some rows have a drying time, or
  something that's required is missing. The line that a refusal names has the fault that it gives.
- Converting a temperature or a margin, from either unit, rounds nothing and refuses just what's out
  of range. So 68 F and 20 C come out the same, and a warmer temperature always comes out warmer.
- If two accepted sheets come out the same line for line, whatever their units, they get the same
  rules. Plans and jobs see only the rules.
- A number in Celsius is compared with the steel, the dew point and each 10 C step just as if nothing
  had been converted. That Fahrenheit changes no whole plan for a Celsius sheet is only tested.

No input causes an overflow or an index out of range in the library's own code.

## What's only tested
- Reading one line of a sheet: its words, numbers and units, and whether it can be read at all,
  which a row can't if its own times are out of order. Tests read back every value of each limit,
  in Celsius and in Fahrenheit, and generated sheets in each unit of time and in any order.
- The dew point, which comes from the Magnus formula and is rounded up to a tenth. Its range is
  checked on every call. Tests try every temperature and humidity that's accepted against that
  formula run backward, and against the Hyland-Wexler equation. By the latter it's never over 0.1 C
  too low. In air from -30 C to 50 C at 20% or more, it's never over 0.2 C too high.
- The frost point, which comes from the Magnus formula over ice and is checked in the same ways,
  wherever the dew point is below 0 C. It keeps to the same bounds, except in air below -50 C, where
  it may be up to 1.4 C too low.
- That no humidity gives a higher dew or frost point than 100% does, at every air temperature.
- The numbers in `gap_minutes`, `hot_minutes` and `cured_percent`, the choice between
  `no_window_yet` and `will_need_sanding`, and how little a rounded wait or drying time loses. Whole
  plans and jobs are compared with a model that goes a minute at a time, on generated weather and
  sheets in either unit or both.
- The C interface and the small caller, by test/hosts.sh. That covers its rounding of records to
  tenths, a records file that's cut at every byte, and times with characters missing.

A sensor that's stuck at a plausible value isn't detected. Running out of memory ends the process,
unless the call is inside `recoat_TRY`.
