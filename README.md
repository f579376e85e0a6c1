# recoat

This library tells a C program when another coat of paint may go on. It compiles a paint's data
sheet into rules. Then, from the readings and the forecast for one section of a tower, it adds up
how far the last coat has cured. It returns the windows for the next coat, or says that sanding is
needed first. Your program keeps the sensors, the clock and the crews.

Read the [limits](#limits) before you rely on an answer. NOTES.md has the finer rules.

## Try it
Build the library and its small caller, which reads sheets and records from files:

    stet build --lib c recoat.stet -o dist/c
    cc -O2 -iquote dist/c hosts/c/next_coat.c dist/c/librecoat.a -pthread -lm -o dist/next_coat

Give it a sheet, the time of the last coat, the time now, and a file for each section. All times are
in UTC.

```sh
dist/next_coat examples/primer.sheet 2027-09-14T15:00 2027-09-14T21:00 examples/sunny.csv examples/shaded.csv
```
```text
Meadowlark 400 epoxy primer

examples/sunny.csv is 100% cured, and may be painted in these windows
  window      2027-09-14T21:00 to 2027-09-15T03:00
  window      2027-09-15T15:00 to 2027-09-15T21:33
  ready at    2027-09-14T19:54
  sand from   2027-09-15T21:33

examples/shaded.csv is 20% cured, and may be painted in these windows
  window      2027-09-15T21:00 to 2027-09-16T03:00
  window      2027-09-16T15:00 to 2027-09-17T03:00
  window      2027-09-17T15:00 to 2027-09-17T21:00
  ready at    2027-09-15T21:00
  sand from   2027-09-18T03:28
  note        180 min have no readings
```

A window only says that one stroke may go on. For a whole job, give its minutes and the new paint's
sheet. Here the night's cold would reach the wet paint, which rules out the first window.

```sh
dist/next_coat --job 180 examples/topcoat.sheet examples/primer.sheet 2027-09-14T15:00 2027-09-14T21:00 examples/sunny.csv
```
```text
Meadowlark 400 epoxy primer
Next coat: Bluestem 700 urethane topcoat

examples/sunny.csv is 100% cured, and may be painted in these windows
  window      2027-09-14T21:00 to 2027-09-15T03:00
  window      2027-09-15T15:00 to 2027-09-15T21:33
  ready at    2027-09-14T19:54
  sand from   2027-09-15T21:33
  job         180 min, may start at these times
  start       2027-09-15T15:00 to 2027-09-15T18:33, dry by 2027-09-15T23:33
  longest job 393 min
```

Unlike a window's end, the last start is allowed too, and `dry by` is for a job that begins then.
The longest job is the longest that would have a start, whatever length you asked for.

## Call it from C
Times are whole minutes since 1970, temperatures are tenths of a degree Celsius, and humidity is
tenths of a percent, over water even below freezing. dist/c/recoat.h explains each field. Build this
program as you built the small caller.

```c
#include <stdio.h>
#include <stdlib.h>
#include <string.h>
#include "recoat.h"

static recoat_Rules compile(const char *sheet) {
  recoat_RulesOrBadSheet rules = recoat_compile((recoat_Bytes){(const uint8_t *)sheet, strlen(sheet)});
  if (rules.kind != recoat_RulesOrBadSheet_ok) exit(1);  // rules.failed says where and why.
  return rules.ok;
}

#define LIMITS "minimum curing temperature: 5 C\nmaximum humidity: 85 %\ndew point margin: 3 C\n"

int main(void) {
  recoat_Rules primer = compile("product: Primer\n" LIMITS "at 10 C: 2 h to 3 d\nat 30 C: 1 h to 1 d\n");
  recoat_Rules topcoat = compile("product: Topcoat\n" LIMITS "at 10 C: 8 h to 5 d, dry in 1 h\n");

  int64_t now = 10;
  recoat_Sample readings[] = {{.at = 0, .steel = 215, .air = 200, .humidity = 500}};
  recoat_Sample forecast[] = {{.at = 180, .steel = 240, .air = 220, .humidity = 450},
                              {.at = 360, .steel = 230, .air = 210, .humidity = 480}};
  recoat_Section section = {
      .coated_at = 0,
      .readings = {.samples = {readings, 1}, .max_spacing = 15},
      .forecast = {.samples = {forecast, 2}, .max_spacing = 180},
  };

  recoat_PlanOrBadInput plan = recoat_plan(&primer, &section, now);
  if (plan.kind != recoat_PlanOrBadInput_ok) return 1;  // plan.failed says where and why.
  if (plan.ok.hot_minutes > 0) puts("Hotter than the sheet goes: the wait is a rule of thumb.");
  if (plan.ok.verdict == recoat_Verdict_sand_first) puts("Sand first.");
  for (size_t i = 0; i < plan.ok.windows.size; i++) {
    recoat_Window window = plan.ok.windows.data[i];
    printf("Paint from minute %lld to %lld.\n", (long long)window.start, (long long)window.end);
  }

  // This job takes 90 minutes. The new paint may also be the same as the last.
  recoat_JobOrBadInput job = recoat_plan_job(&primer, &section, now, &topcoat, 90);
  if (job.kind != recoat_JobOrBadInput_ok) return 1;  // job.failed says where and why.
  for (size_t i = 0; i < job.ok.starts.size; i++) {
    recoat_StartSpan span = job.ok.starts.data[i];
    printf("Start from minute %lld through %lld.\n", (long long)span.first, (long long)span.last);
  }

  recoat_drop_Job(&job.ok);  // This frees job.ok.plan too, which is the last coat's plan.
  recoat_drop_Plan(&plan.ok);
  recoat_drop_Rules(&topcoat);
  recoat_drop_Rules(&primer);
}
```
```text
Paint from minute 120 to 360.
Start from minute 120 through 210.
```

The library keeps no state, so pass all the readings since the last coat, and the one before it.
Threads may share one set of rules. If your sensors are finer than a tenth, round the steel down,
and the air and the humidity up, as the small caller does. The nearest tenth may be on the wrong
side of a limit.

### Gaps
A *record* is a reading or a forecast point. Records that are more than `max_spacing` minutes apart
leave a *gap*. Between closer ones, the worse of the two stands for the whole time. A gap doesn't
cure the coat. It ages it as the sheet's hottest row does, or as the hottest record at its ends or
forecast inside it, if that's hotter.

### Old forecast points
Keep passing every point that's later than the last reading before the coat, or all of them if
there's no such reading. They can't stand in for readings, but they still matter.
- One that's later than every reading counts for all that it warns of, from the last reading to the
  next point. Without it, that time may be a gap.
- One that's inside a gap in the readings, even the gap before the first, counts only toward that
  gap's heat and `hot_minutes`, whatever readings come later. Without it, sanding may be put off.
- You can stop passing one that's *overruled*, by a reading for its own minute or by two around it
  that are within the readings' `max_spacing`. It's ignored even if they're drier or cooler.

### Refused samples
The first sample that's impossible, out of order, or a reading later than now is refused by its
index. What to do before you call again depends on the fault.
- If only the humidity is bad, and both temperatures can be trusted, pass the sample with 100%. That
  keeps its heat, and takes the air to be as wet as it can be.
- Of two samples that are out of order, the second is named, but either may be wrong. Someone has to
  check both times, so a program mustn't just drop the one that's named.
- Leave out any other refused sample, knowing that its warning goes with it.

## Write a data sheet
    # A line that begins with # is a comment.
    product: Meadowlark 400 epoxy primer
    minimum curing temperature: 5 C
    maximum humidity: 85 %
    dew point margin: 3 C
    at 5 C: 36 h to unlimited
    at 20 C: 12 h to 7 d
    at 40 C: 3.5 h to 36 h

All four settings and at least one row are required, in any order, and none may be given twice.
Temperatures are the steel's. For a coat to go on, the steel has to reach the minimum curing
temperature and be at least the margin above the dew point, and the air may not be over the maximum
humidity. Where the dew point is below 0 C, the margin is kept from the frost point, which is
higher.

A row gives the minimum wait and a longer maximum wait, in `min`, `h` or `d`, and may not wait
longer than a colder row. Between two rows, the minimum wait is the colder one's, and the maximum is
the warmer one's.

A row may end with the time until its paint is safe from the weather, written as a wait is:

    at 10 C: 8 h to 5 d, dry in 4 h

That may not be longer than the row's minimum wait, or than a colder row's drying time. Either every
row has one or none does. On a sheet with none, each row's minimum wait is its drying time.

Each temperature, and the margin, may be in `C` or `F`, and one sheet may mix the two. Write `60 F`,
`60F`, `60 °F` or `60°F`, in upper or lower case, and the same for `C`. A margin is a difference, so
9 F is 5 C. Nothing is rounded when it's converted, and rows are compared by the temperatures that
they mean.

On steel that's hotter than the hottest row, that row's maximum wait is halved for each 10 C (18 F),
or part of that, over it, unless it's unlimited. It's rounded down to whole minutes, but never below
one. The minimum wait stays, so the maximum can run out before the coat is ready.

## Limits
### What an answer can miss
- Halving the maximum wait is a rule of thumb. A row from the paint's maker is better, so ask for
  one that's as hot as your steel gets.
- A hot record from before the coat can age a gap with no warning, since `hot_minutes` only counts
  from the coat until the latest time.
- Losing a record that was hotter than the hottest row can put sanding off.
- A sensor that's stuck at a plausible value isn't detected. Nor is a missing record, unless it
  leaves a gap.
- A job's verdict doesn't allow for its length or its drying. It may say that sanding will be needed
  when a longer forecast would bring a start, or only that there's no start yet when too little time
  is left for one.
- Rounding the steel down can lengthen the maximum wait, if it's less than 0.1 C over a row or a
  10 C step.
- A wait or a drying time of up to 36 whole minutes, hours or days is counted exactly, as are most
  round ones. Others, such as 37 h or a halved wait of 67 min, can cost a minute on the safe side.
- The dew and frost points come from the Magnus formula, and are rounded up to a tenth. By the
  Hyland-Wexler equations they're never over 0.1 C too low, except that in air below -50 C the frost
  point may be up to 1.4 C too low. In air from -30 C to 50 C at 20% or more, they're never over
  0.2 C too high.

### What is accepted
- A sheet can't always be copied as it's printed, since only the spellings above are read. `60° F`,
  `60ºF`, `60℉`, a typeset minus sign and a no-break space are all refused, with the message for a
  temperature that's out of range.
- A temperature is from -100 C to 150 C, or -148 F to 302 F. A margin is from 0.1 C to 150 C, or
  0.1 F to 270 F. Both are to a tenth of a degree. Readings and forecasts are always in Celsius.
- A humidity is from 0.1% to 100%, since 0% is the mark of a dead sensor.
- A wait or a drying time is whole minutes, up to 100 years. A job takes 1 to 525,600 minutes.
- In the small caller, each line of a records file has to end with LF or CR LF. If the last doesn't,
  even a comment, the file may be cut short, so that line is refused and only the other sections are
  reported. A cut between lines can't be noticed.
- In the small caller, a year has to be four digits, from 1000 to 9999, in records and in arguments.
  A wrong year of four digits may go unnoticed.

### Time and memory
- A plan for a million samples takes about 0.2 s and 110 MB, or 140 MB if all are hotter than the
  sheet.
- A job takes about a tenth longer than a plan, and 25 MB more for a million samples, however long
  the job or the drying. If every other sample is followed by a gap, it takes half as long again.
- Running out of memory ends the process, unless the call is inside `recoat_TRY`.

## What is proved
These promises hold for any compiled sheet and any records. They take the weather to be what the
records say, in the tenths that you pass, with old forecast points counted as above. They take the
dew and frost points as the library works them out, and waits as it rounds them to the safe side.

1. You're never told to paint before the minimum wait is over. Time below the minimum curing
   temperature, or in a gap, never counts toward it.
2. You're never told to paint after the maximum wait has run out, with that wait halved for heat and
   gaps aged as above. From then on, the verdict is `sand_first`.
3. No window has a minute of a gap, or one for which the nearest record on either side is too humid,
   too cold, or too near the dew or frost point.
4. Every minute from now on is offered if the minimum wait is over, the maximum hasn't run out, and
   the weather is known and within the sheet's limits.
5. A job's start is offered just when the whole job lies in a window, and the weather is known to
   suit the new paint until its last stroke is dry. Drying is counted from the job's end, by the
   warmest row that the steel stayed at or above.

The rest of what's proved matters more to a programmer.
- Windows and spans of starts are in order, and no two touch. A job of the longest length has a
  start, unless that's 0, and no longer one has.
- If records go missing and each leaves a gap, the coat is ready no sooner. Unless one was hotter
  than the hottest row, it also needs sanding no later, and its windows gain no minute. A missing
  reading leaves a gap if the one before it is more than the readings' `max_spacing` from the next,
  and from now. A missing point does if the records around it are more than the larger `max_spacing`
  apart.
- `hot_minutes` is above zero if a record from the coat until the latest time is hotter than the
  hottest row, and isn't overruled.
- A plan or a job is refused just when a number is out of range, samples are out of order, or a
  reading is later than now. The input that's named has that fault, and no sample before it in its
  series has any.
- Taking each line of a sheet as it was read, the rules have just the rows and settings that the
  lines give, and a refusal names a fault that the sheet has. Converting a unit rounds nothing, and
  two accepted sheets that come out the same line for line get the same rules, whatever their units.
- No input causes an index out of range or an overflow in the library's own code, apart from two
  sums in src/progress.stet that are only checked as they run.

The claims are on `plan` and `plan_job` in recoat.stet, in proved.stet, and in src/.
`stet prove --thorough` proves them, and `stet prove --list-claims -v` prints them all.

## What is only tested
- Reading a line of a sheet is only tested. That covers its words, numbers and units, whether it can
  be read at all, and whether a number is taken for a temperature or a margin.
- The dew and frost points are tested at every temperature and humidity that's accepted, and their
  range is checked on every call. It's also tested that no humidity gives a higher one than 100%
  does.
- Whole plans and jobs are compared with a model that goes a minute at a time, in tests/model.tests.
  Only tests cover the numbers in `gap_minutes`, `hot_minutes` and `cured_percent`, the choice
  between `no_window_yet` and `will_need_sanding`, that a rounded wait costs at most a minute, and
  that converting a Celsius sheet changes none of its plans.
- The C interface, the small caller and the examples on this page are tested by test/hosts.sh.

`stet test --thorough --scripts` runs all the tests.
