# Reviews

## 2027-01-07, at d3f08bc
One bug was found, in which reading a refusal names. No plan or job was wrong for the records given.

### What I tried
All of it went through the C interface or the small caller.
- 60,000 random plans and jobs against a model of my own, written from NOTES.md in exact fractions.
  They had sheets in mixed units, steel at and beside each limit and 10 C step, frost, gaps, forecast
  points that had come due, and coats in the future. Every field agreed.
- 300,000 Celsius sheets with random slips, through this build and the one from before Fahrenheit.
  Both refused the same ones by the same line and fault, and gave the other 12,151 the same job.
- Odd units and spaces, huge numbers, an empty sheet, a sheet given twice, no records, and the
  largest times, spacings and job. Nothing panicked.
- Jobs on a million samples: steady, all come due, with 250,000 windows, and full of gaps. Each took
  under a second.
- README.md's two commands, and the caller on a missing file, a folder and a file cut short.

### Bug 1: a reading that's dated in the future is blamed on the good reading after it
**Input.** In a copy of examples/sunny.csv, change the year of the reading for 2027-09-14T17:00 to
2028, and run README.md's first command on it.

**Right answer.** The refusal names the reading for 2028-09-14T17:00, as later than now. It's the
only one that makes no sense, and rule 7 in NOTES.md says "I'm told which line or reading it was".

**What it did.** It named the next reading, which is sound:

    reading for 2027-09-14T18:00: the time isn't later than that of the sample before it

**The harm.** README.md says of a refused sample, "Leave it out and call again." A scheduler that
does so throws away every good reading after the bad one, and can be told to paint a coat that needs
sanding:
- The sheet has 5 C, 85 % and 3 C, and the rows `at 10 C: 24 h to 14 d` and `at 40 C: 2 h to 32 h`.
  The coat went on at 0, now is 720, both spacings are 60, and the air is always 25 C and 40%.
- There's a reading each hour from 0 to 720, and a forecast point each hour from 780 to 2400. The
  steel is 65 C from 300 through 540, and otherwise 40 C. The reading for 180, at index 3, is dated
  a year late, at 525,780.
- With just that reading left out, the verdict is `sand_first`, and the latest time is 450.
- But `plan` refuses index 4 as `out_of_order` nine times, and only then index 3 as `in_the_future`.
  With those ten left out, the verdict is `paint`, with the window 780 to 1920 and no hot minutes.

### For the owner to decide
I saw each of these. None breaks a rule, but each could hurt.
1. **A sample that's dated too late, but not in a way that `now` shows.** Of two samples that are out
   of order, the refusal always names the second. So "leave it out and call again" can also drop good
   forecast points, or good readings after one that's misdated but still in the past. Should
   README.md give that advice for `out_of_order`?
2. **A records file that's cut short in its last number is believed.** The small caller takes a last
   line with no line end, as when the file is still being written. Take sunny.csv's readings and then
   `forecast,2027-09-15T00:00,20.6,20.4,95`, which has no window. Without its last byte the humidity
   is 9%, and 21:00 to 00:00 is offered with no warning. Should such a line be refused?
3. **A sensor that comes back erases the heat that was forecast while it was out.** Take bug 1's
   sheet, with now at 600, a reading of 40 C at 0, a point of 65 C at 300, and 40 C from 660 on. The
   verdict is `sand_first`, from 240. Add a reading of 40 C at 600, and the window is 720 to 1920,
   with no hot minutes, though nothing was measured near 300. NOTES.md has this as a rule. Should a
   reading overrule a point that lies in a gap?
4. **Rounding the steel down is the unsafe side for the maximum wait.** With the one row
   `at 90 F: 2 h to 10 h`, which is 32.22 C, the caller gives steel at 32.29 C ten hours until sanding
   and no warning, and steel at 32.3 C five. NOTES.md says so, but README.md tells every caller to
   round down, and doesn't mention it.
5. **`60° F` is refused,** with the space after the degree sign, as `20° C` always was. So are `60ºF`,
   `60℉`, `−5 F` with a true minus, and `60 F` with a no-break space. Sheets are often printed so. The
   message gives only the range, which the number is within, so it doesn't show what to change.

## 2027-01-07, again, at 05a7406
One new bug was found, in the small caller, and none in the library. No code has changed since the
review above, so its bug and its questions still stand.

### What I tried
I looked where that review didn't, through the C interface and the small caller.
- One argument changed at a time, on 3,000 random spells of weather: the clock run on through a
  forecast that comes true, all times moved to either end of their range, each limit made stricter,
  and a job of the longest length and a minute more. Every answer moved as it should.
- 20,000 pairs of waits, from a minute to 100 years. Rounding cost at most a minute, on the safe side.
- The coldest steel that gets a window, in 10,336 kinds of air from -45 C to 50 C, against Murphy and
  Koop's equations. The dew or frost point was from 0.04 C too low to 0.16 C too high.
- Each allocation of a `compile` and a `plan_job` failing in turn inside `recoat_TRY`, and eight
  threads sharing rules, with small stacks and each rounding mode. Nothing leaked or differed.
- README.md's C program, and its figures for a million samples, which are about right. A job on a
  million samples with a sheet of 2,501 rows took 2.2 s.
- The caller with a sheet cut at every byte, files swapped, doubled or piped in, another time zone,
  and odd numbers and dates.

### Bug 2: the small caller takes a year with digits missing for one in antiquity
**Input.** In a copy of examples/sunny.csv, put this warning of fog before the first forecast line,
and run README.md's first command on it:

    forecast,27-09-14T22:00,20,20,99

**Right answer.** The line is refused by its number, by rule 7 in NOTES.md. The caller's usage says
"Times look like 2027-09-14T15:00", and it does refuse `2027-9-14`, and even `0027-09-14`. With the
year written `2027`, the first window doesn't begin until 2027-09-15T00:00.

**What it did.** It exited with 0, gave no warning, and offered the fog. `207-09-14` does the same.

    window      2027-09-14T21:00 to 2027-09-15T03:00

The command's own times are read the same way. Take a sheet with 5 C, 85 % and 3 C, and the rows
`at 20 C: 4 h to unlimited` and `at 55 C: 2 h to unlimited`, with sunny.csv and now at
2027-09-14T21:00. A coat at `2027-09-14T20:30` is 12% cured. One at `27-09-14T20:30` is "100% cured"
and may be painted at once, with a note that 1051898070 min have no readings. On examples/primer.sheet,
a coat at `27-09-14T15:00` "needs sanding first".

### For the owner to decide
I saw each of these. README.md or NOTES.md allows them, but each could hurt. All use
examples/primer.sheet, with the coat at 0, both spacings 60, and hourly records at 40% unless they
say otherwise.

6. **Leaving out a reading of just over 100% opens a window in fog.** A wet sensor can read so. With
   the steel and the air at 20 C and now at 800, a further reading of 100% at 800 puts the window off
   until 840. One of 100.4% is refused. Leave it out, as README.md says, and the window begins at 800,
   with no gap minutes. Should README.md say to pass such a reading as 100%?
7. **A dead humidity sensor takes the steel's good readings with it.** Now is 720, the forecast runs
   to 2400, the air is 25 C, and the steel is 70 C from 300 through 540 and otherwise 40 C. The verdict
   is `sand_first`, from 453. If those five readings have 0%, they're refused. Leave them out, and the
   window is 720 to 1710, with 360 gap minutes and no hot ones. Should there be a way to keep the heat?
8. **A hot reading from the day before the coat can call for sanding, with no warning of heat.** Take
   readings of 70 C at -1440 and 40 C at 240 and 300, with now at 300, a forecast of 40 C, and the air
   at 25 C. The verdict is `sand_first`, from 240, at 28% cured and with no hot minutes. Without the
   first reading, which README.md says to pass, the window is 450 to 1860. Should a plan say when a gap
   aged by the rule of thumb?
9. **A job that could start now is told that it will need sanding.** The steel is 55 C, the air is
   25 C, now is 720, and the job takes 180 with the same paint. A forecast that ends at 960 gives
   `will_need_sanding`. The same weather out to 1200 gives the starts 720 to 780. The other way about,
   with now at 900 and one point at 930, it's `no_window_yet`, though only 60 minutes of the maximum
   wait are left. Should a job's verdict allow for its length and its drying?
