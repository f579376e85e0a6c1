// Tests what only a C caller can show: the units, the failures, memory, threads and a large input.
#include <pthread.h>
#include <stdio.h>
#include <stdlib.h>
#include <string.h>
#include "recoat.h"

#define EXPECT(condition) expect(condition, #condition, __LINE__)

enum { HOUR = 60, DAY = 24 * HOUR, YEAR = 365 * DAY };

static void expect(bool is_true, const char *what, int line) {
  if (is_true) return;
  fprintf(stderr, "tests.c:%d: FAILED: %s\n", line, what);
  exit(1);
}

static bool equals(recoat_Str text, const char *expected) {
  return text.size == strlen(expected) && memcmp(text.data, expected, text.size) == 0;
}

// The text is freed at once, to show that the rules don't point into it.
static recoat_RulesOrBadSheet compile_sheet(int max_humidity, const char *rows) {
  char *text = malloc(300);
  EXPECT(text != NULL);
  int size = snprintf(text, 300,
                      "product: Primer\nminimum curing temperature: 5 C\nmaximum humidity: %d %%\n"
                      "dew point margin: 3 C\n%s\n", max_humidity, rows);
  recoat_RulesOrBadSheet compiled = recoat_compile((recoat_Bytes){(uint8_t *)text, (size_t)size});
  free(text);
  return compiled;
}

static recoat_RulesOrBadSheet compile_with_row(const char *row) { return compile_sheet(85, row); }

static recoat_Sample sample_at(int64_t at) {
  return (recoat_Sample){.at = at, .steel = 200, .air = 200, .humidity = 500};
}

static recoat_Series series(const recoat_Sample *samples, size_t size, int64_t max_spacing) {
  return (recoat_Series){.samples = {samples, size}, .max_spacing = max_spacing};
}

static recoat_Section section_of(recoat_Series readings, recoat_Series forecast) {
  return (recoat_Section){.coated_at = 0, .readings = readings, .forecast = forecast};
}

static void test_bad_sheets(void) {
  recoat_RulesOrBadSheet compiled = compile_with_row("at 20 C: 3 d to 8 h");
  EXPECT(compiled.kind == recoat_RulesOrBadSheet_failed && compiled.failed.line == 5);
  EXPECT(equals(recoat_BadSheet_message(&compiled.failed),
                "the maximum wait has to be longer than the minimum"));

  compiled = compile_with_row("\xff");
  EXPECT(compiled.kind == recoat_RulesOrBadSheet_failed);
  EXPECT(compiled.failed.fault == recoat_SheetFault_not_utf8);

  compiled = recoat_compile((recoat_Bytes){NULL, 0});
  EXPECT(compiled.kind == recoat_RulesOrBadSheet_failed);
  EXPECT(compiled.failed.fault == recoat_SheetFault_no_product);
}

// The dew point is 9.3 C, so steel at 12.3 C is fit for painting and steel at 12.2 C isn't.
static void *test_windows(void *rules) {
  recoat_Sample reading = sample_at(0), forecast[30];
  for (int i = 0; i < 30; i++) forecast[i] = sample_at((i + 1) * HOUR);
  forecast[11].steel = 123;
  forecast[15].steel = 122;
  recoat_Section section = section_of(series(&reading, 1, 10), series(forecast, 30, HOUR));

  for (int round = 0; round < 1000; round++) {
    recoat_PlanOrBadInput planned = recoat_plan(rules, &section, 0);
    EXPECT(planned.kind == recoat_PlanOrBadInput_ok);
    recoat_WindowList windows = planned.ok.windows;
    EXPECT(planned.ok.verdict == recoat_Verdict_paint && windows.size == 2);
    EXPECT(windows.data[0].start == 8 * HOUR && windows.data[0].end == 15 * HOUR);
    EXPECT(windows.data[1].start == 17 * HOUR && windows.data[1].end == DAY);
    recoat_drop_Plan(&planned.ok);

    // The same paint again takes 8 hours to dry, which only the second window leaves time for.
    recoat_JobOrBadInput job = recoat_plan_job(rules, &section, 0, rules, HOUR);
    EXPECT(job.kind == recoat_JobOrBadInput_ok && job.ok.plan.windows.size == 2);
    EXPECT(job.ok.verdict == recoat_Verdict_paint && job.ok.longest_job == 5 * HOUR);
    recoat_StartSpanList starts = job.ok.starts;
    EXPECT(starts.size == 1 && starts.data[0].first == 17 * HOUR && starts.data[0].last == 21 * HOUR);
    EXPECT(starts.data[0].dry_at == 30 * HOUR);
    recoat_drop_Job(&job.ok);
  }
  return NULL;
}

static void test_threads_sharing_rules(recoat_Rules *rules) {
  pthread_t threads[4];
  for (int i = 0; i < 4; i++) EXPECT(pthread_create(&threads[i], NULL, test_windows, rules) == 0);
  for (int i = 0; i < 4; i++) EXPECT(pthread_join(threads[i], NULL) == 0);
}

static void test_no_records_and_bad_ones(const recoat_Rules *rules) {
  recoat_Section section = section_of(series(NULL, 0, 10), series(NULL, 0, HOUR));
  recoat_PlanOrBadInput planned = recoat_plan(rules, &section, DAY);
  EXPECT(planned.kind == recoat_PlanOrBadInput_ok);
  EXPECT(planned.ok.verdict == recoat_Verdict_sand_first && planned.ok.gap_minutes == DAY);
  recoat_drop_Plan(&planned.ok);

  // A wild value is a failure that the caller can handle, and doesn't end its process.
  recoat_Sample readings[] = {sample_at(0), {.at = 1, .steel = INT64_MIN, .air = 0, .humidity = 500}};
  section.readings.samples = (recoat_SampleSlice){readings, 2};
  planned = recoat_plan(rules, &section, DAY);
  EXPECT(planned.kind == recoat_PlanOrBadInput_failed);
  EXPECT(planned.failed.input.kind == recoat_Input_reading && planned.failed.input.reading == 1);
  EXPECT(equals(recoat_BadInput_message(&planned.failed), "a temperature is outside -100 C to 150 C"));

  recoat_JobOrBadInput job = recoat_plan_job(rules, &section, DAY, rules, INT64_MIN);
  EXPECT(job.kind == recoat_JobOrBadInput_failed && job.failed.input.kind == recoat_Input_length);
  EXPECT(job.failed.fault == recoat_InputFault_bad_length);
}

// A year of readings and a year of forecast, for every minute, with fog at each midnight.
static void test_two_years_by_the_minute(void) {
  recoat_Sample *samples = malloc((2 * YEAR + 1) * sizeof *samples);
  EXPECT(samples != NULL);
  for (int at = 0; at <= 2 * YEAR; at++) {
    samples[at] = sample_at(at);
    if (at % DAY == 0) samples[at].humidity = 1000;
  }

  recoat_RulesOrBadSheet compiled = compile_with_row("at 10 C: 360 d to unlimited");
  EXPECT(compiled.kind == recoat_RulesOrBadSheet_ok);
  recoat_Section section = section_of(series(samples, YEAR + 1, 1), series(samples + YEAR + 1, YEAR, 1));
  recoat_PlanOrBadInput planned = recoat_plan(&compiled.ok, &section, YEAR);
  EXPECT(planned.kind == recoat_PlanOrBadInput_ok && planned.ok.windows.size == 365);
  EXPECT(planned.ok.earliest.is_some && planned.ok.earliest.value == 360 * DAY);
  EXPECT(!planned.ok.latest.is_some);
  EXPECT(planned.ok.windows.data[364].start == 2 * YEAR - DAY + 1);
  EXPECT(planned.ok.windows.data[364].end == 2 * YEAR - 1);

  recoat_drop_Plan(&planned.ok);
  recoat_drop_Rules(&compiled.ok);
  free(samples);
}

// Two years of forecast by the minute, for a paint that takes 100 days to dry. In the second year,
// damp that only the last coat minds leaves a window in every third minute. Following each job's
// drying through the forecast would take minutes.
static void test_long_jobs_and_slow_drying(void) {
  enum { DRYING = 100 * DAY };
  recoat_Sample *samples = malloc((2 * YEAR + 1) * sizeof *samples);
  EXPECT(samples != NULL);
  for (int at = 0; at <= 2 * YEAR; at++) {
    samples[at] = (recoat_Sample){.at = at, .steel = 300, .air = 200, .humidity = 500};
    if (at > YEAR && at % 3 == 2) samples[at].humidity = 900;
  }

  recoat_RulesOrBadSheet slow = compile_sheet(95, "at 10 C: 200 d to unlimited, dry in 100 d");
  recoat_RulesOrBadSheet quick = compile_with_row("at 10 C: 1 min to unlimited");
  EXPECT(slow.kind == recoat_RulesOrBadSheet_ok && quick.kind == recoat_RulesOrBadSheet_ok);
  recoat_Section section = section_of(series(samples, 1, 1), series(samples + 1, 2 * YEAR, 1));

  recoat_JobOrBadInput job = recoat_plan_job(&quick.ok, &section, 0, &slow.ok, YEAR);
  EXPECT(job.kind == recoat_JobOrBadInput_ok && job.ok.longest_job == YEAR && job.ok.starts.size == 1);
  recoat_StartSpan only = job.ok.starts.data[0];
  EXPECT(only.first == 1 && only.last == 1 && only.dry_at == 1 + YEAR + DRYING);
  recoat_drop_Job(&job.ok);

  job = recoat_plan_job(&quick.ok, &section, 0, &slow.ok, 1);
  EXPECT(job.kind == recoat_JobOrBadInput_ok && job.ok.starts.size == (YEAR - DRYING) / 3);
  for (size_t i = 0; i < job.ok.starts.size; i++) {
    recoat_StartSpan span = job.ok.starts.data[i];
    EXPECT(span.last == YEAR + 3 * (int64_t)i && span.dry_at == span.last + 1 + DRYING);
  }

  recoat_drop_Job(&job.ok);
  recoat_drop_Rules(&quick.ok);
  recoat_drop_Rules(&slow.ok);
  free(samples);
}

// Two years of readings for every other minute, with a hot forecast point in each gap. Looking
// through the whole forecast for each gap would take minutes.
static void test_an_old_point_in_every_gap(void) {
  recoat_Sample *samples = malloc(2 * YEAR * sizeof *samples);
  EXPECT(samples != NULL);
  for (int i = 0; i < YEAR; i++) {
    samples[i] = sample_at(2 * i);
    samples[YEAR + i] = sample_at(2 * i + 1);
    samples[YEAR + i].steel = 300;
  }

  recoat_RulesOrBadSheet compiled = compile_with_row("at 20 C: 8 h to 1440 d");
  EXPECT(compiled.kind == recoat_RulesOrBadSheet_ok);
  recoat_Section section = section_of(series(samples, YEAR, 1), series(samples + YEAR, YEAR, 1));
  recoat_PlanOrBadInput planned = recoat_plan(&compiled.ok, &section, 2 * YEAR);
  EXPECT(planned.kind == recoat_PlanOrBadInput_ok && planned.ok.verdict == recoat_Verdict_sand_first);
  EXPECT(planned.ok.latest.value == 720 * DAY && planned.ok.hot_minutes == 360 * DAY);

  recoat_drop_Plan(&planned.ok);
  recoat_drop_Rules(&compiled.ok);
  free(samples);
}

int main(void) {
  recoat_RulesOrBadSheet compiled = compile_with_row("at 10 C: 8 h to 24 h\nat 20 C: 8 h to 24 h");
  EXPECT(compiled.kind == recoat_RulesOrBadSheet_ok);
  EXPECT(equals(recoat_Rules_product_name(&compiled.ok), "Primer"));

  test_bad_sheets();
  test_threads_sharing_rules(&compiled.ok);
  test_no_records_and_bad_ones(&compiled.ok);
  test_two_years_by_the_minute();
  test_long_jobs_and_slow_drying();
  test_an_old_point_in_every_gap();

  recoat_drop_Rules(&compiled.ok);
  return 0;
}
