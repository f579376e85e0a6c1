// Tests what only a C caller can show: the units, the failures, memory, threads and a large input.
#include <pthread.h>
#include <stdio.h>
#include <stdlib.h>
#include <string.h>
#include "recoat.h"

#define EXPECT(condition) expect(condition, #condition, __LINE__)

enum { HOUR = 60, DAY = 24 * HOUR };

static void expect(bool is_true, const char *what, int line) {
  if (is_true) return;
  fprintf(stderr, "tests.c:%d: FAILED: %s\n", line, what);
  exit(1);
}

static bool equals(recoat_Str text, const char *expected) {
  return text.size == strlen(expected) && memcmp(text.data, expected, text.size) == 0;
}

// The text is freed at once, to show that the rules don't point into it.
static recoat_RulesOrBadSheet compile_with_row(const char *row) {
  char *text = malloc(300);
  EXPECT(text != NULL);
  int size = snprintf(text, 300,
                      "product: Primer\nminimum curing temperature: 5 C\nmaximum humidity: 85 %%\n"
                      "dew point margin: 3 C\n%s\n", row);
  recoat_RulesOrBadSheet compiled = recoat_compile((recoat_Bytes){(uint8_t *)text, (size_t)size});
  free(text);
  return compiled;
}

static recoat_Sample mild(int64_t at) {
  return (recoat_Sample){.at = at, .steel = 200, .air = 200, .humidity = 500};
}

static void test_bad_sheets(void) {
  recoat_RulesOrBadSheet compiled = compile_with_row("at 20 C: 3 d to 8 h");
  EXPECT(compiled.kind == recoat_RulesOrBadSheet_failed && compiled.failed.line == 5);
  EXPECT(equals(recoat_BadSheet_message(&compiled.failed),
                "the maximum wait has to be longer than the minimum"));

  compiled = compile_with_row("\xff");
  EXPECT(compiled.kind == recoat_RulesOrBadSheet_failed);
  EXPECT(compiled.failed.fault == recoat_SheetFault_not_utf8);

  compiled = recoat_compile((recoat_Bytes){NULL, 0});
  EXPECT(compiled.kind == recoat_RulesOrBadSheet_failed);
  EXPECT(compiled.failed.fault == recoat_SheetFault_no_product);
}

// The dew point is 9.3 C, so steel at 12.3 C is fit for painting and steel at 12.2 C isn't.
static void *test_windows(void *rules) {
  recoat_Sample reading = mild(0), forecast[30];
  for (int i = 0; i < 30; i++) forecast[i] = mild((i + 1) * HOUR);
  forecast[11].steel = 123;
  forecast[15].steel = 122;
  recoat_Section section = {
      .coated_at = 0,
      .readings = {.samples = {&reading, 1}, .max_spacing = 10},
      .forecast = {.samples = {forecast, 30}, .max_spacing = HOUR},
  };

  for (int round = 0; round < 1000; round++) {
    recoat_PlanOrBadInput planned = recoat_plan(rules, &section, 0);
    EXPECT(planned.kind == recoat_PlanOrBadInput_ok);
    recoat_WindowList windows = planned.ok.windows;
    EXPECT(planned.ok.verdict == recoat_Verdict_paint && windows.size == 2);
    EXPECT(windows.data[0].start == 8 * HOUR && windows.data[0].end == 15 * HOUR);
    EXPECT(windows.data[1].start == 17 * HOUR && windows.data[1].end == DAY);
    recoat_drop_Plan(&planned.ok);
  }
  return NULL;
}

static void test_threads_sharing_rules(recoat_Rules *rules) {
  pthread_t threads[4];
  for (int i = 0; i < 4; i++) EXPECT(pthread_create(&threads[i], NULL, test_windows, rules) == 0);
  for (int i = 0; i < 4; i++) EXPECT(pthread_join(threads[i], NULL) == 0);
}

static void test_no_records_and_bad_ones(const recoat_Rules *rules) {
  recoat_Section section = {.readings.max_spacing = 10, .forecast.max_spacing = HOUR};
  recoat_PlanOrBadInput planned = recoat_plan(rules, &section, DAY);
  EXPECT(planned.kind == recoat_PlanOrBadInput_ok);
  EXPECT(planned.ok.verdict == recoat_Verdict_sand_first && planned.ok.gap_minutes == DAY);
  recoat_drop_Plan(&planned.ok);

  // A wild value is a failure that the caller can handle, and doesn't end its process.
  recoat_Sample readings[] = {mild(0), {.at = 1, .steel = INT64_MIN, .air = 0, .humidity = 500}};
  section.readings.samples = (recoat_SampleSlice){readings, 2};
  planned = recoat_plan(rules, &section, DAY);
  EXPECT(planned.kind == recoat_PlanOrBadInput_failed);
  EXPECT(planned.failed.input.kind == recoat_Input_reading && planned.failed.input.reading == 1);
  EXPECT(equals(recoat_BadInput_message(&planned.failed), "a temperature is outside -100 C to 150 C"));
}

// A year of readings and a year of forecast, for every minute, with fog at each midnight.
static void test_two_years_by_the_minute(void) {
  enum { YEAR = 365 * DAY };
  recoat_Sample *samples = malloc((2 * YEAR + 1) * sizeof *samples);
  EXPECT(samples != NULL);
  for (int at = 0; at <= 2 * YEAR; at++) {
    samples[at] = mild(at);
    if (at % DAY == 0) samples[at].humidity = 1000;
  }

  recoat_RulesOrBadSheet compiled = compile_with_row("at 10 C: 360 d to unlimited");
  EXPECT(compiled.kind == recoat_RulesOrBadSheet_ok);
  recoat_Section section = {
      .coated_at = 0,
      .readings = {.samples = {samples, YEAR + 1}, .max_spacing = 1},
      .forecast = {.samples = {samples + YEAR + 1, YEAR}, .max_spacing = 1},
  };
  recoat_PlanOrBadInput planned = recoat_plan(&compiled.ok, &section, YEAR);
  EXPECT(planned.kind == recoat_PlanOrBadInput_ok && planned.ok.windows.size == 365);
  EXPECT(planned.ok.earliest.is_some && planned.ok.earliest.value == 360 * DAY);
  EXPECT(!planned.ok.latest.is_some);
  EXPECT(planned.ok.windows.data[364].start == 2 * YEAR - DAY + 1);
  EXPECT(planned.ok.windows.data[364].end == 2 * YEAR - 1);

  recoat_drop_Plan(&planned.ok);
  recoat_drop_Rules(&compiled.ok);
  free(samples);
}

int main(void) {
  recoat_RulesOrBadSheet compiled = compile_with_row("at 10 C: 8 h to 24 h\nat 20 C: 8 h to 24 h");
  EXPECT(compiled.kind == recoat_RulesOrBadSheet_ok);
  EXPECT(equals(recoat_Rules_product_name(&compiled.ok), "Primer"));

  test_bad_sheets();
  test_threads_sharing_rules(&compiled.ok);
  test_no_records_and_bad_ones(&compiled.ok);
  test_two_years_by_the_minute();

  recoat_drop_Rules(&compiled.ok);
  return 0;
}
