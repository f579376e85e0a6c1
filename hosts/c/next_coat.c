// A small scheduling program, which prints when each section of a tower may have its next coat.
//
//   next_coat [--job MINUTES NEW_SHEET] SHEET COATED_AT NOW SECTION.csv...
//
// With --job, it also prints when a job of that many minutes can start, with NEW_SHEET's paint.
// Times are UTC, as in 2027-09-14T15:00. Each line of a section's file is a comment, or
// `reading` or `forecast`, and then a time, the steel's and the air's degrees C, and the humidity.
// Every line has to end with LF, even the last.
// Numbers are rounded to tenths, the way that makes the steel colder and the air wetter.
#define _DEFAULT_SOURCE
#include <inttypes.h>
#include <math.h>
#include <stdio.h>
#include <stdlib.h>
#include <string.h>
#include <time.h>
#include "recoat.h"

// In minutes. The sensors report hourly, and the forecast has a point for every third hour.
enum { READING_SPACING = 60, FORECAST_SPACING = 180 };

typedef enum { DOWN, UP } Rounding;
typedef struct { recoat_Sample *data; size_t size, capacity; } Samples;
typedef struct { Samples readings, forecast; } Records;
typedef struct { char text[32]; } TimeText;
typedef struct { char *text; size_t capacity; } LineBuffer;
typedef struct { int64_t length; recoat_Rules paint; } JobRequest;

typedef struct {
  bool has_job;
  int64_t job_length;
  const char *new_sheet;
  const char *sheet;
  int64_t coated_at, now;
  char **sections;  // Ends with NULL.
} Arguments;

static void *resize(void *block, size_t size) {
  block = realloc(block, size);
  if (block == NULL) {
    perror("next_coat");
    exit(1);
  }
  return block;
}

static void push(Samples *samples, recoat_Sample sample) {
  if (samples->size == samples->capacity) {
    samples->capacity = 2 * samples->capacity + 64;
    samples->data = resize(samples->data, samples->capacity * sizeof sample);
  }
  samples->data[samples->size++] = sample;
}

static TimeText format_time(int64_t minute) {
  TimeText out;
  time_t seconds = minute * 60;
  strftime(out.text, sizeof out.text, "%Y-%m-%dT%H:%M", gmtime(&seconds));
  return out;
}

static bool parse_time(const char *text, int64_t *minute) {
  struct tm t = {0};
  int count = sscanf(text, "%4d-%2d-%2dT%2d:%2d", &t.tm_year, &t.tm_mon, &t.tm_mday, &t.tm_hour, &t.tm_min);
  // A year with digits missing, such as 27, would print the same and so pass the check below.
  if (count != 5 || t.tm_year < 1000) return false;

  t.tm_year -= 1900;
  t.tm_mon -= 1;
  *minute = timegm(&t) / 60;
  // timegm takes February 30 for a day in March, which wouldn't print the same.
  return strcmp(format_time(*minute).text, text) == 0;
}

// A number that's too large becomes the largest there is, for the library to refuse.
static bool parse_length(const char *text, int64_t *length) {
  char *end;
  *length = strtoll(text, &end, 10);
  return end != text && *end == '\0';
}

static bool to_tenths(double number, Rounding rounding, int64_t *tenths) {
  // The library checks the real ranges. This only keeps the conversion defined.
  if (!(fabs(number) < 1e9)) return false;

  // A whole number of tenths divides to just the double that was read for it, so it stays as it is.
  *tenths = llround(number * 10);
  double nearest = *tenths / 10.0;
  if (rounding == DOWN && nearest > number) *tenths -= 1;
  if (rounding == UP && nearest < number) *tenths += 1;
  return true;
}

// Adds the line's record, unless it's a comment or blank. Returns false if it's none of those.
static bool parse_line(const char *line, Records *records) {
  if (line[0] == '#' || line[strspn(line, " \t\r\n")] == '\0') return true;

  char kind[16], at[32], extra;
  double steel, air, humidity;
  recoat_Sample sample;
  if (sscanf(line, "%15[^,],%31[^,],%lf,%lf,%lf %c", kind, at, &steel, &air, &humidity, &extra) != 5
      || !parse_time(at, &sample.at) || !to_tenths(steel, DOWN, &sample.steel)
      || !to_tenths(air, UP, &sample.air)
      // A dead sensor's humidity has to stay at 0, for the library to refuse.
      || !to_tenths(humidity, humidity < 0.1 ? DOWN : UP, &sample.humidity)) {
    return false;
  }

  if (strcmp(kind, "reading") == 0) push(&records->readings, sample);
  else if (strcmp(kind, "forecast") == 0) push(&records->forecast, sample);
  else return false;
  return true;
}

// A zero byte would hide the rest of its line, as would a bare CR in a comment.
static bool hides_text(const char *line, size_t size) {
  size_t end = strcspn(line, "\r\n");
  return end + strspn(line + end, "\r\n") != size;
}

// Adds a line of a file to the records. Returns what's wrong with it, or NULL if nothing is.
static const char *add_line(const char *line, size_t size, Records *records) {
  // What's left of a line that was cut may still look like a record, as when 95 becomes 9.
  if (line[size - 1] != '\n') return "the last line has no line end, so the file may be cut short";
  if (hides_text(line, size) || !parse_line(line, records)) return "expected KIND,TIME,STEEL,AIR,HUMIDITY";
  return NULL;
}

// Reads up to the end of the file. If anything stops it sooner, it says what and returns false.
static bool read_lines(FILE *file, const char *path, LineBuffer *line, Records *records) {
  ssize_t size;
  for (long number = 1; (size = getline(&line->text, &line->capacity, file)) >= 0; number++) {
    const char *fault = add_line(line->text, (size_t)size, records);
    if (fault != NULL) {
      fprintf(stderr, "%s:%ld: %s\n", path, number, fault);
      if (ferror(file)) perror(path);  // A read that failed may be what cut the line short.
      return false;
    }
  }

  // getline also stops when a read fails, or a line doesn't fit in memory. ferror may miss the latter.
  if (!feof(file)) {
    perror(path);
    return false;
  }
  return true;
}

static bool read_section(const char *path, Records *records) {
  FILE *file = fopen(path, "r");
  if (file == NULL) {
    perror(path);
    return false;
  }

  LineBuffer line = {0};
  bool is_read = read_lines(file, path, &line, records);
  free(line.text);
  fclose(file);
  return is_read;
}

// Returns a whole file, for the caller to free. If it can't be read, it says why and returns NULL.
static uint8_t *read_file(const char *path, size_t *size) {
  FILE *file = fopen(path, "rb");
  if (file == NULL) {
    perror(path);
    return NULL;
  }

  uint8_t *bytes = NULL;
  *size = 0;
  do {
    bytes = resize(bytes, *size + BUFSIZ);
    *size += fread(bytes + *size, 1, BUFSIZ, file);
  } while (!feof(file) && !ferror(file));

  if (ferror(file)) {
    perror(path);
    free(bytes);
    bytes = NULL;
  }
  fclose(file);
  return bytes;
}

static void print_bad_sheet(const char *path, const recoat_BadSheet *bad) {
  recoat_Str message = recoat_BadSheet_message(bad);
  fprintf(stderr, "%s:", path);
  if (bad->line > 0) fprintf(stderr, "%" PRId64 ":", bad->line);
  fprintf(stderr, " %.*s\n", (int)message.size, message.data);
}

static bool compile_sheet(const char *path, recoat_Rules *rules) {
  size_t size;
  uint8_t *text = read_file(path, &size);
  if (text == NULL) return false;

  recoat_RulesOrBadSheet compiled = recoat_compile((recoat_Bytes){text, size});
  free(text);
  if (compiled.kind != recoat_RulesOrBadSheet_ok) {
    print_bad_sheet(path, &compiled.failed);
    return false;
  }

  *rules = compiled.ok;
  return true;
}

static void print_plan(const char *path, const recoat_Plan *plan) {
  static const char *const verdicts[] = {
      [recoat_Verdict_paint] = "may be painted in these windows",
      [recoat_Verdict_no_window_yet] = "has no window in this forecast",
      [recoat_Verdict_will_need_sanding] = "will need sanding before the weather is fit",
      [recoat_Verdict_sand_first] = "needs sanding first",
  };
  printf("\n%s is %" PRId64 "%% cured, and %s\n", path, plan->cured_percent, verdicts[plan->verdict]);
  for (size_t i = 0; i < plan->windows.size; i++) {
    recoat_Window window = plan->windows.data[i];
    printf("  window      %s to %s\n", format_time(window.start).text, format_time(window.end).text);
  }

  if (plan->earliest.is_some) printf("  ready at    %s\n", format_time(plan->earliest.value).text);
  if (plan->latest.is_some) printf("  sand from   %s\n", format_time(plan->latest.value).text);
  if (plan->gap_minutes > 0) printf("  note        %" PRId64 " min have no readings\n", plan->gap_minutes);
  if (plan->hot_minutes > 0) {
    printf("  warning     %" PRId64 " min are hotter than the sheet goes, so sanding may be due sooner\n"
           "              halving the maximum wait for each 10 C over is only a rule of thumb,\n"
           "              and a row from the paint's maker is better\n",
           plan->hot_minutes);
  }
}

static void print_job(const recoat_Job *job, int64_t length) {
  static const char *const verdicts[] = {
      [recoat_Verdict_paint] = "may start at these times",
      [recoat_Verdict_no_window_yet] = "has no start in this forecast",
      [recoat_Verdict_will_need_sanding] = "will need sanding before it can start",
      [recoat_Verdict_sand_first] = "needs sanding first",
  };
  printf("  job         %" PRId64 " min, %s\n", length, verdicts[job->verdict]);
  for (size_t i = 0; i < job->starts.size; i++) {
    recoat_StartSpan span = job->starts.data[i];
    printf("  start       %s to %s, dry by %s\n", format_time(span.first).text, format_time(span.last).text,
           format_time(span.dry_at).text);
  }
  printf("  longest job %" PRId64 " min\n", job->longest_job);
}

static void print_refusal(const char *path, const recoat_Section *section, const recoat_BadInput *bad) {
  fprintf(stderr, "%s: ", path);
  if (bad->input.kind == recoat_Input_reading) {
    fprintf(stderr, "reading for %s: ", format_time(section->readings.samples.data[bad->input.reading].at).text);
  } else if (bad->input.kind == recoat_Input_forecast_point) {
    fprintf(stderr, "forecast for %s: ",
            format_time(section->forecast.samples.data[bad->input.forecast_point].at).text);
  }
  recoat_Str message = recoat_BadInput_message(bad);
  fprintf(stderr, "%.*s\n", (int)message.size, message.data);
}

static bool report_plan(const recoat_Rules *rules, const char *path, const recoat_Section *section, int64_t now) {
  recoat_PlanOrBadInput planned = recoat_plan(rules, section, now);
  if (planned.kind != recoat_PlanOrBadInput_ok) {
    print_refusal(path, section, &planned.failed);
    return false;
  }

  print_plan(path, &planned.ok);
  recoat_drop_Plan(&planned.ok);
  return true;
}

static bool report_job(const recoat_Rules *rules, const JobRequest *job, const char *path,
                       const recoat_Section *section, int64_t now) {
  recoat_JobOrBadInput planned = recoat_plan_job(rules, section, now, &job->paint, job->length);
  if (planned.kind != recoat_JobOrBadInput_ok) {
    print_refusal(path, section, &planned.failed);
    return false;
  }

  print_plan(path, &planned.ok.plan);
  print_job(&planned.ok, job->length);
  recoat_drop_Job(&planned.ok);
  return true;
}

// The job is NULL if none was asked for.
static bool report_section(const recoat_Rules *rules, const JobRequest *job, const char *path,
                           int64_t coated_at, int64_t now) {
  Records records = {0};
  bool is_ok = read_section(path, &records);
  if (is_ok) {
    Samples readings = records.readings, forecast = records.forecast;
    recoat_Section section = {
        .coated_at = coated_at,
        .readings = {.samples = {readings.data, readings.size}, .max_spacing = READING_SPACING},
        .forecast = {.samples = {forecast.data, forecast.size}, .max_spacing = FORECAST_SPACING},
    };
    is_ok = job ? report_job(rules, job, path, &section, now) : report_plan(rules, path, &section, now);
  }
  free(records.readings.data);
  free(records.forecast.data);
  return is_ok;
}

static void print_product(const char *label, const recoat_Rules *rules) {
  recoat_Str name = recoat_Rules_product_name(rules);
  printf("%s%.*s\n", label, (int)name.size, name.data);
}

// Returns whether the whole report was made and written. The job is NULL if none was asked for.
static bool report(const Arguments *arguments, const recoat_Rules *rules, const JobRequest *job) {
  print_product("", rules);
  if (job != NULL) print_product("Next coat: ", &job->paint);

  // One section's bad sensor shouldn't keep the crews off the others.
  bool is_ok = true;
  for (char **path = arguments->sections; *path != NULL; path++) {
    if (!report_section(rules, job, *path, arguments->coated_at, arguments->now)) is_ok = false;
  }

  if (fflush(stdout) != 0 || ferror(stdout)) {
    fputs("next_coat: couldn't write the report\n", stderr);
    return false;
  }
  return is_ok;
}

static bool report_with_job(const Arguments *arguments, const recoat_Rules *rules) {
  JobRequest job = {.length = arguments->job_length};
  if (!compile_sheet(arguments->new_sheet, &job.paint)) return false;

  bool is_ok = report(arguments, rules, &job);
  recoat_drop_Rules(&job.paint);
  return is_ok;
}

// Takes the next word of a list that ends with NULL. It's empty if there are none left.
static const char *take_word(char ***words) {
  const char *word = **words;
  if (word == NULL) return "";

  *words += 1;
  return word;
}

static bool parse_arguments(char **words, Arguments *arguments) {
  arguments->has_job = *words != NULL && strcmp(*words, "--job") == 0;
  if (arguments->has_job) {
    take_word(&words);
    if (!parse_length(take_word(&words), &arguments->job_length)) return false;
    arguments->new_sheet = take_word(&words);
  }

  arguments->sheet = take_word(&words);
  if (!parse_time(take_word(&words), &arguments->coated_at)) return false;
  if (!parse_time(take_word(&words), &arguments->now)) return false;
  arguments->sections = words;
  return *arguments->sections != NULL;
}

int main(int argc, char **argv) {
  Arguments arguments = {0};
  if (argc == 0 || !parse_arguments(argv + 1, &arguments)) {
    fputs("usage: next_coat [--job MINUTES NEW_SHEET] SHEET COATED_AT NOW SECTION.csv...\n"
          "Times look like 2027-09-14T15:00.\n", stderr);
    return 2;
  }

  recoat_Rules rules;
  if (!compile_sheet(arguments.sheet, &rules)) return 1;

  bool is_ok = arguments.has_job ? report_with_job(&arguments, &rules) : report(&arguments, &rules, NULL);
  recoat_drop_Rules(&rules);
  return is_ok ? 0 : 1;
}
