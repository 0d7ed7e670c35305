// A small caller, which prints the distance of each leg in a log.
//
//   check_trip START_MS END_MS... < log.csv
//   check_trip START_MS END_MS... --paid METERS... [--unit METERS] < log.csv
//
// The arguments are the time at which the trip begins, and then the time at which each leg ends.
// With --paid, it also checks the whole meters that were paid for each leg, or -1 to skip one.
// With --unit, each shortfall is a whole number of units of that many meters.
// Each line of the log is time_ms,east_m,north_m,accuracy_m, with no heading.
#include <errno.h>
#include <inttypes.h>
#include <stdarg.h>
#include <stdio.h>
#include <stdlib.h>
#include <string.h>

#include "fairtrack.h"

typedef struct {
  size_t size;
  int64_t *times;
  double *east, *north, *accuracy;
} Log;

static _Noreturn void quit(const char *format, ...) {
  va_list arguments;
  va_start(arguments, format);
  fputs("check_trip: ", stderr);
  vfprintf(stderr, format, arguments);
  fputc('\n', stderr);
  va_end(arguments);
  exit(1);
}

static _Noreturn void quit_with_usage(void) {
  quit("usage: check_trip START_MS END_MS... [--paid METERS... [--unit METERS]] < log.csv");
}

static void *resize(void *items, size_t count, size_t item_size) {
  items = realloc(items, count * item_size);
  if (!items) quit("out of memory");
  return items;
}

static Log read_log(FILE *file) {
  Log log = {0};
  size_t capacity = 0, line_capacity = 0;
  char *line = NULL, extra;
  while (getline(&line, &line_capacity, file) != -1) {
    if (log.size == capacity) {
      capacity = 2 * capacity + 1024;
      log.times = resize(log.times, capacity, sizeof *log.times);
      log.east = resize(log.east, capacity, sizeof *log.east);
      log.north = resize(log.north, capacity, sizeof *log.north);
      log.accuracy = resize(log.accuracy, capacity, sizeof *log.accuracy);
    }

    size_t i = log.size++;
    int fields = sscanf(line, "%" SCNd64 ",%lf,%lf,%lf %c", &log.times[i], &log.east[i],
                        &log.north[i], &log.accuracy[i], &extra);
    if (fields != 4) quit("line %zu isn't time_ms,east_m,north_m,accuracy_m", i + 1);
  }

  if (ferror(file)) quit("can't read the log");
  free(line);
  return log;
}

static int64_t parse_number(const char *text, const char *what) {
  char *end;
  errno = 0;
  int64_t number = strtoll(text, &end, 10);
  if (errno || end == text || *end) quit("'%s' isn't %s", text, what);
  return number;
}

static int64_t *parse_numbers(char **texts, size_t count, const char *what) {
  int64_t *numbers = resize(NULL, count, sizeof *numbers);
  for (size_t i = 0; i < count; i++) numbers[i] = parse_number(texts[i], what);
  return numbers;
}

static _Noreturn void quit_with(fairtrack_Problem problem) {
  switch (problem.kind) {
    case fairtrack_Problem_time_out_of_range:
      quit("the time on line %" PRId64 " is out of range", problem.time_out_of_range + 1);
    case fairtrack_Problem_time_goes_back:
      quit("the time goes back on line %" PRId64, problem.time_goes_back + 1);
    case fairtrack_Problem_too_few_boundaries:
      quit_with_usage();
    case fairtrack_Problem_boundary_out_of_range:
      quit("argument %" PRId64 " is out of range", problem.boundary_out_of_range + 1);
    case fairtrack_Problem_boundary_goes_back:
      quit("the time goes back at argument %" PRId64, problem.boundary_goes_back + 1);
    default:
      abort();  // This program uses the default options, and its arrays all have one size.
  }
}

static _Noreturn void quit_with_pay_problem(fairtrack_PayProblem problem) {
  switch (problem.kind) {
    case fairtrack_PayProblem_cannot_measure:
      quit_with(problem.cannot_measure);
    case fairtrack_PayProblem_bad_terms:  // The other terms are the defaults.
      quit("the unit has to be from 1 to 10000 meters");
    case fairtrack_PayProblem_wrong_payment_count:
      quit("there has to be one payment for each leg");
    case fairtrack_PayProblem_bad_payment:
      quit("the payment for leg %" PRId64 " is below -1", problem.bad_payment + 1);
    default:
      abort();  // There's no other reason.
  }
}

static void print_distance(fairtrack_Distance distance) {
  printf("%" PRId64 " m measured, %" PRId64 " m unobserved in %.1f s\n", distance.measured_m,
         distance.unobserved_m, (double)distance.unobserved_ms / 1000);
}

static void print_report(const fairtrack_Report *report) {
  for (size_t i = 0; i < report->legs.size; i++) {
    printf("leg %zu: ", i + 1);
    print_distance(report->legs.data[i]);
  }
  printf("total: ");
  print_distance(report->total);

  size_t moving = 0, stationary = 0;
  for (size_t i = 0; i < report->labels.size; i++) {
    moving += report->labels.data[i] == fairtrack_Label_moving;
    stationary += report->labels.data[i] == fairtrack_Label_stationary;
  }
  printf("readings: %zu moving, %zu stationary, %zu rejected\n", moving, stationary,
         report->labels.size - moving - stationary);
}

static const char *const verdict_names[] = {
    [fairtrack_Verdict_unchecked] = "unchecked",
    [fairtrack_Verdict_underpaid] = "underpaid",
    [fairtrack_Verdict_fair] = "fair",
    [fairtrack_Verdict_unsure] = "unsure",
};

static const char *const doubt_names[] = {
    [fairtrack_Grade_unobserved] = "unobserved",
    [fairtrack_Grade_poor] = "poor",
    [fairtrack_Grade_sparse] = "sparse",
};

static void print_shortfall_and_doubt(int64_t shortfall_m, int64_t poor_ms, int64_t sparse_ms) {
  printf("%" PRId64 " m short, %.1f s poor, %.1f s sparse\n", shortfall_m, (double)poor_ms / 1000,
         (double)sparse_ms / 1000);
}

static void print_check(const fairtrack_TripCheck *check) {
  for (size_t i = 0; i < check->legs.size; i++) {
    fairtrack_LegCheck leg = check->legs.data[i];
    printf("leg %zu pay: %s, %" PRId64 " m supported, at least %" PRId64 " m, ", i + 1,
           verdict_names[leg.verdict], leg.supported_m, leg.at_least_m);
    print_shortfall_and_doubt(leg.shortfall_m, leg.poor_ms, leg.sparse_ms);
  }
  printf("total pay: ");
  print_shortfall_and_doubt(check->shortfall_m, check->poor_ms, check->sparse_ms);

  for (size_t i = 0; i < check->stretches.size; i++) {
    fairtrack_Stretch stretch = check->stretches.data[i];
    printf("in doubt: %s from %" PRId64 " to %" PRId64 " ms\n", doubt_names[stretch.kind],
           stretch.start_ms, stretch.end_ms);
  }
}

static void measure(Log log, fairtrack_IntSlice boundaries) {
  fairtrack_Options options = fairtrack_default_options();
  fairtrack_ReportOrProblem result = fairtrack_measure(
      (fairtrack_IntSlice){log.times, log.size}, (fairtrack_MutableF64Slice){log.east, log.size},
      (fairtrack_MutableF64Slice){log.north, log.size}, (fairtrack_F64Slice){log.accuracy, log.size},
      boundaries, &options);
  if (result.kind == fairtrack_ReportOrProblem_failed) quit_with(result.failed);

  print_report(&result.ok);
  fairtrack_drop_Report(&result.ok);
}

static void check_pay(Log log, fairtrack_IntSlice boundaries, fairtrack_IntSlice paid,
                      fairtrack_Terms terms) {
  fairtrack_Options options = fairtrack_default_options();
  fairtrack_PayReportOrPayProblem result = fairtrack_check_pay(
      (fairtrack_IntSlice){log.times, log.size}, (fairtrack_F64Slice){log.east, log.size},
      (fairtrack_F64Slice){log.north, log.size}, (fairtrack_F64Slice){log.accuracy, log.size},
      boundaries, paid, &options, &terms);
  if (result.kind == fairtrack_PayReportOrPayProblem_failed) quit_with_pay_problem(result.failed);

  print_report(&result.ok.report);
  print_check(&result.ok.check);
  fairtrack_drop_PayReport(&result.ok);
}

// Returns argc if the flag isn't given.
static int find_flag(int argc, char **argv, const char *flag) {
  int at = 1;
  while (at < argc && strcmp(argv[at], flag) != 0) at++;
  return at;
}

int main(int argc, char **argv) {
  int paid_at = find_flag(argc, argv, "--paid"), unit_at = find_flag(argc, argv, "--unit");

  fairtrack_Terms terms = fairtrack_default_terms();
  if (unit_at < argc) {
    if (unit_at < paid_at || unit_at != argc - 2) quit_with_usage();
    terms.claim_unit_m = parse_number(argv[unit_at + 1], "a unit in whole meters");
  }

  int64_t *paid = NULL;
  size_t paid_count = 0;
  if (paid_at < argc) {
    paid_count = (size_t)(unit_at - paid_at - 1);
    if (paid_at < 3 || paid_count == 0) quit_with_usage();
    paid = parse_numbers(argv + paid_at + 1, paid_count, "a payment in whole meters");
  }

  if (paid_at < 3) quit_with((fairtrack_Problem){.kind = fairtrack_Problem_too_few_boundaries});
  size_t count = (size_t)paid_at - 1;
  int64_t *boundaries = parse_numbers(argv + 1, count, "a time in milliseconds");

  Log log = read_log(stdin);
  if (paid) {
    check_pay(log, (fairtrack_IntSlice){boundaries, count}, (fairtrack_IntSlice){paid, paid_count},
              terms);
  } else {
    measure(log, (fairtrack_IntSlice){boundaries, count});
  }
  if (fflush(stdout) != 0) quit("can't write the report");

  free(log.times);
  free(log.east);
  free(log.north);
  free(log.accuracy);
  free(boundaries);
  free(paid);
}
