// A small caller, which prints the distance of each leg in a log.
//
//   check_trip START_MS END_MS... < log.csv
//
// The arguments are the time at which the trip begins, and then the time at which each leg ends.
// Each line of the log is time_ms,east_m,north_m,accuracy_m, with no heading.
#include <errno.h>
#include <inttypes.h>
#include <stdarg.h>
#include <stdio.h>
#include <stdlib.h>

#include "fairtrack.h"

typedef struct {
  size_t size;
  int64_t *times;
  double *east, *north, *accuracy;
} Log;

static _Noreturn void quit(const char *format, ...) {
  va_list arguments;
  va_start(arguments, format);
  fputs("check_trip: ", stderr);
  vfprintf(stderr, format, arguments);
  fputc('\n', stderr);
  va_end(arguments);
  exit(1);
}

static void *resize(void *items, size_t count, size_t item_size) {
  items = realloc(items, count * item_size);
  if (!items) quit("out of memory");
  return items;
}

static Log read_log(FILE *file) {
  Log log = {0};
  size_t capacity = 0, line_capacity = 0;
  char *line = NULL, extra;
  while (getline(&line, &line_capacity, file) != -1) {
    if (log.size == capacity) {
      capacity = 2 * capacity + 1024;
      log.times = resize(log.times, capacity, sizeof *log.times);
      log.east = resize(log.east, capacity, sizeof *log.east);
      log.north = resize(log.north, capacity, sizeof *log.north);
      log.accuracy = resize(log.accuracy, capacity, sizeof *log.accuracy);
    }

    size_t i = log.size++;
    int fields = sscanf(line, "%" SCNd64 ",%lf,%lf,%lf %c", &log.times[i], &log.east[i],
                        &log.north[i], &log.accuracy[i], &extra);
    if (fields != 4) quit("line %zu isn't time_ms,east_m,north_m,accuracy_m", i + 1);
  }

  if (ferror(file)) quit("can't read the log");
  free(line);
  return log;
}

static int64_t parse_time(const char *text) {
  char *end;
  errno = 0;
  int64_t time = strtoll(text, &end, 10);
  if (errno || end == text || *end) quit("'%s' isn't a time in milliseconds", text);
  return time;
}

static _Noreturn void quit_with(fairtrack_Problem problem) {
  switch (problem.kind) {
    case fairtrack_Problem_time_out_of_range:
      quit("the time on line %" PRId64 " is out of range", problem.time_out_of_range + 1);
    case fairtrack_Problem_time_goes_back:
      quit("the time goes back on line %" PRId64, problem.time_goes_back + 1);
    case fairtrack_Problem_too_few_boundaries:
      quit("usage: check_trip START_MS END_MS... < log.csv");
    case fairtrack_Problem_boundary_out_of_range:
      quit("argument %" PRId64 " is out of range", problem.boundary_out_of_range + 1);
    case fairtrack_Problem_boundary_goes_back:
      quit("the time goes back at argument %" PRId64, problem.boundary_goes_back + 1);
    default:
      abort();  // This program uses the default options, and its arrays all have one size.
  }
}

static void print_distance(fairtrack_Distance distance) {
  printf("%" PRId64 " m measured, %" PRId64 " m unobserved in %.1f s\n", distance.measured_m,
         distance.unobserved_m, (double)distance.unobserved_ms / 1000);
}

static void print_report(const fairtrack_Report *report) {
  for (size_t i = 0; i < report->legs.size; i++) {
    printf("leg %zu: ", i + 1);
    print_distance(report->legs.data[i]);
  }
  printf("total: ");
  print_distance(report->total);

  size_t moving = 0, stationary = 0;
  for (size_t i = 0; i < report->labels.size; i++) {
    moving += report->labels.data[i] == fairtrack_Label_moving;
    stationary += report->labels.data[i] == fairtrack_Label_stationary;
  }
  printf("readings: %zu moving, %zu stationary, %zu rejected\n", moving, stationary,
         report->labels.size - moving - stationary);
}

int main(int argc, char **argv) {
  if (argc < 3) quit_with((fairtrack_Problem){.kind = fairtrack_Problem_too_few_boundaries});
  size_t count = (size_t)argc - 1;
  int64_t *boundaries = resize(NULL, count, sizeof *boundaries);
  for (size_t i = 0; i < count; i++) boundaries[i] = parse_time(argv[i + 1]);

  Log log = read_log(stdin);
  fairtrack_Options options = fairtrack_default_options();
  fairtrack_ReportOrProblem result = fairtrack_measure(
      (fairtrack_IntSlice){log.times, log.size}, (fairtrack_MutableF64Slice){log.east, log.size},
      (fairtrack_MutableF64Slice){log.north, log.size}, (fairtrack_F64Slice){log.accuracy, log.size},
      (fairtrack_IntSlice){boundaries, count}, &options);
  if (result.kind == fairtrack_ReportOrProblem_failed) quit_with(result.failed);

  print_report(&result.ok);
  if (fflush(stdout) != 0) quit("can't write the report");

  fairtrack_drop_Report(&result.ok);
  free(log.times);
  free(log.east);
  free(log.north);
  free(log.accuracy);
  free(boundaries);
}
