// Tests what only a real caller shows: C's own arrays, the result's layout and the largest logs.
#undef NDEBUG
#include <assert.h>
#include <math.h>
#include <stdio.h>
#include <stdlib.h>
#include <string.h>

#include "fairtrack.h"

typedef struct {
  size_t size;
  int64_t *times;
  double *east, *north, *accuracy;
} Log;

// A reading each second, from a courier who rides due east at 10 m/s.
static Log steady_ride(size_t seconds) {
  size_t size = seconds + 1;
  Log log = {size, calloc(size, sizeof(int64_t)), calloc(size, sizeof(double)),
             calloc(size, sizeof(double)), calloc(size, sizeof(double))};
  assert(log.times && log.east && log.north && log.accuracy);
  for (size_t i = 0; i < size; i++) {
    log.times[i] = 1000 * (int64_t)i;
    log.east[i] = 10.0 * (double)i;
    log.accuracy[i] = 5.0;
  }
  return log;
}

static void free_log(Log log) {
  free(log.times);
  free(log.east);
  free(log.north);
  free(log.accuracy);
}

static fairtrack_ReportOrProblem measure(Log log, const int64_t *boundaries, size_t count) {
  fairtrack_Options options = fairtrack_default_options();
  return fairtrack_measure(
      (fairtrack_IntSlice){log.times, log.size}, (fairtrack_MutableF64Slice){log.east, log.size},
      (fairtrack_MutableF64Slice){log.north, log.size}, (fairtrack_F64Slice){log.accuracy, log.size},
      (fairtrack_IntSlice){boundaries, count}, &options);
}

static void corrects_the_callers_arrays(void) {
  Log log = steady_ride(100);
  log.north[20] = NAN;
  for (size_t i = 51; i < 90; i++) log.accuracy[i] = 600.0;

  fairtrack_ReportOrProblem result = measure(log, (int64_t[]){0, 40000, 100000}, 3);
  assert(result.kind == fairtrack_ReportOrProblem_ok);
  fairtrack_Report report = result.ok;
  assert(report.labels.size == 101 && report.legs.size == 2);
  assert(report.labels.data[19] == fairtrack_Label_moving);
  assert(report.labels.data[20] == fairtrack_Label_invalid && log.north[20] == 0.0);
  assert(report.labels.data[51] == fairtrack_Label_vague);
  assert(report.legs.data[0].measured_m == 400 && report.legs.data[0].unobserved_m == 0);
  assert(report.legs.data[1].measured_m == 200 && report.legs.data[1].unobserved_m == 400);
  assert(report.total.measured_m == 600 && report.total.unobserved_ms == 40000);
  fairtrack_drop_Report(&report);
  free_log(log);
}

static void names_the_reading_that_it_refuses(void) {
  Log log = steady_ride(10);
  log.north[2] = 3.0;
  log.times[7] = 0;

  fairtrack_ReportOrProblem result = measure(log, (int64_t[]){0, 10000}, 2);
  assert(result.kind == fairtrack_ReportOrProblem_failed);
  assert(result.failed.kind == fairtrack_Problem_time_goes_back);
  assert(result.failed.time_goes_back == 7 && log.north[2] == 3.0);
  free_log(log);
}

static void accepts_null_arrays_for_an_empty_log(void) {
  fairtrack_ReportOrProblem result = measure((Log){0}, (int64_t[]){0, 5000}, 2);
  assert(result.kind == fairtrack_ReportOrProblem_ok);
  assert(result.ok.total.measured_m == 0 && result.ok.total.unobserved_ms == 5000);
  fairtrack_drop_Report(&result.ok);
}

static void measures_a_million_legs(void) {
  Log log = steady_ride(1000000);
  fairtrack_ReportOrProblem result = measure(log, log.times, log.size);
  assert(result.kind == fairtrack_ReportOrProblem_ok);

  int64_t sum = 0;
  for (size_t i = 0; i < result.ok.legs.size; i++) sum += result.ok.legs.data[i].measured_m;
  assert(sum == 10000000 && result.ok.total.measured_m == sum);
  fairtrack_drop_Report(&result.ok);
  free_log(log);
}

// The search for a plausible chain does the most work when few fixes agree with each other.
static void gets_through_a_million_scattered_fixes(void) {
  Log log = steady_ride(1000000);
  for (size_t i = 0; i < log.size; i++) {
    log.times[i] = 100 * (int64_t)i;
    log.east[i] = rand() % 1000;
    log.north[i] = rand() % 1000;
  }

  fairtrack_ReportOrProblem result = measure(log, (int64_t[]){0, 100000000}, 2);
  assert(result.kind == fairtrack_ReportOrProblem_ok);

  size_t wild = 0;
  for (size_t i = 0; i < log.size; i++) wild += result.ok.labels.data[i] == fairtrack_Label_wild;
  assert(wild > log.size / 10 * 9);
  fairtrack_drop_Report(&result.ok);
  free_log(log);
}

// The first half is a ride with a new position every 5 seconds, and the second is one poor wait.
static void measures_a_million_repeating_and_waiting_fixes(void) {
  Log log = steady_ride(1000000);
  for (size_t i = 0; i < 500000; i++) log.east[i] = log.east[i - i % 5];
  for (size_t i = 500000; i < log.size; i++) {
    log.east[i] = 5000000.0 + 21.0 * sin((double)i / 7.0);
    log.north[i] = 21.0 * cos((double)i / 11.0);
    log.accuracy[i] = 30.0;
  }

  fairtrack_ReportOrProblem result = measure(log, (int64_t[]){0, 500000000, 1000000000}, 3);
  assert(result.kind == fairtrack_ReportOrProblem_ok);
  assert(llabs(result.ok.legs.data[0].measured_m - 5000000) <= 10);
  assert(result.ok.legs.data[1].measured_m == 0 && result.ok.total.unobserved_ms == 0);
  fairtrack_drop_Report(&result.ok);
  free_log(log);
}

// Each reading that strays just beyond the reach could start the search through the wait again.
static void measures_a_million_fixes_of_a_wait_among_jumps(void) {
  Log log = steady_ride(1000000);
  for (size_t i = 0; i < log.size; i++) {
    log.times[i] = 15000 * (int64_t)i;
    log.east[i] = sin((double)i) + (i % 40 == 20 ? 100.0 : i % 40 == 0 ? 15.5 : 0.0);
    log.north[i] = cos((double)i);
    log.accuracy[i] = 5.0;
  }

  fairtrack_ReportOrProblem result = measure(log, (int64_t[]){0, 15000000000}, 2);
  assert(result.kind == fairtrack_ReportOrProblem_ok);
  for (size_t i = 0; i < log.size; i++) {
    assert((result.ok.labels.data[i] == fairtrack_Label_wild) == (i % 40 == 20));
  }
  fairtrack_drop_Report(&result.ok);
  free_log(log);
}

// The first half is a ride that keeps falling back on its start, and the second is a held wait with
// jumps that come in pairs.
static void measures_a_million_fixes_that_come_back(void) {
  Log log = steady_ride(1000000);
  for (size_t i = 0; i < 500000; i++) log.east[i] = i % 10 < 4 ? 10.0 * (double)i : 0.0;
  for (size_t i = 500000; i < log.size; i++) {
    log.east[i] = 5000000.0;
    if (i % 100 >= 50 && i % 100 < 55) log.north[i] = 150.0 + sin((double)i);
    if (i % 100 >= 58 && i % 100 < 68) log.north[i] = -300.0 + sin((double)i);
  }

  fairtrack_ReportOrProblem result = measure(log, (int64_t[]){0, 500010000, 999999000}, 3);
  assert(result.kind == fairtrack_ReportOrProblem_ok);
  assert(llabs(result.ok.legs.data[0].measured_m - 5000000) <= 10);
  assert(result.ok.legs.data[1].measured_m == 0 && result.ok.total.unobserved_ms == 0);
  fairtrack_drop_Report(&result.ok);
  free_log(log);
}

// Each 20 readings follow a gap, and the first 10 of them repeat an old position.
static void measures_a_million_fixes_that_are_stale_after_gaps(void) {
  Log log = steady_ride(999999);
  for (size_t i = 0; i < log.size; i++) {
    size_t second = i + i / 20 * 40;
    log.times[i] = 1000 * (int64_t)second;
    log.east[i] = 10.0 * (double)second - (i % 20 < 10 ? 10.0 * (double)(i % 20 + 20) : 0.0);
  }

  fairtrack_ReportOrProblem result = measure(log, (int64_t[]){0, 3000000000}, 2);
  assert(result.kind == fairtrack_ReportOrProblem_ok);
  for (size_t i = 0; i < log.size; i++) {
    assert((result.ok.labels.data[i] == fairtrack_Label_moving) == (i % 20 >= 10));
  }
  fairtrack_drop_Report(&result.ok);
  free_log(log);
}

static fairtrack_PayReportOrPayProblem check_pay(Log log, const int64_t *boundaries,
                                                 const int64_t *paid, size_t legs, int64_t unit_m) {
  fairtrack_Options options = fairtrack_default_options();
  fairtrack_Terms terms = fairtrack_default_terms();
  assert(terms.claim_unit_m == 1);
  terms.claim_unit_m = unit_m;
  return fairtrack_check_pay(
      (fairtrack_IntSlice){log.times, log.size}, (fairtrack_F64Slice){log.east, log.size},
      (fairtrack_F64Slice){log.north, log.size}, (fairtrack_F64Slice){log.accuracy, log.size},
      (fairtrack_IntSlice){boundaries, legs + 1}, (fairtrack_IntSlice){paid, legs}, &options,
      &terms);
}

// The courier turns north after 1,500 m, and the signal is poor around the corner.
static Log ride_around_a_corner(void) {
  Log log = steady_ride(300);
  for (size_t i = 101; i < 200; i++) log.accuracy[i] = 30.0;
  for (size_t i = 150; i < log.size; i++) {
    log.east[i] = 1500.0;
    log.north[i] = 10.0 * (double)(i - 150);
  }
  return log;
}

static void checks_pay_and_leaves_the_log_alone(void) {
  Log log = ride_around_a_corner(), before = ride_around_a_corner();
  fairtrack_PayReportOrPayProblem result =
      check_pay(log, (int64_t[]){0, 300000}, (int64_t[]){2600}, 1, 1);
  assert(result.kind == fairtrack_PayReportOrPayProblem_ok);
  assert(result.ok.report.labels.size == 301 && result.ok.report.total.measured_m == 2979);

  fairtrack_TripCheck check = result.ok.check;
  assert(check.legs.size == 1 && check.legs.data[0].verdict == fairtrack_Verdict_unsure);
  assert(check.legs.data[0].supported_m == 2707 && check.legs.data[0].at_least_m == 2541);
  assert(check.stretches.size == 1 && check.stretches.data[0].kind == fairtrack_Grade_poor);
  assert(check.stretches.data[0].start_ms == 100000 && check.stretches.data[0].end_ms == 200000);

  assert(memcmp(log.times, before.times, log.size * sizeof *log.times) == 0);
  assert(memcmp(log.east, before.east, log.size * sizeof *log.east) == 0);
  assert(memcmp(log.north, before.north, log.size * sizeof *log.north) == 0);
  assert(memcmp(log.accuracy, before.accuracy, log.size * sizeof *log.accuracy) == 0);
  fairtrack_drop_PayReport(&result.ok);
  free_log(log);
  free_log(before);
}

static void says_why_it_refuses_a_check(void) {
  fairtrack_PayReportOrPayProblem result =
      check_pay((Log){0}, (int64_t[]){0, 1, 2}, (int64_t[]){-1, INT64_MIN}, 2, 1);
  assert(result.kind == fairtrack_PayReportOrPayProblem_failed);
  assert(result.failed.kind == fairtrack_PayProblem_bad_payment && result.failed.bad_payment == 1);

  result = check_pay((Log){0}, (int64_t[]){0, 2, 1}, (int64_t[]){-1, INT64_MIN}, 2, 1);
  assert(result.kind == fairtrack_PayReportOrPayProblem_failed);
  assert(result.failed.kind == fairtrack_PayProblem_cannot_measure);
  assert(result.failed.cannot_measure.kind == fairtrack_Problem_boundary_goes_back);
  assert(result.failed.cannot_measure.boundary_goes_back == 2);
}

// Two steps in each ten are poor, and each of the others is 50 m, or at least 17. None is paid.
static void checks_a_million_legs(int64_t unit_m, int64_t shortfall_m) {
  Log log = steady_ride(1000000);
  int64_t *paid = calloc(1000000, sizeof *paid);
  assert(paid);
  for (size_t i = 0; i < log.size; i++) {
    log.times[i] *= 5;
    log.east[i] *= 5.0;
    if (i % 10 == 5) log.accuracy[i] = 20.0;
  }

  fairtrack_PayReportOrPayProblem result = check_pay(log, log.times, paid, 1000000, unit_m);
  assert(result.kind == fairtrack_PayReportOrPayProblem_ok);
  fairtrack_TripCheck check = result.ok.check;
  assert(check.stretches.size == 100000 && check.poor_ms == 200000 * 5000);
  assert(check.legs.size == 1000000 && check.shortfall_m == 800000 * shortfall_m);
  fairtrack_drop_PayReport(&result.ok);
  free(paid);
  free_log(log);
}

int main(void) {
  corrects_the_callers_arrays();
  names_the_reading_that_it_refuses();
  accepts_null_arrays_for_an_empty_log();
  measures_a_million_legs();
  gets_through_a_million_scattered_fixes();
  measures_a_million_repeating_and_waiting_fixes();
  measures_a_million_fixes_of_a_wait_among_jumps();
  measures_a_million_fixes_that_come_back();
  measures_a_million_fixes_that_are_stale_after_gaps();
  checks_pay_and_leaves_the_log_alone();
  says_why_it_refuses_a_check();
  checks_a_million_legs(1, 17);
  checks_a_million_legs(10, 20);
  puts("The library's C tests passed.");
}
