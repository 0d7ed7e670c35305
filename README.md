# fairtrack

This library helps a motorcycle courier check the distances that they were paid for. A C program
gives it the position log from the courier's own phone, and it gives back a distance for each
delivery that can be defended in a dispute.

A phone's log can't just be added up, since its position drifts while the rider waits, jumps among
tall buildings, and is lost in tunnels. So the library rejects the false positions, smooths the rest
forward and backward with a Kalman smoother, and freezes each stop at one point. It has two calls.

- **`measure`** corrects the log, labels each line of it, and gives each delivery's distance. What
  was measured is totaled apart from what went unobserved.
- **`check_pay`** sets each delivery beside the distance that was paid. It says whether the log shows
  that the courier was underpaid, by how much, and which parts of the trip are in doubt.

## The words on this page

- A **reading** is one line of the log: a time, a position and the accuracy that the phone reported.
- A **trip** is divided into **legs**, one for each delivery. Its **boundaries** are the time at which
  it begins, and then the time at which each leg ends.
- A reading is **usable** unless its own numbers rule it out. One that isn't usable is labeled
  `invalid` if they're impossible, `vague` if its accuracy is too poor, or `repeated` if its time is
  taken already.
- A usable reading is **kept** if the library believes it, and is then labeled `moving` or
  `stationary`. If not, it's labeled `wild` for a false position, such as a **jump** away from where
  the rider is, or `stuck` for one that only repeats the last position. Any reading that isn't kept
  is **rejected**.
- A **stop** is a row of stationary readings, and a **step** joins one kept reading to the next, even
  in a stop.
- A **gap** is a step that takes longer than the **gap limit**, which is 30 seconds by default. So
  rejected readings don't shorten a gap.
- A step is **firm** if it was observed well enough to support a claim. All other time is **in doubt**.

## Measure a trip and check its pay

Save this program as example.c in the project's folder.

```c
#include <stdio.h>
#include "fairtrack.h"

enum { readings = 201, legs = 2 };

int main(void) {
  // A courier rides east at 10 m/s for 200 seconds, and one reading jumps 250 m to the north.
  int64_t times_ms[readings];
  double east_m[readings], north_m[readings], accuracy_m[readings];
  for (int i = 0; i < readings; i++) {
    times_ms[i] = 1000 * i;
    east_m[i] = 10 * i;
    north_m[i] = i == 30 ? 250 : 0;
    accuracy_m[i] = 4;
  }

  // There are two deliveries of 1,000 m each, but only 800 m were paid for the first.
  int64_t boundaries_ms[legs + 1] = {0, 100000, 200000};
  int64_t paid_m[legs] = {800, 1000};

  fairtrack_IntSlice times = {times_ms, readings}, boundaries = {boundaries_ms, legs + 1};
  fairtrack_F64Slice accuracy = {accuracy_m, readings};
  fairtrack_Options options = fairtrack_default_options();
  fairtrack_Terms terms = fairtrack_default_terms();

  // The pay is checked first, since that needs the log as the phone wrote it.
  fairtrack_PayReportOrPayProblem checked = fairtrack_check_pay(
      times, (fairtrack_F64Slice){east_m, readings}, (fairtrack_F64Slice){north_m, readings},
      accuracy, boundaries, (fairtrack_IntSlice){paid_m, legs}, &options, &terms);
  if (checked.kind != fairtrack_PayReportOrPayProblem_ok) return 1;  // checked.failed says why.

  const char *verdicts[] = {"unchecked", "underpaid", "fair", "unsure"};
  for (int i = 0; i < legs; i++) {
    fairtrack_LegCheck leg = checked.ok.check.legs.data[i];
    printf("leg %d: %s, at least %lld m, %lld m short\n", i + 1, verdicts[leg.verdict],
           (long long)leg.at_least_m, (long long)leg.shortfall_m);
  }
  fairtrack_drop_PayReport(&checked.ok);

  // Measuring overwrites the positions with the corrected ones.
  fairtrack_ReportOrProblem measured = fairtrack_measure(
      times, (fairtrack_MutableF64Slice){east_m, readings},
      (fairtrack_MutableF64Slice){north_m, readings}, accuracy, boundaries, &options);
  if (measured.kind != fairtrack_ReportOrProblem_ok) return 1;  // measured.failed says why.

  printf("%lld m measured, and reading 30 is now at %.0f, %.0f\n",
         (long long)measured.ok.total.measured_m, east_m[30], north_m[30]);
  fairtrack_drop_Report(&measured.ok);
}
```

Then build the library, and compile and run the program.

    stet release fairtrack.stet --lib c -o dist/c
    cc -O2 -iquote dist/c example.c dist/c/libfairtrack.a -pthread -lm -o dist/example
    dist/example

It prints this. The first leg is only 120 m short, since a margin for error comes off its 1,000 m.

```text
leg 1: underpaid, at least 920 m, 120 m short
leg 2: fair, at least 920 m, 0 m short
2000 m measured, and reading 30 is now at 300, 0
```

Positions are meters on any flat grid, such as one UTM zone. Times are milliseconds, in order.

**`measure` overwrites the positions,** so pass it a copy of a log that's needed as evidence, and
never give `check_pay` a log that it has corrected. If you don't need the corrected positions, call
`check_pay` alone. It only reads the log, and `checked.ok.report` is the report that `measure` gives.

That report has a label for each reading, and these figures for each leg and for the whole trip.

| In the report | What it is |
|-|-|
| `measured_m` | The length of the straight lines between the corrected positions, apart from gaps |
| `unobserved_m` | The length of a straight line across each gap |
| `unobserved_ms` | The time in gaps, and before the first kept reading or after the last |

The check gives each leg the first of these verdicts that fits. "How pay is checked" has the details.

- It's `unchecked` if its payment is -1.
- It's `underpaid` if the distance that the log supports, less the margin, is more than was paid.
- It's `fair` if at least nine tenths of its time is firm, and its measured plus unobserved meters,
  less the margin, are no more than was paid.
- Otherwise it's `unsure`.

### Try it on a log file

hosts/c/check_trip.c is a small caller that reads a log from a file. Its arguments are the boundaries.

    cc -O2 -iquote dist/c hosts/c/check_trip.c dist/c/libfairtrack.a -pthread -lm -o dist/check_trip
    dist/check_trip 0 90000 130000 240000 < hosts/c/sample.csv

The sample is a made-up trip of 600 m among tall buildings, a wait, and then 800 m of which half is
in an underpass.

    leg 1: 609 m measured, 0 m unobserved in 0.0 s
    leg 2: 0 m measured, 0 m unobserved in 0.0 s
    leg 3: 399 m measured, 402 m unobserved in 40.0 s
    total: 1008 m measured, 402 m unobserved in 40.0 s
    readings: 58 moving, 40 stationary, 4 rejected

Add `--paid 500 0 800` after the times, which is the meters paid for each leg, and it also prints:

    leg 1 pay: underpaid, 609 m supported, at least 548 m, 48 m short, 0.0 s poor, 8.0 s sparse
    leg 2 pay: fair, 0 m supported, at least 0 m, 0 m short, 0.0 s poor, 0.0 s sparse
    leg 3 pay: unsure, 800 m supported, at least 730 m, 0 m short, 0.0 s poor, 0.0 s sparse
    total pay: 48 m short, 0.0 s poor, 8.0 s sparse
    in doubt: sparse from 38000 to 46000 ms
    in doubt: unobserved from 164000 to 204000 ms

Add `--unit 100` after the payments for a claim form that takes units of 100 m. The first leg, and the
trip, are then 100 m short.

## What's proved

These rules hold for what `measure` and `check_pay` give back, for any input. **But it isn't proved
that a figure or a verdict matches the real ride.** A ride that's wrongly taken for a stop has no
distance, and can be called `fair`, with every one of them still true.

**Distances**
- Each figure follows from the labels and the corrected positions. A step between two kept readings
  is as long as its straight line, to the millimeter. Each leg, and the total, is less than a meter
  from what its steps add up to.
- A leg that's spent within a stop has exactly zero distance. In any other leg, a step between two
  stationary readings adds nothing. Every reading in a stop is put at exactly the same point.
- A leg that's spent within a gap has no measured distance, and all of its time is unobserved. In any
  other leg, the step across a gap adds nothing to the measured distance. But if a stop spans the
  gap, a way that was ridden in it can be measured as part of the ways to and from that stop.
- The unobserved time is exactly the time in gaps, before the first kept reading and after the last.
- The legs add up to the trip's total, in all three figures. No figure is negative.

**Labels**
- A reading is `invalid` exactly when its position or accuracy is impossible. Any other is `vague`
  exactly when its accuracy is worse than the limit, or else `repeated` exactly when an earlier
  usable one has the same time.
- Only a repeat of a position is `stuck`, and a reading that repeats the usable one before it is
  never `wild`. If a position is wild, the repeats that follow it are stuck.
- As logged, each kept reading is no farther from the next than a ride at 144 km/h, plus three times
  the sum of their accuracies.

**Rejected readings**
- The distances and the corrected positions are worked out from the kept readings alone. A rejected
  reading is then put on that path.
- Once the wild positions are chosen, they and the unusable readings have no say in which of the
  rest are kept.

**Pay**
- `check_pay` gives the very labels and distances that `measure` does. It can't change the log, since
  the compiler only lets it read those arrays.
- Each step's kind, the poor and sparse times, and each leg's supported distance, "at least" figure,
  verdict and shortfall are as this page defines them, for the path through the kept readings.
  Lengths are to the millimeter. The trip's shortfall is the sum of its legs'.
- An underpaid leg's payment and shortfall come to no more than its supported distance, which is no
  more than its measured plus unobserved meters.
- Each leg's shortfall, and the trip's, is a whole number of claim units.
- Changing from one allowed claim unit to another changes nothing but the shortfalls.
- A leg supports nothing if it has no firm time, or if it's spent within a stop.
- No step is firm between two gaps that are under ten seconds apart.
- Every millisecond of the trip is either firm or in exactly one stretch, whose kind says why it's in
  doubt. The stretches are in order and within the trip, none is empty, and no two of one kind touch.

**Calls**
- A call is refused exactly when its sizes, times, boundaries, options, terms or payments are
  malformed, and then the positions are left as they were.
- Every call ends, and no index, conversion or sum can abort it, apart from the checks below.

## What's checked at run time

The process aborts if a step of the smoothed path, or a straight line across doubt, isn't finite or
is over 70 billion km, or if a log adds up to over 4 trillion km. The harshest generated logs stay
far from both. It also aborts if it runs out of memory. To survive any of those, make the call inside
the header's `fairtrack_TRY`.

The arrays that are corrected mustn't overlap any other, and that aborts the process too.

## What's only tested

- Choosing the wild positions is only tested. That includes the rules for turns, for coming back to a
  position, for a stale one and for jumps during a wait. The choice weighs the usable readings against
  each other, so a jump can take good readings beside it along as `wild`. Stuck repeats also count as
  evidence of how long the phone held its position.
- So is which repeats are believed, and that some usable reading is always kept. Rejecting every
  usable reading as a jump would pass the proofs.
- So is finding the stops, which includes the rules for long waits, and that a stop which spans a gap
  makes only a short way measured.
- Only tests say that the corrected path is near the readings. They compare the smoother with a direct
  regression.
- Only tests say that the unobserved stretches add up to the report's unobserved time. They compare
  the whole check with a slow model.
- The C interface is only tested, and so is which problem a refusal names. test/hosts.sh builds the
  library, and runs its C tests and the example above.

**Accuracy has been tested only on simulated rides.** There were no real logs to try, so check a few
routes of known length before a figure is used in a dispute. With a good reading each second, a city
ride comes out within about 2%. But a poor signal, a sparse log or narrow alleys can put a figure far
out, and **a verdict can be wrong.** "How accurate it is" has the tables.

The rest of this page gives the finer rules, each with its limits, and then those tables. The header
documents each type, and NOTES.md has the rules that are finer still.

## Settings, refusals and cost

Both calls take the options, and `check_pay` takes the terms too. Start from
`fairtrack_default_options()` and `fairtrack_default_terms()`, since a field such as the claim unit
is refused if it's left at 0.

| Option | What it is | Default | Allowed |
|-|-|-|-|
| `max_gap_ms` | The gap limit | 30,000 | 1 ms to an hour |
| `max_accuracy_m` | The worst accuracy that's usable | 50 | above 0, to 10 km |

| Term | What it is | Default | Allowed |
|-|-|-|-|
| `good_accuracy_m` | The worst accuracy that's firm | 10 | above 0, to 10 km |
| `max_firm_step_ms` | The longest firm step | 6,000 | 1 ms to an hour |
| `margin_percent` | The margin's share of a distance | 5 | 0 to 100 |
| `margin_m` | The margin's further meters | 30 | 0 to 10,000 |
| `claim_unit_m` | The unit of a shortfall | 1 | 1 to 10,000 |

When `check_pay` refuses a call, it gives the first that fits of `cannot_measure`, which holds the
reason that `measure` gives, `bad_terms`, `wrong_payment_count` and `bad_payment`, which holds the
index of the first payment below -1.

A call keeps no state, and needs about 250 bytes for each reading. A million readings take about a
second, or about seven if few of them agree with each other. A log that has false returns or brief
trips is weighed again, and so is one with stale positions, which can take up to three times as long.
Checking the pay adds a few tenths of a second, even for a million legs.

## How pay is checked

Each payment is in whole meters. A step is `unobserved` if it's a gap, or else `poor` if either
reading reports worse than good accuracy, or else `sparse` if it's longer than the longest firm step.
Any other step is `firm`. Time outside the kept readings is unobserved too.

**A few seconds of signal support nothing.** Gaps part the kept readings into runs. In a log that has
a gap, a step that would be firm is `sparse` if its run lasts **under ten seconds**, from its first
reading to its last. Legs and the trip's ends don't cut a run. So an app that only logs in brief
bursts supports no claim, even a true one. A jump that fills a run of ten seconds can still support a
detour, along with the straight lines to and from it.

| In the check | What it is |
|-|-|
| `stretches` | The trip's time in doubt, in order, each with its start, end and kind. Those of one kind that touch are joined, even across legs |
| `poor_ms`, `sparse_ms` | The time in such steps, for each leg and for the trip |
| `supported_m` | What a leg's firm steps measure, and a straight line from each run of them to the next. Doubt before its first firm time or after its last adds nothing. It's to the nearest meter, but never above measured plus unobserved |
| `at_least_m` | That, less the margin: the percentage of it, rounded up, and then the meters, stopping at 0 |
| `shortfall_m` | How much more that is than an underpaid leg was paid, rounded up to whole claim units and given in meters. The trip's is the sum of the rounded ones, and an overpaid leg offsets nothing |

**A shortfall is rounded down instead if rounding up would ask for more than the log supports,** that
is, if it and the payment would come to more than `supported_m`. So an underpaid leg can be 0 m short.
Say that a leg supports 1,000 m, and so is at least 920 m, and that the unit is 100. It's 200 m short
if it's paid 800, but 100 m if it's paid 810, and 0 m if it's paid 910. This only happens where the
unit is more than the leg's margin, which for 100 m and the default margin means under 1.4 km.

Only `check_pay` says when a figure is in doubt, as it is in alleys at 30 m accuracy or worse, or
among tall buildings at a reading each 30 seconds. It goes by the accuracy that the phone reports, so
it can't tell when that's too hopeful.

## Which readings are kept

### Jumps

At one reading a second and 10 m accuracy or better, a jump of 100 m is rejected if it comes back
within about 20 seconds, and one of 1 km within about two minutes. Good readings in the middle of a
jump count toward that time. It can be less beside a gap or an end of the log, and is about a minute
for 1 km at a reading each 5 seconds. A jump that lasts longer is taken for a real detour, and adds
distance.

Two kinds of jump can cost good readings too.

- **A far position that's then held for minutes is a jump,** if its first reading is wild. If the
  rider really waited there, the whole wait is unobserved and the way to it isn't measured.
- **Jumps at every other reading can cost all of the good ones,** unless they're all to the very same
  position. That time is then unobserved, or else the ride is taken for a stop if they're all near one.

### Turns

Bends and corners cost no readings up to **60 km/h at a reading each 5 seconds** or more often, **50
km/h at each 10**, and 25 km/h at each 15. That's so long as the way from one reading to the next
turns by no more than 135° from the one before. It's tested on blocks of 100 to 300 m, and on bends
with a radius of 60 m or more.

**Beyond that a corner can look like a jump,** and so can a U-turn, or a start that gains over 2 m/s
each second. Its readings are then `wild`, and the ride comes out short. The other way round, a small
jump that could have been such a turn is kept.

### Repeated positions

Some apps write a line each second, and repeat a position exactly until the next one comes. Those
repeats are `stuck`, and the ride is measured from the new positions. It's only a gap if none comes
within the limit.

Repeats are kept where the next position shows that the phone was parked. So is one on the log's last
line, unless its position was wild. A brief jump away from a held position and back doesn't end the
stop.

**A parked phone can look stuck,** and its stop is then reported as a gap. That can happen if new
positions are 10 seconds or more apart, or if the stop's last seconds are lost and the next position
is too far off to have been reached in one interval. It can also happen if the phone jumps and
doesn't come back to its position, and that jump can then be kept and add distance.

**A stuck phone can look parked, and that time is firm.** So it is if the phone sticks until its log
ends, or wakes as near as a rider could have got since its last line, which is about 200 m at a
reading each 5 seconds. Whatever was ridden meanwhile is lost, and the leg can be `fair`. If the
phone catches up smoothly, the way goes to the leg in which it does, which can be called underpaid.
Where lines are 15 seconds apart, a phone that sticks for minutes in a jam can look parked too, and
the 375 m that it missed can be measured, since the log can't settle that.

### Coming back to a position

A phone that leaps back to the very position that it had before may be parked there, or may be
falling back on an old position during a ride. The readings between its returns decide. A *leap* is a
move that's longer than the move beyond it explains, by over three times the sum of its readings'
accuracies. That other move only counts if it's headed the same way, within a right angle.

**If a steady ride carries on past a return, the ride is measured.** That return is `wild`, and so is
each later leap back, and their repeats are `stuck`.

- A steady ride is **five strides** in a row. Each joins readings at least **5 seconds** apart, at 2
  m/s or more, and turns by at most a right angle from the one before, at half to twice its speed.
- It carries on past a return if the phone leaps back, and the positions just before and just after
  are nearer to each other than either is to the old one.

**Any other ride can still be taken for a stop,** with firm time, and be called `fair`. That goes for
a crawl, a ride of under 25 seconds, and one that's logged too seldom to look steady, such as five
seconds of each minute in a city. It also goes for an old position that wobbles, since it has to come
back exactly. The other way round, jumps from a parked phone that make five such strides are a ride.

**Otherwise, if the phone held the position, it was parked.** What's between two of its visits is then
a jump, and is `wild` however soon the next one comes, if all of these hold:

- The phone leaps away and leaps back, at most **two minutes** later.
- Each position is over six times its accuracy from the held one, and over 20 m.
- It has fewer readings than the held position has in all, and no steady ride.

This hides a real errand that fits the rule. Any other jump is weighed as usual, so it can be kept,
and the wait can then look stuck. That goes for one at an end of the log, one as the rider arrives or
leaves, and jumps that run together so as to look like a way there or back.

### A stale position

Many apps begin with the last position that they knew, and repeat it until a real one comes. They do
the same after a loss of signal. So this rule is for the log's **first** usable position, and for a
**new one that follows over the gap limit with no usable reading.** It's `wild` if all of its repeats
are `stuck`, and the wait for the next position is **over twice** the wait from that to the third.

At the start, the time until the first kept reading is then unobserved, with no distance, even if
it's longer than the gap limit. After a gap, the gap runs on to the next kept reading.

**This can lose the start of a real ride,** where the phone was just slow to give its next position.
And a stale position is still trusted if it isn't repeated, if the phone is judged to have been
parked there, or if there's no third position. So it is where a jump comes so soon after it that the
rule holds only with that jump, or only without it. It can then add distance, or make some of the way
across a gap measured.

The phone is judged to have been parked if a rider could have left for the next position since the
last line, or if it comes back to the position. So it can be if a gap follows, even one of vague
readings. A courier who never moved can then be called underpaid, by the way from the stale position.

**No other position is ever stale.** An old one that follows a wild reading, another stale one or a
shorter silence can add distance.

## Waits

### Long waits

A wait of three minutes or more is one stop if its readings stay **within three times their accuracy
of its center**, however quickly they wander. That reach is at least 10 m, and a good reading among
poor ones gets twice the wait's average accuracy. So that none is missed, 170 seconds are enough.
The center is the mean so far, so readings that roam near the edge of that reach can split a wait.

**Drift can add distance to a shorter wait, or beyond that reach.** A wait of 169 seconds at 30 m
accuracy has added 319 m. A phone that circles up to 20 m from where it's parked, at 5 m accuracy, has
added 2,826 m in half an hour, and that supports a claim.

Real movement within that reach is hidden. At 30 m accuracy the reach is 90 m, and that means:

- An errand of up to 90 m and back from a wait adds nothing. Nor may any riding or walking that stays
  for 170 seconds in a circle 180 m across.
- The last 90 m to a wait and the first 90 m from it count as straight lines, in one step each. If
  the log begins or ends within them, they don't count.
- A crawl below about 1 m/s (1.8 m/s at 50 m accuracy) becomes a row of stops, with straight hops
  between them.
- Two waits whose reaches overlap may be joined, or parted at the wrong moment. So may a wait and
  such a crawl.

The reach grows with the accuracy, so **take care in raising the accuracy limit.** A wait that's kept
at 1,000 m accuracy can take in a well observed ride of 3 km, which is then 0 m and can be `fair`.

**Any stop can span a gap,** and so move up to three times the accuracy into the measured distance,
since the log can't settle whether the rider moved.

### Jumps during a wait

In a sparse log, a jump looks just like a very short errand. So a way out from a long wait and back
is taken for a jump, and doesn't break the wait, if all of these hold:

- It has at most **three positions**. Exact repeats don't count as more.
- Each is farther from the wait's center than **twice the reach**, which is 36 m at 6 m accuracy.
- The readings at the place just before and just after it are at most **two minutes** apart.
- With such jumps counted in, the wait lasts **three minutes** or more, and most of its usable
  readings are at the place.

That's called a *brief trip*. Its positions are `wild` and their repeats are `stuck`, so its time is
unobserved if the kept readings around it are over the gap limit apart.

**This hides real errands** that fit the rule. At a reading each 30 seconds, that's any errand that's
back within two minutes, such as 500 m and back. At 15 seconds it's one minute, and at 5 it's 20
seconds.

**Waiting can still add distance,** since any other way out is kept if it could have been a ride. That
goes for four positions or more, a longer absence, a position between one and two reaches out, a jump
as the rider arrives or leaves, a wait of under three minutes, and one where half of the readings
are jumps.

## How accurate it is

### Rides

This is the error in measured plus unobserved distance, over 100 simulated rides of about 6 km each.
In the city blocks the rider goes at 50 km/h, and slows for a right angle every 100 to 300 m. In the
alleys the rider goes at 3 to 5 m/s, and turns a right angle every 20 to 80 m.

| Ride | Reading every | Accuracy | Jumps | Median error | Range |
|-|-|-|-|-|-|
| City | 1 s | 6 m | no | +1% | -1% to +2% |
| City | 1 s | 6 m | yes | 0% | -1% to +2% |
| City | 1 s | 15 m | yes | +2% | 0% to +7% |
| City | 1 s | 30 m | no | +6% | 0% to +12% |
| City | 1 s | 12 m, reported as 6 m | no | +3% | 0% to +5% |
| City | 5 s | 6 m | yes | -1% | -3% to +3% |
| City | 15 s | 6 m | no | -2% | -5% to 0% |
| City | 15 s | 6 m | yes | +3% | -7% to +22% |
| City | 30 s | 6 m | yes | **+25%** | -8% to +56% |
| City | 5 s, repeated each second | 4 m | no | 0% | -2% to +1% |
| City | 5 s, repeated each second | 6 m | yes | 0% | -3% to +3% |
| City, with a half-hour wait | 1 s | 30 m | no | +5% | -1% to +14% |
| City, with a half-hour wait | 1 s | 45 m | no | +8% | -8% to +20% |
| City, with a half-hour wait | 1 s, held while parked | 6 m | yes | 0% | -2% to +5% |
| City, with a half-hour wait | 5 s, held while parked | 6 m | yes | -1% | -4% to +24% |
| City blocks | 5 s | 6 m | no | -3% | -4% to -1% |
| City blocks | 10 s | 6 m | no | -7% | -9% to -5% |
| City blocks | 15 s | 6 m | no | **-14%** | -24% to -8% |
| Alleys, left and right in turn | 1 s | 6 m | no | -7% | -9% to -5% |
| Alleys, left and right in turn | 1 s | 30 m | no | **-16%** | -20% to -13% |
| Alleys, left and right in turn | 1 s | 45 m | no | **-15%** | -20% to -10% |
| Alleys, turning at random | 1 s | 15 m | no | -11% | -16% to -8% |
| Alleys, turning at random | 1 s | 30 m | no | **-41%** | -64% to -16% |
| Alleys, turning at random | 1 s | 45 m | no | **-67%** | -88% to -41% |

So a poor signal overstates a ride on long streets, but **understates one in alleys, often badly.**
Corners are cut there, and a rider who doubles back can stay within the reach of a long wait. A
sparse log understates a ride by cutting corners, even with every reading kept. But it **overstates
one among tall buildings,** since a jump then looks like a detour.

### Standing still

Standing still for half an hour gave 0 m in all 20 simulations at each of six accuracies, from 3 m to
50 m. **But a wait does add distance if its readings stray beyond three times their accuracy,** other
than on a brief trip. This is what half an hour of standing still added, over 20 simulations.

| Reading every | Accuracy | Jumps | Median | Most |
|-|-|-|-|-|
| 1 s | 6 m | yes | 0 m | 0 m |
| 1 s | 15 m | yes | 0 m | 299 m |
| 1 s | 12 m, reported as 6 m | no | 117 m | 289 m |
| 5 s | 6 m | yes | 0 m | 0 m |
| 15 s | 6 m | yes | 0 m | 661 m |
| 30 s | 6 m | yes | 77 m | **1,433 m** |
| 60 s | 6 m | yes, in 6 readings of 10 | **5,995 m** | 9,489 m |
| 1 s, held while parked | 6 m | yes | 0 m | 0 m |
| 5 s, held while parked | 6 m | yes | 0 m | 235 m |

### Verdicts

Each of the 100 simulated rides in a row of the first table is divided by time into three legs, of
about 2 km, and checked with the default terms. Where there's a half-hour wait, the middle leg is all
waiting, so only the other two can be paid short.

| Ride | Reading every | Accuracy | Jumps | Paid in full, but called `underpaid` | Paid 10% short, and caught | Paid 10% short, but called `fair` |
|-|-|-|-|-|-|-|
| City | 1 s | 6 m | no | 0 of 300 | 300 of 300 | 0 |
| City | 1 s | 6 m | yes | 0 of 300 | 300 of 300 | 0 |
| City | 1 s | 12 m, reported as 6 m | no | **9 of 300** | 300 of 300 | 0 |
| City | 5 s | 6 m | yes | 1 of 300 | 287 of 300 | 0 |
| City | 5 s, repeated each second | 4 m | no | 0 of 300 | 300 of 300 | 0 |
| City | 5 s, repeated each second | 6 m | yes | 1 of 300 | 287 of 300 | 1 |
| City, with a half-hour wait | 1 s, held while parked | 6 m | yes | **3 of 300** | 199 of 200 | 0 |
| City, with a half-hour wait | 5 s, held while parked | 6 m | yes | **4 of 300** | 196 of 200 | 0 |
| City blocks | 5 s | 6 m | no | 0 of 300 | 272 of 300 | **27** |
| Alleys, left and right in turn | 1 s | 6 m | no | 0 of 300 | **0 of 300** | **300** |
| The five sparse rows | 10 to 30 s | 6 m | either | 0 of 1,500 | **0 of 1,500** | 0 |
| The nine poor rows | 1 s | 15 to 45 m | either | 0 of 2,700 | **0 of 2,500** | 0 |

- A log that's poor or sparse throughout supports nothing, so its legs are all `unsure`.
- **`fair` doesn't mean paid in full.** In alleys even a good signal cuts 7% off the way, and the
  margin hides the rest of the 10%. Cut corners can do the same in city blocks.
- **A leg can be wrongly called underpaid** where the phone reports a better accuracy than it has, or
  where a jump is kept, since those steps are firm.
- **So can a wait,** if its readings stray beyond three times their accuracy. Of the 20 half-hour
  waits at 12 m reported as 6 m, each paid nothing, 18 are called underpaid, by up to 244 m. None is
  in the other rows under "Standing still", but "Long waits" has a worse case.
