# Notes

## Open questions
None.

## Rules that must always hold
These are in a courier's words. "Within the limits" means those that README.md gives.

1. Standing still adds exactly nothing to my distance, and supports no claim. Within the limits,
   that goes for a long wait with a poor signal too, and for jumps away from where I'm waiting.
2. A reading that was rejected has no pull on my path or my distance.
3. A long loss of signal is never counted as measured. Within the limits, a few seconds of signal
   between two gaps support no claim.
4. Within the limits, a stale position adds nothing, whether my app repeats it at the start of its
   log or after a gap. It doesn't make that gap measured either.
5. My app repeating a position until the next one comes doesn't turn my ride into lost signal,
   unless that position is taken for a stale one.
6. My distance is close to what I really rode, even among tall buildings. Within the limits, turning
   costs me no readings, and my ride is never taken for a firm stop.
7. My legs, in whole meters, add up to my trip's total, and rounding costs no leg a meter or more.
8. Only a call of `measure` that succeeds writes to my log, and both calls give me the same distances.
9. My shortfall never exceeds what my log supports, and doubt adds at most a straight line to that.
10. Every moment of my trip is either firm or in exactly one listed stretch.
11. My shortfalls are whole numbers of claim units, and no other figure depends on the unit.

## Other rules
These are the ones that neither SPEC.md nor README.md gives.

**Readings**
- The reported accuracy is read as Android's, a radius in meters that holds the true position about
  two times in three. An accuracy better than 2 m is weighed as 2 m.
- A reading is `invalid` if a coordinate is NaN or beyond 100,000 km, or its accuracy isn't above 0.
  That rejects the reading, and doesn't refuse the log.
- A time more than about 8,000 years from zero is refused, which catches Unix times in microseconds.
- A rejected reading is moved to where the path is at its time, or to the path's nearer end. If no
  reading is kept, no position changes.

**Repeated positions**
- A phone that repeats a position was parked if the next one is only drift. That's within three times
  the accuracy (at least 10 m), and either at under 1 m/s or after more than the gap limit.
- It was also parked if the rider could have left within the phone's usual interval, and averaged
  under 1 m/s, or under half of the speed that follows, since the position was new. The repeats in
  that last interval are `stuck`. Missing, rejected or less accurate lines at the end of the repeats
  give the rider no more time or room to leave, so a wait that ends that way can be unobserved.
- With no position after them within the gap limit, repeats are a stop if they last longer than that
  limit or twice the interval before, or if the position came by drift.
- Repeats are judged as if the wild positions weren't in the log, so a position that comes back after
  a wild one is a repeat.
- A position that's held for longer than the gap limit isn't wild just because the halt was sudden.

**Coming back to a position**
- A position counts as held, by README.md's rule for coming back, if any visit has a repeat. But it's
  taken for a tower's if the phone first leaps to it, last leaps from it, and it would all be rejected.
- Apart from that rule, a phone that comes back to the very position that it held was parked there, if
  it was away for fewer readings than it held the position both before and afterward.
- A steady ride between the returns outranks any sign that the phone was parked. Returns just before
  the ride is steady are `wild` too, so long as the way carries on past each. The position's first
  visit isn't a return.
- A stride only counts if the last reading before its end is at least half as far along as it should
  be, give or take its accuracy. So jumps that make a row aren't a ride if each stands still.
- A position is forgotten, and coming back to it isn't a return, once there have been ten positions
  for each of its readings.

**Stale positions**
- A position after a gap is new if the last usable reading before the gap had another.
- The next position has to be late both among the usable positions and among the kept ones, so that
  a jump doesn't cost a real start.
- If a stale position comes back after a jump it's `wild` again, unless the phone is then judged to
  have been parked. Brief trips are found first, so a ride that soon comes back past it can be taken
  for one.

**Stops and long waits**
- A stop that isn't a long wait lasts at least 4 seconds, begins and ends below 1 m/s, never exceeds
  3 m/s, and stays within three times the accuracy (at least 10 m) of its center.
- A crawl below 1 m/s becomes a row of stops at any accuracy, and the hops between them are measured.
- A reading is within a long wait's reach if either its logged or its smoothed position is. Good
  readings weigh a little more in its center. Two waits that overlap are joined if their centers are
  within twice the average accuracy.
- The time of a gap that a stop spans counts toward the stop's length, but is still unobserved. A long
  wait is parted at its first or last gap if the log goes on past the wait, and no reading on that
  side of the gap is within twice the accuracy of the center. That way in or out is then unobserved.

**Brief trips from a wait**
- A brief trip's positions are counted whether or not they'd be rejected anyway, and each has the
  reach of the reading that gave it. One that the trip comes back to exactly counts once, and is
  `wild` each time. Any other jump that's rejected doesn't break the wait, but isn't at the place.
- The readings on either side of a brief trip are judged by the mean so far, so one that's a little
  beyond the reach of the whole wait's center can count as being at the place.
- Jumps from a wait don't make a wait of their own. But where two waits overlap, each may take some
  of the other's readings for a brief trip, and the way between them can then be unobserved.

**Legs and pay**
- A boundary between two readings divides that step, or that gap, in proportion to time. Boundaries
  may be equal, or outside the log. Readings outside the trip help the smoothing but add no distance.
- The running total is rounded, and not each leg, so the same way may be a meter longer or shorter in
  another trip.
- A supported distance is added up in millimeters, as a measured one is, but is rounded for each leg
  by itself. So the legs' supported distances needn't add up to that of the same trip as one leg.
- A stretch in doubt includes its start and not its end, so a trip that takes no time has none.
- An unchecked leg has its time in doubt, its supported distance and its "at least" figure.
