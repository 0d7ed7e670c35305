# Notes

## Open questions
None.

## Rules that must always hold
1. Standing still adds exactly nothing to my distance.
2. A reading that was rejected has no pull on my path or my distance.
3. A long loss of signal is never counted as measured.
4. My legs, in whole meters, add up to my trip's total, and rounding costs no leg a meter or more.
5. My distance is close to what I really rode, even among tall buildings.
6. A call that's refused leaves my log as it was.
7. A long wait in one place adds nothing to my distance, even where the signal is poor.
8. My app repeating a position until the next one comes doesn't turn my ride into lost signal, apart
   from a position at the start, or after a gap, that's taken for a stale one.
9. Within README.md's limits, a brief jump away from where I'm waiting adds nothing to my distance.
10. Within those limits, a stale position that my app repeats at the start of its log adds nothing.
11. My shortfall never exceeds what my log supports: doubt adds at most a straight line, and standing
    still adds nothing.
12. Every moment of my trip is either firm or in exactly one listed stretch.
13. Checking my pay changes neither my log nor my distances.
14. Every shortfall that I'm given is a whole number of units.
15. The unit changes nothing but my shortfalls.
16. Within README.md's limits, turning costs me no readings.
17. Within those limits, my ride is never taken for a firm stop.
18. Within those limits, neither jumps from where I'm parked nor a few seconds of signal between
    gaps support a claim.
19. Within those limits, an old position that's repeated after a gap doesn't make it measured.

## Other rules
- The reported accuracy is read as Android's, a radius in meters that holds the true position about
  two times in three.
- A reading is `invalid` if a coordinate is NaN or beyond 100,000 km, or its accuracy isn't above 0.
  That rejects the reading, and doesn't refuse the log.
- Of several usable readings with the same time, the first is considered and the rest are `repeated`.
- A phone that repeats a position was parked if the next one is only drift. That's within three times
  the accuracy (at least 10 m), and either at under 1 m/s or after more than the gap limit.
- It was also parked if the rider could have left within the phone's usual interval, and averaged
  under 1 m/s, or under half of the speed that follows, since the position was new. The repeats in
  that last interval are `stuck`. Missing, rejected or less accurate lines at the end of the repeats
  give the rider no more time or room to leave, so a wait that ends that way can be unobserved.
- With no position after them within the gap limit, repeats are a stop if they last longer than that
  limit or twice the interval before, or if the position came by drift.
- A position counts as held, by README.md's rule for coming back, if any visit has a repeat. But it's
  taken for a tower's if the phone first leaps to it, last leaps from it, and it would all be rejected.
- Apart from that rule, a phone that comes back to the very position that it held was parked there, if
  it was away for fewer readings than it held the position both before and afterward.
- A steady ride between the returns outranks any sign that the phone was parked. Returns just before
  the ride is steady are `wild` too, so long as the way carries on past each. The position's first
  visit is judged as any other reading is.
- A stride only counts if the last reading before its end is at least half as far along as it should
  be, give or take its accuracy. So jumps that make a row aren't a ride if each stands still.
- A position is forgotten, and coming back to it isn't a return, once there have been ten positions
  for each of its readings.
- The repeats of a wild position are `stuck`, however long they last. Other repeats are judged as if
  the wild positions weren't in the log, so a position that comes back after a wild one is a repeat.
- To tell a stale position, the next has to be late both among the usable positions and among the
  kept ones, so that a jump doesn't cost a real start. If it comes back after a jump it's `wild`
  again, unless the phone is then judged to have been parked. Brief trips are found first, so a ride
  that soon comes back past it can be taken for one.
- A position after a gap is new if the last usable reading before the gap had another. If not, it's a
  repeat, and is judged as one.
- A position that's held for longer than the gap limit isn't wild just because the halt was sudden.
- One kept reading is always within reach of the next, which means 144 km/h plus three times their
  accuracies. That holds across a gap too.
- Rejected readings don't shorten a gap. A wait of exactly the limit isn't a gap.
- An accuracy better than 2 m is weighed as 2 m.
- A stop that isn't a long wait lasts at least 4 seconds, begins and ends below 1 m/s, never exceeds
  3 m/s, and stays within three times the accuracy (at least 10 m) of its center.
- A reading is within a long wait's reach if either its logged or its smoothed position is. The center
  is the mean so far, in which good readings weigh a little more. Two waits that overlap are joined
  if their centers are within twice the average accuracy.
- A brief trip's positions are counted whether or not they'd be rejected anyway, and each has the
  reach of the reading that gave it. One that the trip comes back to exactly counts once, and is
  `wild` each time. Any other jump that's rejected doesn't break the wait, but isn't at the place.
- The readings on either side of a brief trip are judged by the mean so far, so one that's a little
  beyond the reach of the whole wait's center can count as being at the place.
- Jumps from a wait don't make a wait of their own. But where two waits overlap, each may take some
  of the other's readings for a brief trip, and the way between them can then be unobserved.
- Any stop can span a gap, whose time counts toward its length but is still unobserved. A long wait
  is parted at its first or last gap if the log goes on past the wait, and no reading on that side
  of the gap is within twice the accuracy of the center. That way in or out is then unobserved.
- A crawl below 1 m/s becomes a row of stops, and the hops between them are measured.
- A rejected reading is moved to where the path is at its time, or to the path's nearer end. If no
  reading is kept, no position changes.
- A boundary between two readings divides that step, or that gap, in proportion to time. Boundaries
  may be equal, or outside the log. Readings outside the trip help the smoothing but add no distance.
- The running total is rounded, and not each leg, so the same stretch may be a meter longer or
  shorter in another trip.
- A time more than about 8,000 years from zero is refused, which catches Unix times in microseconds.
- A stretch in doubt includes its start and not its end, so a trip that takes no time has none.
- A supported distance is added up in millimeters, as a measured one is, but is rounded for each leg
  by itself. So the legs' supported distances needn't add up to that of the same trip as one leg.
- An unchecked leg still has its time in doubt, its supported distance and its "at least" figure.
