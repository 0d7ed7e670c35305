# Notes

## Open questions
- **How long is a "long" gap?** SPEC.md doesn't say. It's taken to be more than 30 seconds without
  a kept reading, and the caller can change that.
- **What distance does a gap get?** The straight line across it, as unobserved. That's the least
  that the courier can have ridden, so it understates a winding road.
- **Where does a leg end?** The spec passes only the readings, so the caller also gives the times
  at which the legs begin and end.
- **What does the reported accuracy mean?** It's taken as Android's, a radius in meters that holds
  the true position about two times in three.
- **Do the settings suit real phones?** No real logs were given, so they were chosen on simulated
  rides. Check them on a few routes of known length before a figure is used in a dispute.

## Rules that must always hold
1. Standing still adds exactly nothing to my distance.
2. A reading that was rejected has no pull on my path or my distance.
3. A long loss of signal is never counted as measured.
4. My legs, in whole meters, add up to my trip's total, and rounding costs no leg a meter or more.
5. My distance is close to what I really rode, even among tall buildings.
6. A call that's refused leaves my log as it was.
