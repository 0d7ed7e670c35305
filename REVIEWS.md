# Reviews

## 2027-01-07, at e0d4475

One bug was found. Below, s is the time in seconds and positions are (east, north) in meters. Unless
it says otherwise, a log has a reading at each whole second with accuracy 5, the trip is one leg over
the whole log, and the options and terms are the defaults.

### What was tried

All of it went through the C interface, and apart from what follows it found nothing.

- 5,000 legs with payments at the edges of a claim unit, against separate arithmetic.
- About 20,000 logs built from a known answer: waits, brief trips, stale starts, repeats, stuck
  phones, gaps and jumps. Some were run again with the rejected readings deleted, or moved to UTM
  coordinates and Unix times.
- Logs at up to 50 readings a second, in whole meters, in batches, from two sources at once, and with
  every line twice. Malformed lines were given to the small caller.
- 40,000 logs with extreme numbers and options, none of which aborted.
- 72 awkward kinds of log at two sizes, whose time grew in proportion. Five million readings in
  10,000 legs took 5 seconds.

### Bug: a 6 km ride becomes a stop, and being paid nothing for it is `fair`

**Input.** The phone has a real position for four seconds in ten, and otherwise falls back on the
place where it started. For s = 0 to 600, it's at (10 s, 0) if s mod 10 < 4, and else at (0, 0).

    awk 'BEGIN { for (s = 0; s <= 600; s++) print s * 1000 "," (s % 10 < 4 ? 10 * s : 0) ",0,5" }' |
      dist/check_trip 0 600000 --paid 0

**Right answer.** About 6,000 m, measured or unobserved, and `underpaid` or `unsure`. README.md's
"Other limits" lets such a phone lose its good readings, but says "That way is then unobserved, and
can be several hundred meters too long", and those are the words that the owner agreed to. With the
fallback lines deleted, the log gives 6,000 m measured, and is underpaid by 5,603 m.

**What it did.** It gave 0 m measured and 0 m unobserved, and called the leg `fair`. Only the last
second is in doubt, so nothing warns that the ride was lost.

Falling back for just half of the time can do it too. A ride out and back, at (10 min(s, 600 − s), 0)
if s mod 6 < 3 and else at (0, 0), gives 0 m and `fair`, with no time in doubt at all.

### For the owner to decide

README.md or NOTES.md names or allows each of these, but they could hurt a member.

1. **Should a shortfall ever be rounded down?** The ticket says that a begun unit counts in full.
   With s = 0 to 300 at (10 s, 0), paid 2,001 with a unit of 1,000, the leg is 819 m below its "at
   least" figure. The ticket makes that 1,000 m, and the program says `underpaid`, 0 m short. This is
   NOTES.md's open question.
2. **Should a stale first position be trusted when vague readings follow it,** as they may while a
   phone finds its signal? For s = 0 to 600, it's at (0, 500) while s < 20 and then at (sin s, cos s),
   with accuracy 900 while 20 ≤ s < 60. The phone is judged to have been parked at the stale position.
   So a courier who never moved, paid 0, is `underpaid` by 445 m.
3. **Should two readings in the middle of a gap support a detour?** Take (10 s, 0) for s = 0 to 100
   and 300 to 400, and a jump to (10 s, 3000) at s = 200 and 201. Paid its true 4,000 m, the leg
   supports 8,330 m and is `underpaid` by 3,883 m. That rests on one second of firm time.
4. **Should a phone that sticks until its log ends be firm?** With s = 0 to 600 at (10 min(s, 300), 0),
   paid 3,000, the leg is `fair` with no time in doubt, however far the courier rode on. The log can't
   tell that from parking.
5. **Should a jump be kept because the phone held its position before it?** For s = 0 to 360, it's at
   (10 s, 0) while s < 100, at (1000, 0) while s < 160, at (1000, 600) while s < 175, and then at
   (10 (s − 60), 0). That ride of 3,000 m gives 3,458 m measured and 597 m unobserved, though its
   supported distance is right. If the parked phone drifts by a meter, it gives 3,001 m.
6. **Should a wait of under three minutes add distance?** With s = 0 to 169 at
   (21 sin(s/7), 21 cos(s/11)) and accuracy 30, it adds 319 m measured. One second more makes it 0 m.
7. **Should jumps at every other reading cost all of the good ones?** With s = 0 to 600 at (10 s, 0),
   but at (0, 5000) when s is odd, 599 of the 601 readings are rejected. The 6,000 m ride gives
   7,810 m unobserved, and is `unsure`.
