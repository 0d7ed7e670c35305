# Reviews

The three bugs below are fixed, and so are questions 3 and 7. The owner has settled the other
questions as the program has them, and README.md gives each limit.

## 2027-01-07, at e0d4475

One bug was found. Below, s is the time in seconds and positions are (east, north) in meters. Unless
it says otherwise, a log has a reading at each whole second with accuracy 5, the trip is one leg over
the whole log, and the options and terms are the defaults.

### What was tried

All of it went through the C interface, and apart from what follows it found nothing.

- 5,000 legs with payments at the edges of a claim unit, against separate arithmetic.
- About 20,000 logs built from a known answer: waits, brief trips, stale starts, repeats, stuck
  phones, gaps and jumps. Some were run again with the rejected readings deleted, or moved to UTM
  coordinates and Unix times.
- Logs at up to 50 readings a second, in whole meters, in batches, from two sources at once, and with
  every line twice. Malformed lines were given to the small caller.
- 40,000 logs with extreme numbers and options, none of which aborted.
- 72 awkward kinds of log at two sizes, whose time grew in proportion. Five million readings in
  10,000 legs took 5 seconds.

### Bug: a 6 km ride becomes a stop, and being paid nothing for it is `fair`

**Input.** The phone has a real position for four seconds in ten, and otherwise falls back on the
place where it started. For s = 0 to 600, it's at (10 s, 0) if s mod 10 < 4, and else at (0, 0).

    awk 'BEGIN { for (s = 0; s <= 600; s++) print s * 1000 "," (s % 10 < 4 ? 10 * s : 0) ",0,5" }' |
      dist/check_trip 0 600000 --paid 0

**Right answer.** About 6,000 m, measured or unobserved, and `underpaid` or `unsure`. README.md's
"Other limits" lets such a phone lose its good readings, but says "That way is then unobserved, and
can be several hundred meters too long", and those are the words that the owner agreed to. With the
fallback lines deleted, the log gives 6,000 m measured, and is underpaid by 5,603 m.

**What it did.** It gave 0 m measured and 0 m unobserved, and called the leg `fair`. Only the last
second is in doubt, so nothing warns that the ride was lost.

Falling back for just half of the time can do it too. A ride out and back, at (10 min(s, 600 − s), 0)
if s mod 6 < 3 and else at (0, 0), gives 0 m and `fair`, with no time in doubt at all.

### For the owner to decide

README.md or NOTES.md names or allows each of these, but they could hurt a member.

1. **Should a shortfall ever be rounded down?** The ticket says that a begun unit counts in full.
   With s = 0 to 300 at (10 s, 0), paid 2,001 with a unit of 1,000, the leg is 819 m below its "at
   least" figure. The ticket makes that 1,000 m, and the program says `underpaid`, 0 m short. This is
   NOTES.md's open question.
2. **Should a stale first position be trusted when vague readings follow it,** as they may while a
   phone finds its signal? For s = 0 to 600, it's at (0, 500) while s < 20 and then at (sin s, cos s),
   with accuracy 900 while 20 ≤ s < 60. The phone is judged to have been parked at the stale position.
   So a courier who never moved, paid 0, is `underpaid` by 445 m.
3. **Should two readings in the middle of a gap support a detour?** Take (10 s, 0) for s = 0 to 100
   and 300 to 400, and a jump to (10 s, 3000) at s = 200 and 201. Paid its true 4,000 m, the leg
   supports 8,330 m and is `underpaid` by 3,883 m. That rests on one second of firm time.
4. **Should a phone that sticks until its log ends be firm?** With s = 0 to 600 at (10 min(s, 300), 0),
   paid 3,000, the leg is `fair` with no time in doubt, however far the courier rode on. The log can't
   tell that from parking.
5. **Should a jump be kept because the phone held its position before it?** For s = 0 to 360, it's at
   (10 s, 0) while s < 100, at (1000, 0) while s < 160, at (1000, 600) while s < 175, and then at
   (10 (s − 60), 0). That ride of 3,000 m gives 3,458 m measured and 597 m unobserved, though its
   supported distance is right. If the parked phone drifts by a meter, it gives 3,001 m.
6. **Should a wait of under three minutes add distance?** With s = 0 to 169 at
   (21 sin(s/7), 21 cos(s/11)) and accuracy 30, it adds 319 m measured. One second more makes it 0 m.
7. **Should jumps at every other reading cost all of the good ones?** With s = 0 to 600 at (10 s, 0),
   but at (0, 5000) when s is odd, 599 of the 601 readings are rejected. The 6,000 m ride gives
   7,810 m unobserved, and is `unsure`.

## 2027-01-07, a second review, at 993a090

Two more bugs were found. The notation and the defaults are as above.

### What was tried

This looked at how the rider moves, at what follows a gap, and at the C caller's side. Apart from
what follows, it found nothing.

- Logs with no jumps, of corners, U-turns, circles, bends and city blocks, at a reading each 1 to 20
  seconds.
- Straight rides at 1.2 to 39 m/s, with readings from 0.1 to 600 seconds apart, and gap limits from
  half a second to an hour.
- 6,000 jumps that README.md says are rejected, 3,000 logs whose positions are repeated for uneven
  times, and 1,500 trips both alone and inside a longer log.
- Eight threads at once, each floating-point rounding mode, null arrays of no readings, and running
  out of memory at each allocation inside `fairtrack_TRY`. Nothing leaked.
- 16 kinds of long log at two sizes, whose time grew in proportion. Most were waits that drift.

### Bug: a ride with many turns loses most of its good readings, and a quarter of its distance

**Input.** A reading each 5 seconds, with no noise at all. The courier rides 7,200 m at a steady
12 m/s (43 km/h), along half circles of radius 60 m that go left and right in turn.

    awk 'BEGIN { for (a = 0; a <= 120; a++) { k = int(a / 3.14159265)
      print a * 5000 "," 60 * (2 * k + 1 - cos(a) * (k % 2 ? -1 : 1)) "," 60 * sin(a) ",5" } }' |
      dist/check_trip 0 600000 --paid 5400

**Right answer.** Every reading kept, nothing unobserved, about 6,900 m measured, and `underpaid`.
There's no jump and no lost signal, and straight lines between the readings come to 6,941 m. Rule 5
in NOTES.md asks for a distance that's close to the ride. At a reading each second, the same ride
gives 7,020 m and is underpaid by 1,239 m.

**What it did.** It called 77 of the 121 readings `wild`, and 440 of the 600 seconds unobserved. It
gave 1,767 m measured and 3,506 m unobserved, so a leg that's paid 25% short is `unsure`, with no
shortfall.

City blocks do it too. Each row is 100 simulated rides with 2 m of noise and no jumps, which turn a
right angle every 100 to 300 m, slow to 4 m/s for it, and brake and speed up at 2 m/s². README.md's
city rows give medians of -1% at 5 seconds and -2% at 15.

| Top speed | Reading every | Called `wild` | Median error | That of straight lines between all readings |
|-|-|-|-|-|
| 61 km/h | 5 s | 25% | -14% | -3% |
| 50 km/h | 10 s | 34% | -25% | -8% |

### Bug: an old position just after a gap makes the way across the gap measured

**Input.** The courier rides at (10 s, 0) for s = 0 to 600, and there are no lines while
100 < s < 180. The app comes back with the last position that the phone knew, which is (1010, 0) from
s = 101, and repeats it until a real one comes at s = 210.

    awk 'BEGIN { for (s = 0; s <= 600; s++) if (s <= 100 || s >= 180)
      print s * 1000 "," (s >= 180 && s < 210 ? 1010 : 10 * s) ",0,5" }' |
      dist/check_trip 0 180000 600000

**Right answer.** About 4,900 m measured and 1,100 m unobserved, in legs of 1,800 m and 4,200 m.
That's what it gives with those 30 lines deleted. SPEC.md says that long signal gaps are never counted
as measured. This is neither of README.md's two exceptions, since there's no stop and the lines are a
second apart.

**What it did.** It gave 5,989 m measured and 11 m unobserved, in legs of 1,011 m and 4,989 m. So 789 m
that was ridden in the gap is measured, and goes to the next delivery. `check_pay` does list those 30
seconds as sparse, and made no false claim, but `measure` gives no warning. A gap of 40 seconds and 15
seconds of repeats do the same.

### For the owner to decide

README.md or NOTES.md names or allows each of these too.

8. **Should a phone that sticks and then catches up smoothly be firm?** For s = 0 to 600 it's at
   (10 s, 0), but at (1000, 0) while 100 ≤ s < 160, and at (1000 + 30 (s − 160), 0) while
   160 ≤ s < 190. Two legs meet at s = 160, and are paid their true 1,600 m and 4,400 m. The second is
   `underpaid` by 302 m, with no time in doubt.
9. **Should a phone that sticks, and wakes 200 m away, be taken as parked?** With a reading each 5
   seconds for s = 0 to 820, it's at (10 s, 0) while s < 120, at (1200, 0) while s < 720, and then at
   (1000 − 10 (s − 720), 0). The courier rode 6 km out and back in those ten minutes. Paid 2,400 of
   8,200 m, the leg is `fair` with no time in doubt, though leaving that stop would take 144 km/h.
10. **Should a vague wait hide a well observed ride,** once the accuracy limit is raised? It's at
    (sin s, cos s) with accuracy 1,000 while s < 600, and then at (5 min(s − 600, 1200 − s), 0) with
    accuracy 5 until s = 1,200. The leg from s = 600, paid 0, is 2,988 m and `underpaid`. With
    `max_accuracy_m` at 1,000 it's 0 m and `fair`, with no time in doubt.
11. **Should drift just beyond a wait's reach support a claim?** With s = 0 to 1,800 at
    (14 sin(s/7), 14 cos(s/11)), the phone stays within 20 m of where it's parked. Paid 0, it's
    `underpaid` by 2,654 m, where README.md's worst figure for such a wait is 244 m. With accuracy 7
    it's 0 m.
