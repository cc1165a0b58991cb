# Notes

## Rules that must always hold
1. A clipped or unsettled reading is never marked valid, or used for calibration.
2. Every reading is scaled by the range in force when it was taken, however late I pass it in.
3. I'm never sent to a narrower range before the headroom has lasted, nor to one where my signal's recent peak would
   overflow, or would reach a mark that sends me wider again.
4. When my signal clips, I'm sent to a wider range, if there's one that would help.
5. If I say that my signal is never negative, being too faint never keeps it off a finer range that reaches down to
   zero.
6. On any list that's accepted, a signal that never changes comes to rest on one range.
7. Hardware that's exactly as I described it keeps reading true, to within what its comparisons can show. That holds
   however many are made, however long I pause between readings, and while a smooth signal moves across its ranges.
   Neither a bend nor the noise that carries a reading past a mark adds up to a mismatch.
8. Learning removes the differences between my ranges. It never shifts them all the same way, or takes one outside the
   tolerances that I gave it.
9. Small signals never undo what a large comparison has shown, on a converter that's within a count of linear.
10. A change of settings never changes a calibration, or loses anything that has been learned. Settings that are
    refused, or are already in force, change nothing at all, however often I give them.
11. Saving and starting again never changes what has been learned, or what is learned next, however often I do it.

README.md gives, among its limits, the cases that rules 3, 5, 7 and 11 don't cover. One is a bend that the readings
don't show, which the owner has accepted.

## Other rules

### Readings and switches
- A reading that's both unsettled and at a limit is marked settling, and doesn't cause a switch.
- A reading with exactly the time of a switch, passed in after the switch was reported, is scaled by the new range and
  marked settling, even if the settling time is 0.
- Of two switches with the same time, the one that was reported last counts.
- Every reported switch, even to the same range, starts the settling and hold times again and clears the request.
- Nothing is requested until the readings have caught up with the last reported switch.
- With `is_never_negative`, a reading at or under the low limit is still marked clipped. One between that and the zero
  is valid and keeps its negative value, so that dark readings average correctly.
- Nothing settles again after a change of settings.

### Choosing a range
- A clip's request to widen only moves to another wider range if the signal then clips at the bottom, and the requested
  range wouldn't help with that. So a change of `widening` doesn't move it.
- A request that a mark made gives way to a clip, which asks for the range that it would have asked for alone. A reading
  within a millionth of a count of a mark is at it.
- A request to narrow is changed or withdrawn by a later peak. A longer hold withdraws it until the wait has lasted that
  long, and so does starting the wait again. A new selector's first request stands through any change of settings.
- Narrowing goes straight to the finest range that has had room for the whole hold time. A pause between two readings
  that both fit counts toward that time.
- Narrowing and the marks go by the description, and never by what was learned.
- A signal under the bottom of a one-sided sensor is marked clipped, but doesn't stop narrowing. Such a sensor may
  narrow to a range whose bottom is above the reading, when the wider range's tolerances can't tell the two bottoms
  apart. No wider range with such a bottom then counts as helping for rule 4.
- A change of `headroom`, `widen_at` or `is_never_negative` starts the wait to narrow again even if it only gives more
  room. Earlier readings aren't kept, so they can't be judged by the new settings, as rule 3 would need.

### Refusing a list
- A list is refused if its marks leave a range that could never be used.
- With `is_never_negative`, a list is refused unless each range that reaches down to zero has room for what the next
  wider one reads in the dark. Readings under that don't count, since a faint signal would be stuck.
- The check for rule 6 allows for the tolerances and for rounding either way, as narrowing does. With
  `is_never_negative`, negative signals don't count. A signal can only go round if a range has a raised low limit, a
  wider one can't tell that bottom from its own, and a third reaches below it. The refusal names the first.
- A scale is from 1e-30 to 1e30, and limits are within 2^48 of 0, so that floats neither overflow nor lose a count. A
  field that's outside its type's range panics where the caller builds it, and `Scale.of(x)` tests one first.

### Noise and rounding
- A run lasts from its first reading to its last, and the wait is from the last valid reading before the switch to the
  first one after it. So readings at an even pace are compared however slow that is, and a run that takes no time never
  is.
- Two ranges stay exactly as described while they differ by no more than rounding, which is half a count of each, or
  than a bend could explain.
- A wait of several runs magnifies the noise in a drift. So they also stay as described if the drift could be noise, and
  the runs agree to within a count and a half of each before it's taken out. A smaller mismatch isn't learned there.
- A drift of under about a count of the finer range in a run can go unseen. If settling takes many readings, what it
  adds up to in that time is learned as a mismatch.
- If the wider range has under about half a count of noise, it rounds a level the same way every time. So a level that
  has been learned from isn't learned from again, or counted in `comparisons`, unless its differences go beyond
  rounding. A step that rounding could explain may stay there. Levels within half a count of the wider range are the
  same one, and the last 64 are remembered.
- Noise can decide whether a signal narrows past the next range, and that biases the comparison. So it's ignored if the
  readings vary, the signal is within half the wider range's `noise` of the edge of fitting the range in question, and
  the two ranges already agree that closely. That goes for a switch that I chose myself too, but never for one to a
  wider range. If my signal is only ever there, a smaller mismatch isn't learned.
- Noise can also decide which reading reaches a mark. So a switch to a wider range isn't learned from if the readings
  vary, the run before it averages within `noise` of a mark that counts, and noise could explain the step. That's up to
  half the wider range's `noise`, or 8 standard deviations of the comparison if that's more. Without `is_smooth`, twice
  the bend that the two runs' slopes show is added to that.
- Whether noise may have decided a switch goes by the marks and the room that the run before it was passed in under,
  even if the settings have changed since (rule 7). If they changed during that run, each of them counts.

### Bends
- Steady runs show a bend if their slopes differ by more than rounding could make them, and by more than 3 standard
  deviations of their noise. A step of up to twice what an even bend would leave, with rounding, then isn't learned from
  or counted in `comparisons`. A larger one is learned whole. Noise alone loses about one comparison in 100 that way.
- With `is_smooth`, runs are compared by their lines, even steady ones, since a signal is steadiest where it turns.
  Rounding and nonlinearity count for more there, by as much as following the lines magnifies them, and so does noise.
  Rounding there is about a count of a ten times wider range with 2 ms of settling, 3 with 20 ms and 11 with 100 ms, at
  a reading a millisecond. Raising `steady_readings` brings that down.
- Lines allow for a bend as if it were even, and that may be out by twice the allowance. So if the bend is clearly more
  than noise, a step that this and rounding could explain isn't learned from, or counted in `comparisons`.
- The same goes for a bend that could have reversed between the runs, and so left their slopes alike. That's put at 5.5%
  of the signal's movement across the switch, or less if the finer run is too straight for that. Such a comparison is
  still counted if it leaves both ranges as described.

### Sharing a mismatch
- A valid value can move by a small step when a comparison is learned, which is `steady_readings` into the new range.
- Among ranges that comparisons link, the changes add up to 0 when each is divided by the square of its range's
  tolerance. So with 1% and 2%, two ranges move a fifth and four fifths of the way. If one of them can't move, the rest
  are matched to it.
- If its share would take a range past its tolerance, it stops there and the others make up the difference. They move
  back when that's no longer needed, however weak or old the comparisons that link them.
- The first comparison of two ranges trusts their earlier ones with other ranges. If one has drifted since then, the
  drift is put on the wrong range, and part of it can stay until that earlier pair is compared again.
- Scales and zeros are shared separately. A scale's change is a fraction of the described scale. A zero's change and
  its tolerance are in common units, which are counts times the described scale. So if two ranges are ten times apart
  and both allow 2 counts, the wider is the looser, and takes 100 parts in 101.
- Telling an error in scale from one in zero takes comparisons at clearly different signals. Two signals count as the
  same if they're within 16 standard deviations of a comparison, which is about 6 counts of the wider range when it's
  quiet.

### Matches and small signals
- Two ranges are matched at the largest signal that they've learned from, unless it counts as the same as 0. Its size is
  in counts of the wider range, and a comparison that's in doubt by over 3 counts is worth that much less. Between
  lines, the doubt is that of about 0.7 counts of noise, whatever the runs show. Ranges that are matched through others
  are as well matched as the smallest link.
- A comparison is small beside a match if it has a ninth of the counts or fewer, which leaves room for error in a tenth.
  It's ignored, and isn't counted in `comparisons`, if its step is within a count and a half of the wider range, apart
  from noise, and its own ranges' match is of 300 counts or more. Otherwise it's learned, with the match held still.
- Other pairs' matches are held too, against a comparison that's small beside them, or whose own ranges are matched at
  half their counts or fewer. If the tolerances don't allow that, a comparison of half their counts or fewer is ignored.
- Between matches on both sides of 0, a small comparison's step of up to 3 counts of each range is ignored, apart from
  noise, since learning it would move one of them.
- A drift that only shows at small signals goes into the zeros first, as far as their tolerances allow. With the
  defaults, a step of up to about 4 counts (5.5 with 0.7 counts of noise) leaves the large signal alone, until there's a
  larger comparison.
- Five steps running that zeros, nonlinearity and noise can't explain are a drift. The fifth replaces its ranges' match,
  and only matches of twice that one's counts are held against it. Comparisons at under half the signal don't break the
  run.

### Strays
- A comparison that contradicts what has been learned is ignored as a stray one, and makes nothing less certain. The
  next one of those two ranges, at a signal that's at least half as large, checks it.
- A second comparison of the same two ranges that agrees confirms a stray, in any of these cases. Otherwise the stray
  is forgotten.
  - The check is out by the same share of its signal, to within a quarter or their noise.
  - A smaller comparison before the check is clearly out by the same share.
  - The two have the same step, which the zeros could explain.
  - The check only disagrees by what the zeros could explain, and the next comparison within a quarter of the stray's
    signal agrees.
- Once a change is believed, either of its ranges may be the one that moved. So the next comparison of either with a
  third range needs no check, and nor does that of a pair with a stray of its own. No other match becomes less certain.
- Certainty fades a little with each comparison that's learned, so that a drift can be followed. After 1,000 of other
  pairs, a step of up to about 0.35% no longer contradicts a pair that has had none, with the default tolerances.
