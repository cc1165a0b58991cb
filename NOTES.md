# Notes

## Open questions
- **May anything but its check confirm a stray?** The ticket says that only the check should, and also that a real
  change must be followed as quickly as before. A change of zero isn't the same share of each signal, and a change of
  scale may go on only at smaller signals, so the check alone might never follow those. So a stray is believed in three
  more cases, which are listed below. Each still takes a second comparison of the same two ranges that agrees with it.

## Rules that must always hold
1. A clipped or unsettled reading is never marked valid.
2. A clipped or unsettled reading is never used for calibration.
3. I'm never sent to a narrower range that my signal's recent peak would overflow, nor before the headroom has lasted.
4. Every reading is scaled by the range in force when it was taken, however late I pass it in.
5. When my signal clips, I'm sent to a wider range, if there's one that would help.
6. Learning never takes a range outside the tolerances that I gave it.
7. Hardware that's exactly as I described it keeps reading true, to within what its comparisons can show, however many
   are made.
8. Learning removes the differences between my ranges, and never shifts them all the same way.
9. Small signals never undo what a large comparison has shown, on a converter that's within a count of linear.
10. If I say that my signal is never negative, being too faint never keeps it off a finer range that reaches down to
    zero.
11. When I widen early, I'm never sent to a narrower range where my signal's recent peak would reach a mark that sends
    me wider again.
12. Hardware that's exactly as described keeps reading true while a smooth signal moves across its ranges, to within
    what its comparisons can show. Neither a bend nor the noise that carries a reading past a mark adds up to a
    mismatch.
13. A change of settings never changes a calibration, or loses anything that has been learned.
14. Settings that are refused, or are the ones already in force, change nothing, however often I give them.
15. Hardware that's exactly as described keeps reading true, however long I pause between readings.
16. On any list that's accepted, a signal that never changes comes to rest on one range.
17. Saving and starting again never changes what has been learned, or what is learned next, however often I do it.

## Other rules
- New settings apply to every reading that's passed in after them, whenever it was taken. The ranges and the reported
  switches stay, and nothing settles again. They're refused if a new selector would refuse them, for the same reason.
- A change of settings never makes a request. One to widen stands, and so does a new selector's first. One to narrow is
  withdrawn if its range hasn't had room for the new hold, by the new settings.
- The time already waited counts toward a new hold, whether that's shorter or longer.
- A change of `headroom`, `widen_at` or `is_never_negative` starts the wait to narrow again, even if it only gives more
  room. Earlier readings aren't kept, so they can't be judged by the new settings, as rules 3 and 11 would need.
- If `steady_readings` or `is_smooth` changes, readings that were passed in before that aren't compared. Otherwise a
  comparison that's under way goes on.
- Whether noise may have decided a switch goes by the marks and the room that the run before it was passed in under,
  even if the settings have changed since (rules 7 and 12). If they changed during that run, each of them counts.
- With `is_never_negative`, a list is also refused if darkness would end, clipped, on a range that's too fine, whose low
  limit is above its zero.
- Darkness is the described zero, rounded, and not all that's within `zero_tolerance` of it. So rule 10 can fail for a
  sensor whose zero is really higher, on a list that only just passes.
- Steady runs show a bend if their slopes differ by more than rounding could make them, and by more than 3 standard
  deviations of their noise. A step of up to twice what an even bend would leave, with rounding, then isn't learned from
  or counted in `comparisons`. A larger one is learned whole. Noise alone loses about one comparison in 100 that way.
- A bend that the readings don't show is learned as a mismatch despite rule 12, as the owner has accepted. README.md
  gives the measured limits, with `is_smooth` and without.
- With `widen_at`, each range has two marks, that share of the way from its described zero to each limit. A valid
  reading on the latest range that's at or beyond one asks for the nearest wider range that would help a clip at that
  end, whatever `widening` is. If none would, that mark doesn't count.
- A narrower range has room only if the signal also stays short of its marks that count, with the same headroom,
  tolerances and hold as for its limits. A list is refused if that leaves a range that could never be used.
- With `is_smooth`, a run is also compared if its differences from the straight line that best fits it, by time, span no
  more than its range's `noise`. That goes for every switch, and a clip still ends a run. The signal's movement is taken
  out, and a bend is allowed for or the comparison is dropped. The other rules of learning hold for these too.
- Where small comparisons are all that two ranges have had, they go on being learned, since coarse hardware has no
  others. Their noise, rounding and nonlinearity can't be told from a mismatch. Nor can a signal that steps during the
  first switch between two ranges, if their tolerances could explain it.
- Two ranges are matched at the largest signal that they've learned from, unless it counts as the same as 0. Its size is
  in counts of the wider range, and a comparison that's in doubt by over 3 counts is worth that much less. Between
  lines, the doubt is that of about 0.7 counts of noise, whatever the runs show. Ranges that are matched through others
  are as well matched as the smallest link.
- A comparison is small beside a match if it has a ninth of the counts or fewer, which leaves room for error in a tenth.
  It's ignored, and isn't counted in `comparisons`, if its step is within a count and a half of the wider range, apart
  from noise, and its own ranges' match is of 300 counts or more. Otherwise it's learned, with the match held still.
- Other pairs' matches are held too, against a comparison that's small beside them, or whose own ranges are matched at
  half their counts or fewer. If the tolerances don't allow that, a comparison of half their counts or fewer is ignored.
- A drift that only shows at small signals goes into the zeros first, as far as their tolerances allow. With the
  defaults, a step of up to about 4 counts (5.5 with 0.7 counts of noise) leaves the large signal alone, until there's a
  larger comparison.
- Between matches on both sides of 0, a small comparison's step of up to 3 counts of each range is ignored, apart from
  noise, since learning it would move one of them.
- Five steps running that zeros, nonlinearity and noise can't explain are a drift. The fifth replaces its ranges' match,
  and only matches of twice that one's counts are held against it. Comparisons at under half the signal don't break the
  run.
- When two ranges disagree, they meet in between, and share the difference in proportion to the squares of their
  tolerances. With equal ones each moves half way, with 1% and 2% they move a fifth and four fifths of the way, and a
  range whose tolerance is 0 never moves. Among ranges that comparisons link, the changes add up to 0 when each is
  divided by the square of its range's tolerance, or if one of them can't move, the rest are matched to it. A range that
  has never been compared doesn't move.
- If its share would take a range past its tolerance, it stops there and the others make up the difference. They move
  back when that's no longer needed, however weak or old the comparisons that link them.
- The first comparison of two ranges trusts their earlier ones with other ranges. If one has drifted since then, the
  drift is put on the wrong range, and part of it can stay until that earlier pair is compared again.
- Scales and zeros are shared separately. A scale's change is a fraction of the described scale. A zero's change and
  its tolerance are in common units, which are counts times the described scale. So if two ranges are ten times apart
  and both allow 2 counts, the wider is the looser, and takes 100 parts in 101.
- A signal under the bottom of a one-sided sensor isn't an overflow. It's marked clipped, but doesn't stop narrowing.
- A one-sided sensor may narrow to a range whose bottom is above the reading, when the wider range's tolerances can't
  tell the two bottoms apart. The reading is then marked clipped, and no wider range with such a bottom counts as
  helping for rule 5.
- With `is_never_negative`, a range reaches down to zero if its low limit is at or under its zero. Its bottom then never
  stops narrowing to it, and a clip there doesn't ask for a wider range. Any other range is treated as without the
  setting.
- With that setting, a list is refused unless each range that reaches down to zero has room for what the next wider one
  reads in the dark. Readings under that don't count, since a faint signal would be stuck. It's also refused if
  darkness, starting on any range, could stay off the finest one that reaches down to zero.
- With any settings, a list is refused if any steady signal could go round its ranges forever, and not only darkness
  (rule 16). Like narrowing, that allows for the tolerances and for rounding either way. With `is_never_negative`,
  negative signals don't count.
 and at a limit is marked settling, and doesn't cause a switch.
- A reading with exactly the time of a switch, passed in after the switch was reported, is scaled by the new range and
  marked settling, even if the settling time is 0.
- Of two switches with the same time, the one that was reported last counts.
- Every reported switch, even to the same range, starts the settling and hold times again and clears the request.
- Nothing is requested until the readings have caught up with the last reported switch.
- A request to widen stands until a switch is reported. It only moves to another wider range if the signal then clips at
  the bottom, and the requested range wouldn't help with that, so a change of `widening` doesn't move it. A request to
  narrow is changed or withdrawn by a later peak.
- A request that a mark made stands until a switch is reported, or a clip asks for the range that it would have asked
  for alone. Reaching a mark never changes a standing request to widen.
- Narrowing goes straight to the finest range that has had room for the whole hold time. A pause between two readings
  that both fit counts toward that time.
- Clipping at the bottom only widens to a range that reaches lower, and a one-sided one has to do so by more than its
  tolerances.
- Narrowing goes by the description and its tolerances, and never by what was learned.
- Noise can decide whether a signal narrows past the next range, and that biases the comparison. So it's ignored if the
  readings vary, the signal is within half the wider range's `noise` of the edge of fitting the range in question, and
  the two ranges already agree that closely. That goes for a switch that I chose myself too, but never for one to a
  wider range. If my signal is only ever there, a smaller mismatch isn't learned.
- With `is_smooth`, runs are compared by their lines, even steady ones, since a signal is steadiest where it turns.
  Rounding and nonlinearity count for more there, by as much as following the lines magnifies them, and so does noise.
- A bend is allowed for as if it were even, and that may be out by twice the allowance. So if the bend is clearly more
  than noise, a step that this and rounding could explain isn't learned from, or counted in `comparisons`.
- The same goes for a bend that could have reversed between the runs, and so left their slopes alike. That's put at 5.5%
  of the signal's movement across the switch, or less if the finer run is too straight for that. Such a comparison is
  still counted if it leaves both ranges as described.
- Noise can also decide which reading reaches a mark. So a switch to a wider range isn't learned from if the readings
  vary, the run before it averages within `noise` of a mark that counts, and noise could explain the step. That's up to
  half the wider range's `noise`, or 8 standard deviations of the comparison if that's more. Without `is_smooth`, twice
  the bend that the two runs' slopes show is added to that.
- Telling an error in scale from one in zero takes comparisons at clearly different signals. Two signals count as the
  same if they're within 16 standard deviations of a comparison, which is about 6 counts of the wider range when it's
  quiet.
- A comparison that contradicts what has been learned is ignored as a stray one, and makes nothing less certain. The
  next one of those two ranges, at a signal that's at least half as large, checks it. If that's out by the same share of
  its signal, to within a quarter or their noise, it's believed. Otherwise the first is forgotten.
- So that a real change is still followed, a stray is also believed in three other cases. A smaller comparison before
  the check is clearly out by the same share. Or the two have the same step, which the zeros could explain. Or the check
  only disagrees by what the zeros could explain, and the next comparison within a quarter of the stray's signal agrees.
- Once a change is believed, either of its ranges may be the one that moved. So the next comparison of either with a
  third range needs no check, and nor does that of a pair with a stray of its own. Other matches are as sure as before.
- Certainty fades a little with each comparison that's learned, so that a drift can be followed. After 1,000 of other
  pairs, a step of up to about 0.35% no longer contradicts a pair that has had none, with the default tolerances.
- A drift of under about a count of the finer range in a run can go unseen. If settling takes many readings, what it
  adds up to in that time is learned as a mismatch.
- No comparison spans a restart, despite rule 17, since readings aren't saved.
- A valid value can move by a small step when a comparison is learned, which is `steady_readings` into the new range.
- Two ranges stay exactly as described while they differ by no more than rounding, which is half a count of each,
  or than a bend could explain.
- A wait of several runs magnifies the noise in a drift. So they also stay as described if the drift could be noise, and
  the runs agree to within a count and a half of each before it's taken out. A smaller mismatch isn't learned there.
- If the wider range has under about half a count of noise, it rounds a level the same way every time. So a level that
  has been learned from isn't learned from again, or counted in `comparisons`, unless its differences go beyond
  rounding. A step that rounding could explain may stay there. Levels within half a count of the wider range are the
  same one, and the last 64 are remembered.
- A scale is from 1e-30 to 1e30, and limits are within 2^48 of 0, so that floats neither overflow nor lose a count. A
  field that's outside its type's range panics where the caller builds it, and `Scale.of(x)` tests one first.
