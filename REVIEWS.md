# Reviews

## 2027-01-07, at a0889a4
I drove the library from throwaway callers. Unless it says otherwise, a case has the README's two ranges (scales 0.0001
and 0.001, limits -32,768 and 32,767, 2 ms of settling) on exact hardware with no noise. It takes a reading each
millisecond from 0, and obeys any request just before each.

I tried sine waves and pairs of them, with and without `is_smooth` and `widen_at`; 20,000 meters of 12 to 32 bits with
known errors, half of them changing mode as they ran; saving calibrations for a next run; up to 256 ranges; and 142,000
selectors with extreme scales, tolerances, times and changes of settings. Nothing panicked, every value was finite, and
every 12-bit and 16-bit meter could be matched to within 2.5 counts of the wider range. I found no bug in
`change_settings`.

### Bugs
**1. Without `is_smooth`, a slow sine wave leaves perfect hardware up to 3.8% apart.**

| Settling | Settings | Volts, at t seconds | For | Scales apart | Then a valid 20 V reads |
|-|-|-|-|-|-|
| 100 ms | `hold: 100ms` | 0.75 + 0.25 sin(2πt / 1.2) | 12 s | 3.81% | 20.381 |
| 20 ms | `hold: 200ms, widen_at: 0.8` | 3.75 + 2.5 sin(2πt / 1.5) | 15 s | 1.32% | 19.868 |
| 2 ms | `hold: 200ms, widen_at: 0.8` | 2.75 + 1.75 sin(2πt / 1) | 10 s | 0.33% | 19.967 |

- The right answer is 20 V, by rules 7 and 12. The owner accepted an exception for such signals, but README.md and
  NOTES.md put it at 0.1 to 0.2% with 100 ms of settling. These go well past that, even with short settling.
- The program learns a mismatch that isn't there, and marks the values valid. The second row is no better after 1,000
  comparisons. With `is_smooth`, all three read exactly 20.
- These are the worst of a grid of 6,528 waves and holds. With 100 ms of settling, 0.4 to 1% of that grid ended over
  0.25% apart, and 6 to 16% did with a third range of 0.01.

**2. With `is_never_negative`, the next run can refuse the calibrations that this run learned.**
- Input: scales 1 and 16, limits 0 and 65,535, the default zero of 0, and
  `Settings { hold: 10ms, is_never_negative: true }`. Switch to range 1 at 0, and read 2,020 from 0 to 19 ms. Switch to
  range 0 at 20 ms, and read 32,000 from 20 to 39 ms. Put each learned `scale` and `zero` in its range, and make a new
  selector with the same settings.
- It should be accepted. The README says to keep what was learned in just this way, the hardware is the same, and a
  low limit that's at its zero reaches down to zero.
- The learned zeros are -0.0016 and 0.025, and `Selector.new` fails with "darkness could stay off range 1, which is the
  finest that reaches down to zero". That happened to about half of 200 simulated sensors with scales up to 1% out, for
  each of two, three and four ranges. It didn't with a low limit of -1, or a zero of 16.

### For the owner to decide
The README or NOTES.md names each of these, except the last.
- **A step during the first switch is learned.** With a hold of 10 ms, give 2 V for 13 readings and then 2.06 V, as
  moving a probe might. The scales end 2.9% apart, and 2.06 V still reads a valid 2.030 a second later.
- **A one-sided sensor can narrow from valid readings to clipped ones, and stay.** Scales 1 and 100, low limits 2,000
  and 0, high limits 65,535, zero tolerances of 20 and a hold of 10 ms. A steady 1,500 is valid on range 1, is sent to
  range 0, and is still clipped there 5 s later, with nothing requested.
- **A zero that's one count higher than described keeps a faint signal on the wide range.** Scales 1 and 900, limits 0
  and 4,095, zeros of 16, and `is_never_negative`. If range 1's zero is really 17, a signal of 100 goes on reading a
  valid 900.
- **Changing mode more often than the hold stops all narrowing.** With a hold of 1 s, and a share of 0.8 given and taken
  away every 0.9 s, 10 mV was still on range 1 after 90 s. This is the open question in NOTES.md.
- **With `is_smooth`, one small comparison can still part perfect ranges.** With a third range of 0.01, 0.7 counts of
  noise and a hold of 100 ms, 1.75 + 1.25 sin(2πt / 0.5) left two of them 0.53% apart, as did 10 of 6,528 waves by over
  0.25%.
- **With many ranges, a reading that completes a comparison is slow.** On random steady levels the slowest `read` took
  0.8 ms for 16 ranges, 56 ms for 64, 0.5 s for 128 and 1.5 s for 256.

## 2027-01-07, at 2a4c204
I looked where the review above didn't, from a throwaway project that added the package. Cases are set up as they are
there, with a hold of 10 ms. A *cycle* is 10 readings of 20 V and then 30 of a low level. A *restart* puts each learned
`scale` and `zero` in its range and makes a new selector, as the README says to.

I tried thousands of restarts, bursts of readings with sleeps between, stray comparisons, and steady signals on 97,000
lists with mixed zeros and low limits. On two to five ranges, with gain steps of 2 to 16, I also tried hardware that
changes after it's calibrated, and small comparisons after a match. Within one run those didn't undo it, and changes
within the default tolerances were followed. Nothing panicked, and the README's three examples print what it says.

### Bugs
**1. After a restart, small signals undo a match, and after two it can't be calibrated again.**
- Input: the wide range is a count from linear, reading a count high at 8 mV and a count low at 23 mV. Run 5 cycles at
  2.5 V. Restart, and run 400 cycles that alternate between 8 mV and 23 mV. Restart, and run those 400 again.
- 20 V should read 19.97 to 20.03 throughout, by rule 9 and the ticket in a184d60, since the README says that a restart
  keeps what was learned. Without the restarts it reads 20.000.
- It reads a valid 20.399 after the first 400, and 20.807 after the second, with the scales 8.3% apart. After one more
  restart, 999 cycles at 2.5, 1.5 and 0.5 V count no comparison, and it still reads 20.807.

**2. A logger that sleeps between bursts leaves perfect hardware up to 4% apart, on a steady signal.**
- Input: 0.7 counts of normal noise, and a burst of 32 readings, a millisecond apart, once a minute. Obey any request
  just before each burst, as the README says for batches. Repeat two bursts of 20 V and two of 2.5 V, 100 times. The
  signal never moves across a switch that's compared.
- 20 V should read 20 V, by rule 7. The README gives 0.04% for large comparisons at 16 bits, and no limit on pauses.
  With no sleep the worst of 200 meters is 0.013% apart, and with `is_smooth` none moves.
- The median meter ends 1.05% apart and the worst 3.97%, and a valid 20 V reads from 19.61 to 20.36. With a burst every
  10 s, 10 repeats give 0.86% and 4.08%. It also happens with no noise: with a burst a minute and `widen_at: 0.8`,
  3 + sin(2πt / 2 h) volts leaves them 3.06% apart after 20 hours.

**3. Restarts walk all the scales down together, without limit.**
- Input: the wide range's true scale is 0.001005 in odd runs and 0.000995 in even ones, as temperature might make it.
  Each run is 5 cycles at 2.5 V, and then a restart.
- 20 V should read 20.05 in every even run, by rule 8, as it does for 10,000 runs without the restarts.
- It reads a valid 20.024 in run 100, 19.800 in run 1,000 and 17.699 in run 10,000, when both scales are 11.5% low. The
  values still join up, so nothing shows it. Perfect 12-bit hardware with 0.7 counts of noise does it too, against rule
  7. With three comparisons at random levels in each run, 20 meters all averaged 2.8 to 3.1% low after 10,000 runs.

**4. After one stray comparison, the next is believed even if it disagrees, or is of other ranges.**
- Input: run 5 cycles at 2.5 V. In the sixth, the signal steps to 2.525 V just as it narrows, after 11 low readings. In
  the seventh it steps to 2.475 V there.
- Both should be ignored, as either is alone. NOTES.md believes a second stray if it's out by the same share, and this
  one is out the other way.
- The second is learned. The scales end 1.01% apart, and 20 V reads a valid 19.899.
- With a third range of 0.01, I matched both pairs by hand, at 2.5 V and 25 V. One 1% stray between ranges 0 and 1 was
  followed by 1,000 good comparisons of them. A lone 0.8% stray between ranges 1 and 2 was then learned, though the
  README says that a lone one is ignored, and 200 V read a valid 201.05. Without the first stray it read 200.00.

**5. With `is_never_negative`, an accepted list can switch forever on a steady, faint signal.**
- Input: scales 1, 16 and 256, zeros 0, 0 and 16, low limits 40, 0 and 0, and high limits 4,095. The signal stays at 32.
- It should stay on range 1 and read 32, by rule 10, or else the list should be refused, as its first two ranges alone
  are. Darkness doesn't stay on the finest range that reaches down to zero.
- It goes round ranges 2, 1 and 0, with 1,034 switches in 10 s, and does the same in the dark. Half of the valid readings
  are 32, and the other half are 0, from range 2.

### For the owner to decide
- **A signal that only the finer range can read can stay clipped on the wider one.** Scales 1 and 10, zeros 2,048 and
  16, and limits 0 and 4,095. A steady -500 is still clipped on range 1 after 5 s, with nothing requested, though range 0
  would read it. If range 1's zero is 0, it narrows and reads a valid -500.
