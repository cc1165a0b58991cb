# Reviews

## 2027-01-07, at a0889a4
I drove the library from throwaway callers. Unless it says otherwise, a case has the README's two ranges (scales 0.0001
and 0.001, limits -32,768 and 32,767, 2 ms of settling) on exact hardware with no noise. It takes a reading each
millisecond from 0, and obeys any request just before each.

I tried sine waves and pairs of them, with and without `is_smooth` and `widen_at`; 20,000 meters of 12 to 32 bits with
known errors, half of them changing mode as they ran; saving calibrations for a next run; up to 256 ranges; and 142,000
selectors with extreme scales, tolerances, times and changes of settings. Nothing panicked, every value was finite, and
every 12-bit and 16-bit meter could be matched to within 2.5 counts of the wider range. I found no bug in
`change_settings`.

### Bugs
**1. Without `is_smooth`, a slow sine wave leaves perfect hardware up to 3.8% apart.**

| Settling | Settings | Volts, at t seconds | For | Scales apart | Then a valid 20 V reads |
|-|-|-|-|-|-|
| 100 ms | `hold: 100ms` | 0.75 + 0.25 sin(2πt / 1.2) | 12 s | 3.81% | 20.381 |
| 20 ms | `hold: 200ms, widen_at: 0.8` | 3.75 + 2.5 sin(2πt / 1.5) | 15 s | 1.32% | 19.868 |
| 2 ms | `hold: 200ms, widen_at: 0.8` | 2.75 + 1.75 sin(2πt / 1) | 10 s | 0.33% | 19.967 |

- The right answer is 20 V, by rules 7 and 12. The owner accepted an exception for such signals, but README.md and
  NOTES.md put it at 0.1 to 0.2% with 100 ms of settling. These go well past that, even with short settling.
- The program learns a mismatch that isn't there, and marks the values valid. The second row is no better after 1,000
  comparisons. With `is_smooth`, all three read exactly 20.
- These are the worst of a grid of 6,528 waves and holds. With 100 ms of settling, 0.4 to 1% of that grid ended over
  0.25% apart, and 6 to 16% did with a third range of 0.01.

**2. With `is_never_negative`, the next run can refuse the calibrations that this run learned.**
- Input: scales 1 and 16, limits 0 and 65,535, the default zero of 0, and
  `Settings { hold: 10ms, is_never_negative: true }`. Switch to range 1 at 0, and read 2,020 from 0 to 19 ms. Switch to
  range 0 at 20 ms, and read 32,000 from 20 to 39 ms. Put each learned `scale` and `zero` in its range, and make a new
  selector with the same settings.
- It should be accepted. The README says to keep what was learned in just this way, the hardware is the same, and a
  low limit that's at its zero reaches down to zero.
- The learned zeros are -0.0016 and 0.025, and `Selector.new` fails with "darkness could stay off range 1, which is the
  finest that reaches down to zero". That happened to about half of 200 simulated sensors with scales up to 1% out, for
  each of two, three and four ranges. It didn't with a low limit of -1, or a zero of 16.

### For the owner to decide
The README or NOTES.md names each of these, except the last.
- **A step during the first switch is learned.** With a hold of 10 ms, give 2 V for 13 readings and then 2.06 V, as
  moving a probe might. The scales end 2.9% apart, and 2.06 V still reads a valid 2.030 a second later.
- **A one-sided sensor can narrow from valid readings to clipped ones, and stay.** Scales 1 and 100, low limits 2,000
  and 0, high limits 65,535, zero tolerances of 20 and a hold of 10 ms. A steady 1,500 is valid on range 1, is sent to
  range 0, and is still clipped there 5 s later, with nothing requested.
- **A zero that's one count higher than described keeps a faint signal on the wide range.** Scales 1 and 900, limits 0
  and 4,095, zeros of 16, and `is_never_negative`. If range 1's zero is really 17, a signal of 100 goes on reading a
  valid 900.
- **Changing mode more often than the hold stops all narrowing.** With a hold of 1 s, and a share of 0.8 given and taken
  away every 0.9 s, 10 mV was still on range 1 after 90 s. This is the open question in NOTES.md.
- **With `is_smooth`, one small comparison can still part perfect ranges.** With a third range of 0.01, 0.7 counts of
  noise and a hold of 100 ms, 1.75 + 1.25 sin(2πt / 0.5) left two of them 0.53% apart, as did 10 of 6,528 waves by over
  0.25%.
- **With many ranges, a reading that completes a comparison is slow.** On random steady levels the slowest `read` took
  0.8 ms for 16 ranges, 56 ms for 64, 0.5 s for 128 and 1.5 s for 256.
