# Notes

## Open questions
- **Which range is right when two disagree?** Comparing ranges only shows the difference between them. For now each
  moves in proportion to its tolerances, and a range whose tolerances are 0 is a fixed reference.
- **Is a signal below the bottom of a one-sided sensor an overflow?** For now it isn't. A light sensor that reads 0 is
  marked clipped, but may still be narrowed, since only a finer range can see anything.

## Rules that must always hold
1. A clipped or unsettled reading is never marked valid.
2. A clipped or unsettled reading is never used for calibration.
3. I'm never sent to a narrower range that my signal's recent peak would overflow, nor before the headroom has lasted.
4. Every reading is scaled by the range in force when it was taken, however late I pass it in.
5. When my signal clips, I'm sent to a wider range, if there's one that would help.
6. Learning never takes a range outside the tolerances that I gave it.
