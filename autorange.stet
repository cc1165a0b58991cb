// Chooses the measuring range that gives the finest reading without clipping, and learns the small
// mismatches between ranges so that values join up smoothly.

pub module

import ./internal/ranges

pub type SettlingTime = ranges.SettlingTime

pub type Count = ranges.Count

pub type Zero = ranges.Zero

pub type Scale = ranges.Scale

pub type Range = ranges.Range
pub type BadRanges = ranges.BadRanges
