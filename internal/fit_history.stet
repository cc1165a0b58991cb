// Remembers which fit settings the latest valid readings were passed in under. A comparison is made
// a run after its switch, and the settings that led to that switch may have changed by then.

import ./ranges { FitSettings }
import ./steady { RunLength }

// Some settings, and how many valid readings had been passed in when they came into force.
data Period { fit: FitSettings, start: Size }

// The oldest period is first. Only the last can have no readings.
pub type FitHistory { periods: Deque<Period>, readings: Size = 0 }

pub fn FitHistory.new(fit: FitSettings) -> FitHistory {
  FitHistory { periods: Deque.of([Period { fit, start: 0 }]) }
}

pub fn FitHistory.count_reading(edit self) { @readings += 1 }

// Also forgets the settings that ended too long ago to be in either of two runs.
pub fn FitHistory.change(edit self, fit: FitSettings, run_length: RunLength) {
  if @periods.last()?.start == @readings { @periods.pop_back() }
  @periods.push_back(Period { fit, start: @readings })
  while @periods.get(1) is some(next) and (@readings - next.start) / 2 >= run_length {
    decreases @periods.size

    @periods.pop_front()
  }
}

// Returns all the settings that were in force during the earlier of the last two runs.
pub fn FitHistory.of_earlier_run(self, run_length: RunLength) -> List<FitSettings> {
  var found = List<FitSettings>()
  for i in reverse 0..@periods.size {
    age = @readings - @periods[i].start
    if age > run_length { found.push(@periods[i].fit) }
    if age / 2 >= run_length { break }
  }

  found
}
