// Remembers which outlooks the latest valid readings were passed in under. A comparison is made a
// run after its switch, and the settings that led to that switch may have changed by then.

import ./ranges { Outlook }
import ./steady { RunLength }

// An outlook, and how many valid readings had been passed in when it came into force.
data Period { outlook: Outlook, start: Size }

// The oldest period is first. Only the last can have no readings.
pub type Outlooks { periods: Deque<Period>, readings: Size = 0 }

pub fn Outlooks.new(outlook: Outlook) -> Outlooks {
  Outlooks { periods: Deque.of([Period { outlook, start: 0 }]) }
}

pub fn Outlooks.count_reading(edit self) { @readings += 1 }

// Also forgets the outlooks that ended too long ago to be in either of two runs.
pub fn Outlooks.change(edit self, outlook: Outlook, run_length: RunLength) {
  if @periods.last()?.start == @readings { @periods.pop_back() }
  @periods.push_back(Period { outlook, start: @readings })
  while @periods.get(1) is some(next) and (@readings - next.start) / 2 >= run_length {
    decreases @periods.size

    @periods.pop_front()
  }
}

// Returns each outlook that was in force during the earlier of the last two runs.
pub fn Outlooks.of_earlier_run(self, run_length: RunLength) -> List<Outlook> {
  var found = List<Outlook>()
  for i in reverse 0..@periods.size {
    age = @readings - @periods[i].start
    if age > run_length { found.push(@periods[i].outlook) }
    if age / 2 >= run_length { break }
  }

  found
}
