// Compares the selector's choices with a plain version that keeps every reading and every switch,
// and looks through them all each time. It uses whole numbers, and none of the package's helpers.

import autorange { Range, Selector, Settings, Status }

const scales = [1, 10, 100]
const settling_ms = [3, 0, 2]
const limit = 1000
const hold_ms = 4

// These are around the limits, and around the largest readings that fit a narrower range.
const raws = [0, 7, -7, 9, -9, 60, -98, 99, -99, 999, 1000, -1000]

type Pick = Int where 0 <= it < raws.size
type Delay = Int where -1 <= it <= 4
type Target = Int where -1 <= it <= 3
type Repeats = Int where 1 <= it <= 8

// A delay counts from the last reading, in milliseconds.
type Step = readings(Pick, Delay, Repeats) | obey(Delay) | force(Target, Delay)

data Switch { range: Int, ms: Int }

// `switch_count` is the number of switches that had been reported at the time.
data Logged { raw: Int, ms: Int, range: Int, status: Status, switch_count: Int }

type Model { switches: List<Switch> = [], log: List<Logged> = [] }

fn Model.now(self) -> Int { @log.last()?.ms else 0 }

fn Model.switch(edit self, range: Int, ms: Int) -> Bool {
  if range < 0 or range >= scales.size { return false }
  if @log.any(entry => entry.ms > ms) or @switches.any(switch => switch.ms > ms) { return false }
  @switches.push(Switch { range, ms })
  true
}

fn Model.read(edit self, raw: Int, ms: Int) -> Logged? {
  if @log.any(entry => entry.ms > ms) { return none }
  switch = try @switches.last_where(switch => switch.ms <= ms)
  status: Status = if ms == switch.ms or ms < switch.ms + settling_ms[switch.range] {
    :settling
  } else if raw.abs() >= limit {
    :clipped
  } else {
    :valid
  }

  entry = Logged { raw, ms, range: switch.range, status, switch_count: @switches.size }
  @log.push(entry)
  entry
}

fn Model.requested(self) -> Int? {
  last = @switches.last() else return scales.size - 1
  since_switch = @log.filter(entry => entry.switch_count == @switches.size and entry.ms >= last.ms)
  if last.range + 1 < scales.size and since_switch.any(entry => entry.status == :clipped) {
    return last.range + 1
  }

  for target in 0..last.range {
    for start, first in since_switch {
      if @now() - first.ms >= hold_ms and since_switch[start..].all(entry => fits(entry, target)) {
        return target
      }
    }
  }

  none
}

// A reading may have been rounded by up to a count, on either range.
fn fits(entry: Logged, target: Int) -> Bool {
  entry.status == :valid
    and (entry.raw.abs() + 1) * scales[entry.range] < (limit - 1) * scales[target]
}

fn exact_ranges() -> List<Range> {
  List.filled_by(scales.size, i => Range {
    scale: F64(scales[i]),
    low_limit: -limit,
    high_limit: limit,
    settling: settling_ms[i] * 1ms,
    scale_tolerance: 0.0,
    zero_tolerance: 0.0,
  })
}

fn switch_both(edit selector: Selector, edit model: Model, range: Int, delay: Delay) {
  ms = model.now() + delay
  if model.switch(range, ms) {
    selector.switched(range, ms * 1ms)
  } else {
    expect selector.switched(range, ms * 1ms) fails _
  }
}

fn read_both(edit selector: Selector, edit model: Model, raw: Int, delay: Delay) {
  ms = model.now() + delay
  if model.read(raw, ms) is some(entry) {
    reading = selector.read(raw, ms * 1ms)
    expect reading.range == entry.range and reading.status == entry.status
    expect reading.value == F64(raw * scales[entry.range])
  } else {
    expect selector.read(raw, ms * 1ms) fails _
  }

  expect selector.requested == model.requested()
}

test "it agrees with a plain version" (steps: List<Step>, starts_at_once: Bool) {
  var selector = Selector.new(exact_ranges(), Settings { hold: hold_ms * 1ms, headroom: 0.0 })
  var model = Model {}
  if starts_at_once { switch_both(edit selector, edit model, 2, 0) }
  for step in steps {
    match step {
      :readings(pick, delay, repeats) => for _ in 0..repeats {
        read_both(edit selector, edit model, raws[pick], delay)
      }
      :obey(delay) => if selector.requested is some(range) {
        switch_both(edit selector, edit model, range, delay)
      }
      :force(range, delay) => switch_both(edit selector, edit model, range, delay)
    }

    expect selector.requested == model.requested()
  }
}
