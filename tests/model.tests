// Compares the selector's choices with a plain version that keeps every reading and every switch,
// and looks through them all each time. It uses whole numbers, and none of the package's helpers.

import autorange { BadRanges, Range, Selector, Settings, Status, Widening }

// A zero and its tolerance are in quarters of a count, and a scale's tolerance is in sixteenths.
// Floats hold those exactly, so the two versions have to agree even on a tie.
data PlainRange {
  scale: Int,
  low: Int,
  high: Int,
  settling_ms: Int,
  zero: Int = 0,
  zero_tolerance: Int = 0,
  scale_tolerance: Int = 0,
}

fn PlainRange.described(self) -> Range {
  Range {
    scale: F64(@scale),
    zero: F64(@zero) / 4.0,
    low_limit: @low,
    high_limit: @high,
    settling: @settling_ms * 1ms,
    scale_tolerance: F64(@scale_tolerance) / 16.0,
    zero_tolerance: F64(@zero_tolerance) / 4.0,
  }
}

// Signals are in 64ths of a common unit.
fn PlainRange.signal(self, raw: Int) -> Int { (4 * raw - @zero) * @scale * 16 }

// The least and greatest signals that could give a reading. It tries the hardware at each end of
// each tolerance, rounding by a whole count either way.
fn PlainRange.extremes(self, raw: Int) -> (Int, Int) {
  (least, greatest) = @fine_extremes(32 * raw)
  (least / 8, greatest / 8)
}

// The same for a position in 32nds of a count, with signals that are eight times as fine.
fn PlainRange.fine_extremes(self, position: Int) -> (Int, Int) {
  var least = Int.max_value(), greatest = Int.min_value()
  for counts in [position - 32, position + 32] {
    for zero in [@zero - @zero_tolerance, @zero + @zero_tolerance] {
      for gain in [16 - @scale_tolerance, 16 + @scale_tolerance] {
        signal = (counts - 8 * zero) * @scale * gain
        least = min(least, signal)
        greatest = max(greatest, signal)
      }
    }
  }

  (least, greatest)
}

fn PlainRange.dark(self) -> Int { (@zero + 2).floor_div(4) }

fn PlainRange.is_one_sided(self) -> Bool { @extremes(@low).1 >= 0 }

fn PlainRange.reaches_below(self, other: PlainRange) -> Bool {
  bottom = if @is_one_sided() { @extremes(@low).1 } else { @signal(@low) }
  bottom < other.signal(other.low)
}

// The headroom and the share are in eighths.
data Setup {
  ranges: List<PlainRange>,
  hold_ms: Int = 4,
  headroom: Int = 0,
  widening: Widening = :next,
  is_never_negative: Bool = false,
  share: Int? = none,
}

fn Setup.settings(self) -> Settings {
  Settings {
    hold: @hold_ms * 1ms,
    headroom: F64(@headroom) / 8.0,
    widening: @widening,
    is_never_negative: @is_never_negative,
    widen_at: @share.map(share => F64(share) / 8.0),
  }
}

fn Setup.selector(self) -> Selector {
  Selector.new(@ranges.map(range => range.described()), @settings())
}

fn Setup.ignores_bottom(self, index: Int) -> Bool {
  @is_never_negative and @ranges[index].signal(@ranges[index].low) <= 0
}

// A mark is in 32nds of a count.
fn PlainRange.mark(self, limit: Int, share: Int) -> Int { 8 * @zero + share * (4 * limit - @zero) }

// Returns the range that a valid reading asks for, which is the nearest that a clip could.
fn Setup.widened_early(self, current: Int, raw: Int) -> Int? {
  (range, share) = (@ranges[current], try @share)
  var clips = List<Int>()
  if 32 * raw >= range.mark(range.high, share) { clips.push(range.high) }
  if 32 * raw <= range.mark(range.low, share) { clips.push(range.low) }
  Setup { ..self, widening: :next }.widened(current, clips)
}

fn Setup.fits(self, raw: Int, taken_on: Int, target: Int) -> Bool {
  (wide, narrow) = (@ranges[taken_on], @ranges[target])
  (least, greatest) = wide.extremes(max(raw, wide.low))
  (bottom, top) = (narrow.extremes(narrow.low).1, narrow.extremes(narrow.high).0)
  share_a_floor = wide.is_one_sided() and not wide.reaches_below(narrow)
  raw < wide.high and [8 - @headroom, 8 + @headroom].all(growth => {
    greatest * growth < top * 8
      and (@ignores_bottom(target)
        or share_a_floor
        or (raw > wide.low and least * growth > bottom * 8))
      and if @share is some(share) {
        greatest * growth < narrow.fine_extremes(narrow.mark(narrow.high, share)).0
          and (@widened(target, [narrow.low]) is none
            or (raw > wide.low
              and least * growth > narrow.fine_extremes(narrow.mark(narrow.low, share)).1))
      } else {
        true
      }
  })
}

fn Setup.fitting_raws(self, taken_on: Int, target: Int) -> List<Int> {
  var raws = List<Int>()
  for raw in @ranges[taken_on].low..=@ranges[taken_on].high {
    if @fits(raw, taken_on, target) { raws.push(raw) }
  }

  raws
}

// The readings on each side of a range's limits and marks, and of the bounds for fitting a narrower
// one.
fn Setup.edges(self, index: Int) -> List<Int> {
  var edges = List<Int>()
  for target in 0..index {
    raws = @fitting_raws(index, target)
    if raws.first() is some(least) and raws.last() is some(greatest) {
      edges.extend([greatest, least, greatest + 1, least - 1])
    }
  }

  range = @ranges[index]
  if @share is some(share) {
    top = range.mark(range.high, share).ceil_div(32)
    bottom = range.mark(range.low, share).floor_div(32)
    edges.extend([top, bottom, top - 1, bottom + 1])
  }

  edges + [range.high, range.low, range.high - 1, range.low + 1]
}

data Switch { range: Int, ms: Int }

// `switch_count` is the number of switches that had been reported at the time, and `setup` has the
// settings that were in force.
data Logged { raw: Int, ms: Int, range: Int, status: Status, switch_count: Int, setup: Setup }

type Model {
  setup: Setup,
  switches: List<Switch> = [],
  log: List<Logged> = [],
  // Where in the log the settings that decide what fits last changed.
  first_judged: Int = 0,
  // The longest hold that has been in force since the last reading.
  longest_hold_ms: Int = 0,
}

fn Model.now(self) -> Int { @log.last()?.ms else 0 }

fn Model.switch(edit self, range: Int, ms: Int) -> Bool {
  if range < 0 or range >= @setup.ranges.size { return false }
  if @log.any(entry => entry.ms > ms) or @switches.any(switch => switch.ms > ms) { return false }
  @switches.push(Switch { range, ms })
  true
}

fn Model.change(edit self, setup: Setup) {
  if Setup { ..setup, hold_ms: @setup.hold_ms, widening: @setup.widening } != @setup {
    @first_judged = @log.size
  }

  @longest_hold_ms = max(@longest_hold_ms, setup.hold_ms)
  @setup = setup
}

fn Model.in_force(self, ms: Int) -> Switch? { @switches.last_where(switch => switch.ms <= ms) }

fn Model.read(edit self, raw: Int, ms: Int) -> Logged? {
  if @log.any(entry => entry.ms > ms) { return none }
  switch = try @in_force(ms)
  range = @setup.ranges[switch.range]
  status: Status = if ms == switch.ms or ms < switch.ms + range.settling_ms {
    :settling
  } else if raw <= range.low or raw >= range.high {
    :clipped
  } else {
    :valid
  }

  entry = Logged {
    raw,
    ms,
    range: switch.range,
    status,
    switch_count: @switches.size,
    setup: @setup,
  }

  @log.push(entry)
  @longest_hold_ms = @setup.hold_ms
  entry
}

// The readings on the latest range since the switch to it was reported, from some point in the log.
fn Model.since_switch(self, from: Int = 0) -> List<Logged> {
  last = @switches.last() else return []
  @log[from..].filter(entry => entry.switch_count == @switches.size and entry.ms >= last.ms)
}

fn Logged.asks_by_clip(self) -> Int? {
  if @status == :clipped { @setup.widened(@range, [@raw]) } else { none }
}

fn Model.requested(self) -> Int? {
  last = @switches.last() else return @setup.ranges.size - 1
  (ranges, since_switch) = (@setup.ranges, @since_switch())
  clips = since_switch.filter(entry => entry.asks_by_clip() is not none)
  if clips.first()?.asks_by_clip() is some(wider) {
    if ranges[wider].reaches_below(ranges[last.range]) { return wider }
    return clips.first_where(clip => clip.raw <= ranges[last.range].low)?.asks_by_clip() else wider
  }

  for entry in since_switch.filter(entry => entry.status == :valid) {
    if entry.setup.widened_early(last.range, entry.raw) is some(wider) { return wider }
  }

  // Only a reading makes a request to narrow, and any change since then may have withdrawn it.
  read_hold_ms = try since_switch.last()?.setup.hold_ms
  for target in 0..last.range {
    waited_ms = @waited_ms(target) else continue
    if waited_ms >= read_hold_ms {
      return if waited_ms >= @longest_hold_ms { target } else { none }
    }
  }

  none
}

// How long every reading has fitted a range, or none if the last one didn't.
fn Model.waited_ms(self, target: Int) -> Int? {
  judged = @since_switch(from: @first_judged)
  fitted =
    judged.map(entry => entry.status != :settling and @setup.fits(entry.raw, entry.range, target))

  for start, first in judged {
    if not fitted[start..].has(false) { return @now() - first.ms }
  }

  none
}

// Any wider range helps at the top, so one that also helps at the bottom comes first.
fn Setup.widened(self, current: Int, clips: [Int]) -> Int? {
  range = @ranges[current]
  var for_top = List<Int>(), for_bottom = List<Int>()
  for index in current + 1..@ranges.size {
    if clips.any(raw => raw >= range.high) { for_top.push(index) }
    if @ignores_bottom(current) { continue }
    if clips.any(raw => raw <= range.low) and @ranges[index].reaches_below(range) {
      for_bottom.push(index)
    }
  }

  helpful = if for_bottom.is_empty() { for_top } else { for_bottom }
  if @widening == :next { helpful.min() } else { helpful.max() }
}

type Pick = Int where 0 <= it < 20
type Delay = Int where -1 <= it <= 4
type Target = Int where -1 <= it <= 4
type Repeats = Int where 1 <= it <= 8

// A delay counts from the last reading, in milliseconds.
type Step = readings(Pick, Delay, Repeats) | obey(Delay) | force(Target, Delay)

fn switch_both(edit selector: Selector, edit model: Model, range: Int, delay: Delay) {
  ms = model.now() + delay
  if model.switch(range, ms) {
    selector.switched(range, ms * 1ms)
  } else {
    expect selector.switched(range, ms * 1ms) fails _
  }
}

fn read_both(edit selector: Selector, edit model: Model, raw: Int, delay: Delay) {
  ms = model.now() + delay
  if model.read(raw, ms) is some(entry) {
    reading = selector.read(raw, ms * 1ms)
    expect reading.range == entry.range and reading.status == entry.status

    // The plain version doesn't learn, so this is only exact where nothing can be learned.
    range = model.setup.ranges[entry.range]
    if range.scale_tolerance == 0 and range.zero_tolerance == 0 {
      expect reading.value == F64(range.signal(raw)) / 64.0
    }
  } else {
    expect selector.read(raw, ms * 1ms) fails _
  }

  expect selector.requested == model.requested()
}

fn expect_to_agree(setup: Setup, raws: [List<Int>], steps: [Step]) {
  var selector = setup.selector(), model = Model { setup }
  step_both(edit selector, edit model, raws, steps)
}

// Each range has its own list of the raw readings that a step can pick.
fn step_both(edit selector: Selector, edit model: Model, raws: [List<Int>], steps: [Step]) {
  for step in steps {
    match step {
      :readings(pick, delay, repeats) => for _ in 0..repeats {
        choices = raws[model.in_force(model.now() + delay)?.range else 0]
        read_both(edit selector, edit model, choices[pick % choices.size], delay)
      }
      :obey(delay) => if selector.requested is some(range) {
        switch_both(edit selector, edit model, range, delay)
      }
      :force(range, delay) => switch_both(edit selector, edit model, range, delay)
    }

    expect selector.requested == model.requested()
  }
}

test "the selector agrees with a plain version" (steps: List<Step>, starts_at_once: Bool) {
  ranges = [(1, 3), (10, 0), (100, 2)].map(((scale, settling_ms)) => PlainRange {
    scale,
    low: -1000,
    high: 1000,
    settling_ms,
  })

  // These are around the limits, and around the largest readings that fit a narrower range.
  raws: List<Int> = [0, 7, -7, 9, -9, 60, -98, 99, -99, 999, 1000, -1000]
  start: List<Step> = if starts_at_once { [:obey(0)] } else { [] }
  expect_to_agree(Setup { ranges }, List.filled(3, raws), start + steps)
}

// Each shape is a low limit, a high limit and a zero. They're centered, lopsided, offset by half
// the span, one-sided in three ways, barely two-sided, offset in the dark, and clear of zero
// altogether.
const shapes = [
  (-128, 127, 0),
  (-40, 160, -7),
  (0, 255, 510),
  (0, 150, 0),
  (-1, 140, 1),
  (0, 150, 12),
  (-4, 130, 0),
  (0, 160, 66),
  (20, 170, 0),
]

const headrooms = [1, 0, 4]
const shares = [6, 7, 3]

type Shape = Int where 0 <= it < shapes.size
type Choice = Int where 0 <= it < 3

data Drawn { shape: Shape, ratio: Choice, zero_tolerance: Choice, scale_tolerance: Choice }

data DrawnSetup {
  ranges: [Drawn; 4],
  count: Choice,
  headroom: Choice,
  widening: Widening,
  is_never_negative: Bool,
  share: Choice? = none,
}

fn DrawnSetup.setup(self) -> Setup {
  var ranges = List<PlainRange>(), scale = 1
  for i, drawn in @ranges[..4 - @count] {
    (low, high, zero) = shapes[drawn.shape]
    scale *= [2, 3, 10][drawn.ratio]
    ranges.push(PlainRange {
      scale,
      low,
      high,
      settling_ms: [3, 0, 2, 1][i],
      zero,
      zero_tolerance: [8, 0, 21][drawn.zero_tolerance],
      scale_tolerance: [1, 0, 3][drawn.scale_tolerance],
    })
  }

  Setup {
    ranges,
    headroom: headrooms[@headroom],
    widening: @widening,
    is_never_negative: @is_never_negative,
    share: @share.map(choice => shares[choice]),
  }
}

// Returns the first range that no reading on the next one would fit, without reaching that one's
// marks. If its bottom is ignored, the reading has to be one that the dark or some light would
// give.
fn Setup.never_selected(self) -> Int? {
  for target in 0..@ranges.size - 1 {
    dark = @ranges[target + 1].dark()
    raws = @fitting_raws(target + 1, target).filter(raw => @widened_early(target + 1, raw) is none)
    if not raws.any(raw => raw >= dark or not @ignores_bottom(target)) { return target }
  }

  none
}

// Returns the finest range that reaches down to zero, if darkness can go on without getting there.
fn Setup.missed_in_the_dark(self) -> Int? {
  finest = try List.filled_by(@ranges.size, i => @ignores_bottom(i)).find(true)
  for start in 0..@ranges.size {
    var model = Model { setup: self }, range = start
    for _ in 0..@ranges.size {
      _ = model.switch(range, model.now())
      pause_ms = max(@hold_ms, @ranges[range].settling_ms)
      for _ in 0..2 {
        _ = model.read(@ranges[range].dark(), model.now() + pause_ms)
      }

      range = model.requested() else range
    }

    if not model.switches.any(switch => switch.range == finest) { return finest }
  }

  none
}

// The ranges that a signal could be sent to from one of them. It tries every reading that the
// signal could give there.
fn Setup.sent_from(self, current: Int, signal: Int) -> Set<Int> {
  range = @ranges[current]
  var sent = Set<Int>()
  for raw in range.low..=range.high {
    (least, greatest) = range.extremes(raw)
    if raw > range.low and signal <= least { break }
    if raw < range.high and signal > greatest { continue }
    is_valid = range.low < raw < range.high
    wider = if is_valid { @widened_early(current, raw) } else { @widened(current, [raw]) }
    finer = List.filled_by(Size(current), target => @fits(raw, current, target)).find(true)
    if (wider else finer) is some(next) { sent.add(next) }
  }

  sent
}

// Whether any reading fits a range, though its signal could clip at the bottom there.
fn Setup.can_narrow_to_bottom(self, target: Int) -> Bool {
  bottom = @ranges[target].extremes(@ranges[target].low).1
  for index in target + 1..@ranges.size {
    raw = @fitting_raws(index, target).first() else continue
    if raw == @ranges[index].low or @ranges[index].extremes(raw).0 < bottom { return true }
  }

  false
}

// Returns the finest range that a steady signal could clip at the bottom of, and then come back to.
// It tries the greatest signal behind every reading of every range.
fn Setup.never_at_rest(self) -> Int? {
  for start, trap in @ranges {
    if @widened(start, [trap.low]) is none or not @can_narrow_to_bottom(start) { continue }
    for range in @ranges {
      for raw in range.low..range.high {
        signal = range.extremes(raw).1
        if signal > trap.extremes(trap.low).1 { break }
        if @is_never_negative and signal < 0 { continue }
        var reached = @sent_from(start, signal)
        for i in 0..@ranges.size {
          reached.add_all(@sent_from(reached.keys().get(i) else break, signal))
        }

        if reached.has(start) { return start }
      }
    }
  }

  none
}

fn Setup.refusal(self) -> BadRanges? {
  if @never_selected() is some(target) { return :never_selected(target) }
  if @missed_in_the_dark() is some(finest) { return :missed_in_the_dark(finest) }
  if @never_at_rest() is some(trap) { return :never_at_rest(trap) }
  none
}

// Returns why the list is refused, once both versions have agreed on that.
fn Setup.checked_refusal(self) -> BadRanges? {
  var refusal: BadRanges? = none
  _ = @selector() catch e { refusal = e }
  expect refusal == @refusal()
  refusal
}

// Few drawn lists trap the darkness, so this tries all those of three shapes.
test "the plain version agrees on which lists could keep darkness off their finest range" {
  (widening, ratio): (Widening, Choice) = (each(:next, :widest), each(0, 2))
  var trapped = 0, restless = 0
  for number in 0..shapes.size.pow(3) {
    var ranges = [Drawn { shape: 0, ratio, zero_tolerance: 0, scale_tolerance: 0 }; 4]
    ranges[1].ratio = 2
    for place in 0..3 {
      ranges[place].shape = number / shapes.size.pow(place) % shapes.size
    }

    drawn = DrawnSetup { ranges, count: 1, headroom: 0, widening, is_never_negative: true }
    refusal = drawn.setup().checked_refusal()
    if refusal is some(:missed_in_the_dark(_)) { trapped += 1 }
    if refusal is some(:never_at_rest(_)) { restless += 1 }
  }

  expect trapped > 0 and restless > 0
}

test "the plain version agrees for any limits, zeros, tolerances and settings" (
  drawn: DrawnSetup,
  offset: Pick,
  steps: List<Step>,
) {
  setup = drawn.setup()
  if setup.checked_refusal() is not none { return }

  // Before the drawn steps, every edge of every range is held, and then followed by another.
  count = setup.ranges.size
  raws = List.filled_by(count, index => setup.edges(index))
  for range in 0..count {
    for pick in 0..raws[range].size {
      next = (pick + offset) % raws[range].size
      script: List<Step> = [:force(range, 0), :readings(pick, 4, 2), :readings(next, 4, 2)]
      expect_to_agree(setup, raws, script)
    }
  }

  start: List<Step> = [:obey(0)]
  expect_to_agree(setup, raws, start + steps)
}

// It keeps the settings that it doesn't name.
data Change {
  hold: Choice? = none,
  headroom: Choice? = none,
  widening: Widening? = none,
  is_never_negative: Bool? = none,
  share: Choice? = none,
  drops_share: Bool = false,
}

fn Setup.changed(self, change: Change) -> Setup {
  share = change.share.map(choice => shares[choice]) else @share
  Setup {
    ranges: @ranges,
    hold_ms: change.hold.map(choice => [1, 4, 9][choice]) else @hold_ms,
    headroom: change.headroom.map(choice => headrooms[choice]) else @headroom,
    widening: change.widening else @widening,
    is_never_negative: change.is_never_negative else @is_never_negative,
    share: if change.drops_share { none } else { share },
  }
}

fn change_both(edit selector: Selector, edit model: Model, change: Change) {
  setup = model.setup.changed(change)
  var refusal: BadRanges? = none
  selector.change_settings(setup.settings()) catch e { refusal = e }
  expect refusal == setup.refusal()
  if refusal is none { model.change(setup) }
  expect selector.settings == model.setup.settings() and selector.requested == model.requested()
}

type Changes = List<(Change, List<Step>)> where it.size <= 8

test "the plain version agrees while the settings change" (drawn: DrawnSetup, changes: Changes) {
  setup = drawn.setup()
  if setup.refusal() is not none { return }

  raws = List.filled_by(setup.ranges.size, index => setup.edges(index))
  var selector = setup.selector(), model = Model { setup }
  for (change, steps) in changes {
    change_both(edit selector, edit model, change)
    start: List<Step> = [:obey(0)]
    step_both(edit selector, edit model, raws, steps.first_items(6) + start)
  }
}

// Drawn steps seldom leave a request standing across a change of just one setting.
test "the plain version agrees when one setting changes while any edge is held" {
  change = each(
    Change { hold: 0 },
    Change { hold: 2 },
    Change { headroom: 1 },
    Change { headroom: 2 },
    Change { widening: :widest },
    Change { is_never_negative: true },
    Change { share: 2 },
    Change { drops_share: true },
  )

  var ranges = [Drawn { shape: 0, ratio: 1, zero_tolerance: 0, scale_tolerance: 0 }; 4]
  ranges[0].shape = each(0, 7)
  ranges[1].shape = each(0, 1)
  drawn = DrawnSetup { ranges, count: 0, headroom: 0, widening: :next, is_never_negative: false }
  setup = Setup { ..drawn.setup(), share: 6 }
  raws = List.filled_by(4, index => setup.edges(index))
  for range in 0..4 {
    for pick in 0..raws[range].size {
      var selector = setup.selector(), model = Model { setup }
      step_both(edit selector, edit model, raws, [:force(range, 0), :readings(pick, 1, 8)])
      change_both(edit selector, edit model, change)
      next = (pick + 1) % raws[range].size
      step_both(edit selector, edit model, raws, [:readings(pick, 1, 6), :readings(next, 2, 6)])
    }
  }
}
