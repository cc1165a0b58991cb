// Keeps track of which range was in force when. Readings may arrive long after the hardware has
// moved on, so a switch waits here until the readings catch up with it.

// The hardware went to this range at this time.
pub data Switch { range: Size, at: Duration }

// Why a reading or a switch was refused.
pub type Refusal =
  | no_such_range(Int)
  | no_range_in_force  // The reading is older than the first switch.
  | before_last_reading(Duration)
  | before_last_switch(Duration)

pub Refusal is Shown {
  fn text(self) -> Text {
    match self {
      :no_such_range(range) => "there's no range {range}"
      :no_range_in_force => "no switch has been reported at or before this reading's time"
      :before_last_reading(at) => "the time is earlier than that of the last reading, {at}"
      :before_last_switch(at) => "the time is earlier than that of the last switch, {at}"
    }
  }
}

pub type Timeline {
  pub readonly range_count: Size,
  // The time of the last reading, and the switch that was in force for it.
  pub readonly now: Duration? = none,
  pub readonly in_force: Switch? = none,
  // The switches that no reading has reached yet, oldest first.
  upcoming: Deque<Switch> = Deque(),
  // The switches that readings have reached, oldest first.
  passed: ProofOnly<List<Switch>> = proof_only([]),
}
  claim @in_force == @passed.last()
  claim (@in_force is none) == (@now is none)
  claim if @in_force is some(switch) and @now is some(now) { switch.at <= now }
  claim every switch in @history() { switch.range < @range_count }
  claim is_in_order(@history())

pub fn Timeline.new(range_count: Size) -> Timeline { Timeline { range_count } }

// Whether the readings have reached the last switch that was reported.
pub fn Timeline.is_caught_up(self) -> Bool { @upcoming.is_empty() }

fn Timeline.last_switch(self) -> Switch? { @upcoming.last() else @in_force }

pub fn Timeline.add_switch(edit self, range: Int, at: Duration) fails Refusal {
  claim succeeds
    == (0 <= range < @range_count
      and (old self).is_current(at)
      and every switch in (old self).history() { switch.at <= at })
  claim if succeeds { @history() == (old self).history() + [Switch { range, at }] }
  claim if fails { identical(self, old self) }

  if not (0 <= range < @range_count) { fail :no_such_range(range) }
  if @last_switch() is some(last) and at < last.at { fail :before_last_switch(last.at) }

  // A later reading has already been scaled by the old range, and can't be taken back.
  if @now is some(now) and at < now { fail :before_last_reading(now) }
  @upcoming.push_back(Switch { range, at })
}

// Moves on to the time of a reading, and returns the switch that's in force then.
pub fn Timeline.advance(edit self, to: Duration) -> Switch fails Refusal {
  claim succeeds == ((old self).is_current(to) and any switch in @history() { switch.at <= to })
  claim if succeeds {
    is_in_force(result, @history(), to) and @in_force == result and @now == to
  }

  claim @history() == (old self).history() and @range_count == old @range_count
  claim if fails { identical(self, old self) }

  if @now is some(now) and to < now { fail :before_last_reading(now) }
  while @upcoming.first() is some(next) and next.at <= to {
    invariant @history() == (old self).history() and @in_force == @passed.last()
    invariant if @in_force is some(switch) { switch.at <= to } else { identical(self, old self) }
    decreases @upcoming.size

    @in_force = next
    @passed = proof_only(@passed + [next])
    @upcoming.pop_front()
  }

  switch = @in_force else fail :no_range_in_force
  @now = to
  switch
}

// A reading from the very instant of a switch may have been taken on either side of it, so it's
// unsettled even if the range needs no time to settle.
pub fn Switch.has_settled(self, settling: Duration, at: Duration) -> Bool {
  at > @at and at - @at >= settling
}

// Every switch that was ever accepted, in the order that they were reported.
pub spec fn Timeline.history(self) -> [Switch] { @passed + @upcoming.items() }

// Whether no reading so far is later than this time.
pub spec fn Timeline.is_current(self, at: Duration) -> Bool {
  if @now is some(now) { now <= at }
}

// Whether this is the last of the switches that were made at or before a time.
pub spec fn is_in_force(switch: Switch, history: [Switch], at: Duration) -> Bool {
  switch.at <= at and any i in 0..history.size {
    history[i] == switch and every later in i + 1..history.size { history[later].at > at }
  }
}

spec fn is_in_order(history: [Switch]) -> Bool {
  every i in 0..history.size {
    every earlier in 0..i { history[earlier].at <= history[i].at }
  }
}
