// Chooses the measuring range that gives the finest reading without clipping, and learns the small
// mismatches between ranges so that values join up smoothly.
//
// The package never touches the hardware or a clock. A range is named by its position in the list
// that the selector was made with, and a time is a Duration since any moment that the caller likes.

pub module

must only panic explicitly

import ./internal/calibration
import ./internal/fit_history { FitHistory }
import ./internal/learning { Learner }
import ./internal/narrowing {
  NarrowingWait, Observation, all_fit_from, has_fitted_since, would_fit,
}
import ./internal/ranges as hardware {
  FitSettings, check_usable, helps, helps_early, is_nearest_early, is_preferred, range_for_clip,
  range_for_mark,
}
import ./internal/saving
import ./internal/steady { Watcher, ends_with_usable_runs }
import ./internal/timeline { Switch, Timeline, is_in_force }

pub type Range = hardware.Range
pub type Scale = hardware.Scale
pub type Zero = hardware.Zero
pub type Count = hardware.Count
pub type SettlingTime = hardware.SettlingTime
pub type Fraction = hardware.Fraction
pub type Counts = hardware.Counts
pub type Share = hardware.Share
pub type Widening = hardware.Widening
pub type RunLength = steady.RunLength
pub type Calibration = calibration.Calibration
pub type BadRanges = hardware.BadRanges
pub type BadSave = saving.BadSave
pub type Refusal = timeline.Refusal

// A reading that's both unsettled and at a limit is `settling`, since it doesn't even show that the
// signal is out of range.
pub type Status = valid | settling | clipped

// The value is in common units. It only measures the signal if the status is `valid`.
pub data Reading { value: F64, status: Status, range: Size }

pub type Hold = Duration where it > 0s

pub data Settings {
  // How long the signal has to fit a narrower range before that's requested. For a signal that
  // swings or pulses, make it longer than the time between peaks.
  hold: Hold,
  // How much larger the signal could be and still fit, so that 0.1 is 10%. This keeps a signal
  // that's near a boundary from switching back and forth.
  headroom: Fraction = 0.1,
  widening: Widening = :next,
  // How many steady readings on each side of a switch are compared, to calibrate the two ranges.
  steady_readings: RunLength = 8,
  // Whether the signal is never below zero, as with light. The bottom of a range whose low limit is
  // at or under its zero then never stops narrowing, and clipping there is only noise.
  is_never_negative: Bool = false,
  // How far from its zero to a limit a reading has to be to ask for a wider range, so that 0.8 is
  // 80% of the way. With none, it has to clip.
  widen_at: Share? = none,
  // Whether the signal moves smoothly, so that straight runs can be compared as well as steady
  // ones.
  is_smooth: Bool = false,
}

// The ones that decide whether a signal fits a range.
fn Settings.fit(self) -> FitSettings {
  claim result.headroom == @headroom and result.is_never_negative == @is_never_negative
  claim identical(result.widen_at, @widen_at)

  // A headroom of -0 becomes 0, so that settings which are equal are the same in every bit.
  FitSettings {
    headroom: @headroom.abs(),
    is_never_negative: @is_never_negative,
    widen_at: @widen_at,
  }
}

pub type Selector {
  ranges: List<Range>,
  // The settings in force. To change some of them, start from these.
  pub readonly settings: Settings,
  timeline: Timeline,
  wait: NarrowingWait,
  watcher: Watcher,
  fit_history: FitHistory,
  learner: Learner,
  // The range that the hardware should be switched to, or none if it should stay where it is. A
  // new selector asks for the widest, since it knows nothing about the hardware or the signal. A
  // request to widen stands until a switch is reported, and one to narrow only while it's safe.
  pub readonly requested: Size?,
  // Whether a mark has asked for a wider range since the last switch, and no clip has yet.
  is_early: Bool = false,
}
  claim every method { identical(@ranges, old @ranges) }
  claim every method except [change_settings] { identical(@settings, old @settings) }
  claim every method except [read, change_settings] { identical(@watcher, old @watcher) }

  // Only a reading can change a calibration, or anything else that has been learned.
  claim every method except [read] { identical(@learner, old @learner) }
  claim @watcher.run_length == @settings.steady_readings
  claim @watcher.is_smooth == @settings.is_smooth
  claim @timeline.range_count == @ranges.size
  claim if @requested is some(range) { range < @ranges.size and @timeline.is_caught_up() }
  claim if @is_early { @widening_to() is not none }
  claim @watcher.holds_only_valid(@ranges)
  claim @wait.is_sound(@ranges, @settings.fit())
  claim @wait.is_complete(@ranges, @settings.fit())
  claim every seen in @wait.seen { @timeline.now is some(now) and seen.at <= now }

  // Calibrations stay within their tolerances, and a range that was never compared doesn't move.
  // Nor does any other, for as long as rounding explains every comparison.
  claim @learner.is_sound(@ranges)

  claim if @narrowing_to() is some(target) and @timeline.now is some(now) {
    @wait.allows(target, now, @settings.hold)
  }

  // A narrower range is requested only if it has had room for the whole hold time.
  claim if @narrowing_to() is some(target) and @timeline.now is some(now) {
    any since: Duration {
      now.micros() - since.micros() >= @settings.hold.micros()
        and has_fitted_since(@wait.seen, @ranges, target, @settings.fit(), since)
    }
  }

  // No recent reading would overflow it.
  claim if @narrowing_to() is some(target) and @timeline.now is some(now) {
    every seen in @wait.seen {
      if now.micros() - seen.at.micros() < @settings.hold.micros() {
        would_fit(seen, @ranges, target, @settings.fit())
      }
    }
  }

// The ranges go from the narrowest to the widest.
pub fn Selector.new(take ranges: List<Range>, settings: Settings) -> Selector fails BadRanges {
  claim if succeeds {
    identical(result.ranges, old ranges) and identical(result.settings, settings)
  }

  claim if succeeds {
    result.switches().is_empty() and result.requested == (old ranges).size - 1
  }

  claim succeeds == (check_usable(old ranges, settings.fit(), settings.widening) succeeds)
  claim if fails reason {
    check_usable(old ranges, settings.fit(), settings.widening) fails same and same == reason
  }

  check_usable(ranges, settings.fit(), settings.widening)
  Selector {
    timeline: Timeline.new(ranges.size),
    wait: NarrowingWait.new(ranges),
    watcher: Watcher.new(settings.steady_readings, settings.is_smooth),
    fit_history: FitHistory.new(settings.fit()),
    learner: Learner.new(ranges),
    requested: ranges.size - 1,
    ranges,
    settings,
  }
}

// Returns all that has been learned, as bytes to keep for `Selector.resume`. The settings,
// switches, readings and waits aren't in them.
pub fn Selector.save(self) -> List<u8> { saving.encode(@learner.knowledge(), @ranges) }

// Makes a new selector that goes on learning from what another saved. The ranges need the scales,
// zeros and tolerances that the other was given, and not the ones that it learned.
pub fn Selector.resume(take ranges: List<Range>, settings: Settings, saved: [u8]) -> Selector
    fails BadRanges | BadSave {
  // It starts as a new one does, apart from what has been learned.
  claim if succeeds {
    identical(result.ranges, old ranges) and identical(result.settings, settings)
  }

  claim if succeeds {
    result.switches().is_empty()
      and result.timeline.now is none
      and result.requested == (old ranges).size - 1
  }

  var selector = Selector.new(ranges, settings)
  knowledge = saving.decode(saved, selector.ranges)
  selector.learner = Learner.resume(knowledge, selector.ranges) else fail BadSave.unreadable
  selector
}

// Replaces the settings, for every reading that's passed in from now on. It keeps the switches and
// all that has been learned, and fails if `Selector.new` would refuse the ranges with these.
pub fn Selector.change_settings(edit self, settings: Settings) fails BadRanges {
  spec before = old @settings
  spec is_room_the_same = settings.headroom == before.headroom
    and settings.widen_at == before.widen_at
    and settings.is_never_negative == before.is_never_negative

  // Other settings are refused by the same check as in `Selector.new`, for the same reason.
  claim if settings == before {
    succeeds
  } else {
    succeeds == (check_usable(@ranges, settings.fit(), settings.widening) succeeds)
  }

  claim if fails reason {
    check_usable(@ranges, settings.fit(), settings.widening) fails same and same == reason
  }

  claim if fails or settings == before { identical(self, old self) }
  claim if succeeds { @settings == settings }

  // It isn't a switch, and the only request that it can change is one to narrow.
  claim identical(@timeline, old @timeline) and @is_early == old @is_early
  claim @requested == old @requested
    or (@requested is none and (old self).narrowing_to() is not none)
  claim @wait.seen == old @wait.seen

  // The time already waited counts, and only a longer hold can then withdraw a request.
  claim if is_room_the_same { identical(@wait, old @wait) }
  claim if is_room_the_same and settings.hold <= before.hold { @requested == old @requested }

  // Earlier readings are kept for a comparison unless the runs have changed.
  claim if succeeds {
    if settings.steady_readings == before.steady_readings
        and settings.is_smooth == before.is_smooth {
      identical(@watcher, old @watcher)
    } else {
      @watcher.unbroken.is_empty()
    }
  }

  if settings == @settings { return }
  check_usable(@ranges, settings.fit(), settings.widening)

  if settings.fit() != @settings.fit() {
    // The readings so far aren't kept, so there's no telling whether they'd still have had room.
    @wait.restart()
    @fit_history.change(settings.fit(), settings.steady_readings)
  } else {
    prove identical(settings.fit(), before.fit())
  }

  if @requested is some(target)
      and @timeline.in_force is some(switch)
      and target < switch.range
      and @timeline.now is some(now)
      and not @wait.allows(target, now, settings.hold) {
    @requested = none
  }

  if settings.steady_readings != @settings.steady_readings
      or settings.is_smooth != @settings.is_smooth {
    @watcher = Watcher.new(settings.steady_readings, settings.is_smooth)
  }

  @settings = settings
}

// Reports that the hardware changed range, whether or not the selector asked for it. Call this
// before passing in any reading that was taken after the change. Older readings may still follow.
// A reading with exactly this time is taken to be on the new range, and is marked `settling`.
pub fn Selector.switched(edit self, range: Int, at: Duration) fails Refusal {
  claim succeeds
    == (0 <= range < @ranges.size
      and old @timeline.is_current(at)
      and every switch in (old self).switches() { switch.at <= at })
  claim if succeeds {
    @switches() == (old self).switches() + [Switch { range, at }] and @requested is none
  }

  claim if fails { identical(self, old self) }
  claim if succeeds { @wait.counted.is_empty() }
  claim @wait.seen == old @wait.seen and @timeline.now == old @timeline.now

  @timeline.add_switch(range, at)
  @wait.restart()
  @requested = none
  @is_early = false
}

// Takes a raw reading and the time when it was taken. Readings have to come in order of time.
pub fn Selector.read(edit self, raw: Int, at: Duration) -> Reading fails Refusal {
  spec is_on_latest_range = (old self).switches().all(switch => switch.at <= at)
  spec earlier_request = (old self).widening_to()

  // Order: it's refused only for its time, and then changes nothing.
  claim succeeds == (old @timeline.is_current(at) and any switch in @switches() { switch.at <= at })
  claim if succeeds { @timeline.now == at } else { identical(self, old self) }
  claim @switches() == (old self).switches()

  // Order: nothing is requested until the readings reach the latest range.
  claim if succeeds and not is_on_latest_range { @requested is none }

  // The result: it's scaled by the range in force, and is valid exactly when it's settled and
  // within limits.
  claim if succeeds {
    @timeline.in_force is some(switch)
      and is_in_force(switch, @switches(), at)
      and result.range == switch.range
      and identical(
        result.value,
        (F64(raw) - @calibrations()[switch.range].zero) * @calibrations()[switch.range].scale,
      )
      and result.status
        == status_by_rule(@ranges[switch.range], raw, at.micros() - switch.at.micros())
  }

  // Widening: the whole rule is here.
  claim if succeeds {
    if is_on_latest_range and result.status == :clipped and any index in 0..@ranges.size {
      helps(@ranges, index, result.range, raw, @settings.fit())
    } {
      // An earlier clip's request stands if it helps with this one. Otherwise it's for the first
      // range that helps, or the last if the settings say so.
      if earlier_request is some(earlier)
          and not old @is_early
          and helps(@ranges, earlier, result.range, raw, @settings.fit()) {
        not @is_early and @requested == earlier
      } else {
        not @is_early
          and @requested is some(wider)
          and is_preferred(@ranges, wider, result.range, raw, @settings.fit(), @settings.widening)
      }
    } else if is_on_latest_range
        and result.status == :valid
        and earlier_request is none
        and any index in 0..@ranges.size {
          helps_early(@ranges, index, result.range, raw, @settings.fit())
        } {
      // A reading at a mark asks for the nearest range that would help at that end.
      @is_early
        and @requested is some(wider)
        and is_nearest_early(@ranges, wider, result.range, raw, @settings.fit())
    } else {
      // No other reading makes or changes such a request. Nothing helps with noise in the dark.
      @widening_to() == earlier_request and @is_early == old @is_early
    }
  }

  // Narrowing: no reading is left out of the recent peak, which the claims on `Selector` go by.
  // Each one on the latest range also counts toward the hold time.
  claim if succeeds {
    @wait.seen
      == old @wait.seen
        + [Observation { raw, at, range: result.range, is_settled: result.status != :settling }]
  }

  claim if succeeds and is_on_latest_range {
    @wait.counted == old @wait.counted + @wait.seen[@wait.seen.size - 1..]
  }

  // Narrowing: once a range has had room for the whole hold time, it or a finer one is requested.
  claim if succeeds and @widening_to() is none {
    every target in 0..@ranges.size {
      every first, reading in @wait.counted {
        if at.micros() - reading.at.micros() >= @settings.hold.micros()
            and all_fit_from(@wait.counted, first, @ranges, target, @settings.fit()) {
          @requested is some(narrower) and narrower <= target
        }
      }
    }
  }

  // Learning: a reading that isn't valid changes nothing that has been learned, and isn't kept for
  // a later comparison. A clipped one ends a steady run, and a settling one is passed over.
  claim if succeeds and result.status != :valid {
    identical(@learner, old @learner)
      and (@watcher.held() == old @watcher.held() or @watcher.held().is_empty())
  }

  claim if succeeds {
    @watcher.unbroken == match result.status {
      :valid =>
        old @watcher.unbroken + [Observation { raw, at, range: result.range, is_settled: true }]
      :clipped => []
      :settling => old @watcher.unbroken
    }
  }

  // Learning: only a comparison changes a calibration. This reading then completes a steady run,
  // just after one on another range. If the signal is smooth, either may be a straight run instead.
  claim if succeeds and not @learner.differs_only_in_repeats(old @learner) {
    @learner.compared.last() is some(comparison)
      and identical(@learner.compared, old @learner.compared + [comparison])
      and ends_with_usable_runs(
        @watcher.unbroken, @settings.steady_readings, comparison.before.range,
        comparison.after.range, @ranges, @settings.is_smooth,
      )
  }

  switch = @timeline.advance(at)

  // The claims go by the switches, and the code by the timeline.
  prove @timeline.is_caught_up() == is_on_latest_range
  status = status_of(raw, at, switch, @ranges[switch.range])
  observation = Observation { raw, at, range: switch.range, is_settled: status != :settling }
  @wait.record(observation, @ranges, @settings.fit())

  // Until the readings catch up with the last switch, they're about a range that has been left.
  if @timeline.is_caught_up() {
    update_request(edit @requested, edit @is_early, observation, status, @wait, @ranges, @settings)
  } else {
    @wait.restart()
  }

  match status {
    :valid => {
      @fit_history.count_reading()
      if @watcher.add(observation, @ranges) is some(comparison) {
        fits = @fit_history.of_earlier_run(@settings.steady_readings)
        _ = @learner.consider(comparison, fits, @ranges)
      }
    }
    :clipped => @watcher.interrupt()
    :settling => {}
  }

  value = @learner.calibrations[switch.range].value(F64(raw))
  Reading { value, status, range: switch.range }
}

// What has been learned about each range. A range's values are (raw - zero) * scale.
pub fn Selector.calibrations(self) -> [Calibration] { @learner.calibrations }

// Brings the request up to date with a reading on the latest range. Widening comes before
// narrowing. This runs at each reading, so it's inlined.
inline fn update_request(
  edit requested: Size?,
  edit is_early: Bool,
  observation: Observation,
  status: Status,
  wait: NarrowingWait,
  ranges: [Range],
  settings: Settings,
) {
  require observation.range < ranges.size
  proved require if requested is some(standing) { standing < ranges.size }
  proved require if status == :valid { not ranges[observation.range].clips(observation.raw) }

  Observation { raw, at, range, .. } = observation
  is_widening = requested is some(standing) and standing > range
  match status {
    :clipped => {
      earlier = if is_widening and not is_early { requested } else { none }
      if range_for_clip(ranges, range, raw, earlier, settings.fit(), settings.widening)
          is some(wider) {
        requested = wider
        is_early = false
        return
      }
    }
    :valid => if not is_widening
        and range_for_mark(ranges, range, raw, settings.fit()) is some(wider) {
      requested = wider
      is_early = true
      return
    }
    :settling => {}
  }

  if not is_widening { requested = wait.narrowest(at, settings.hold) }
}

fn status_of(raw: Int, at: Duration, switch: Switch, range: Range) -> Status {
  if not switch.has_settled(range.settling, at) { return :settling }
  if range.clips(raw) { :clipped } else { :valid }
}

// Nothing that a selector has learned is lost or changed by saving it and resuming.
pub proof fn resuming_loses_nothing(selector: Selector, settings: Settings) {
  claim if selector.save() returns saved
      and Selector.resume(selector.ranges, settings, saved) returns resumed {
    identical(resumed.calibrations(), selector.calibrations())
      and identical(resumed.learner.knowledge(), selector.learner.knowledge())
  }

  saving.reads_back(selector.learner.knowledge(), selector.ranges)
}

// The claims above are written in terms of these definitions, which are never compiled.

spec fn Selector.switches(self) -> [Switch] { @timeline.history() }

spec fn Selector.narrowing_to(self) -> Size? {
  if @requested is some(target) and @timeline.in_force is some(switch) and target < switch.range {
    target
  } else {
    none
  }
}

spec fn Selector.widening_to(self) -> Size? {
  if @requested is some(target) and @timeline.in_force is some(switch) and target > switch.range {
    target
  } else {
    none
  }
}

spec fn status_by_rule(range: Range, raw: Int, micros_since_switch: Int) -> Status {
  if micros_since_switch <= 0 or micros_since_switch < range.settling.micros() { return :settling }
  if range.low_limit < raw < range.high_limit { :valid } else { :clipped }
}
