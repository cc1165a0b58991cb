// A voltmeter with three ranges. The hardware is simulated, and its two wider ranges are a little
// off. It prints a line whenever the range or the status changes, or the value visibly moves.

import autorange { Range, Reading, Selector, Settings }

// Volts for each count of a signed 16-bit converter, for about 0.33 V, 3.3 V and 33 V.
const described_scales = [0.00001, 0.0001, 0.001]
const true_scales = [0.00001, 0.0001012, 0.000989]

type Meter { range: Size = 0 }

fn Meter.sample(self, volts: F64) -> Int {
  (volts / true_scales[@range]).round().to_int_clamped(-32_768, 32_767)
}

// The probe is moved every 100 ms.
const probed_volts = [2.5, 0.25, 24.0]

fn describe_ranges() -> List<Range> {
  var ranges = described_scales.map(scale => Range {
    scale,
    low_limit: -32_768,
    high_limit: 32_767,
    settling: 3ms,
  })

  // The finest range was calibrated at the factory, so the others are matched to it.
  ranges[0].scale_tolerance = 0.0
  ranges[0].zero_tolerance = 0.0
  ranges
}

fn main() {
  var selector = Selector.new(describe_ranges(), Settings { hold: 40ms })
  var meter = Meter {}, last_shown = ""
  for ms in 0..probed_volts.size * 100 {
    now = ms * 1ms
    if selector.requested is some(range) {
      meter.range = range
      selector.switched(range, now)
    }

    volts = probed_volts[ms / 100]
    shown = describe(volts, selector.read(meter.sample(volts), now))
    if shown != last_shown { Console.print("{"{ms}".pad_start(3)} ms  {shown}") }
    last_shown = shown
  }
}

fn describe(volts: F64, reading: Reading) -> Text {
  outcome = match reading.status {
    :valid => "{reading.value.to_fixed(3)} V"
    :settling => "settling"
    :clipped => "clipped"
  }

  "true {volts.to_fixed(3).pad_start(6)} V  range {reading.range}  {outcome}"
}
