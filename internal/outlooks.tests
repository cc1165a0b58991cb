type Choice = Int where 0 <= it < 4
type Step = readings(Choice) | change(Choice)

fn outlook_of(choice: Int) -> Outlook { Outlook { headroom: F64(choice) / 4.0 } }

test "just the earlier run's settings are found, and no more are kept than two runs need" (
  steps: List<Step>,
  extra: Choice,
) {
  run_length = 2 + extra
  var outlooks = Outlooks.new(outlook_of(0)), current = 0, log = List<Int>()
  for step in steps {
    match step {
      :change(choice) => {
        current = choice
        outlooks.change(outlook_of(choice), run_length)
        expect outlooks.periods.size <= 2 * run_length + 1
      }
      :readings(count) => for _ in 0..count {
        outlooks.count_reading()
        log.push(current)
        if log.size < 2 * run_length { continue }
        earlier_run = log.last_items(2 * run_length)[..run_length]
        found = outlooks.of_earlier_run(run_length)
        for choice in 0..4 {
          expect found.has(outlook_of(choice)) == earlier_run.has(choice)
        }
      }
    }
  }
}
