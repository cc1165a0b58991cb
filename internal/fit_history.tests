type Choice = Int where 0 <= it < 4
type Step = readings(Choice) | change(Choice)

fn fit_of(choice: Int) -> FitSettings { FitSettings { headroom: F64(choice) / 4.0 } }

test "just the earlier run's settings are found, and no more are kept than two runs need" (
  steps: List<Step>,
  extra: Choice,
) {
  run_length = 2 + extra
  var fit_history = FitHistory.new(fit_of(0)), current = 0, log = List<Int>()
  for step in steps {
    match step {
      :change(choice) => {
        current = choice
        fit_history.change(fit_of(choice), run_length)
        expect fit_history.periods.size <= 2 * run_length + 1
      }
      :readings(count) => for _ in 0..count {
        fit_history.count_reading()
        log.push(current)
        if log.size < 2 * run_length { continue }
        earlier_run = log.last_items(2 * run_length)[..run_length]
        found = fit_history.of_earlier_run(run_length)
        for choice in 0..4 { expect found.has(fit_of(choice)) == earlier_run.has(choice) }
      }
    }
  }
}
