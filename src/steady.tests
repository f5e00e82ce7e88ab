import ./units { Level, moment_at }

// Watches one sample a second for a steady 2 seconds in 1..5. A none is a second with no report.
fn watch(samples: [Level?]) -> List<Steadiness> {
  condition = Condition { subject: "speed", allowed: :between(1, 5) }
  var panel = Panel(1s), period = SteadyPeriod(moment_at(0s)), seen = List<Steadiness>()
  for second, sample in samples {
    panel.advance_to(moment_at(second * 1s))
    if sample is some(level) { panel.record("speed", :level(level)) }
    seen.push(period.observe(condition, 2s, panel, Switchboard([])))
  }

  seen
}

test "a steady period begins when the reading comes into range" {
  expect watch([0, 1, 5, 3]) == [:not_begun, :counting, :counting, :complete]
}

test "leaving the range in the last second starts the whole steady period over" {
  expect watch([3, 3, 6, 3, 3, 3])
    == [:counting, :counting, :started_over, :counting, :counting, :complete]
}

test "a stale reading starts a steady period over" {
  expect watch([3, none, none, 3]) == [:counting, :counting, :started_over, :counting]
}

test "a steady period ends only on a reading from its end" {
  expect watch([3, 3, none, 3]) == [:counting, :counting, :counting, :complete]
}
