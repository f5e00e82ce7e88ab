import server/scenarios { CommandResult }
import ./harness { run_main }
import ./units { Level, moment_at }

// Watches one sample a second for a steady 2 seconds in 1..5. A none is a second with no report.
fn watch(samples: [Level?]) -> List<Steadiness> {
  condition = Condition { subject: "speed", allowed: :between(1, 5) }
  var panel = Panel(1s), period = SteadyPeriod(moment_at(0s)), seen = List<Steadiness>()
  for second, sample in samples {
    panel.advance_to(moment_at(second * 1s))
    if sample is some(level) { panel.record("speed", :level(level)) }
    seen.push(period.observe(condition, 2s, panel, Switchboard([])))
  }

  seen
}

test "a steady period begins when the reading comes into range" {
  expect watch([0, 1, 5, 3]) == [:not_begun, :counting, :counting, :complete]
}

test "leaving the range in the last second starts the whole steady period over" {
  expect watch([3, 3, 6, 3, 3, 3])
    == [:counting, :counting, :started_over, :counting, :counting, :complete]
}

test "a stale reading starts a steady period over" {
  expect watch([3, none, none, 3]) == [:counting, :counting, :started_over, :counting]
}

test "a steady period ends only on a reading from its end" {
  expect watch([3, 3, none, 3]) == [:counting, :counting, :counting, :complete]
}

test "the log says each time that a steady period starts over, and why" with scenarios {
  plant_text = """
    sensor speed reads 3000
    """
  steps = """
    readings stale after 2s
    startup limit 2m
    retreat limit 20s
    target speed >= 2990
    safe state off
    step settle
      steady speed in 2990..3010 for 6s
      back out nothing
    """
  cues = "at 2s set speed 3010\nat 6s set speed 3010.001\nat 8s set speed 2990\nat 10s silence speed for 4s"
  log = """
    00:00:00 settle: begins
    00:00:00 settle: watching speed in 2990..3010 for a steady 6s
    00:00:02 INSTRUCTOR: set speed 3010
    00:00:06 INSTRUCTOR: set speed 3010.001
    00:00:06 settle: the steady period starts over, as speed is 3010.001
    00:00:06 settle: waiting for speed in 2990..3010 (speed is 3010.001)
    00:00:08 INSTRUCTOR: set speed 2990
    00:00:08 settle: watching speed in 2990..3010 for a steady 6s
    00:00:10 INSTRUCTOR: silence speed for 4s
    00:00:12 settle: the steady period starts over, as the reading of speed is stale
    00:00:12 settle: waiting for a fresh reading of speed
    00:00:14 settle: watching speed in 2990..3010 for a steady 6s
    00:00:20 settle: done

    Where the time went:
      settle
             16s  watching speed in 2990..3010 for a steady 6s
              2s  waiting for speed in 2990..3010
              2s  waiting for a fresh reading of speed

    Left on: nothing
    Reached the target at 00:00:20.
    """

  expect run_main(plant_text, steps, cues) == CommandResult { exit_code: 0, stdout: "{log}\n" }
}

test "a steady period goes by a slow sensor's reports, and misses what's between" with scenarios {
  plant_text = """
    equipment heater starts in 1s stops in 1s
    sensor gas reads 100 every 5s
    """
  steps = """
    readings stale after 5s
    startup limit 2m
    retreat limit 20s
    target gas >= 100
    safe state off
    step heat
      start heater
      steady gas >= 100 for 6s
      wait 2s
      back out stop heater
    """
  cues = "at 6s set gas 20\nat 9s set gas 100"
  log = """
    00:00:00 heat: begins
    00:00:00 heat: starts heater
    00:00:00 heat: waiting for heater running (heater is stopped)
    00:00:01 heat: watching gas >= 100 for a steady 6s
    00:00:06 INSTRUCTOR: set gas 20
    00:00:09 INSTRUCTOR: set gas 100
    00:00:10 heat: waiting out 2s
    00:00:12 heat: done
    00:00:12 the target: waiting for a fresh reading of gas

    Where the time went:
      heat
              1s  waiting for heater running
              9s  watching gas >= 100 for a steady 6s
              2s  waiting out 2s
      the target
              3s  waiting for a fresh reading of gas

    Left on: heater
    Reached the target at 00:00:15.
    """

  expect run_main(plant_text, steps, cues) == CommandResult { exit_code: 0, stdout: "{log}\n" }
}
