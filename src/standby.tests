// What a duty's name means in a procedure, when the duty has standbys.
import ./harness { commas_to_lines, log_of }

// The pump's standbys aren't next to it in the plant's order.
const pump_and_fan = """
  equipment pump starts in 2s stops in 3s
  equipment fan starts in 1s stops in 1s
  standby spare for pump starts in 2s stops in 2s
  standby battery for pump starts in 1s stops in 1s
  sensor oil reads 1
  """

const settings = """
  readings stale after 2s
  startup limit 30s
  retreat limit 20s
  target oil >= 1
  safe state off
  """

// The statements belong to the step "job", which is free from 5s.
fn job_log(statements: Str, cues: Str) -> Text {
  steps = "step pause, wait 5s, back out nothing, step job, after pause, back out nothing"
  log_of(pump_and_fan, commas_to_lines("{settings}, {steps}, {statements}"), cues)
}

test "a step that needs a duty stopped doesn't begin until all of its machines report" {
  statement = each(
    "begin when pump stopped",
    "hold pump stopped",
    "keep pump stopped",
    "stop pump",
    "reach pump stopped",
    "steady pump stopped for 1s",
  )
  log = job_log(statement, "at 0s silence battery for 9s\nat 0s silence spare for 7s")
  expect log.contains("""
    00:00:05 job: waiting for a fresh reading of spare
    00:00:07 job: waiting for a fresh reading of battery
    00:00:09 job: begins
    """)
}

test "a silent standby doesn't hold up a start, or the target" {
  expect job_log("start pump, keep pump running", "at 0s silence spare")
    .ends_with("Not confirmed stopped: spare (stale)\nReached the target at 00:00:07.\n")
}

test "the wait after a stop is for all of the duty's machines" {
  expect job_log("start pump, stop pump", "at 6s silence battery for 6s").contains("""
    00:00:07 job: waiting for pump stopped (pump is running)
    00:00:10 job: waiting for a fresh reading of battery
    00:00:12 job: done
    """)
}

test "a hold on a stopped duty is lost with any of its machines" {
  expect job_log("hold pump stopped, wait 9s", "at 6s silence spare")
    .contains("00:00:08 RETREAT: step job lost spare stopped, as the reading of spare is stale\n")
}

test "a steady period on a stopped duty watches all of its machines, to the end" {
  steady = "steady pump stopped for 4s"
  expect job_log(steady, "").contains("00:00:09 job: done\n")
  expect job_log(steady, "at 9s silence spare for 1s").contains("00:00:10 job: done\n")
  expect job_log(steady, "at 6s silence spare for 3s")
    .contains("00:00:08 job: the steady period starts over, as the reading of spare is stale\n")
}

test "a safe state waits for a standby at its own place, unless it names the duty as stopped" {
  log = job_log(
    "safe state still when pump stopped",
    "at 0s silence spare\nat 0s silence fan\nat 1s abort",
  )
  expect log.contains("""
    00:00:01 safe state off: waiting for a fresh reading of fan
    00:00:01 safe state still: waiting for a fresh reading of spare
    """)
}

test "a standby takes over in the second of the drop-out, and the verdict says so" {
  log = job_log("start pump, wait 9s", "at 8s trip pump\nat 1m abort")
  expect log.contains("00:00:09 CHANGEOVER: pump is stopping, so spare takes over\n")
  expect log.ends_with("""
    Changed over: pump to spare at 00:00:09
    Never played: at 1m abort
    Left on: spare
    Reached the target at 00:00:16.

    """)
}

test "silence isn't a drop-out" {
  expect not job_log("start pump, wait 9s", "at 8s silence pump\nat 8s trip pump")
    .contains("CHANGE")
}

test "a standby that was passed over can take over later, but a failed machine never does" {
  log = job_log(
    "start pump, wait 20s",
    "at 0s silence spare for 9s\nat 5s jam pump for 1s\nat 10s trip battery\nat 15s trip spare",
  )
  expect log.lines().filter(line => line.contains("CHANGEOVER") or line.contains("RETREAT")) == [
    "00:00:06 CHANGEOVER: pump is stopped, so battery takes over",
    "00:00:11 CHANGEOVER: battery is stopped, so spare takes over",
    "00:00:16 RETREAT: spare is stopping, though it's switched on",
  ]
}

test "later orders go to the standby" {
  log = job_log("start pump, wait 5s, stop pump, start pump", "at 8s trip pump")
  expect log.lines().filter(line => line.contains(": starts") or line.contains(": stops"))
    == ["00:00:05 job: starts pump", "00:00:12 job: stops spare", "00:00:14 job: starts spare"]
}

test "a changeover starts a steady period over, and the standby is watched from then on" {
  log = job_log(
    "start pump, steady pump running for 4s, stop pump, steady pump stopped for 1s",
    "at 8s trip pump",
  )
  expect log.contains("""
    00:00:07 job: watching pump running for a steady 4s
    00:00:08 INSTRUCTOR: trip pump
    00:00:09 CHANGEOVER: pump is stopping, so spare takes over
    00:00:09 job: the steady period starts over, as spare is stopped
    00:00:09 job: waiting for spare running (spare is stopped)
    00:00:11 job: watching spare running for a steady 4s
    00:00:15 job: stops spare
    00:00:15 job: waiting for spare stopped (spare is running)
    00:00:17 job: watching spare stopped for a steady 1s
    """)
}

test "the target waits for the standby to be running, but not for the failed machine to stop" {
  expect job_log("start pump, wait 2s", "at 8s trip pump\nat 9s jam pump").ends_with(
    "Left on: spare\nNot confirmed stopped: pump (stopping)\nReached the target at 00:00:11.\n"
  )
}
