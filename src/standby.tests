// Standbys: what a duty's name means when it has some, when one takes over, and what follows.
import server/scenarios { CommandResult }
import ./harness { commas_to_lines, log_of, run_main }

// The pump's standbys aren't next to it in the plant's order.
const pump_and_fan = """
  equipment pump starts in 2s stops in 3s
  equipment fan starts in 1s stops in 1s
  standby spare for pump starts in 2s stops in 2s
  standby battery for pump starts in 1s stops in 1s
  sensor oil reads 1
  """

const settings = """
  readings stale after 2s
  startup limit 30s
  retreat limit 20s
  target oil >= 1
  safe state off
  """

// The statements belong to the step "job", which is free from 5s.
fn job_log(statements: Str, cues: Str) -> Text {
  steps = "step pause, wait 5s, back out nothing, step job, after pause, back out nothing"
  log_of(pump_and_fan, commas_to_lines("{settings}, {steps}, {statements}"), cues)
}

const pumps = """
  equipment water starts in 1s stops in 1s
  equipment pump starts in 2s stops in 3s relies on water
  standby spare for pump starts in 2s stops in 2s relies on water
  equipment turbine starts in 2s stops in 6s relies on pump
  sensor oil reads 0
    toward 4 at 120 per minute while pump
    toward 4 at 120 per minute while spare
    toward 0 at 60 per minute
  """

const lubricating = """
  readings stale after 2s
  startup limit 1m
  retreat limit 30s
  target turbine running
  safe state off
  step cool
    start water
    back out stop water
  step lube
    after cool
    start pump
    keep oil >= 2
    back out stop pump
  step run
    after lube
    start turbine
    wait 8s
    back out stop turbine
  """

// What a duty's name means in a procedure.

test "a step that needs a duty stopped doesn't begin until all of its machines report" {
  statement = each(
    "begin when pump stopped",
    "hold pump stopped",
    "keep pump stopped",
    "stop pump",
    "reach pump stopped",
    "steady pump stopped for 1s",
  )
  log = job_log(statement, "at 0s silence battery for 9s\nat 0s silence spare for 7s")
  expect log.contains("""
    00:00:05 job: waiting for a fresh reading of spare
    00:00:07 job: waiting for a fresh reading of battery
    00:00:09 job: begins
    """)
}

test "a silent standby doesn't hold up a start, or the target" {
  expect job_log("start pump, keep pump running", "at 0s silence spare")
    .ends_with("Not confirmed stopped: spare (stale)\nReached the target at 00:00:07.\n")
}

test "the wait after a stop is for all of the duty's machines" {
  expect job_log("start pump, stop pump", "at 6s silence battery for 6s").contains("""
    00:00:07 job: waiting for pump stopped (pump is running)
    00:00:10 job: waiting for a fresh reading of battery
    00:00:12 job: done
    """)
}

test "a hold on a stopped duty is lost with any of its machines" {
  expect job_log("hold pump stopped, wait 9s", "at 6s silence spare")
    .contains("00:00:08 RETREAT: step job lost spare stopped, as the reading of spare is stale\n")
}

test "a steady period on a stopped duty watches all of its machines, to the end" {
  steady = "steady pump stopped for 4s"
  expect job_log(steady, "").contains("00:00:09 job: done\n")
  expect job_log(steady, "at 9s silence spare for 1s").contains("00:00:10 job: done\n")
  expect job_log(steady, "at 6s silence spare for 3s")
    .contains("00:00:08 job: the steady period starts over, as the reading of spare is stale\n")
}

test "a safe state waits for a standby at its own place, unless it names the duty as stopped" {
  log = job_log(
    "safe state still when pump stopped",
    "at 0s silence spare\nat 0s silence fan\nat 1s abort",
  )
  expect log.contains("""
    00:00:01 safe state off: waiting for a fresh reading of fan
    00:00:01 safe state still: waiting for a fresh reading of spare
    """)
}

// When a standby takes over.

test "a standby takes over in the second of the drop-out, and the verdict says so" {
  log = job_log("start pump, wait 9s", "at 8s trip pump\nat 1m abort")
  expect log.contains("00:00:09 CHANGEOVER: pump is stopping, so spare takes over\n")
  expect log.ends_with("""
    Changed over: pump to spare at 00:00:09
    Never played: at 1m abort
    Left on: spare
    Reached the target at 00:00:16.

    """)
}

test "silence isn't a drop-out" {
  expect not job_log("start pump, wait 9s", "at 8s silence pump\nat 8s trip pump")
    .contains("CHANGE")
}

test "a standby that was passed over can take over later, but a failed machine never does" {
  log = job_log(
    "start pump, wait 20s",
    "at 0s silence spare for 9s\nat 5s jam pump for 1s\nat 10s trip battery\nat 15s trip spare",
  )
  expect log.lines().filter(line => line.contains("CHANGEOVER") or line.contains("RETREAT")) == [
    "00:00:06 CHANGEOVER: pump is stopped, so battery takes over",
    "00:00:11 CHANGEOVER: battery is stopped, so spare takes over",
    "00:00:16 RETREAT: spare is stopping, though it's switched on",
  ]
}

test "standbys that fail to start are replaced in turn" with scenarios {
  plant_text = pumps.replace(
    "equipment turbine",
    "standby battery for pump starts in 3s stops in 1s\nequipment turbine",
  )
  steps = lubricating.replace("  keep oil >= 2\n", "")
  log = """
    00:00:00 INSTRUCTOR: jam pump for 3s
    00:00:00 INSTRUCTOR: trip spare
    00:00:00 cool: begins
    00:00:00 cool: starts water
    00:00:00 cool: waiting for water running (water is stopped)
    00:00:00 lube: waiting for step cool
    00:00:00 run: waiting for step lube
    00:00:01 cool: done
    00:00:01 lube: begins
    00:00:01 lube: starts pump
    00:00:01 lube: waiting for pump running (pump is stopped)
    00:00:02 CHANGEOVER: pump is stopped, so spare takes over
    00:00:02 lube: waiting for spare running (spare is stopped)
    00:00:03 CHANGEOVER: spare is stopped, so battery takes over
    00:00:03 lube: waiting for battery running (battery is stopped)
    00:00:06 lube: done
    00:00:06 run: begins
    00:00:06 run: starts turbine
    00:00:06 run: waiting for turbine running (turbine is stopped)
    00:00:08 run: waiting out 8s
    00:00:16 run: done

    Where the time went:
      cool
              1s  waiting for water running
      lube
              1s  waiting for step cool
              1s  waiting for pump running
              1s  waiting for spare running
              3s  waiting for battery running
      run
              6s  waiting for step lube
              2s  waiting for turbine running
              8s  waiting out 8s

    Changed over: pump to spare at 00:00:02
    Changed over: spare to battery at 00:00:03
    Left on: water, battery, turbine
    Reached the target at 00:00:16.
    """

  expect run_main(plant_text, steps, "at 0s jam pump for 3s\nat 0s trip spare")
    == CommandResult { exit_code: 0, stdout: "{log}\n" }
}

test "a standby takes over during a retreat, and is cut off in its turn" with scenarios {
  steps = lubricating.replace("step cool\n", "on retreat stop pump\nstep cool\n")
  log = """
    00:00:00 cool: begins
    00:00:00 cool: starts water
    00:00:00 cool: waiting for water running (water is stopped)
    00:00:00 lube: waiting for step cool
    00:00:00 run: waiting for step lube
    00:00:01 cool: done
    00:00:01 lube: begins
    00:00:01 lube: starts pump
    00:00:01 lube: waiting for pump running (pump is stopped)
    00:00:03 lube: done
    00:00:03 run: begins
    00:00:03 run: starts turbine
    00:00:03 run: waiting for turbine running (turbine is stopped)
    00:00:05 run: waiting out 8s
    00:00:07 INSTRUCTOR: abort
    00:00:07 RETREAT: the startup was aborted
    00:00:07 pump cutoff: keeping pump on until turbine has stopped
    00:00:07 run back-out: stops turbine
    00:00:07 run back-out: waiting for turbine stopped (turbine is running)
    00:00:07 lube back-out: waiting for step run to back out
    00:00:07 cool back-out: waiting for step lube to back out
    00:00:09 INSTRUCTOR: trip pump
    00:00:10 CHANGEOVER: pump is stopping, so spare takes over
    00:00:10 pump cutoff: keeping spare on until turbine has stopped
    00:00:13 pump cutoff: stops spare
    00:00:13 pump cutoff: waiting for spare stopped (spare is running)
    00:00:13 run back-out: done
    00:00:13 lube back-out: waiting for spare stopped (spare is running)
    00:00:15 pump cutoff: done
    00:00:15 lube back-out: done
    00:00:15 cool back-out: stops water
    00:00:15 cool back-out: waiting for water stopped (water is running)
    00:00:16 cool back-out: done

    Where the time went:
      cool
              1s  waiting for water running
      lube
              1s  waiting for step cool
              2s  waiting for pump running
      run
              3s  waiting for step lube
              2s  waiting for turbine running
              2s  waiting out 8s
      pump cutoff
              3s  keeping pump on until turbine has stopped
              3s  keeping spare on until turbine has stopped
              2s  waiting for spare stopped
      run back-out
              6s  waiting for turbine stopped
      lube back-out
              6s  waiting for step run to back out
              2s  waiting for spare stopped
      cool back-out
              8s  waiting for step lube to back out
              1s  waiting for water stopped

    Changed over: pump to spare at 00:00:10
    Left on: nothing
    Retreated to the safe state off at 00:00:16.
    """

  expect run_main(pumps, steps, "at 7s abort\nat 9s trip pump")
    == CommandResult { exit_code: 1, stdout: "{log}\n" }
}

test "a silent standby takes over once it reports, though the retreat has begun" with scenarios {
  steps = lubricating.replace("  keep oil >= 2\n", "")
  log = """
    00:00:00 cool: begins
    00:00:00 cool: starts water
    00:00:00 cool: waiting for water running (water is stopped)
    00:00:00 lube: waiting for step cool
    00:00:00 run: waiting for step lube
    00:00:01 cool: done
    00:00:01 lube: begins
    00:00:01 lube: starts pump
    00:00:01 lube: waiting for pump running (pump is stopped)
    00:00:02 INSTRUCTOR: silence spare for 8s
    00:00:03 lube: done
    00:00:03 run: begins
    00:00:03 run: starts turbine
    00:00:03 run: waiting for turbine running (turbine is stopped)
    00:00:05 run: waiting out 8s
    00:00:07 INSTRUCTOR: trip pump
    00:00:08 RETREAT: pump is stopping, though it's switched on
    00:00:08 run back-out: stops turbine
    00:00:08 run back-out: waiting for turbine stopped (turbine is running)
    00:00:08 lube back-out: waiting for step run to back out
    00:00:08 cool back-out: waiting for step lube to back out
    00:00:10 CHANGEOVER: pump is stopped, so spare takes over
    00:00:14 run back-out: done
    00:00:14 lube back-out: stops spare
    00:00:14 lube back-out: waiting for spare stopped (spare is running)
    00:00:16 lube back-out: done
    00:00:16 cool back-out: stops water
    00:00:16 cool back-out: waiting for water stopped (water is running)
    00:00:17 cool back-out: done

    Where the time went:
      cool
              1s  waiting for water running
      lube
              1s  waiting for step cool
              2s  waiting for pump running
      run
              3s  waiting for step lube
              2s  waiting for turbine running
              3s  waiting out 8s
      run back-out
              6s  waiting for turbine stopped
      lube back-out
              6s  waiting for step run to back out
              2s  waiting for spare stopped
      cool back-out
              8s  waiting for step lube to back out
              1s  waiting for water stopped

    Changed over: pump to spare at 00:00:10
    Left on: nothing
    Retreated to the safe state off at 00:00:17.
    """

  expect run_main(pumps, steps, "at 2s silence spare for 8s\nat 7s trip pump")
    == CommandResult { exit_code: 1, stdout: "{log}\n" }
}

// What follows a changeover.

test "orders after a changeover go to the standby" {
  log = job_log("start pump, wait 5s, stop pump, start pump", "at 8s trip pump")
  expect log.lines().filter(line => line.contains(": starts") or line.contains(": stops"))
    == ["00:00:05 job: starts pump", "00:00:12 job: stops spare", "00:00:14 job: starts spare"]
}

test "a changeover starts a steady period over, and the standby is watched from then on" {
  log = job_log(
    "start pump, steady pump running for 4s, stop pump, steady pump stopped for 1s",
    "at 8s trip pump",
  )
  expect log.contains("""
    00:00:07 job: watching pump running for a steady 4s
    00:00:08 INSTRUCTOR: trip pump
    00:00:09 CHANGEOVER: pump is stopping, so spare takes over
    00:00:09 job: the steady period starts over, as spare is stopped
    00:00:09 job: waiting for spare running (spare is stopped)
    00:00:11 job: watching spare running for a steady 4s
    00:00:15 job: stops spare
    00:00:15 job: waiting for spare stopped (spare is running)
    00:00:17 job: watching spare stopped for a steady 1s
    """)
}

test "the target waits for the standby to be running, but not for the failed machine to stop" {
  expect job_log("start pump, wait 2s", "at 8s trip pump\nat 9s jam pump").ends_with(
    "Left on: spare\nNot confirmed stopped: pump (stopping)\nReached the target at 00:00:11.\n"
  )
}

test "a standby that's up in time carries the startup to its target" with scenarios {
  log = """
    00:00:00 cool: begins
    00:00:00 cool: starts water
    00:00:00 cool: waiting for water running (water is stopped)
    00:00:00 lube: waiting for step cool
    00:00:00 run: waiting for step lube
    00:00:01 cool: done
    00:00:01 lube: begins
    00:00:01 lube: starts pump
    00:00:01 lube: waiting for pump running (pump is stopped)
    00:00:03 lube: done
    00:00:03 run: begins
    00:00:03 run: starts turbine
    00:00:03 run: waiting for turbine running (turbine is stopped)
    00:00:05 run: waiting out 8s
    00:00:08 INSTRUCTOR: trip pump
    00:00:09 CHANGEOVER: pump is stopping, so spare takes over
    00:00:13 run: done

    Where the time went:
      cool
              1s  waiting for water running
      lube
              1s  waiting for step cool
              2s  waiting for pump running
      run
              3s  waiting for step lube
              2s  waiting for turbine running
              8s  waiting out 8s

    Changed over: pump to spare at 00:00:09
    Never played: at 1m abort
    Left on: water, spare, turbine
    Reached the target at 00:00:13.
    """

  expect run_main(pumps, lubricating, "at 8s trip pump\nat 1m abort")
    == CommandResult { exit_code: 0, stdout: "{log}\n" }
}

test "a standby that's too slow ends in a retreat, which waits for the failed pump" with scenarios {
  plant_text = pumps
    .replace("stops in 3s", "stops in 15s")
    .replace("for pump starts in 2s", "for pump starts in 5s")
  log = """
    00:00:00 cool: begins
    00:00:00 cool: starts water
    00:00:00 cool: waiting for water running (water is stopped)
    00:00:00 lube: waiting for step cool
    00:00:00 run: waiting for step lube
    00:00:01 cool: done
    00:00:01 lube: begins
    00:00:01 lube: starts pump
    00:00:01 lube: waiting for pump running (pump is stopped)
    00:00:03 lube: done
    00:00:03 run: begins
    00:00:03 run: starts turbine
    00:00:03 run: waiting for turbine running (turbine is stopped)
    00:00:05 run: waiting out 8s
    00:00:08 INSTRUCTOR: trip pump
    00:00:09 CHANGEOVER: pump is stopping, so spare takes over
    00:00:11 RETREAT: step lube lost oil >= 2, as oil is 1
    00:00:11 run back-out: stops turbine
    00:00:11 run back-out: waiting for turbine stopped (turbine is running)
    00:00:11 lube back-out: waiting for step run to back out
    00:00:11 cool back-out: waiting for step lube to back out
    00:00:17 run back-out: done
    00:00:17 lube back-out: stops spare
    00:00:17 lube back-out: waiting for pump stopped (pump is stopping)
    00:00:23 lube back-out: done
    00:00:23 cool back-out: stops water
    00:00:23 cool back-out: waiting for water stopped (water is running)
    00:00:24 cool back-out: done

    Where the time went:
      cool
              1s  waiting for water running
      lube
              1s  waiting for step cool
              2s  waiting for pump running
      run
              3s  waiting for step lube
              2s  waiting for turbine running
              6s  waiting out 8s
      run back-out
              6s  waiting for turbine stopped
      lube back-out
              6s  waiting for step run to back out
              6s  waiting for pump stopped
      cool back-out
             12s  waiting for step lube to back out
              1s  waiting for water stopped

    Changed over: pump to spare at 00:00:09
    Left on: nothing
    Retreated to the safe state off at 00:00:24.
    """

  expect run_main(plant_text, lubricating, "at 8s trip pump")
    == CommandResult { exit_code: 1, stdout: "{log}\n" }
}

test "a changeover loses a hold, and a safe state wants the failed pump stopped" with scenarios {
  plant_text = pumps.replace("stops in 3s", "stops in 12s")
  steps = lubricating
    .replace("  keep oil >= 2\n", "")
    .replace("state off", "state idle when pump running and water running")
    .replace("stop water", "nothing")
    .replace("stop pump", "nothing")
    .replace("start turbine", "hold pump running\n  start turbine")
  log = """
    00:00:00 cool: begins
    00:00:00 cool: starts water
    00:00:00 cool: waiting for water running (water is stopped)
    00:00:00 lube: waiting for step cool
    00:00:00 run: waiting for step lube
    00:00:01 cool: done
    00:00:01 lube: begins
    00:00:01 lube: starts pump
    00:00:01 lube: waiting for pump running (pump is stopped)
    00:00:03 lube: done
    00:00:03 run: begins
    00:00:03 run: starts turbine
    00:00:03 run: waiting for turbine running (turbine is stopped)
    00:00:05 run: waiting out 8s
    00:00:07 INSTRUCTOR: trip pump
    00:00:08 CHANGEOVER: pump is stopping, so spare takes over
    00:00:08 RETREAT: step run lost spare running, as spare is stopped
    00:00:08 run back-out: stops turbine
    00:00:08 run back-out: waiting for turbine stopped (turbine is running)
    00:00:08 lube back-out: waiting for step run to back out
    00:00:08 cool back-out: waiting for step lube to back out
    00:00:14 run back-out: done
    00:00:14 lube back-out: done
    00:00:14 cool back-out: done
    00:00:14 safe state idle: waiting for pump stopped (pump is stopping)

    Where the time went:
      cool
              1s  waiting for water running
      lube
              1s  waiting for step cool
              2s  waiting for pump running
      run
              3s  waiting for step lube
              2s  waiting for turbine running
              3s  waiting out 8s
      run back-out
              6s  waiting for turbine stopped
      lube back-out
              6s  waiting for step run to back out
      cool back-out
              6s  waiting for step lube to back out
      safe state idle
              5s  waiting for pump stopped

    Changed over: pump to spare at 00:00:08
    Left on: water, spare
    Retreated to the safe state idle at 00:00:19.
    """

  expect run_main(plant_text, steps, "at 7s trip pump")
    == CommandResult { exit_code: 1, stdout: "{log}\n" }
}

// What the files may not say.

test "a standby's name in the procedure is refused" with scenarios {
  steps = lubricating.replace("start pump", "start spare")
  expect run_main(pumps, steps, "") == CommandResult {
    exit_code: 2,
    stderr: "rehearse: procedure:11: 'spare' is a standby, so name its duty instead\n",
  }
}

test "a standby's support that's declared below its duty is refused" with scenarios {
  plant_text = pumps.replace(
    "sensor oil",
    "standby shaft_pump for pump starts in 1s stops in 1s relies on turbine\nsensor oil",
  )
  expect run_main(plant_text, lubricating, "") == CommandResult {
    exit_code: 2,
    stderr: "rehearse: plant:5: the support 'turbine' has to be declared above 'pump'\n",
  }
}
