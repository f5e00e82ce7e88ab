// The owner's own examples of a changeover, played by the real main.
import server/scenarios { CommandResult }
import ./harness { run_main }

const pumps = """
  equipment water starts in 1s stops in 1s
  equipment pump starts in 2s stops in 3s relies on water
  standby spare for pump starts in 2s stops in 2s relies on water
  equipment turbine starts in 2s stops in 6s relies on pump
  sensor oil reads 0
    toward 4 at 120 per minute while pump
    toward 4 at 120 per minute while spare
    toward 0 at 60 per minute
  """

const lubricating = """
  readings stale after 2s
  startup limit 1m
  retreat limit 30s
  target turbine running
  safe state off
  step cool
    start water
    back out stop water
  step lube
    after cool
    start pump
    keep oil >= 2
    back out stop pump
  step run
    after lube
    start turbine
    wait 8s
    back out stop turbine
  """

test "a standby that's up in time carries the startup to its target" with scenarios {
  log = """
    00:00:00 cool: begins
    00:00:00 cool: starts water
    00:00:00 cool: waiting for water running (water is stopped)
    00:00:00 lube: waiting for step cool
    00:00:00 run: waiting for step lube
    00:00:01 cool: done
    00:00:01 lube: begins
    00:00:01 lube: starts pump
    00:00:01 lube: waiting for pump running (pump is stopped)
    00:00:03 lube: done
    00:00:03 run: begins
    00:00:03 run: starts turbine
    00:00:03 run: waiting for turbine running (turbine is stopped)
    00:00:05 run: waiting out 8s
    00:00:08 INSTRUCTOR: trip pump
    00:00:09 CHANGEOVER: pump is stopping, so spare takes over
    00:00:13 run: done

    Where the time went:
      cool
              1s  waiting for water running
      lube
              1s  waiting for step cool
              2s  waiting for pump running
      run
              3s  waiting for step lube
              2s  waiting for turbine running
              8s  waiting out 8s

    Changed over: pump to spare at 00:00:09
    Never played: at 1m abort
    Left on: water, spare, turbine
    Reached the target at 00:00:13.
    """

  expect run_main(pumps, lubricating, "at 8s trip pump\nat 1m abort")
    == CommandResult { exit_code: 0, stdout: "{log}\n" }
}

test "a slow one doesn't, and the retreat waits for the failed pump too" with scenarios {
  plant_text = pumps
    .replace("stops in 3s", "stops in 15s")
    .replace("for pump starts in 2s", "for pump starts in 5s")
  log = """
    00:00:00 cool: begins
    00:00:00 cool: starts water
    00:00:00 cool: waiting for water running (water is stopped)
    00:00:00 lube: waiting for step cool
    00:00:00 run: waiting for step lube
    00:00:01 cool: done
    00:00:01 lube: begins
    00:00:01 lube: starts pump
    00:00:01 lube: waiting for pump running (pump is stopped)
    00:00:03 lube: done
    00:00:03 run: begins
    00:00:03 run: starts turbine
    00:00:03 run: waiting for turbine running (turbine is stopped)
    00:00:05 run: waiting out 8s
    00:00:08 INSTRUCTOR: trip pump
    00:00:09 CHANGEOVER: pump is stopping, so spare takes over
    00:00:11 RETREAT: step lube lost oil >= 2, as oil is 1
    00:00:11 run back-out: stops turbine
    00:00:11 run back-out: waiting for turbine stopped (turbine is running)
    00:00:11 lube back-out: waiting for step run to back out
    00:00:11 cool back-out: waiting for step lube to back out
    00:00:17 run back-out: done
    00:00:17 lube back-out: stops spare
    00:00:17 lube back-out: waiting for pump stopped (pump is stopping)
    00:00:23 lube back-out: done
    00:00:23 cool back-out: stops water
    00:00:23 cool back-out: waiting for water stopped (water is running)
    00:00:24 cool back-out: done

    Where the time went:
      cool
              1s  waiting for water running
      lube
              1s  waiting for step cool
              2s  waiting for pump running
      run
              3s  waiting for step lube
              2s  waiting for turbine running
              6s  waiting out 8s
      run back-out
              6s  waiting for turbine stopped
      lube back-out
              6s  waiting for step run to back out
              6s  waiting for pump stopped
      cool back-out
             12s  waiting for step lube to back out
              1s  waiting for water stopped

    Changed over: pump to spare at 00:00:09
    Left on: nothing
    Retreated to the safe state off at 00:00:24.
    """

  expect run_main(plant_text, lubricating, "at 8s trip pump")
    == CommandResult { exit_code: 1, stdout: "{log}\n" }
}

test "standbys that fail to start are replaced in turn" with scenarios {
  plant_text = pumps.replace(
    "equipment turbine",
    "standby battery for pump starts in 3s stops in 1s\nequipment turbine",
  )
  steps = lubricating.replace("  keep oil >= 2\n", "")
  log = """
    00:00:00 INSTRUCTOR: jam pump for 3s
    00:00:00 INSTRUCTOR: trip spare
    00:00:00 cool: begins
    00:00:00 cool: starts water
    00:00:00 cool: waiting for water running (water is stopped)
    00:00:00 lube: waiting for step cool
    00:00:00 run: waiting for step lube
    00:00:01 cool: done
    00:00:01 lube: begins
    00:00:01 lube: starts pump
    00:00:01 lube: waiting for pump running (pump is stopped)
    00:00:02 CHANGEOVER: pump is stopped, so spare takes over
    00:00:02 lube: waiting for spare running (spare is stopped)
    00:00:03 CHANGEOVER: spare is stopped, so battery takes over
    00:00:03 lube: waiting for battery running (battery is stopped)
    00:00:06 lube: done
    00:00:06 run: begins
    00:00:06 run: starts turbine
    00:00:06 run: waiting for turbine running (turbine is stopped)
    00:00:08 run: waiting out 8s
    00:00:16 run: done

    Where the time went:
      cool
              1s  waiting for water running
      lube
              1s  waiting for step cool
              1s  waiting for pump running
              1s  waiting for spare running
              3s  waiting for battery running
      run
              6s  waiting for step lube
              2s  waiting for turbine running
              8s  waiting out 8s

    Changed over: pump to spare at 00:00:02
    Changed over: spare to battery at 00:00:03
    Left on: water, battery, turbine
    Reached the target at 00:00:16.
    """

  expect run_main(plant_text, steps, "at 0s jam pump for 3s\nat 0s trip spare")
    == CommandResult { exit_code: 0, stdout: "{log}\n" }
}

test "a standby takes over during a retreat, and is cut off in its turn" with scenarios {
  steps = lubricating.replace("step cool\n", "on retreat stop pump\nstep cool\n")
  log = """
    00:00:00 cool: begins
    00:00:00 cool: starts water
    00:00:00 cool: waiting for water running (water is stopped)
    00:00:00 lube: waiting for step cool
    00:00:00 run: waiting for step lube
    00:00:01 cool: done
    00:00:01 lube: begins
    00:00:01 lube: starts pump
    00:00:01 lube: waiting for pump running (pump is stopped)
    00:00:03 lube: done
    00:00:03 run: begins
    00:00:03 run: starts turbine
    00:00:03 run: waiting for turbine running (turbine is stopped)
    00:00:05 run: waiting out 8s
    00:00:07 INSTRUCTOR: abort
    00:00:07 RETREAT: the startup was aborted
    00:00:07 pump cutoff: keeping pump on until turbine has stopped
    00:00:07 run back-out: stops turbine
    00:00:07 run back-out: waiting for turbine stopped (turbine is running)
    00:00:07 lube back-out: waiting for step run to back out
    00:00:07 cool back-out: waiting for step lube to back out
    00:00:09 INSTRUCTOR: trip pump
    00:00:10 CHANGEOVER: pump is stopping, so spare takes over
    00:00:10 pump cutoff: keeping spare on until turbine has stopped
    00:00:13 pump cutoff: stops spare
    00:00:13 pump cutoff: waiting for spare stopped (spare is running)
    00:00:13 run back-out: done
    00:00:13 lube back-out: waiting for spare stopped (spare is running)
    00:00:15 pump cutoff: done
    00:00:15 lube back-out: done
    00:00:15 cool back-out: stops water
    00:00:15 cool back-out: waiting for water stopped (water is running)
    00:00:16 cool back-out: done

    Where the time went:
      cool
              1s  waiting for water running
      lube
              1s  waiting for step cool
              2s  waiting for pump running
      run
              3s  waiting for step lube
              2s  waiting for turbine running
              2s  waiting out 8s
      pump cutoff
              3s  keeping pump on until turbine has stopped
              3s  keeping spare on until turbine has stopped
              2s  waiting for spare stopped
      run back-out
              6s  waiting for turbine stopped
      lube back-out
              6s  waiting for step run to back out
              2s  waiting for spare stopped
      cool back-out
              8s  waiting for step lube to back out
              1s  waiting for water stopped

    Changed over: pump to spare at 00:00:10
    Left on: nothing
    Retreated to the safe state off at 00:00:16.
    """

  expect run_main(pumps, steps, "at 7s abort\nat 9s trip pump")
    == CommandResult { exit_code: 1, stdout: "{log}\n" }
}

test "a silent standby takes over once it reports, though the retreat has begun" with scenarios {
  steps = lubricating.replace("  keep oil >= 2\n", "")
  log = """
    00:00:00 cool: begins
    00:00:00 cool: starts water
    00:00:00 cool: waiting for water running (water is stopped)
    00:00:00 lube: waiting for step cool
    00:00:00 run: waiting for step lube
    00:00:01 cool: done
    00:00:01 lube: begins
    00:00:01 lube: starts pump
    00:00:01 lube: waiting for pump running (pump is stopped)
    00:00:02 INSTRUCTOR: silence spare for 8s
    00:00:03 lube: done
    00:00:03 run: begins
    00:00:03 run: starts turbine
    00:00:03 run: waiting for turbine running (turbine is stopped)
    00:00:05 run: waiting out 8s
    00:00:07 INSTRUCTOR: trip pump
    00:00:08 RETREAT: pump is stopping, though it's switched on
    00:00:08 run back-out: stops turbine
    00:00:08 run back-out: waiting for turbine stopped (turbine is running)
    00:00:08 lube back-out: waiting for step run to back out
    00:00:08 cool back-out: waiting for step lube to back out
    00:00:10 CHANGEOVER: pump is stopped, so spare takes over
    00:00:14 run back-out: done
    00:00:14 lube back-out: stops spare
    00:00:14 lube back-out: waiting for spare stopped (spare is running)
    00:00:16 lube back-out: done
    00:00:16 cool back-out: stops water
    00:00:16 cool back-out: waiting for water stopped (water is running)
    00:00:17 cool back-out: done

    Where the time went:
      cool
              1s  waiting for water running
      lube
              1s  waiting for step cool
              2s  waiting for pump running
      run
              3s  waiting for step lube
              2s  waiting for turbine running
              3s  waiting out 8s
      run back-out
              6s  waiting for turbine stopped
      lube back-out
              6s  waiting for step run to back out
              2s  waiting for spare stopped
      cool back-out
              8s  waiting for step lube to back out
              1s  waiting for water stopped

    Changed over: pump to spare at 00:00:10
    Left on: nothing
    Retreated to the safe state off at 00:00:17.
    """

  expect run_main(pumps, steps, "at 2s silence spare for 8s\nat 7s trip pump")
    == CommandResult { exit_code: 1, stdout: "{log}\n" }
}

test "a changeover loses a hold, and a safe state wants the failed pump stopped" with scenarios {
  plant_text = pumps.replace("stops in 3s", "stops in 12s")
  steps = lubricating
    .replace("  keep oil >= 2\n", "")
    .replace("state off", "state idle when pump running and water running")
    .replace("stop water", "nothing")
    .replace("stop pump", "nothing")
    .replace("start turbine", "hold pump running\n  start turbine")
  log = """
    00:00:00 cool: begins
    00:00:00 cool: starts water
    00:00:00 cool: waiting for water running (water is stopped)
    00:00:00 lube: waiting for step cool
    00:00:00 run: waiting for step lube
    00:00:01 cool: done
    00:00:01 lube: begins
    00:00:01 lube: starts pump
    00:00:01 lube: waiting for pump running (pump is stopped)
    00:00:03 lube: done
    00:00:03 run: begins
    00:00:03 run: starts turbine
    00:00:03 run: waiting for turbine running (turbine is stopped)
    00:00:05 run: waiting out 8s
    00:00:07 INSTRUCTOR: trip pump
    00:00:08 CHANGEOVER: pump is stopping, so spare takes over
    00:00:08 RETREAT: step run lost spare running, as spare is stopped
    00:00:08 run back-out: stops turbine
    00:00:08 run back-out: waiting for turbine stopped (turbine is running)
    00:00:08 lube back-out: waiting for step run to back out
    00:00:08 cool back-out: waiting for step lube to back out
    00:00:14 run back-out: done
    00:00:14 lube back-out: done
    00:00:14 cool back-out: done
    00:00:14 safe state idle: waiting for pump stopped (pump is stopping)

    Where the time went:
      cool
              1s  waiting for water running
      lube
              1s  waiting for step cool
              2s  waiting for pump running
      run
              3s  waiting for step lube
              2s  waiting for turbine running
              3s  waiting out 8s
      run back-out
              6s  waiting for turbine stopped
      lube back-out
              6s  waiting for step run to back out
      cool back-out
              6s  waiting for step lube to back out
      safe state idle
              5s  waiting for pump stopped

    Changed over: pump to spare at 00:00:08
    Left on: water, spare
    Retreated to the safe state idle at 00:00:19.
    """

  expect run_main(plant_text, steps, "at 7s trip pump")
    == CommandResult { exit_code: 1, stdout: "{log}\n" }
}

test "a standby's name in the procedure is refused" with scenarios {
  steps = lubricating.replace("start pump", "start spare")
  expect run_main(pumps, steps, "") == CommandResult {
    exit_code: 2,
    stderr: "rehearse: procedure:11: 'spare' is a standby, so name its duty instead\n",
  }
}

test "so is a standby's support that's declared below its duty" with scenarios {
  plant_text = pumps.replace(
    "sensor oil",
    "standby shaft_pump for pump starts in 1s stops in 1s relies on turbine\nsensor oil",
  )
  expect run_main(plant_text, lubricating, "") == CommandResult {
    exit_code: 2,
    stderr: "rehearse: plant:5: the support 'turbine' has to be declared above 'pump'\n",
  }
}
