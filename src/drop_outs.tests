// How the log and the verdict report a machine that drops out in a retreat.
import server/scenarios { CommandResult }
import ./harness { run_main }
import ./samples { output_settings }

const pumps = """
  equipment fan starts in 1s stops in 2s
  equipment pump starts in 1s stops in 2s
  standby spare for pump starts in 1s stops in 2s
  equipment turbine starts in 2s stops in 10s relies on pump
  sensor output reads 5
  """

const rolling = """
  {output_settings}
  step lube
    start pump
    back out stop pump
  step roll
    after lube
    start turbine
    wait 1m
    back out stop turbine
  """

test "a trip in a retreat is reported, unless a standby takes over" with scenarios {
  cues = "at 10s abort\nat 11s trip pump\nat 14s trip spare\nat 1m trip fan"
  log = """
    00:00:00 lube: begins
    00:00:00 lube: starts pump
    00:00:00 lube: waiting for pump running (pump is stopped)
    00:00:00 roll: waiting for step lube
    00:00:01 lube: done
    00:00:01 roll: begins
    00:00:01 roll: starts turbine
    00:00:01 roll: waiting for turbine running (turbine is stopped)
    00:00:03 roll: waiting out 1m
    00:00:10 INSTRUCTOR: abort
    00:00:10 RETREAT: the startup was aborted
    00:00:10 roll back-out: stops turbine
    00:00:10 roll back-out: waiting for turbine stopped (turbine is running)
    00:00:10 lube back-out: waiting for step roll to back out
    00:00:11 INSTRUCTOR: trip pump
    00:00:12 CHANGEOVER: pump is stopping, so spare takes over
    00:00:14 INSTRUCTOR: trip spare
    00:00:15 DROP-OUT: spare is stopping, though it's switched on
    00:00:20 roll back-out: done
    00:00:20 lube back-out: stops spare
    00:00:20 lube back-out: waiting for a fresh reading of spare
    00:00:21 lube back-out: done

    Where the time went:
      lube
              1s  waiting for pump running
      roll
              1s  waiting for step lube
              2s  waiting for turbine running
              7s  waiting out 1m
      roll back-out
             10s  waiting for turbine stopped
      lube back-out
             10s  waiting for step roll to back out
              1s  waiting for a fresh reading of spare

    Changed over: pump to spare at 00:00:12
    Dropped out in the retreat: spare at 00:00:15
    Never played: at 1m trip fan
    Left on: nothing
    Retreated to the safe state off at 00:00:21.
    """

  expect run_main(pumps, rolling, cues) == CommandResult { exit_code: 1, stdout: "{log}\n" }
}

const three_machines = """
  equipment fan starts in 1s stops in 2s
  equipment pump starts in 1s stops in 2s
  equipment heater starts in 1s stops in 1s
  sensor output reads 5
  """

const running = """
  {output_settings}
  step run
    start heater
    start pump
    start fan
    wait 1m
    back out wait 3s
    back out stop fan
    back out stop pump
    back out stop heater
  """

test "machines that trip together are each named once, in the plant's order" with scenarios {
  cues = "at 10s trip heater\nat 10s trip pump\nat 10s trip fan"
  log = """
    00:00:00 run: begins
    00:00:00 run: starts heater
    00:00:00 run: waiting for heater running (heater is stopped)
    00:00:01 run: starts pump
    00:00:01 run: waiting for pump running (pump is stopped)
    00:00:02 run: starts fan
    00:00:02 run: waiting for fan running (fan is stopped)
    00:00:03 run: waiting out 1m
    00:00:10 INSTRUCTOR: trip heater
    00:00:10 INSTRUCTOR: trip pump
    00:00:10 INSTRUCTOR: trip fan
    00:00:11 RETREAT: fan is stopping, though it's switched on
    00:00:11 DROP-OUT: pump is stopping, though it's switched on
    00:00:11 DROP-OUT: heater is stopped, though it's switched on
    00:00:11 run back-out: waiting out 3s
    00:00:14 run back-out: stops fan
    00:00:14 run back-out: waiting for a fresh reading of fan
    00:00:15 run back-out: stops pump
    00:00:15 run back-out: waiting for a fresh reading of pump
    00:00:16 run back-out: stops heater
    00:00:16 run back-out: waiting for a fresh reading of heater
    00:00:17 run back-out: done

    Where the time went:
      run
              1s  waiting for heater running
              1s  waiting for pump running
              1s  waiting for fan running
              8s  waiting out 1m
      run back-out
              3s  waiting out 3s
              1s  waiting for a fresh reading of fan
              1s  waiting for a fresh reading of pump
              1s  waiting for a fresh reading of heater

    Dropped out in the retreat: pump at 00:00:11
    Dropped out in the retreat: heater at 00:00:11
    Left on: nothing
    Retreated to the safe state off at 00:00:17.
    """

  expect run_main(three_machines, running, cues)
    == CommandResult { exit_code: 1, stdout: "{log}\n" }
}

fn alarms(log: Str) -> List<Str> {
  log.lines().filter(line => ["RETREAT", "DROP-OUT", "Dropped"].any(word => line.contains(word)))
}

test "a drop-out is reported in the second of an abort" with scenarios {
  expect alarms(run_main(three_machines, running, "at 9s trip fan\nat 10s abort").stdout) == [
    "00:00:10 RETREAT: the startup was aborted",
    "00:00:10 DROP-OUT: fan is stopping, though it's switched on",
    "Dropped out in the retreat: fan at 00:00:10",
  ]
}

test "a drop-out is reported in the second that its machine is stopped" with scenarios {
  expect run_main(three_machines, running, "at 10s abort\nat 12s trip fan").stdout.contains(
    "00:00:13 DROP-OUT: fan is stopping, though it's switched on\n00:00:13 run back-out: stops fan\n"
  )
}

test "a drop-out is reported in the second that the plant is stranded" with scenarios {
  ran = run_main(three_machines, running, "at 10s abort\nat 10s jam fan\nat 70s trip pump")
  expect ran.exit_code == 3 and ran.stdout.contains("STRANDED at 00:01:11")
  expect alarms(ran.stdout)[1..] == [
    "00:01:11 DROP-OUT: pump is stopping, though it's switched on",
    "Dropped out in the retreat: pump at 00:01:11",
  ]
}

test "a machine that fails again when it's restarted isn't reported again" with scenarios {
  steps = "{running}\n  back out start {each("fan", "pump")}"
  ran = run_main(three_machines, steps, "at 10s trip fan\nat 11s trip pump")
  expect ran.stdout.contains("00:00:17 run back-out: starts ")
  expect alarms(ran.stdout) == [
    "00:00:11 RETREAT: fan is stopping, though it's switched on",
    "00:00:12 DROP-OUT: pump is stopping, though it's switched on",
    "Dropped out in the retreat: pump at 00:00:12",
  ]
}

test "a drop-out stays in the verdict if a standby takes over later" with scenarios {
  cues = "at 5s silence spare for 10s\nat 10s abort\nat 11s trip pump"
  expect run_main(pumps, rolling, cues).stdout.contains(
    "\nChanged over: pump to spare at 00:00:15\nDropped out in the retreat: pump at 00:00:12\n"
  )
}
