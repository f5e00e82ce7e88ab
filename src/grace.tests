// The owner's own examples of a grace, played by the real main.
import server/scenarios { CommandResult }
import ./harness { run_main }
import ./samples { burner, igniting, output_settings }

const one_pump = """
  equipment pump starts in 2s stops in 2s
  sensor oil reads 3
  sensor gas reads 5
  """

const lubricating = """
  readings stale after 3s
  startup limit 2m
  retreat limit 1m
  target oil >= 2
  safe state off
  step lube
    start pump
    keep oil >= 2 grace 5s
    back out stop pump
  step run
    after lube
    wait 30s
    back out nothing
  """

test "each dip gets the whole grace, and may last exactly that long" with scenarios {
  cues = "at 10s set oil 1\nat 15s set oil 3\nat 16s set oil 1.5\nat 21s set oil 2"
  log = """
    00:00:00 lube: begins
    00:00:00 lube: starts pump
    00:00:00 lube: waiting for pump running (pump is stopped)
    00:00:00 run: waiting for step lube
    00:00:02 lube: done
    00:00:02 run: begins
    00:00:02 run: waiting out 30s
    00:00:10 INSTRUCTOR: set oil 1
    00:00:10 DIP: step lube lacks oil >= 2, as oil is 1
    00:00:15 INSTRUCTOR: set oil 3
    00:00:15 DIP: step lube has oil >= 2 again, after 5s
    00:00:16 INSTRUCTOR: set oil 1.5
    00:00:16 DIP: step lube lacks oil >= 2, as oil is 1.5
    00:00:21 INSTRUCTOR: set oil 2
    00:00:21 DIP: step lube has oil >= 2 again, after 5s
    00:00:32 run: done

    Where the time went:
      lube
              2s  waiting for pump running
      run
              2s  waiting for step lube
             30s  waiting out 30s

    Left on: pump
    Reached the target at 00:00:32.
    """

  expect run_main(one_pump, lubricating, cues) == CommandResult { exit_code: 0, stdout: "{log}\n" }
}

test "a dip that outlasts its grace causes a retreat, for the reason that's true then"
    with scenarios {
  cues = "at 10s set oil 1\nat 12s set oil 0.5\nat 16s set oil 3"
  log = """
    00:00:00 lube: begins
    00:00:00 lube: starts pump
    00:00:00 lube: waiting for pump running (pump is stopped)
    00:00:00 run: waiting for step lube
    00:00:02 lube: done
    00:00:02 run: begins
    00:00:02 run: waiting out 30s
    00:00:10 INSTRUCTOR: set oil 1
    00:00:10 DIP: step lube lacks oil >= 2, as oil is 1
    00:00:12 INSTRUCTOR: set oil 0.5
    00:00:15 RETREAT: step lube lost oil >= 2, as oil is 0.5
    00:00:15 run back-out: done
    00:00:15 lube back-out: stops pump
    00:00:15 lube back-out: waiting for pump stopped (pump is running)
    00:00:16 INSTRUCTOR: set oil 3
    00:00:17 lube back-out: done

    Where the time went:
      lube
              2s  waiting for pump running
      run
              2s  waiting for step lube
             13s  waiting out 30s
      lube back-out
              2s  waiting for pump stopped

    Left on: nothing
    Retreated to the safe state off at 00:00:17.
    """

  expect run_main(one_pump, lubricating, cues) == CommandResult { exit_code: 1, stdout: "{log}\n" }
}

test "each condition on a line is timed by itself, and a stale reading is a dip" with scenarios {
  steps = lubricating
    .replace("keep oil >= 2 grace 5s", "keep pump running")
    .replace("wait 30s", "hold oil in 2..4 and gas >= 4 grace 4s\n  wait 30s")
  cues = "at 8s set gas 3\nat 11s set oil 5\nat 12s set gas 5\nat 14s set oil 3\nat 18s silence gas for 6s"
  log = """
    00:00:00 lube: begins
    00:00:00 lube: starts pump
    00:00:00 lube: waiting for pump running (pump is stopped)
    00:00:00 run: waiting for step lube
    00:00:02 lube: done
    00:00:02 run: begins
    00:00:02 run: waiting out 30s
    00:00:08 INSTRUCTOR: set gas 3
    00:00:08 DIP: step run lacks gas >= 4, as gas is 3
    00:00:11 INSTRUCTOR: set oil 5
    00:00:11 DIP: step run lacks oil in 2..4, as oil is 5
    00:00:12 INSTRUCTOR: set gas 5
    00:00:12 DIP: step run has gas >= 4 again, after 4s
    00:00:14 INSTRUCTOR: set oil 3
    00:00:14 DIP: step run has oil in 2..4 again, after 3s
    00:00:18 INSTRUCTOR: silence gas for 6s
    00:00:21 DIP: step run lacks gas >= 4, as the reading of gas is stale
    00:00:24 DIP: step run has gas >= 4 again, after 3s
    00:00:32 run: done

    Where the time went:
      lube
              2s  waiting for pump running
      run
              2s  waiting for step lube
             30s  waiting out 30s

    Left on: pump
    Reached the target at 00:00:32.
    """

  expect run_main(one_pump, steps, cues) == CommandResult { exit_code: 0, stdout: "{log}\n" }
}

test "a condition with no grace acts at once, even during a dip" with scenarios {
  steps = lubricating.replace("grace 5s", "grace 10s\n  keep oil >= 1")
  cues = "at 10s set oil 1.5\nat 13s set oil 0.9"
  log = """
    00:00:00 lube: begins
    00:00:00 lube: starts pump
    00:00:00 lube: waiting for pump running (pump is stopped)
    00:00:00 run: waiting for step lube
    00:00:02 lube: done
    00:00:02 run: begins
    00:00:02 run: waiting out 30s
    00:00:10 INSTRUCTOR: set oil 1.5
    00:00:10 DIP: step lube lacks oil >= 2, as oil is 1.5
    00:00:13 INSTRUCTOR: set oil 0.9
    00:00:13 RETREAT: step lube lost oil >= 1, as oil is 0.9
    00:00:13 run back-out: done
    00:00:13 lube back-out: stops pump
    00:00:13 lube back-out: waiting for pump stopped (pump is running)
    00:00:15 lube back-out: done

    Where the time went:
      lube
              2s  waiting for pump running
      run
              2s  waiting for step lube
             11s  waiting out 30s
      lube back-out
              2s  waiting for pump stopped

    Left on: nothing
    Retreated to the safe state off at 00:00:15.
    """

  expect run_main(one_pump, steps, cues) == CommandResult { exit_code: 1, stdout: "{log}\n" }
}

test "a grace rides out a changeover, but not a drop-out that no standby covers" with scenarios {
  plant_text = """
    equipment pump starts in 2s stops in 2s
    standby spare for pump starts in 3s stops in 2s
    sensor oil reads 3
    """
  steps = lubricating.replace("keep oil >= 2", "keep pump running")
  cues = "at 10s trip pump\nat 20s trip spare"
  log = """
    00:00:00 lube: begins
    00:00:00 lube: starts pump
    00:00:00 lube: waiting for pump running (pump is stopped)
    00:00:00 run: waiting for step lube
    00:00:02 lube: done
    00:00:02 run: begins
    00:00:02 run: waiting out 30s
    00:00:10 INSTRUCTOR: trip pump
    00:00:11 CHANGEOVER: pump is stopping, so spare takes over
    00:00:11 DIP: step lube lacks spare running, as spare is stopped
    00:00:14 DIP: step lube has spare running again, after 3s
    00:00:20 INSTRUCTOR: trip spare
    00:00:21 RETREAT: spare is stopping, though it's switched on
    00:00:21 run back-out: done
    00:00:21 lube back-out: stops spare
    00:00:21 lube back-out: waiting for spare stopped (spare is stopping)
    00:00:22 lube back-out: done

    Where the time went:
      lube
              2s  waiting for pump running
      run
              2s  waiting for step lube
             19s  waiting out 30s
      lube back-out
              1s  waiting for spare stopped

    Changed over: pump to spare at 00:00:11
    Left on: nothing
    Retreated to the safe state off at 00:00:22.
    """

  expect run_main(plant_text, steps, cues) == CommandResult { exit_code: 1, stdout: "{log}\n" }
}

test "a dip is forgotten when its step expires" with scenarios {
  steps = lubricating.replace("keep oil >= 2 grace 5s", "keep gas >= 4 grace 5s\n  valid for 10s")
  cues = "at 9s set gas 0"
  log = """
    00:00:00 lube: begins
    00:00:00 lube: starts pump
    00:00:00 lube: waiting for pump running (pump is stopped)
    00:00:00 run: waiting for step lube
    00:00:02 lube: done, and valid until 00:00:12
    00:00:02 run: begins
    00:00:02 run: waiting out 30s
    00:00:09 INSTRUCTOR: set gas 0
    00:00:09 DIP: step lube lacks gas >= 4, as gas is 0
    00:00:32 run: done

    Where the time went:
      lube
              2s  waiting for pump running
      run
              2s  waiting for step lube
             30s  waiting out 30s

    Left on: pump
    Reached the target at 00:00:32.
    """

  expect run_main(one_pump, steps, cues) == CommandResult { exit_code: 0, stdout: "{log}\n" }
}

test "a grace of 0s, or on another statement, is refused by file and line" with scenarios {
  (steps, place) = each(
    (lubricating.replace("grace 5s", "grace 0s"), "procedure:8"),
    (lubricating.replace("wait 30s", "begin when gas >= 4 grace 5s\n  wait 30s"), "procedure:12"),
  )
  ran = run_main(one_pump, steps, "")
  expect ran.exit_code == 2 and ran.stdout == "" and ran.stderr.contains(place)
}

test "the target isn't announced with the flame out" with scenarios {
  log = """
    00:00:00 ignite: begins
    00:00:00 ignite: starts valve
    00:00:00 ignite: waiting for valve running (valve is stopped)
    00:00:00 load: waiting for step ignite
    00:00:01 ignite: done
    00:00:01 load: begins
    00:00:01 load: waiting out 9s
    00:00:07 INSTRUCTOR: set flame 0
    00:00:07 DIP: step ignite lacks flame >= 50, as flame is 0
    00:00:10 load: done
    00:00:10 the target: waiting for flame >= 50 (flame is 0)
    00:00:12 RETREAT: step ignite lost flame >= 50, as flame is 0
    00:00:12 load back-out: done
    00:00:12 ignite back-out: stops valve
    00:00:12 ignite back-out: waiting for valve stopped (valve is running)
    00:00:13 ignite back-out: done

    Where the time went:
      ignite
              1s  waiting for valve running
      load
              1s  waiting for step ignite
              9s  waiting out 9s
      the target
              2s  waiting for flame >= 50
      ignite back-out
              1s  waiting for valve stopped

    Left on: nothing
    Retreated to the safe state off at 00:00:13.
    """

  expect run_main(burner, igniting, "at 7s set flame 0")
    == CommandResult { exit_code: 1, stdout: "{log}\n" }
}

const piloting = """
  {output_settings}
  step pilot
    hold flame >= 50 grace 5s
    wait 10s
    back out nothing
  step fuel
    after pilot
    start valve
    back out stop valve
  """

test "the fuel valve doesn't open after a hold on the flame has failed" with scenarios {
  log = """
    00:00:00 pilot: begins
    00:00:00 pilot: waiting out 10s
    00:00:00 fuel: waiting for step pilot
    00:00:07 INSTRUCTOR: set flame 0
    00:00:07 DIP: step pilot lacks flame >= 50, as flame is 0
    00:00:10 pilot: waiting for flame >= 50 (flame is 0)
    00:00:12 RETREAT: step pilot lost flame >= 50, as flame is 0
    00:00:12 pilot back-out: done

    Where the time went:
      pilot
             10s  waiting out 10s
              2s  waiting for flame >= 50
      fuel
             12s  waiting for step pilot

    Left on: nothing
    Retreated to the safe state off at 00:00:12.
    """

  expect run_main(burner, piloting, "at 7s set flame 0")
    == CommandResult { exit_code: 1, stdout: "{log}\n" }
}

test "a step and the target wait out their dips, and the step is valid from then" with scenarios {
  steps = """
    {piloting.replace("wait 10s", "wait 10s\n  valid for 1m")}
      keep flame >= 50 grace 5s
    step load
      after fuel
      wait 10s
      back out nothing
    """
  cues = "at 7s set flame 0\nat 12s set flame 100\nat 18s silence flame for 7s"
  log = """
    00:00:00 pilot: begins
    00:00:00 pilot: waiting out 10s
    00:00:00 fuel: waiting for step pilot
    00:00:00 load: waiting for step fuel
    00:00:07 INSTRUCTOR: set flame 0
    00:00:07 DIP: step pilot lacks flame >= 50, as flame is 0
    00:00:10 pilot: waiting for flame >= 50 (flame is 0)
    00:00:12 INSTRUCTOR: set flame 100
    00:00:12 DIP: step pilot has flame >= 50 again, after 5s
    00:00:12 pilot: done, and valid until 00:01:12
    00:00:12 fuel: begins
    00:00:12 fuel: starts valve
    00:00:12 fuel: waiting for valve running (valve is stopped)
    00:00:13 fuel: done
    00:00:13 load: begins
    00:00:13 load: waiting out 10s
    00:00:18 INSTRUCTOR: silence flame for 7s
    00:00:21 DIP: step fuel lacks flame >= 50, as the reading of flame is stale
    00:00:23 load: done
    00:00:23 the target: waiting for a fresh reading of flame
    00:00:25 DIP: step fuel has flame >= 50 again, after 4s

    Where the time went:
      pilot
             10s  waiting out 10s
              2s  waiting for flame >= 50
      fuel
             12s  waiting for step pilot
              1s  waiting for valve running
      load
             13s  waiting for step fuel
             10s  waiting out 10s
      the target
              2s  waiting for a fresh reading of flame

    Left on: valve
    Reached the target at 00:00:25.
    """

  expect run_main(burner, steps, cues) == CommandResult { exit_code: 0, stdout: "{log}\n" }
}
