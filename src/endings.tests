// What the target and the safe states wait for. dips.tests has more on the wait for a dip.
import server/scenarios { CommandResult }
import ./harness { log_of, run_main }
import ./samples { fuel_plant, fueling, small_plant, small_procedure }

// The flame reports at 0s, before the valve opens, and next at 10s. It dies down by 14s.
const slow_flame = """
  equipment valve starts in 2s stops in 3s
  sensor flame reads 0 every 10s
    toward 100 at 6000 per minute while valve
    toward 0 at 600 per minute
  """

const lighting = """
  readings stale after 10s
  startup limit 30s
  retreat limit 30s
  target flame <= 0
  safe state off when flame <= 0
  step light
    start valve
    wait 5s
    back out stop valve
  """

test "the target has to be reached, even when every step is done" {
  log = log_of(small_plant, small_procedure)
  expect log.contains("00:00:56 the target: waiting for output >= 100 (output is 50)\n")
  expect log.ends_with("Left on: pump, turbine, valve\nReached the target at 00:01:46.\n")
}

test "the target waits for silent equipment that's switched on to report" {
  expect log_of(fuel_plant, fueling, "at 4s silence pump for 9s") == """
    00:00:00 oil: begins
    00:00:00 oil: starts pump
    00:00:00 oil: waiting for pump running (pump is stopped)
    00:00:00 fuel: waiting for step oil
    00:00:02 oil: done
    00:00:02 fuel: begins
    00:00:02 fuel: starts valve
    00:00:02 fuel: waiting for valve running (valve is stopped)
    00:00:04 INSTRUCTOR: silence pump for 9s
    00:00:04 fuel: waiting out 6s
    00:00:10 fuel: done
    00:00:10 the target: waiting for a fresh reading of pump

    Where the time went:
      oil
              2s  waiting for pump running
      fuel
              2s  waiting for step oil
              2s  waiting for valve running
              6s  waiting out 6s
      the target
              3s  waiting for a fresh reading of pump

    Left on: pump, valve
    Reached the target at 00:00:13.

    """
}

test "a trip that silence hides from the target ends in a retreat" {
  expect log_of(fuel_plant, fueling, "at 4s silence pump for 11s\nat 5s trip pump") == """
    00:00:00 oil: begins
    00:00:00 oil: starts pump
    00:00:00 oil: waiting for pump running (pump is stopped)
    00:00:00 fuel: waiting for step oil
    00:00:02 oil: done
    00:00:02 fuel: begins
    00:00:02 fuel: starts valve
    00:00:02 fuel: waiting for valve running (valve is stopped)
    00:00:04 INSTRUCTOR: silence pump for 11s
    00:00:04 fuel: waiting out 6s
    00:00:05 INSTRUCTOR: trip pump
    00:00:10 fuel: done
    00:00:10 the target: waiting for a fresh reading of pump
    00:00:15 RETREAT: pump is stopped, though it's switched on
    00:00:15 fuel back-out: stops valve
    00:00:15 fuel back-out: waiting for valve stopped (valve is running)
    00:00:15 oil back-out: waiting for step fuel to back out
    00:00:16 fuel back-out: done
    00:00:16 oil back-out: stops pump
    00:00:16 oil back-out: waiting for a fresh reading of pump
    00:00:17 oil back-out: done

    Where the time went:
      oil
              2s  waiting for pump running
      fuel
              2s  waiting for step oil
              2s  waiting for valve running
              6s  waiting out 6s
      the target
              5s  waiting for a fresh reading of pump
      fuel back-out
              1s  waiting for valve stopped
      oil back-out
              1s  waiting for step fuel to back out
              1s  waiting for a fresh reading of pump

    Left on: nothing
    Retreated to the safe state off at 00:00:17.

    """
}

test "the target waits for its own conditions first, and then in the plant's order" {
  // The heater is switched on first, but declared last.
  steps = "target gas >= 30\nstep heat\nstart heater\nback out stop heater\n{fueling}"
  cues =
    "at 4s set gas 0\nat 4s silence heater for 12s\nat 4s silence pump for 10s\nat 12s set gas 30"
  expect log_of(fuel_plant, steps, cues).lines().filter(line => line.contains("the target")) == [
    "00:00:10 the target: waiting for gas >= 30 (gas is 0)",
    "00:00:12 the target: waiting for a fresh reading of pump",
    "00:00:14 the target: waiting for a fresh reading of heater",
    "  the target",
    "Reached the target at 00:00:16.",
  ]
}

test "the target isn't shown by a reading from before the last step was done" {
  log = log_of(slow_flame, lighting)
  expect log.contains("00:00:07 the target: waiting for a fresh reading of flame\n")
  expect not log.contains("Reached the target")
}

test "the target waits for its own slow sensor before it waits for a dip" {
  log = log_of(
    "{slow_flame}\nsensor gas reads 5",
    "{lighting.replace("target flame <= 0", "target flame >= 0")}\nkeep gas >= 4 grace 9s",
    "at 8s set gas 3\nat 12s set gas 5",
  )
  expect log.lines().filter(line => line.contains("the target: ")) == [
    "00:00:07 the target: waiting for a fresh reading of flame",
    "00:00:10 the target: waiting for gas >= 4 (gas is 3)",
  ]
}

test "a safe state isn't shown by a reading from before the back-out was done" {
  log = log_of(slow_flame, lighting, "at 4s abort")
  expect log.contains("00:00:07 safe state off: waiting for a fresh reading of flame\n")
  expect log.ends_with("Retreated to the safe state off at 00:00:20.\n")
}

test "equipment may be left on only in a safe state that says so" {
  left_on = small_procedure.replace("back out stop pump", "back out nothing")
  expect log_of(small_plant, left_on, "at 30s abort")
    .contains("safe state shut_down: waiting for pump stopped")
  expect log_of(small_plant, left_on, "at 30s abort").contains("STRANDED")
  expect log_of(small_plant, "{left_on}\nsafe state oiled when pump running", "at 30s abort")
    .ends_with("Left on: pump\nRetreated to the safe state oiled at 00:00:51.\n")
}

test "a safe state waits for its own conditions, and then for the rest in the plant's order" {
  left_on = small_procedure.replace("back out stop", "back out nothing #")
  (conditions, awaited) = each(
    ("pump running and valve stopped", "valve"),
    ("pump running", "turbine"),
    ("turbine running", "pump"),
  )
  expect log_of(small_plant, "{left_on}\nsafe state idle when {conditions}", "at 30s abort")
    .contains("00:00:30 safe state idle: waiting for {awaited} stopped ({awaited} is running)\n")
}

test "each safe state says what it waits for, and the first that holds is named" with scenarios {
  plant_text = """
    equipment pump starts in 1s stops in 1s
    equipment turbine starts in 2s stops in 3s relies on pump
    sensor speed reads 0
      toward 10 at 600 per minute while turbine
      toward 0 at 120 per minute
    """
  steps = """
    readings stale after 2s
    startup limit 2m
    retreat limit 20s
    target turbine running
    safe state off
    safe state oiled when pump running and speed <= 0
    safe state idle when speed <= 1 and pump running
    step lube
      start pump
      back out nothing
    step roll
      after lube
      start turbine
      wait 1m
      back out stop turbine
    """
  cues = "at 6s abort"
  log = """
    00:00:00 lube: begins
    00:00:00 lube: starts pump
    00:00:00 lube: waiting for pump running (pump is stopped)
    00:00:00 roll: waiting for step lube
    00:00:01 lube: done
    00:00:01 roll: begins
    00:00:01 roll: starts turbine
    00:00:01 roll: waiting for turbine running (turbine is stopped)
    00:00:03 roll: waiting out 1m
    00:00:06 INSTRUCTOR: abort
    00:00:06 RETREAT: the startup was aborted
    00:00:06 roll back-out: stops turbine
    00:00:06 roll back-out: waiting for turbine stopped (turbine is running)
    00:00:06 lube back-out: waiting for step roll to back out
    00:00:09 roll back-out: done
    00:00:09 lube back-out: done
    00:00:09 safe state off: waiting for pump stopped (pump is running)
    00:00:09 safe state oiled: waiting for speed <= 0 (speed is 4)
    00:00:09 safe state idle: waiting for speed <= 1 (speed is 4)

    Where the time went:
      lube
              1s  waiting for pump running
      roll
              1s  waiting for step lube
              2s  waiting for turbine running
              3s  waiting out 1m
      roll back-out
              3s  waiting for turbine stopped
      lube back-out
              3s  waiting for step roll to back out
      safe state off
              2s  waiting for pump stopped
      safe state oiled
              2s  waiting for speed <= 0
      safe state idle
              2s  waiting for speed <= 1

    Left on: pump
    Retreated to the safe state oiled at 00:00:11.
    """

  expect run_main(plant_text, steps, cues) == CommandResult { exit_code: 1, stdout: "{log}\n" }
}

test "a safe state doesn't count while a cutoff is held up" {
  left_on = small_procedure
    .replace("back out stop pump", "back out nothing")
    .replace("back out stop turbine", "back out nothing")
  spinning = "{left_on}\nsafe state spinning when pump running and turbine running"
  expect log_of(small_plant, spinning, "at 30s abort")
    .ends_with("safe state spinning at 00:00:31.\n")
  expect log_of(small_plant, "on retreat stop pump\n{spinning}", "at 30s abort")
    .contains("STRANDED")
}

test "a valve that's jammed shut isn't safe while it's still switched on" {
  log = log_of(
    small_plant,
    small_procedure.replace("back out stop valve", "back out nothing"),
    "at 0s jam valve for 1m",
  )
  expect log.contains("safe state shut_down: waiting for valve to follow its last order\n")
  expect log.contains("STRANDED")
}
