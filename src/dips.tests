// Graces and dips: how a dip is timed, what waits for one, and how one meets an expiry, a
// changeover or a retreat.
import server/scenarios { CommandResult }
import ./harness { commas_to_lines, log_of, run_main }
import ./samples { burner, igniting, output_settings }

const three_pumps = """
  equipment pump starts in 2s stops in 2s
  standby spare for pump starts in 3s stops in 2s
  standby reserve for pump starts in 3s stops in 2s
  equipment valve starts in 1s stops in 1s
  sensor oil reads 3
  sensor gas reads 5
  """

// The first step keeps the startup going until 30s.
const settings = """
  readings stale after 3s
  startup limit 40s
  retreat limit 30s
  target gas >= 0
  safe state off
  step idle
    wait 30s
    back out nothing
  """

// Plays the steps beside the idle one. None has anything to back out.
fn dip_log(statements: Str, cues: Str) -> Text {
  steps = commas_to_lines(statements.replace(", step", ", back out nothing, step"))
  log_of(three_pumps, "{settings}\n{steps}\nback out nothing", cues)
}

// Returns the lines about dips and retreats, with just the seconds of their times.
fn alarms(log: Str) -> List<Text> {
  log.lines()
    .filter(line => line.contains(" DIP: ") or line.contains(" RETREAT: "))
    .map(line => copy line[6..])
}

const one_pump = """
  equipment pump starts in 2s stops in 2s
  sensor oil reads 3
  sensor gas reads 5
  """

const lubricating = """
  readings stale after 3s
  startup limit 2m
  retreat limit 1m
  target oil >= 2
  safe state off
  step lube
    start pump
    keep oil >= 2 grace 5s
    back out stop pump
  step run
    after lube
    wait 30s
    back out nothing
  """

// How a dip is timed.

test "a dip causes a retreat just when it's longer than its grace" {
  grace = each(1..6)
  length = each(1..8)
  log = dip_log(
    "step a, {each("wait 25s, hold", "keep")} oil >= 2 grace {grace}s",
    "at 10s set oil 1\nat {10 + length}s set oil 3",
  )
  expect alarms(log) == [
    "10 DIP: step a lacks oil >= 2, as oil is 1",
    if length <= grace {
      "{10 + length} DIP: step a has oil >= 2 again, after {length}s"
    } else {
      "{10 + grace} RETREAT: step a lost oil >= 2, as oil is 1"
    },
  ]
}

test "a dip goes on when its reason changes" {
  log = dip_log(
    "step a, keep oil >= 2 grace 6s",
    "at 10s set oil 1\nat 11s silence oil\nat 12s set oil 3",
  )
  expect alarms(log) == [
    "10 DIP: step a lacks oil >= 2, as oil is 1",
    "16 RETREAT: step a lost oil >= 2, as the reading of oil is stale",
  ]
}

test "a grace of any length gives way to the startup limit" {
  log = dip_log("step a, hold oil >= 2 grace 300000000h, wait 1m", "at 10s set oil 1")
  expect alarms(log)[1..] == ["41 RETREAT: the target wasn't reached within 40s"]
}

test "a dip begins a second after an order that goes against its condition" {
  log = dip_log(
    "step a, keep valve stopped grace 5s, step b, wait 10s, start valve, stop valve",
    "",
  )
  expect alarms(log) == [
    "11 DIP: step a lacks valve stopped, as valve is running",
    "12 DIP: step a has valve stopped again, after 1s",
  ]
}

test "each dip gets the whole grace, and may last exactly that long" with scenarios {
  cues = "at 10s set oil 1\nat 15s set oil 3\nat 16s set oil 1.5\nat 21s set oil 2"
  log = """
    00:00:00 lube: begins
    00:00:00 lube: starts pump
    00:00:00 lube: waiting for pump running (pump is stopped)
    00:00:00 run: waiting for step lube
    00:00:02 lube: done
    00:00:02 run: begins
    00:00:02 run: waiting out 30s
    00:00:10 INSTRUCTOR: set oil 1
    00:00:10 DIP: step lube lacks oil >= 2, as oil is 1
    00:00:15 INSTRUCTOR: set oil 3
    00:00:15 DIP: step lube has oil >= 2 again, after 5s
    00:00:16 INSTRUCTOR: set oil 1.5
    00:00:16 DIP: step lube lacks oil >= 2, as oil is 1.5
    00:00:21 INSTRUCTOR: set oil 2
    00:00:21 DIP: step lube has oil >= 2 again, after 5s
    00:00:32 run: done

    Where the time went:
      lube
              2s  waiting for pump running
      run
              2s  waiting for step lube
             30s  waiting out 30s

    Left on: pump
    Reached the target at 00:00:32.
    """

  expect run_main(one_pump, lubricating, cues) == CommandResult { exit_code: 0, stdout: "{log}\n" }
}

test "a dip that outlasts its grace causes a retreat, for the reason that's true then"
    with scenarios {
  cues = "at 10s set oil 1\nat 12s set oil 0.5\nat 16s set oil 3"
  log = """
    00:00:00 lube: begins
    00:00:00 lube: starts pump
    00:00:00 lube: waiting for pump running (pump is stopped)
    00:00:00 run: waiting for step lube
    00:00:02 lube: done
    00:00:02 run: begins
    00:00:02 run: waiting out 30s
    00:00:10 INSTRUCTOR: set oil 1
    00:00:10 DIP: step lube lacks oil >= 2, as oil is 1
    00:00:12 INSTRUCTOR: set oil 0.5
    00:00:15 RETREAT: step lube lost oil >= 2, as oil is 0.5
    00:00:15 run back-out: done
    00:00:15 lube back-out: stops pump
    00:00:15 lube back-out: waiting for pump stopped (pump is running)
    00:00:16 INSTRUCTOR: set oil 3
    00:00:17 lube back-out: done

    Where the time went:
      lube
              2s  waiting for pump running
      run
              2s  waiting for step lube
             13s  waiting out 30s
      lube back-out
              2s  waiting for pump stopped

    Left on: nothing
    Retreated to the safe state off at 00:00:17.
    """

  expect run_main(one_pump, lubricating, cues) == CommandResult { exit_code: 1, stdout: "{log}\n" }
}

test "each condition on a line is timed by itself, and a stale reading is a dip" with scenarios {
  steps = lubricating
    .replace("keep oil >= 2 grace 5s", "keep pump running")
    .replace("wait 30s", "hold oil in 2..4 and gas >= 4 grace 4s\n  wait 30s")
  cues = "at 8s set gas 3\nat 11s set oil 5\nat 12s set gas 5\nat 14s set oil 3\nat 18s silence gas for 6s"
  log = """
    00:00:00 lube: begins
    00:00:00 lube: starts pump
    00:00:00 lube: waiting for pump running (pump is stopped)
    00:00:00 run: waiting for step lube
    00:00:02 lube: done
    00:00:02 run: begins
    00:00:02 run: waiting out 30s
    00:00:08 INSTRUCTOR: set gas 3
    00:00:08 DIP: step run lacks gas >= 4, as gas is 3
    00:00:11 INSTRUCTOR: set oil 5
    00:00:11 DIP: step run lacks oil in 2..4, as oil is 5
    00:00:12 INSTRUCTOR: set gas 5
    00:00:12 DIP: step run has gas >= 4 again, after 4s
    00:00:14 INSTRUCTOR: set oil 3
    00:00:14 DIP: step run has oil in 2..4 again, after 3s
    00:00:18 INSTRUCTOR: silence gas for 6s
    00:00:21 DIP: step run lacks gas >= 4, as the reading of gas is stale
    00:00:24 DIP: step run has gas >= 4 again, after 3s
    00:00:32 run: done

    Where the time went:
      lube
              2s  waiting for pump running
      run
              2s  waiting for step lube
             30s  waiting out 30s

    Left on: pump
    Reached the target at 00:00:32.
    """

  expect run_main(one_pump, steps, cues) == CommandResult { exit_code: 0, stdout: "{log}\n" }
}

test "a condition with no grace acts at once, even during a dip" with scenarios {
  steps = lubricating.replace("grace 5s", "grace 10s\n  keep oil >= 1")
  cues = "at 10s set oil 1.5\nat 13s set oil 0.9"
  log = """
    00:00:00 lube: begins
    00:00:00 lube: starts pump
    00:00:00 lube: waiting for pump running (pump is stopped)
    00:00:00 run: waiting for step lube
    00:00:02 lube: done
    00:00:02 run: begins
    00:00:02 run: waiting out 30s
    00:00:10 INSTRUCTOR: set oil 1.5
    00:00:10 DIP: step lube lacks oil >= 2, as oil is 1.5
    00:00:13 INSTRUCTOR: set oil 0.9
    00:00:13 RETREAT: step lube lost oil >= 1, as oil is 0.9
    00:00:13 run back-out: done
    00:00:13 lube back-out: stops pump
    00:00:13 lube back-out: waiting for pump stopped (pump is running)
    00:00:15 lube back-out: done

    Where the time went:
      lube
              2s  waiting for pump running
      run
              2s  waiting for step lube
             11s  waiting out 30s
      lube back-out
              2s  waiting for pump stopped

    Left on: nothing
    Retreated to the safe state off at 00:00:15.
    """

  expect run_main(one_pump, steps, cues) == CommandResult { exit_code: 1, stdout: "{log}\n" }
}

test "a grace of 0s, or on another statement, is refused by file and line" with scenarios {
  (steps, place) = each(
    (lubricating.replace("grace 5s", "grace 0s"), "procedure:8"),
    (lubricating.replace("wait 30s", "begin when gas >= 4 grace 5s\n  wait 30s"), "procedure:12"),
  )
  ran = run_main(one_pump, steps, "")
  expect ran.exit_code == 2 and ran.stdout == "" and ran.stderr.contains(place)
}

// What a step does during a dip.

test "no step begins during a dip, and each says why" {
  kept = each("keep oil >= 2 grace 9s", "hold oil >= 2 grace 9s, wait 25s")
  steps = "step a, {kept}, step b, wait 12s, step c, after b, start valve"
  (cues, reason) = each(
    ("at 10s set oil 1\nat 15s set oil 3", "oil >= 2 (oil is 1)"),
    ("at 7s silence oil for 8s", "a fresh reading of oil"),
  )
  log = dip_log(steps, cues)
  expect log.contains("00:00:12 b: done\n00:00:12 c: waiting for {reason}\n")
  expect log.contains("again, after 5s\n00:00:15 c: begins\n00:00:15 c: starts valve\n")
}

test "a grace doesn't let a step begin without its hold, or be done without its keep" {
  cues = "at 0s set oil 1\nat 9s set oil 3"
  log = dip_log("step a, hold oil >= 2 grace 5s, step b, keep oil >= 2 grace 5s", cues)
  expect log.contains("00:00:09 a: begins\n") and log.contains("00:00:09 b: done\n")
  expect alarms(log) == []
}

test "a step gives no order while its own hold is in a dip, though another step may" {
  log = dip_log(
    "step a, hold oil >= 2 grace 5s, wait 12s, start valve, step b, wait 12s, start pump",
    "at 10s set oil 1\nat 15s set oil 3",
  )
  expect log.contains("00:00:12 a: waiting for oil >= 2 (oil is 1)\n00:00:12 b: starts pump\n")
  expect log.contains("00:00:15 a: starts valve\n")
}

test "a dip stops no clock" {
  cues = "at 10s set oil 1\nat 15s set oil 3"
  action = each("wait 12s", "warm by gas cold 12s", "steady gas >= 4 for 12s")
  log = dip_log("step a, hold oil >= 2 grace 5s, {action}", cues)
  expect log.contains("00:00:12 a: waiting for oil >= 2 (oil is 1)\n")
  expect log.contains("00:00:15 a: done\n")
  expect alarms(dip_log("step a, hold oil >= 2 grace 5s, wait 20s, within 12s", cues))[1..]
    == ["13 RETREAT: step a wasn't done within 12s"]
}

test "a steady period starts over in a dip" {
  log = dip_log(
    "step a, hold oil >= 2 grace 5s, steady oil >= 2 for 12s",
    "at 10s set oil 1\nat 11s set oil 3",
  )
  expect log.contains("00:00:23 a: done\n")
}

test "a hold's dip goes on after its step's actions, and isn't passed on to a keep" {
  steps = "step a, hold oil >= 2 grace 5s, wait 12s, keep gas >= 4 grace 5s"
  expect alarms(dip_log(steps, "at 10s set oil 1\nat 13s set gas 3")) == [
    "10 DIP: step a lacks oil >= 2, as oil is 1",
    "15 RETREAT: step a lost oil >= 2, as oil is 1",
  ]
  expect alarms(dip_log(steps, "at 10s set oil 1\nat 13s set oil 3\nat 14s set gas 3"))[1..] == [
    "13 DIP: step a has oil >= 2 again, after 3s",
    "14 DIP: step a lacks gas >= 4, as gas is 3",
    "19 RETREAT: step a lost gas >= 4, as gas is 3",
  ]
}

test "a step waits for its actions, its keep and then each hold that's in a dip" {
  log = dip_log(
    "step a, hold gas >= 4 and oil >= 2 grace 9s, wait 12s, keep gas >= 2",
    "at 9s set oil 1\nat 10s set gas 1\nat 13s set gas 3\nat 14s set gas 4\nat 15s set oil 2",
  )
  expect log.lines().filter(line => line.contains(" a: "))[2..] == [
    "00:00:12 a: waiting for gas >= 2 (gas is 1)",
    "00:00:13 a: waiting for gas >= 4 (gas is 3)",
    "00:00:14 a: waiting for oil >= 2 (oil is 1)",
    "00:00:15 a: done",
  ]
}

test "a step waits for its hold, whatever caused the dip" {
  (steps, cues, wait) = each(
    ("step a, hold oil >= 2 grace 5s, wait 12s", "at 8s silence oil", "a fresh reading of oil"),
    (
      "step a, hold valve stopped grace 5s, wait 11s, start valve",
      "",
      "valve stopped (valve is running)",
    ),
    (
      "step b, start pump, step a, hold pump running grace 5s, wait 10s",
      "at 10s trip pump",
      "spare running (spare is starting)",
    ),
  )
  expect dip_log(steps, cues).contains("00:00:12 a: waiting for {wait}\n")
}

test "a step's time limit runs on while it waits for its hold" {
  log = dip_log("step a, hold oil >= 2 grace 5s, wait 11s, within 12s", "at 10s set oil 1")
  expect alarms(log)[1..] == ["13 RETREAT: step a wasn't done within 12s"]
}

test "a step is done in the second that its hold is ordered away, since no dip has begun" {
  grace = each("", "grace 5s")
  log = dip_log("step a, wait 10s, start valve, step b, hold valve stopped {grace}, wait 10s", "")
  expect log.contains("00:00:10 b: done\n") and alarms(log) == []
}

const piloting = """
  {output_settings}
  step pilot
    hold flame >= 50 grace 5s
    wait 10s
    back out nothing
  step fuel
    after pilot
    start valve
    back out stop valve
  """

test "the fuel valve doesn't open after a hold on the flame has failed" with scenarios {
  log = """
    00:00:00 pilot: begins
    00:00:00 pilot: waiting out 10s
    00:00:00 fuel: waiting for step pilot
    00:00:07 INSTRUCTOR: set flame 0
    00:00:07 DIP: step pilot lacks flame >= 50, as flame is 0
    00:00:10 pilot: waiting for flame >= 50 (flame is 0)
    00:00:12 RETREAT: step pilot lost flame >= 50, as flame is 0
    00:00:12 pilot back-out: done

    Where the time went:
      pilot
             10s  waiting out 10s
              2s  waiting for flame >= 50
      fuel
             12s  waiting for step pilot

    Left on: nothing
    Retreated to the safe state off at 00:00:12.
    """

  expect run_main(burner, piloting, "at 7s set flame 0")
    == CommandResult { exit_code: 1, stdout: "{log}\n" }
}

test "a step and the target wait out their dips, and the step is valid from then" with scenarios {
  steps = """
    {piloting.replace("wait 10s", "wait 10s\n  valid for 1m")}
      keep flame >= 50 grace 5s
    step load
      after fuel
      wait 10s
      back out nothing
    """
  cues = "at 7s set flame 0\nat 12s set flame 100\nat 18s silence flame for 7s"
  log = """
    00:00:00 pilot: begins
    00:00:00 pilot: waiting out 10s
    00:00:00 fuel: waiting for step pilot
    00:00:00 load: waiting for step fuel
    00:00:07 INSTRUCTOR: set flame 0
    00:00:07 DIP: step pilot lacks flame >= 50, as flame is 0
    00:00:10 pilot: waiting for flame >= 50 (flame is 0)
    00:00:12 INSTRUCTOR: set flame 100
    00:00:12 DIP: step pilot has flame >= 50 again, after 5s
    00:00:12 pilot: done, and valid until 00:01:12
    00:00:12 fuel: begins
    00:00:12 fuel: starts valve
    00:00:12 fuel: waiting for valve running (valve is stopped)
    00:00:13 fuel: done
    00:00:13 load: begins
    00:00:13 load: waiting out 10s
    00:00:18 INSTRUCTOR: silence flame for 7s
    00:00:21 DIP: step fuel lacks flame >= 50, as the reading of flame is stale
    00:00:23 load: done
    00:00:23 the target: waiting for a fresh reading of flame
    00:00:25 DIP: step fuel has flame >= 50 again, after 4s

    Where the time went:
      pilot
             10s  waiting out 10s
              2s  waiting for flame >= 50
      fuel
             12s  waiting for step pilot
              1s  waiting for valve running
      load
             13s  waiting for step fuel
             10s  waiting out 10s
      the target
              2s  waiting for a fresh reading of flame

    Left on: valve
    Reached the target at 00:00:25.
    """

  expect run_main(burner, steps, cues) == CommandResult { exit_code: 0, stdout: "{log}\n" }
}

// When a dip meets an expiry, a changeover or a retreat.

test "a step that expires in a dip has the whole grace once it's repeated" {
  log = dip_log(
    "step a, keep oil >= 2 grace 5s, valid for 12s, step b, after a and idle",
    "at 10s set oil 1\nat 12s set oil 3\nat 13s set oil 1",
  )
  expect alarms(log) == [
    "10 DIP: step a lacks oil >= 2, as oil is 1",
    "13 DIP: step a lacks oil >= 2, as oil is 1",
    "18 RETREAT: step a lost oil >= 2, as oil is 1",
  ]
}

test "a step that expires just as its grace is up causes no retreat" {
  log = dip_log("step a, keep oil >= 2 grace 5s, valid for 15s", "at 10s set oil 1")
  expect alarms(log) == ["10 DIP: step a lacks oil >= 2, as oil is 1"]
}

test "a dip is forgotten when its step expires" with scenarios {
  steps = lubricating.replace("keep oil >= 2 grace 5s", "keep gas >= 4 grace 5s\n  valid for 10s")
  cues = "at 9s set gas 0"
  log = """
    00:00:00 lube: begins
    00:00:00 lube: starts pump
    00:00:00 lube: waiting for pump running (pump is stopped)
    00:00:00 run: waiting for step lube
    00:00:02 lube: done, and valid until 00:00:12
    00:00:02 run: begins
    00:00:02 run: waiting out 30s
    00:00:09 INSTRUCTOR: set gas 0
    00:00:09 DIP: step lube lacks gas >= 4, as gas is 0
    00:00:32 run: done

    Where the time went:
      lube
              2s  waiting for pump running
      run
              2s  waiting for step lube
             30s  waiting out 30s

    Left on: pump
    Reached the target at 00:00:32.
    """

  expect run_main(one_pump, steps, cues) == CommandResult { exit_code: 0, stdout: "{log}\n" }
}

test "a grace rides out a changeover, but not a drop-out that no standby covers" with scenarios {
  plant_text = """
    equipment pump starts in 2s stops in 2s
    standby spare for pump starts in 3s stops in 2s
    sensor oil reads 3
    """
  steps = lubricating.replace("keep oil >= 2", "keep pump running")
  cues = "at 10s trip pump\nat 20s trip spare"
  log = """
    00:00:00 lube: begins
    00:00:00 lube: starts pump
    00:00:00 lube: waiting for pump running (pump is stopped)
    00:00:00 run: waiting for step lube
    00:00:02 lube: done
    00:00:02 run: begins
    00:00:02 run: waiting out 30s
    00:00:10 INSTRUCTOR: trip pump
    00:00:11 CHANGEOVER: pump is stopping, so spare takes over
    00:00:11 DIP: step lube lacks spare running, as spare is stopped
    00:00:14 DIP: step lube has spare running again, after 3s
    00:00:20 INSTRUCTOR: trip spare
    00:00:21 RETREAT: spare is stopping, though it's switched on
    00:00:21 run back-out: done
    00:00:21 lube back-out: stops spare
    00:00:21 lube back-out: waiting for spare stopped (spare is stopping)
    00:00:22 lube back-out: done

    Where the time went:
      lube
              2s  waiting for pump running
      run
              2s  waiting for step lube
             19s  waiting out 30s
      lube back-out
              1s  waiting for spare stopped

    Changed over: pump to spare at 00:00:11
    Left on: nothing
    Retreated to the safe state off at 00:00:22.
    """

  expect run_main(plant_text, steps, cues) == CommandResult { exit_code: 1, stdout: "{log}\n" }
}

test "a second changeover doesn't renew the grace" {
  log = dip_log(
    "step a, start pump, keep pump running grace 4s",
    "at 9s trip pump\nat 11s trip spare",
  )
  expect alarms(log) == [
    "10 DIP: step a lacks spare running, as spare is stopped",
    "14 RETREAT: step a lost reserve running, as reserve is starting",
  ]
}

test "a second's dips come after its changeovers and before its steps, in the procedure's order" {
  log = dip_log(
    "step a, start pump, keep gas >= 4 and pump running grace 5s, keep oil >= 2 grace 9s, step b, hold oil >= 2 grace 5s, wait 10s",
    "at 8s set oil 1\nat 9s trip pump\nat 10s set oil 3\nat 10s set gas 3",
  )
  expect log.lines().filter(line => line.starts_with("00:00:10")).map(line => line[9..])[2..] == [
    "CHANGEOVER: pump is stopping, so spare takes over",
    "DIP: step a lacks gas >= 4, as gas is 3",
    "DIP: step a lacks spare running, as spare is stopped",
    "DIP: step a has oil >= 2 again, after 2s",
    "DIP: step b has oil >= 2 again, after 2s",
    "b: done",
  ]
}

test "no dip is logged in or after the second in which a retreat begins" {
  cause = each("at 12s abort", "at 11s trip valve", "at 12s set gas 0")
  log = dip_log(
    "step a, keep oil >= 2 and oil <= 4 grace 5s, step b, start valve, keep gas >= 4",
    "at 10s set oil 1\nat 12s set oil 5\nat 13s set oil 3\n{cause}",
  )
  expect alarms(log).map(line => line[..6]) == ["10 DIP", "12 RET"]
}

// How the target waits for a dip.

test "the target waits for a dip, whether or not it names the condition" {
  steps = "step a, keep oil >= 2 grace 5s{each("", ", target oil >= 2")}"
  expect alarms(dip_log(steps, "at 28s set oil 1"))[1..]
    == ["33 RETREAT: step a lost oil >= 2, as oil is 1"]
  expect dip_log(steps, "at 28s set oil 1\nat 33s set oil 3")
    .ends_with("Reached the target at 00:00:33.\n")
}

test "the target waits for a dip only until its step expires" {
  expect dip_log("step a, keep oil >= 2 grace 5s, valid for 32s", "at 28s set oil 1")
    .ends_with("Reached the target at 00:00:32.\n")
}

test "the target waits for its own conditions, the running equipment and then each keep in turn" {
  cues = """
    at 26s silence valve for 6s
    at 28s set oil 1
    at 28s set gas -1
    at 31s set gas 1
    at 33s set oil 2
    at 34s set gas 4
    at 35s set oil 3
    """
  log = dip_log(
    "step a, start valve, keep oil >= 2 grace 9s, step b, keep gas >= 4 and oil >= 3 grace 9s",
    cues,
  )
  expect log.lines().filter(line => line.contains("the target")) == [
    "00:00:30 the target: waiting for gas >= 0 (gas is -1)",
    "00:00:31 the target: waiting for a fresh reading of valve",
    "00:00:32 the target: waiting for oil >= 2 (oil is 1)",
    "00:00:33 the target: waiting for gas >= 4 (gas is 1)",
    "00:00:34 the target: waiting for oil >= 3 (oil is 2)",
    "  the target",
    "Reached the target at 00:00:35.",
  ]
}

test "the target isn't announced with the flame out" with scenarios {
  log = """
    00:00:00 ignite: begins
    00:00:00 ignite: starts valve
    00:00:00 ignite: waiting for valve running (valve is stopped)
    00:00:00 load: waiting for step ignite
    00:00:01 ignite: done
    00:00:01 load: begins
    00:00:01 load: waiting out 9s
    00:00:07 INSTRUCTOR: set flame 0
    00:00:07 DIP: step ignite lacks flame >= 50, as flame is 0
    00:00:10 load: done
    00:00:10 the target: waiting for flame >= 50 (flame is 0)
    00:00:12 RETREAT: step ignite lost flame >= 50, as flame is 0
    00:00:12 load back-out: done
    00:00:12 ignite back-out: stops valve
    00:00:12 ignite back-out: waiting for valve stopped (valve is running)
    00:00:13 ignite back-out: done

    Where the time went:
      ignite
              1s  waiting for valve running
      load
              1s  waiting for step ignite
              9s  waiting out 9s
      the target
              2s  waiting for flame >= 50
      ignite back-out
              1s  waiting for valve stopped

    Left on: nothing
    Retreated to the safe state off at 00:00:13.
    """

  expect run_main(burner, igniting, "at 7s set flame 0")
    == CommandResult { exit_code: 1, stdout: "{log}\n" }
}
