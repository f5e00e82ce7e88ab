// Rehearsals in which an interlock holds up a step's order.
import ./harness { log_of }

const settings = "readings stale after 2s\nstartup limit 2m\nretreat limit 1m\nsafe state off"

fn turbine_plant(turbine_starts_in: Duration) -> Text {
  """
    equipment turbine starts in {turbine_starts_in} stops in 4s
    equipment valve starts in 2s stops in 1s relies on turbine
    sensor gas reads 30
    """
}

// The last step opens the valve, which nothing but the interlock ties to the turbine. The given
// statements go before its order.
fn ignition(statements: Str = "") -> Text {
  """
    {settings}
    target valve running
    step crank
      start turbine
      back out stop turbine
    step purge
      wait 5s
      valid for 10s
      back out nothing
    step ignite
      after purge
      {statements}
      start valve
      back out stop valve
    """
}

const oiled_gear = """
  equipment oil starts in 1s stops in 1s
  equipment gear starts in 1s stops in 12s relies on oil
  """

test "a purge that expires behind an interlock is repeated" {
  expect log_of(turbine_plant(18s), ignition()) == """
    00:00:00 crank: begins
    00:00:00 crank: starts turbine
    00:00:00 crank: waiting for turbine running (turbine is stopped)
    00:00:00 purge: begins
    00:00:00 purge: waiting out 5s
    00:00:00 ignite: waiting for step purge
    00:00:05 purge: done, and valid until 00:00:15
    00:00:05 ignite: keeping valve off until turbine is running
    00:00:15 purge: expired before ignite could begin
    00:00:15 purge: begins again
    00:00:15 purge: waiting out 5s
    00:00:15 ignite: waiting for step purge, which expired, to be repeated
    00:00:18 crank: done
    00:00:20 purge: done, and valid until 00:00:30
    00:00:20 ignite: begins
    00:00:20 ignite: starts valve
    00:00:20 ignite: waiting for valve running (valve is stopped)
    00:00:22 ignite: done

    Where the time went:
      crank
             18s  waiting for turbine running
      purge
             10s  waiting out 5s
      ignite
              5s  waiting for step purge
             10s  keeping valve off until turbine is running
              5s  waiting for step purge, which expired, to be repeated
              2s  waiting for valve running

    Left on: turbine, valve
    Reached the target at 00:00:22.

    """
}

test "a purge that expires just as the interlock clears is repeated" {
  expect log_of(turbine_plant(15s), ignition()) == """
    00:00:00 crank: begins
    00:00:00 crank: starts turbine
    00:00:00 crank: waiting for turbine running (turbine is stopped)
    00:00:00 purge: begins
    00:00:00 purge: waiting out 5s
    00:00:00 ignite: waiting for step purge
    00:00:05 purge: done, and valid until 00:00:15
    00:00:05 ignite: keeping valve off until turbine is running
    00:00:15 crank: done
    00:00:15 purge: expired before ignite could begin
    00:00:15 purge: begins again
    00:00:15 purge: waiting out 5s
    00:00:15 ignite: waiting for step purge, which expired, to be repeated
    00:00:20 purge: done, and valid until 00:00:30
    00:00:20 ignite: begins
    00:00:20 ignite: starts valve
    00:00:20 ignite: waiting for valve running (valve is stopped)
    00:00:22 ignite: done

    Where the time went:
      crank
             15s  waiting for turbine running
      purge
             10s  waiting out 5s
      ignite
              5s  waiting for step purge
             10s  keeping valve off until turbine is running
              5s  waiting for step purge, which expired, to be repeated
              2s  waiting for valve running

    Left on: turbine, valve
    Reached the target at 00:00:22.

    """
}

test "a support that has gone silent keeps a step from beginning" {
  expect log_of(turbine_plant(1s), ignition(), "at 2s silence turbine for 15s") == """
    00:00:00 crank: begins
    00:00:00 crank: starts turbine
    00:00:00 crank: waiting for turbine running (turbine is stopped)
    00:00:00 purge: begins
    00:00:00 purge: waiting out 5s
    00:00:00 ignite: waiting for step purge
    00:00:01 crank: done
    00:00:02 INSTRUCTOR: silence turbine for 15s
    00:00:05 purge: done, and valid until 00:00:15
    00:00:05 ignite: keeping valve off until turbine is running
    00:00:15 purge: expired before ignite could begin
    00:00:15 purge: begins again
    00:00:15 purge: waiting out 5s
    00:00:15 ignite: waiting for step purge, which expired, to be repeated
    00:00:20 purge: done, and valid until 00:00:30
    00:00:20 ignite: begins
    00:00:20 ignite: starts valve
    00:00:20 ignite: waiting for valve running (valve is stopped)
    00:00:22 ignite: done

    Where the time went:
      crank
              1s  waiting for turbine running
      purge
             10s  waiting out 5s
      ignite
              5s  waiting for step purge
             10s  keeping valve off until turbine is running
              5s  waiting for step purge, which expired, to be repeated
              2s  waiting for valve running

    Left on: turbine, valve
    Reached the target at 00:00:22.

    """
}

test "a step's time limit doesn't run behind an interlock" {
  expect log_of(turbine_plant(14s), ignition("within 3s")) == """
    00:00:00 crank: begins
    00:00:00 crank: starts turbine
    00:00:00 crank: waiting for turbine running (turbine is stopped)
    00:00:00 purge: begins
    00:00:00 purge: waiting out 5s
    00:00:00 ignite: waiting for step purge
    00:00:05 purge: done, and valid until 00:00:15
    00:00:05 ignite: keeping valve off until turbine is running
    00:00:14 crank: done
    00:00:14 ignite: begins
    00:00:14 ignite: starts valve
    00:00:14 ignite: waiting for valve running (valve is stopped)
    00:00:16 ignite: done

    Where the time went:
      crank
             14s  waiting for turbine running
      purge
              5s  waiting out 5s
      ignite
              5s  waiting for step purge
              9s  keeping valve off until turbine is running
              2s  waiting for valve running

    Left on: turbine, valve
    Reached the target at 00:00:16.

    """
}

test "conditions lost behind an interlock delay the step, and cause no retreat" {
  steps = ignition("begin when gas >= 20\nhold gas >= 10")
  expect log_of(turbine_plant(10s), steps, "at 8s set gas 5\nat 12s set gas 30") == """
    00:00:00 crank: begins
    00:00:00 crank: starts turbine
    00:00:00 crank: waiting for turbine running (turbine is stopped)
    00:00:00 purge: begins
    00:00:00 purge: waiting out 5s
    00:00:00 ignite: waiting for step purge
    00:00:05 purge: done, and valid until 00:00:15
    00:00:05 ignite: keeping valve off until turbine is running
    00:00:08 INSTRUCTOR: set gas 5
    00:00:08 ignite: waiting for gas >= 20 (gas is 5)
    00:00:10 crank: done
    00:00:12 INSTRUCTOR: set gas 30
    00:00:12 ignite: begins
    00:00:12 ignite: starts valve
    00:00:12 ignite: waiting for valve running (valve is stopped)
    00:00:14 ignite: done

    Where the time went:
      crank
             10s  waiting for turbine running
      purge
              5s  waiting out 5s
      ignite
              5s  waiting for step purge
              3s  keeping valve off until turbine is running
              4s  waiting for gas >= 20
              2s  waiting for valve running

    Left on: turbine, valve
    Reached the target at 00:00:14.

    """
}

test "a step that never got past its interlock isn't backed out" {
  expect log_of(turbine_plant(18s), ignition(), "at 8s abort") == """
    00:00:00 crank: begins
    00:00:00 crank: starts turbine
    00:00:00 crank: waiting for turbine running (turbine is stopped)
    00:00:00 purge: begins
    00:00:00 purge: waiting out 5s
    00:00:00 ignite: waiting for step purge
    00:00:05 purge: done, and valid until 00:00:15
    00:00:05 ignite: keeping valve off until turbine is running
    00:00:08 INSTRUCTOR: abort
    00:00:08 RETREAT: the startup was aborted
    00:00:08 purge back-out: done
    00:00:08 crank back-out: stops turbine
    00:00:08 crank back-out: waiting for turbine stopped (turbine is starting)
    00:00:12 crank back-out: done

    Where the time went:
      crank
              8s  waiting for turbine running
      purge
              5s  waiting out 5s
      ignite
              5s  waiting for step purge
              3s  keeping valve off until turbine is running
      crank back-out
              4s  waiting for turbine stopped

    Left on: nothing
    Retreated to the safe state off at 00:00:12.

    """
}

test "a step that stops a support doesn't begin until all that relies on it has stopped" {
  steps = """
    {settings}
    target oil stopped
    step turn
      start oil
      start gear
      back out stop gear
      back out stop oil
    step rest
      after turn
      stop gear
      back out nothing
    step permit
      after turn
      wait 2s
      valid for 6s
      back out nothing
    step drain
      after permit
      stop oil
      back out nothing
    """
  expect log_of(oiled_gear, steps) == """
    00:00:00 turn: begins
    00:00:00 turn: starts oil
    00:00:00 turn: waiting for oil running (oil is stopped)
    00:00:00 rest: waiting for step turn
    00:00:00 permit: waiting for step turn
    00:00:00 drain: waiting for step permit
    00:00:01 turn: starts gear
    00:00:01 turn: waiting for gear running (gear is stopped)
    00:00:02 turn: done
    00:00:02 rest: begins
    00:00:02 rest: stops gear
    00:00:02 rest: waiting for gear stopped (gear is running)
    00:00:02 permit: begins
    00:00:02 permit: waiting out 2s
    00:00:04 permit: done, and valid until 00:00:10
    00:00:04 drain: keeping oil on until gear has stopped
    00:00:10 permit: expired before drain could begin
    00:00:10 permit: begins again
    00:00:10 permit: waiting out 2s
    00:00:10 drain: waiting for step permit, which expired, to be repeated
    00:00:12 permit: done, and valid until 00:00:18
    00:00:12 drain: keeping oil on until gear has stopped
    00:00:14 rest: done
    00:00:14 drain: begins
    00:00:14 drain: stops oil
    00:00:14 drain: waiting for oil stopped (oil is running)
    00:00:15 drain: done

    Where the time went:
      turn
              1s  waiting for oil running
              1s  waiting for gear running
      rest
              2s  waiting for step turn
             12s  waiting for gear stopped
      permit
              2s  waiting for step turn
              4s  waiting out 2s
      drain
              4s  waiting for step permit
              8s  keeping oil on until gear has stopped
              2s  waiting for step permit, which expired, to be repeated
              1s  waiting for oil stopped

    Left on: nothing
    Reached the target at 00:00:15.

    """
}

test "a later action waits for its interlock after the step has begun" {
  expect log_of(turbine_plant(12s), ignition("wait 1s")) == """
    00:00:00 crank: begins
    00:00:00 crank: starts turbine
    00:00:00 crank: waiting for turbine running (turbine is stopped)
    00:00:00 purge: begins
    00:00:00 purge: waiting out 5s
    00:00:00 ignite: waiting for step purge
    00:00:05 purge: done, and valid until 00:00:15
    00:00:05 ignite: begins
    00:00:05 ignite: waiting out 1s
    00:00:06 ignite: keeping valve off until turbine is running
    00:00:12 crank: done
    00:00:12 ignite: starts valve
    00:00:12 ignite: waiting for valve running (valve is stopped)
    00:00:14 ignite: done

    Where the time went:
      crank
             12s  waiting for turbine running
      purge
              5s  waiting out 5s
      ignite
              5s  waiting for step purge
              1s  waiting out 1s
              6s  keeping valve off until turbine is running
              2s  waiting for valve running

    Left on: turbine, valve
    Reached the target at 00:00:14.

    """
}

// Returns a step's lines of the log.
fn lines_of(step: Str, log: Str) -> List<Str> {
  log.lines().filter(line => line.contains(" {step}: "))
}

test "a later action can come after the expiry, unless it's given a step of its own" {
  late = log_of(turbine_plant(18s), ignition("wait 1s"))
  expect late.contains("00:00:18 ignite: starts valve\n") and not late.contains("expired")

  split = ignition()
    .replace("step ignite", "step spark\nwait 1s\nback out nothing\nstep ignite\nafter spark")
  expect log_of(turbine_plant(18s), split).contains(
    "00:00:20 purge: done, and valid until 00:00:30\n00:00:20 ignite: begins\n00:00:20 ignite: starts valve\n"
  )
}

test "the interlock is the last reason that a second is charged to" {
  log = log_of(
    turbine_plant(18s),
    ignition("begin when gas >= 20\nhold gas >= 25"),
    "at 0s set gas 0\nat 0s silence valve for 10s\nat 6s set gas 20\nat 8s set gas 30",
  )
  expect lines_of("ignite", log)[..5] == [
    "00:00:00 ignite: waiting for step purge",
    "00:00:05 ignite: waiting for gas >= 20 (gas is 0)",
    "00:00:06 ignite: waiting for gas >= 25 (gas is 20)",
    "00:00:08 ignite: waiting for a fresh reading of valve",
    "00:00:10 ignite: keeping valve off until turbine is running",
  ]
}

test "equipment that's already on holds no step up, though its support is silent" {
  steps = "{ignition()}\nstep pause\nwait 20s\nback out nothing"
    + "\nstep confirm\nafter pause\nstart valve\nback out nothing"
  log = log_of(turbine_plant(1s), steps, "at 10s silence turbine")
  expect lines_of("confirm", log)[1..] == ["00:00:20 confirm: begins", "00:00:20 confirm: done"]
}

test "equipment that's already off holds no step up, though what relies on it is silent" {
  steps = "{settings}\ntarget oil stopped\nstep drain\nstop oil\nback out nothing"
  expect lines_of("drain", log_of(oiled_gear, steps, "at 0s silence gear"))
    == ["00:00:00 drain: begins", "00:00:00 drain: done"]
}

test "a repeat waits behind an interlock to begin again, and is backed out meanwhile" {
  steps = """
    {settings}
    target turbine running
    step crank
      start turbine
      back out stop turbine
    step leak_test
      wait 1s
      valid for 8s
      back out nothing
    step prime
      after leak_test
      start valve
      stop valve
      valid for 3s
      within 4s
      back out stop valve
    step ignite
      after prime
      begin when gas >= 40
      back out nothing
    """
  silence = "at 2s silence turbine for 12s"
  log = log_of(turbine_plant(1s), steps, "{silence}\nat 15s set gas 40")
  expect lines_of("prime", log)[6..][..7] == [
    "00:00:04 prime: done, and valid until 00:00:07",
    "00:00:07 prime: expired before ignite could begin",
    "00:00:07 prime: keeping valve off until turbine is running",
    "00:00:09 prime: waiting for step leak_test, which expired, to be repeated",
    "00:00:10 prime: keeping valve off until turbine is running",
    "00:00:14 prime: begins again",
    "00:00:14 prime: starts valve",
  ]
  expect log.ends_with("Reached the target at 00:00:17.\n")
  expect log_of(turbine_plant(1s), steps, "{silence}\nat 8s abort")
    .contains("00:00:08 prime back-out: done\n")
}
