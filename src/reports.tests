// Tries each statement that takes a condition on an equipment report that predates the equipment's
// last order, or disagrees with it.
import server/scenarios { CommandResult }
import ./harness { commas_to_lines, log_of, run_main }

const igniter_plant = """
  equipment igniter starts in 1s stops in 1s
  equipment valve starts in 1s stops in 1s
  sensor gas reads 1
  """

// The igniter runs from 1s, and is ordered off at 5s. No report goes stale.
const sparking = """
  readings stale after 5m
  startup limit 30s
  retreat limit 30s
  target gas >= 1
  safe state off
  step spark
    start igniter
    back out nothing
  step quench
    after spark
    wait 4s
    stop igniter
    back out nothing
  """

// The statements make up a second branch, which is free from 1s.
fn branch_log(statements: Str, cues: Str) -> Text {
  steps = commas_to_lines("{sparking}, step fuel, after spark, back out nothing, {statements}")
  log_of(igniter_plant, steps, cues)
}

// With either of these, the panel says "igniter running" for good.
const faults: List<Text> = ["at 5s silence igniter", "at 5s jam igniter"]

// With no fault, it says so for the rest of the second in which the order is given.
const faults_or_none: List<Text> = faults + [""]

test "a steady period doesn't end on a report that an order contradicts" {
  cues = each(faults_or_none)
  expect branch_log("steady igniter running for 3s, start valve", cues)
    .contains("00:00:04 fuel: starts valve\n")

  log = branch_log("steady igniter running for {each(4, 9)}s, start valve", cues)
  expect not log.contains("starts valve")
  expect log.contains(
    "00:00:05 fuel: the steady period starts over, as igniter hasn't confirmed its last order\n"
  )
}

test "a reach doesn't end on a report that an order contradicts" {
  cues = each(faults_or_none)
  expect branch_log("wait 3s, reach igniter running", cues).contains("00:00:04 fuel: done\n")
  expect not branch_log("wait {each(4, 9)}s, reach igniter running", cues).contains("fuel: done")
}

test "a back-out's reach or steady period doesn't end on a report that an order contradicts" {
  action = each("reach igniter running", "steady igniter running for 1s")
  fault = each(faults)
  statements = "step vent, back out {action}"
  expect branch_log(statements, "{fault}\nat 2s abort").contains("vent back-out: done")
  expect not branch_log(statements, "{fault}\nat 9s abort").contains("vent back-out: done")
}

test "a step doesn't begin on a report that an order contradicts" {
  cues = each(faults_or_none)
  next = "step light, after fuel, back out nothing, {each("begin when", "hold")} igniter running"
  expect branch_log("wait 3s, {next}", cues).contains("00:00:04 light: begins\n")
  expect not branch_log("wait {each(4, 9)}s, {next}", cues).contains("light: begins")
}

test "a step isn't done while its keep rests on a report that an order contradicts" {
  cues = each(faults_or_none)
  expect branch_log("wait 3s, keep igniter running", cues).contains("00:00:04 fuel: done\n")
  expect not branch_log("wait {each(4, 9)}s, keep igniter running", cues).contains("fuel: done")
}

test "a hold or a keep is lost a second after an order against it, even one that isn't followed" {
  statements = each("hold igniter running, wait 9s", "keep igniter running")
  lost = "00:00:06 RETREAT: step fuel lost igniter running, as igniter"
  expect branch_log(statements, "").contains("{lost} is stopped\n")
  expect branch_log(statements, each(faults)).contains("{lost} hasn't confirmed its last order\n")
}

test "the target isn't reached on a report that an order contradicts" {
  expect not branch_log("target igniter running", each(faults_or_none))
    .contains("Reached the target")
}

test "a safe state isn't reached on a report that an order contradicts" {
  state = "safe state sparking when igniter running"
  fault = each(faults)
  expect branch_log(state, "{fault}\nat 5s abort").ends_with("safe state sparking at 00:00:05.\n")
  expect branch_log(state, "{fault}\nat 6s abort").contains("STRANDED")
}

test "a step gives no order in the second that another branch switches what it holds" {
  cues = each(faults_or_none)
  expect branch_log("hold igniter running, wait 3s, start valve", cues)
    .contains("00:00:04 fuel: starts valve\n")

  log = branch_log("hold igniter running, wait 4s, start valve", cues)
  expect not log.contains("starts valve")
  expect log.contains("00:00:05 fuel: waiting for a fresh reading of igniter\n00:00:06 RETREAT")
}

test "no step begins once an order has contradicted what another step holds or keeps" {
  statements = each("hold igniter running, wait 9s", "keep igniter running")
  next = "step purge, wait 5s, back out nothing, step light, after purge, back out nothing"
  cues = each(faults_or_none)
  expect branch_log("{statements}, {next.replace("5s", "4s")}, start valve", cues)
    .contains("00:00:04 light: starts valve\n")

  log = branch_log("{statements}, {next}, start valve", cues)
  expect not log.contains("light: begins") and not log.contains("starts valve")
  expect log.contains("00:00:05 light: waiting for a fresh reading of igniter\n00:00:06 RETREAT")
}

test "an igniter that's jammed against its order meets no keep and no safe state" with scenarios {
  plant_text = """
    equipment igniter starts in 1s stops in 1s
    sensor gas reads 5
    """
  steps = """
    readings stale after 2s
    startup limit 2m
    retreat limit 20s
    target gas >= 5
    safe state sparking when igniter running
    safe state off
    step spark
      start igniter
      keep igniter running
      back out nothing
    step quench
      after spark
      wait 3s
      stop igniter
      back out nothing
    """
  cues = "at 2s jam igniter for 6s"
  log = """
    00:00:00 spark: begins
    00:00:00 spark: starts igniter
    00:00:00 spark: waiting for igniter running (igniter is stopped)
    00:00:00 quench: waiting for step spark
    00:00:01 spark: done
    00:00:01 quench: begins
    00:00:01 quench: waiting out 3s
    00:00:02 INSTRUCTOR: jam igniter for 6s
    00:00:04 quench: stops igniter
    00:00:04 quench: waiting for igniter stopped (igniter is running)
    00:00:05 RETREAT: step spark lost igniter running, as igniter hasn't confirmed its last order
    00:00:05 quench back-out: done
    00:00:05 spark back-out: done
    00:00:05 safe state sparking: waiting for igniter to follow its last order
    00:00:05 safe state off: waiting for igniter stopped (igniter is running)

    Where the time went:
      spark
              1s  waiting for igniter running
      quench
              1s  waiting for step spark
              3s  waiting out 3s
              1s  waiting for igniter stopped
      safe state sparking
              4s  waiting for igniter to follow its last order
      safe state off
              4s  waiting for igniter stopped

    Left on: nothing
    Retreated to the safe state off at 00:00:09.
    """

  expect run_main(plant_text, steps, cues) == CommandResult { exit_code: 1, stdout: "{log}\n" }
}
