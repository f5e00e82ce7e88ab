// Whole rehearsals: when cues are played, what causes a retreat, and how the steps back out.
import server/scenarios { CommandResult }
import ./harness { log_of, run_main }
import ./samples { small_plant, small_procedure }

test "steps back out in reverse, and branches do so together" {
  log = log_of(small_plant, small_procedure, "at 30s abort")
  expect log.lines().filter(line => line.contains("stops")) == [
    "00:00:30 roll back-out: stops turbine",
    "00:00:50 fuel back-out: stops valve",
    "00:00:50 lubricate back-out: stops pump",
  ]
  expect log.ends_with("Left on: nothing\nRetreated to the safe state shut_down at 00:00:52.\n")
}

test "a step that never began isn't backed out" {
  expect not log_of(small_plant, small_procedure, "at 1s abort").contains("roll back-out")
}

test "a preparation that's waiting to be repeated is backed out" {
  blocked =
    small_procedure.replace("start valve", "begin when valve stopped\nstart valve\nvalid for 1s")
  log = log_of(small_plant, blocked, "at 9s abort")
  expect log.contains("00:00:02 roll: waiting for step fuel, which expired, to be repeated\n")
  expect log.contains("00:00:09 fuel back-out: stops valve\n")
}

test "a cutoff doesn't wait for its step's turn" {
  log = log_of(small_plant, "on retreat stop valve\n{small_procedure}", "at 30s abort")
  expect log.contains("00:00:30 valve cutoff: stops valve\n")
}

test "a cutoff that's given twice is carried out once" {
  cutoff = "on retreat stop valve\n"
  expect log_of(small_plant, "{cutoff}{cutoff}{small_procedure}", "at 30s abort")
    == log_of(small_plant, "{cutoff}{small_procedure}", "at 30s abort")
}

test "a support stays on even if the procedure would stop it too soon" {
  careless = each(
    small_procedure.replace("lubricate and fuel", "fuel"),
    "on retreat stop pump\n{small_procedure}",
  )
  log = log_of(small_plant, careless, "at 30s abort")
  expect log.contains("20s  keeping pump on until turbine has stopped\n")
  expect log.lines().filter(line => line.ends_with("stops pump")).map(line => line[..8])
    == ["00:00:50"]
}

test "a turbine that can't be seen to stop strands the plant, with its support on" {
  (fault, report) = each(("jam", "running"), ("silence", "stale"))
  log = log_of(small_plant, small_procedure, "at 30s abort\nat 29s {fault} turbine")
  expect log.ends_with(
    "Left on: pump, valve\nNot confirmed stopped: turbine ({report})\nSTRANDED at 00:02:31: the retreat didn't end in a safe state within 2m.\n"
  )
}

test "a startup that runs out of time retreats" {
  log = log_of(small_plant, small_procedure, "at 0s set output 0 for 1h")
  expect log.contains("00:05:01 RETREAT: the target wasn't reached within 5m\n")
}

test "cues for the same second are played in the order written" {
  expect log_of(small_plant, small_procedure, "at 9s set oil 0\nat 9s set oil 3")
    .contains("Reached the target")
}

fn retreat_in(log: Str) -> Str {
  log.lines().first_where(line => line.contains("RETREAT")) else "none"
}

test "a hold applies while its step is working, and no longer" {
  expect retreat_in(log_of(small_plant, small_procedure, "at 30s set oil 6"))
    == "00:00:30 RETREAT: step roll lost oil <= 5, as oil is 6"
  expect retreat_in(log_of(small_plant, small_procedure, "at 57s set oil 6")) == "none"
}

test "what a step keeps applies up to the last second of the startup" {
  expect retreat_in(log_of(small_plant, small_procedure, "at 1m46s set oil 1"))
    == "00:01:46 RETREAT: step lubricate lost oil >= 2, as oil is 1"
}

test "a condition is lost when its reading goes stale" {
  expect retreat_in(log_of(small_plant, small_procedure, "at 30s silence oil for 3s")) == "none"
  expect retreat_in(log_of(small_plant, small_procedure, "at 30s silence oil for 4s"))
    == "00:00:33 RETREAT: step lubricate lost oil >= 2, as the reading of oil is stale"
}

test "a retreat goes on even if the condition comes back" {
  expect log_of(small_plant, small_procedure, "at 30s set oil 0\nat 31s set oil 3")
    .ends_with("safe state shut_down at 00:00:52.\n")
}

test "a trip causes a retreat, though no condition names it" {
  expect retreat_in(log_of(small_plant, small_procedure, "at 30s trip pump"))
    == "00:00:31 RETREAT: pump is stopping, though it's switched on"
}

test "a step may use all of its time limit, and no more" {
  expect retreat_in(log_of(small_plant, "{small_procedure}\nwithin 54s")) == "none"
  expect retreat_in(log_of(small_plant, "{small_procedure}\nwithin 53s"))
    == "00:00:56 RETREAT: step roll wasn't done within 53s"
}

const pump_and_turbine = """
  equipment pump starts in 4s stops in 1s
  equipment turbine starts in 6s stops in 3s relies on pump
  """

const timed_steps = """
  readings stale after 2s
  startup limit 2m
  retreat limit 20s
  target turbine running
  safe state off
  step lube
    start pump
    within 4s
    back out stop pump
  step roll
    after lube
    start turbine
    within 5s
    back out stop turbine
  """

test "a step that overruns its time limit is backed out, and the one before it too" with scenarios {
  log = """
    00:00:00 lube: begins
    00:00:00 lube: starts pump
    00:00:00 lube: waiting for pump running (pump is stopped)
    00:00:00 roll: waiting for step lube
    00:00:04 lube: done
    00:00:04 roll: begins
    00:00:04 roll: starts turbine
    00:00:04 roll: waiting for turbine running (turbine is stopped)
    00:00:10 RETREAT: step roll wasn't done within 5s
    00:00:10 roll back-out: stops turbine
    00:00:10 roll back-out: waiting for turbine stopped (turbine is running)
    00:00:10 lube back-out: waiting for step roll to back out
    00:00:13 roll back-out: done
    00:00:13 lube back-out: stops pump
    00:00:13 lube back-out: waiting for pump stopped (pump is running)
    00:00:14 lube back-out: done

    Where the time went:
      lube
              4s  waiting for pump running
      roll
              4s  waiting for step lube
              6s  waiting for turbine running
      roll back-out
              3s  waiting for turbine stopped
      lube back-out
              3s  waiting for step roll to back out
              1s  waiting for pump stopped

    Left on: nothing
    Retreated to the safe state off at 00:00:14.
    """

  expect run_main(pump_and_turbine, timed_steps)
    == CommandResult { exit_code: 1, stdout: "{log}\n" }
}

test "a step with no way to back out is refused, by its first line" with scenarios {
  steps = timed_steps.replace("  back out stop pump\n", "")
  expect run_main(pump_and_turbine, steps) == CommandResult {
    exit_code: 2,
    stderr: "rehearse: procedure:6: step 'lube' needs a way to back out, or 'back out nothing'\n",
  }
}

test "a jam lasts to the end of its last second" {
  expect retreat_in(log_of(small_plant, small_procedure, "at 0s jam valve for 1s"))
    == "00:00:01 RETREAT: valve is stopped, though it's switched on"
  expect log_of(small_plant, small_procedure, "at 30s abort\nat 30s jam turbine for 5s")
    .contains("00:00:55 roll back-out: done\n")
}
