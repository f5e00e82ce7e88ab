// The command itself: the example station, exit codes, bad input, live play and several scenarios.
import server/scenarios { CommandResult, run_command, start_command, write_file }
import ./harness { run_main, with_main }
import ./samples {
  Upset, burner, flame_out, fuel_plant, fueling, hot_restart, igniting, lube_trip, output_settings,
  standby_station, startup_file, station_file,
}
import ./sketches { Short }

fn run_example(cues: Str) -> CommandResult { run_main(station_file, startup_file, cues) }

test "a cold start repeats its purge, warms for an hour and reaches the target" with scenarios {
  with_main(station_file, startup_file, () => {
    ran = run_command("plant procedure")
    expect ran.exit_code == 0 and ran.stderr == ""
    expect ran.stdout.count("purge: expired before ignite could begin") == 1
    expect ran.stdout.contains(" 1h  warming for 1h on the cold schedule\n")
  })
}

test "a hot restart purges once, and warms briefly" with scenarios {
  ran = run_example(hot_restart)
  expect ran.exit_code == 0 and not ran.stdout.contains("expired")
  expect ran.stdout.contains("00:13:00 accelerate: the steady period starts over, as speed is 3040")
  expect ran.stdout.contains(" 5m  warming for 5m on the hot schedule\n")
}

test "a flame-out cuts the fuel at once, and the oil after both turbines" with scenarios {
  ran = run_example(flame_out)
  expect ran.exit_code == 1
  expect ran.stdout.contains("01:40:00 fuel_valve cutoff: stops fuel_valve\n")
  expect ran.stdout.contains("02:05:46 lubrication back-out: stops lube_pump\n")
}

test "the procedure rides through a lube pump's trip only if there's a standby" with scenarios {
  expect run_example(lube_trip).stdout.contains("01:40:01 RETREAT: lube_pump is stopping")

  ran = run_main(standby_station, startup_file, lube_trip)
  expect ran.exit_code == 0
  expect ran.stdout.contains(
    "01:40:01 CHANGEOVER: lube_pump is stopping, so lube_spare takes over\n"
  )
  expect ran.stdout.contains(
    "\nChanged over: lube_pump to lube_spare at 01:40:01\nLeft on: cooling_water, lube_spare,"
  )
  expect ran.stdout.ends_with("Reached the target at 01:52:41.\n")
}

test "a lube pump that trips in the retreat is in the log and the verdict" with scenarios {
  ran = run_example("at 1h40m abort\nat 1h41m trip lube_pump")
  expect ran.exit_code == 1
  expect ran.stdout.contains("01:41:01 DROP-OUT: lube_pump is stopping, though it's switched on\n")
  expect ran.stdout.contains("\n\nDropped out in the retreat: lube_pump at 01:41:01\nLeft on")
}

test "the instructor can trip a standby by name" with scenarios {
  with_main(standby_station, startup_file, () => {
    process = start_command("plant procedure --speed 1")
    process.type_text("trip lube_pump\ntrip lube_spare\n")
    expect process.wait_for_exit(1h) == 1
    expect process.stdout()
      .contains("00:00:22 RETREAT: lube_spare is stopped, though it's switched on\n")
  })
}

test "the fuel valve waits for a new purge if the turbine is silent past the first" with scenarios {
  ran = run_example("at 13m silence gas_turbine for 100s\nat 13m50s set gas_temp 105")
  expect ran.exit_code == 0
  expect ran.stdout.lines().filter(line => line.ends_with("starts fuel_valve"))
    == ["00:20:10 ignite: starts fuel_valve"]
  expect ran.stdout.contains(
    "00:13:50 ignite: keeping fuel_valve off until gas_turbine is running\n"
  )
  expect ran.stdout.contains("00:14:05 purge: begins again\n")
}

test "a stranded plant has its own exit code" with scenarios {
  expect run_example("at 5m jam gas_turbine\nat 6m abort").exit_code == 3
}

test "the target isn't reached with the warming steam silent and dead" with scenarios {
  ran = run_example("at 1h silence warming_steam\nat 1h40m trip warming_steam")
  expect ran.exit_code == 3
  expect ran.stdout.contains(
    "01:52:41 the target: waiting for a fresh reading of warming_steam\n03:00:01 RETREAT"
  )
}

test "the target isn't reached with the flame out, though that's within its grace" with scenarios {
  steps = startup_file.replace("keep flame >= 50", "keep flame >= 50 grace 5s")
  ran = run_main(station_file, steps, "at 1h52m37s set flame 0 for 1h")
  expect ran.exit_code == 1
  expect ran.stdout.contains(
    "01:52:41 the target: waiting for flame >= 50 (flame is 0)\n01:52:42 RETREAT"
  )
}

test "the ending names equipment that's stuck running" with scenarios {
  expect run_example("at 30m jam fuel_valve\nat 31m abort").stdout
    .contains("\nNot confirmed stopped: fuel_valve (running)\nSTRANDED")
  expect run_example("at 10m jam gas_heater\nat 31m abort").stdout
    .contains("\nLeft on: nothing\nNot confirmed stopped: gas_heater (running)\nSTRANDED")
}

test "a hot restart owns up to a flame-out that it never met" with scenarios {
  ran = run_example(hot_restart + flame_out)
  expect ran.exit_code == 0 and ran.stdout.ends_with("Reached the target at 00:44:55.\n")
  expect ran.stdout.contains("\n\nNever played: at 1h40m set flame 0 for 10s\nLeft on")
}

test "bad input is reported with its file and line" with scenarios {
  with_main(station_file, startup_file, () => {
    expect run_command("plant x")
      == CommandResult { exit_code: 2, stderr: "rehearse: x: no such file or folder\n" }

    write_file("scenario", "\nat 1s trip fan")
    expect run_command("plant procedure --scenario scenario") == CommandResult {
      exit_code: 2,
      stderr: "rehearse: scenario:2: no equipment named 'fan' has been declared\n",
    }

    write_file("empty", "")
    expect run_command("plant empty") == CommandResult {
      exit_code: 2,
      stderr: "rehearse: empty: the procedure needs a 'step' line\n",
    }
  })
}

const stray_return = "a carriage return has text after it, but only a line feed ends a line"

test "a file with carriage returns alone between its lines is refused" with scenarios {
  (name, text) = each(("scenario", flame_out), ("plant", station_file), ("procedure", startup_file))
  with_main(station_file, startup_file, () => {
    write_file("scenario", flame_out)
    write_file("./{name}", text.replace("\n", "\r"))
    expect run_command("plant procedure --scenario scenario")
      == CommandResult { exit_code: 2, stderr: "rehearse: {name}:1: {stray_return}\n" }
  })
}

test "a scenario in which a carriage return hides a single cue is refused" with scenarios {
  cues = "at 1s set output 6\r\n# The flame goes out.\rat 2s set flame 0\r"
  expect run_main(burner, igniting, cues)
    == CommandResult { exit_code: 2, stderr: "rehearse: scenario:2: {stray_return}\n" }
}

test "lost output isn't taken for an ending" with scenarios {
  with_main(station_file, startup_file, () => {
    process = start_command("plant procedure")
    process.close_output()
    expect process.wait_for_exit(1m) == 4
  })
}

test "a live rehearsal keeps pace, and prints the same log" with scenarios {
  with_main(station_file, startup_file, () => {
    write_file("scenario", "at 1m abort")
    expected = run_command("plant procedure --scenario scenario").stdout
    process = start_command("plant procedure --scenario scenario --speed 10")
    if each(false, true) { process.close_input() }
    expect process.wait_for_exit(1950ms) is none and not process.stdout().contains("00:00:20")
    expect process.wait_for_exit(100ms) is none and process.stdout().contains("00:00:20")
    expect process.wait_for_exit(1m) == 1 and process.stdout() == expected
  })
}

test "the instructor can type, and mistype, while the branches run" with scenarios {
  with_main(station_file, startup_file, () => {
    process = start_command("plant procedure --speed 1")
    process.type_text("trip fan\n\ntrip lube")
    expect process.wait_for_exit(40.5s) is none
    process.type_text("_pump\n")
    expect process.wait_for_exit(1h) == 1
    expect process.stderr() == "rehearse: ignored: no equipment named 'fan' has been declared\n"
    expect process.stdout()
      .contains("00:00:41 INSTRUCTOR: trip lube_pump\n00:00:42 RETREAT: lube_pump is stopping")
  })
}

test "a signal aborts the startup, and the retreat is played out at once" with scenarios {
  with_main(station_file, startup_file, () => {
    process = start_command("plant procedure --speed 1")
    expect process.wait_for_exit(100.5s) is none
    process.signal(each(:int, :term))
    expect process.wait_for_exit(1s) == 1
    expect process.stdout().contains("00:01:41 RETREAT: the startup was aborted\n")
    expect process.stdout().contains("Left on: nothing\n")
  })
}

test "the example station gets to its safe state from an abort in any step" with scenarios {
  for time in ["0s", "10s", "1m", "4m", "10m", "15m", "20m11s", "24m", "1h", "90m", "100m"] {
    expect run_example("at {time} abort").exit_code == 1
  }
}

test "a flame-out is read, though another scenario follows it" with scenarios {
  with_main(station_file, startup_file, () => {
    write_file("flame_out", flame_out)
    write_file("hot_restart", hot_restart)
    ran = run_command("plant procedure --scenario flame_out --scenario hot_restart")
    expect ran.stdout.contains("\nNever played: at 1h40m set flame 0 for 10s\n")
  })
}

// Gives the command several scenario files, named cues0, cues1 and so on.
fn run_scenarios(texts: [Text]) -> CommandResult {
  var command = "plant procedure"
  for at, text in texts {
    write_file("./cues{at}", text)
    command += " --scenario cues{at}"
  }

  run_command(command)
}

test "two scenarios are played together, and the first goes first in a tie" with scenarios {
  first = "at 0s set gas 10\nat 7s set gas 40\nat 1m abort\n"
  second = "at 3s set gas 20\nat 7s set gas 55\nat 1m jam valve\n"
  log = """
    00:00:00 INSTRUCTOR: set gas 10
    00:00:00 oil: begins
    00:00:00 oil: starts pump
    00:00:00 oil: waiting for pump running (pump is stopped)
    00:00:00 fuel: waiting for step oil
    00:00:02 oil: done
    00:00:02 fuel: begins
    00:00:02 fuel: starts valve
    00:00:02 fuel: waiting for valve running (valve is stopped)
    00:00:03 INSTRUCTOR: set gas 20
    00:00:04 fuel: waiting for gas >= 50 (gas is 20)
    00:00:07 INSTRUCTOR: set gas 40
    00:00:07 INSTRUCTOR: set gas 55
    00:00:07 fuel: done

    Where the time went:
      oil
              2s  waiting for pump running
      fuel
              2s  waiting for step oil
              2s  waiting for valve running
              3s  waiting for gas >= 50

    Never played: at 1m abort
    Never played: at 1m jam valve
    Left on: pump, valve
    Reached the target at 00:00:07.
    """

  with_main(fuel_plant, fueling.replace("wait 6s", "reach gas >= 50"), () => {
    expect run_scenarios([first, second]) == CommandResult { exit_code: 0, stdout: "{log}\n" }
  })
}

test "a mistake in the first scenario is refused before anything is played" with scenarios {
  with_main(fuel_plant, fueling, () => {
    expect run_scenarios(["at 1s set gas 10\nat 2s trip boiler\n", "at 3s abort\n"])
      == CommandResult {
        exit_code: 2,
        stderr: "rehearse: cues0:2: no equipment named 'boiler' has been declared\n",
      }
  })
}

type CueFiles = List<List<(Short, Upset)>> where it.size <= 4

test "any scenarios play as if joined, and each is checked" (files: CueFiles) with scenarios {
  // None of them ends in a newline.
  texts = files.map(cues => cues.map(((second, upset)) => "at {second}s {upset.text}").join("\n"))
  with_main(fuel_plant, fueling, () => {
    expect run_scenarios(texts) == run_scenarios([texts.join("\n")])
    for at in 0..texts.size {
      var flawed = texts.map(text => "{text}\n")
      flawed[at] += "abort"
      place = "cues{at}:{flawed[at].lines().size}"
      expect run_scenarios(flawed) == CommandResult {
        exit_code: 2,
        stderr: "rehearse: {place}: expected 'at', but found 'abort'\n",
      }
    }
  })
}
