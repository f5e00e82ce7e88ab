// What the verdict says of equipment that hasn't stopped, and of cues that were never played.
import ./harness { log_of }
import ./samples { Upset, fuel_plant, fueling }
import ./sketches { Second }
import ./units { clock_text, duration_text, moment_at }

test "a stranded plant names the equipment that hasn't stopped" {
  heating = "{fueling}\nstep heat\nstart heater\nback out stop heater"
  expect log_of(fuel_plant, heating, "at 5s jam valve\nat 6s abort") == """
    00:00:00 oil: begins
    00:00:00 oil: starts pump
    00:00:00 oil: waiting for pump running (pump is stopped)
    00:00:00 fuel: waiting for step oil
    00:00:00 heat: begins
    00:00:00 heat: starts heater
    00:00:00 heat: waiting for heater running (heater is stopped)
    00:00:01 heat: done
    00:00:02 oil: done
    00:00:02 fuel: begins
    00:00:02 fuel: starts valve
    00:00:02 fuel: waiting for valve running (valve is stopped)
    00:00:04 fuel: waiting out 6s
    00:00:05 INSTRUCTOR: jam valve
    00:00:06 INSTRUCTOR: abort
    00:00:06 RETREAT: the startup was aborted
    00:00:06 heat back-out: stops heater
    00:00:06 heat back-out: waiting for heater stopped (heater is running)
    00:00:06 fuel back-out: stops valve
    00:00:06 fuel back-out: waiting for valve stopped (valve is running)
    00:00:06 oil back-out: waiting for step fuel to back out

    Where the time went:
      oil
              2s  waiting for pump running
      fuel
              2s  waiting for step oil
              2s  waiting for valve running
              2s  waiting out 6s
      heat
              1s  waiting for heater running
      heat back-out
             11s  waiting for heater stopped
      fuel back-out
             11s  waiting for valve stopped
      oil back-out
             11s  waiting for step fuel to back out

    Left on: pump
    Not confirmed stopped: valve (running), heater (stopping)
    STRANDED at 00:00:17: the retreat didn't end in a safe state within 10s.

    """
}

test "silence for good outlasts both limits, and the ending names what's silent" {
  expect log_of(fuel_plant, fueling, "at 4s silence pump") == """
    00:00:00 oil: begins
    00:00:00 oil: starts pump
    00:00:00 oil: waiting for pump running (pump is stopped)
    00:00:00 fuel: waiting for step oil
    00:00:02 oil: done
    00:00:02 fuel: begins
    00:00:02 fuel: starts valve
    00:00:02 fuel: waiting for valve running (valve is stopped)
    00:00:04 INSTRUCTOR: silence pump
    00:00:04 fuel: waiting out 6s
    00:00:10 fuel: done
    00:00:10 the target: waiting for a fresh reading of pump
    00:00:31 RETREAT: the target wasn't reached within 30s
    00:00:31 fuel back-out: stops valve
    00:00:31 fuel back-out: waiting for valve stopped (valve is running)
    00:00:31 oil back-out: waiting for step fuel to back out
    00:00:32 fuel back-out: done
    00:00:32 oil back-out: stops pump
    00:00:32 oil back-out: waiting for a fresh reading of pump

    Where the time went:
      oil
              2s  waiting for pump running
      fuel
              2s  waiting for step oil
              2s  waiting for valve running
              6s  waiting out 6s
      the target
             21s  waiting for a fresh reading of pump
      fuel back-out
              1s  waiting for valve stopped
      oil back-out
              1s  waiting for step fuel to back out
             10s  waiting for a fresh reading of pump

    Left on: nothing
    Not confirmed stopped: pump (stale)
    STRANDED at 00:00:42: the retreat didn't end in a safe state within 10s.

    """
}

test "silent equipment that's switched off is named, but doesn't hold up the target" {
  expect log_of(fuel_plant, fueling, "at 3s silence heater") == """
    00:00:00 oil: begins
    00:00:00 oil: starts pump
    00:00:00 oil: waiting for pump running (pump is stopped)
    00:00:00 fuel: waiting for step oil
    00:00:02 oil: done
    00:00:02 fuel: begins
    00:00:02 fuel: starts valve
    00:00:02 fuel: waiting for valve running (valve is stopped)
    00:00:03 INSTRUCTOR: silence heater
    00:00:04 fuel: waiting out 6s
    00:00:10 fuel: done

    Where the time went:
      oil
              2s  waiting for pump running
      fuel
              2s  waiting for step oil
              2s  waiting for valve running
              6s  waiting out 6s

    Left on: pump, valve
    Not confirmed stopped: heater (stale)
    Reached the target at 00:00:10.

    """
}

test "equipment that's jammed on its way up is named as starting" {
  expect log_of(fuel_plant, fueling, "at 1s jam pump\nat 1s abort")
    .contains("\nLeft on: nothing\nNot confirmed stopped: pump (starting)\nSTRANDED")
}

test "a report from before the last order is named as stale, however young it is" {
  patient = fueling.replace("stale after 2s", "stale after 1h")
  expect log_of(fuel_plant, patient, "at {each(2, 3, 5)}s silence valve\nat 6s abort")
    .contains("\nLeft on: pump\nNot confirmed stopped: valve (stale)\nSTRANDED")
}

test "cues that were due after the ending's second are listed, in the order of play" {
  cues = "at 90s set gas 12.50 for 60s\nat 11s trip pump\nat 10s set gas 20\nat 11s abort"
  expect log_of(fuel_plant, fueling, cues) == """
    00:00:00 oil: begins
    00:00:00 oil: starts pump
    00:00:00 oil: waiting for pump running (pump is stopped)
    00:00:00 fuel: waiting for step oil
    00:00:02 oil: done
    00:00:02 fuel: begins
    00:00:02 fuel: starts valve
    00:00:02 fuel: waiting for valve running (valve is stopped)
    00:00:04 fuel: waiting out 6s
    00:00:10 INSTRUCTOR: set gas 20
    00:00:10 fuel: done

    Where the time went:
      oil
              2s  waiting for pump running
      fuel
              2s  waiting for step oil
              2s  waiting for valve running
              6s  waiting out 6s

    Never played: at 11s trip pump
    Never played: at 11s abort
    Never played: at 1m30s set gas 12.5 for 1m
    Left on: pump, valve
    Reached the target at 00:00:10.

    """
}

test "a cue keeps its time and its place, however far off it is" {
  expect log_of(fuel_plant, fueling, "at 300000000h abort\nat 200000000h jam pump")
    .contains("\nNever played: at 200000000h jam pump\nNever played: at 300000000h abort\nLeft on")
}

test "every cue is played once on time, or listed once as never played" (
  cues: List<(Second, Upset)>,
) {
  log = log_of(
    fuel_plant,
    fueling,
    cues.map(((second, upset)) => "at {second}s {upset.text}\n").join(""),
  )
  (_, some(last_line)) = log.trim_end().cut_last('\n') else panic("a log has several lines")

  var expected = List<Text>(), has_ended = false
  for second in 0..=60 {
    time = clock_text(moment_at(second * 1s))
    for (due, upset) in cues {
      if due != second { continue }
      if has_ended {
        expected.push("Never played: at {duration_text(second * 1s)} {upset.text}")
      } else {
        expected.push("{time} INSTRUCTOR: {upset.text}")
      }
    }

    if last_line.contains(time) { has_ended = true }
  }

  told = log.lines().filter(line => line.contains("INSTRUCTOR") or line.contains("Never played"))
  expect told.map(line => copy line) == expected
}
