import ./plant_file
import ./warming { Band }

// Runs the actions to their end on a small plant, and returns the log.
fn carry_out(actions: [Action]) -> List<Text> {
  var station = plant_file.parse("""
    equipment heater starts in 3s stops in 2s
    sensor metal reads 100
      toward 400 at 600 per minute while heater
    """).0
  var panel = Panel(5s)
  var work = Routine("job", actions)
  var controls = Controls { board: Switchboard(station.machines.keys()) }
  station.report(edit panel)
  while work.advance(panel, edit controls) is some(delay) {
    controls.log.explain("job", delay, panel)
    station.advance(controls.board.switched_on)
    station.report(edit panel)
  }

  controls.log.note(panel.now, "job", "done")
  controls.log.take_news().lines().map(line => copy line)
}

test "each action waits for the one before it" {
  expect carry_out([:start("heater"), :wait(10s), :stop("heater"), :stop("heater")]) == [
    "00:00:00 job: starts heater",
    "00:00:00 job: waiting for heater running (heater is stopped)",
    "00:00:03 job: waiting out 10s",
    "00:00:13 job: stops heater",
    "00:00:13 job: waiting for heater stopped (heater is running)",
    "00:00:15 job: done",
  ]
}

test "a cold schedule isn't cut short when the metal warms up" {
  choice = Warming {
    sensor: "metal",
    bands: [Band { from: 200, schedule: Schedule { name: "hot", length: 5s } }],
    coldest: Schedule { name: "cold", length: 1m },
  }

  expect carry_out([:start("heater"), :warm(choice), :warm(choice)])[2..] == [
    "00:00:03 job: chooses the cold schedule, as metal is 110",
    "00:00:03 job: warming for 1m on the cold schedule",
    "00:01:03 job: chooses the hot schedule, as metal is 400",
    "00:01:03 job: warming for 5s on the hot schedule",
    "00:01:08 job: done",
  ]
}
