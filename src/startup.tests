import ./harness { commas_to_lines }
import ./procedure_file
import ./syntax { Kind }
import ./units { moment_at }

// Runs the steps for a minute, and returns when each one began, ended or expired. The only sensor
// reads the number of seconds so far, but doesn't report from 10s until 30s.
fn milestones(steps: Str) -> List<Text> {
  plan = procedure_file.parse(
    "readings stale after 2s\nstartup limit 1h\nretreat limit 1h\ntarget heat >= 0\nsafe state off\n{steps}",
    Map.of_pairs([("heat", Kind.sensor)]),
  )
  var climb = Startup(plan)
  var panel = Panel(plan.stale_after)
  var controls = Controls { board: Switchboard([]) }
  for second in 0..60 {
    panel.advance_to(moment_at(second * 1s))
    if not 10 <= second < 30 {
      panel.record("heat", :level(units.Level.units(second * 1000)))
    }

    climb.advance(Dips(), plan, panel, edit controls)
  }

  controls.log.take_news()
    .lines()
    .filter(line => not line.contains("waiting"))
    .map(line => copy line[6..])
}

// Writes a step from statements that have commas between them.
fn step(name: Str, statements: Str) -> Text {
  "step {name}\n{commas_to_lines(statements)}\nback out nothing\n"
}

test "branches run at the same time, and a step waits for all that it comes after" {
  expect milestones(step("a", "wait 5s") + step("b", "wait 8s") + step("c", "after a and b"))
    == ["00 a: begins", "00 b: begins", "05 a: done", "08 b: done", "08 c: begins", "08 c: done"]
}

test "a preparation can be used in its last second, and isn't repeated once it's used" {
  log = milestones(
    step("purge", "wait 5s, valid for 10s")
      + step("gas", "wait 14s")
      + step("fire", "after purge and gas")
  )
  expect log[3..] == ["14 gas: done", "14 fire: begins", "14 fire: done"]
}

test "a preparation that expires just as the other branch ends is repeated" {
  log = milestones(
    step("purge", "wait 5s, valid for 10s")
      + step("gas", "wait 15s")
      + step("fire", "after purge and gas")
  )
  expect log[2..] == [
    "05 purge: done, and valid until 00:00:15",
    "15 purge: expired before fire could begin",
    "15 purge: begins again",
    "15 gas: done",
    "20 purge: done, and valid until 00:00:30",
    "20 fire: begins",
    "20 fire: done",
  ]
}

test "a repeat doesn't start on an expired preparation either" {
  log = milestones(
    step("leak_test", "wait 2s, valid for 3s")
      + step("purge", "after leak_test, wait 2s, valid for 10s")
      + step("gas", "wait 20s")
      + step("fire", "after purge and gas")
  )
  expect log.filter(line => line.contains("begins"))[3..]
    == ["15 leak_test: begins again", "17 purge: begins again", "20 fire: begins"]
}

test "a step doesn't begin while any reading that it uses is stale" {
  use = each(
    "begin when heat >= 0",
    "hold heat >= 0",
    "keep heat >= 0",
    "reach heat >= 0",
    "steady heat >= 0 for 1s",
    "warm by heat cold 1s",
  )
  expect milestones(step("a", "wait 11s") + step("b", "after a, {use}")).has("11 b: begins")
  expect milestones(step("a", "wait 12s") + step("b", "after a, {use}")).has("30 b: begins")
}

test "a step isn't done until what it has to keep is true" {
  expect milestones(step("a", "keep heat >= 7")) == ["00 a: begins", "07 a: done"]
}
