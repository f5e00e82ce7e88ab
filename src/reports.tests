// Tries each statement that takes a condition on an equipment report that predates the equipment's
// last order, or disagrees with it.
import ./plant_file
import ./procedure_file
import ./rehearsal { Rehearsal }
import ./scenario

const plant_text = """
  equipment igniter starts in 1s stops in 1s
  equipment valve starts in 1s stops in 1s
  sensor gas reads 1
  """

// The igniter runs from 1s, and is ordered off at 5s. No report goes stale.
const sparking = """
  readings stale after 5m
  startup limit 30s
  retreat limit 30s
  target gas >= 1
  safe state off
  step spark
    start igniter
    back out nothing
  step quench
    after spark
    wait 4s
    stop igniter
    back out nothing
  """

// The statements, which have commas between them, make up a second branch that's free from 1s.
fn log_of(statements: Str, cues: Str) -> Text {
  (station, names) = plant_file.parse(plant_text)
  text = "{sparking}\nstep fuel\nafter spark\nback out nothing\n{statements.replace(",", "\n")}"
  var run = Rehearsal(station, procedure_file.parse(text, names), scenario.parse(cues, names))
  var log = ""
  while run.outcome() is none { log += run.play_tick() }
  log
}

// With either of these, the panel says "igniter running" for good.
const faults: List<Text> = ["at 5s silence igniter", "at 5s jam igniter"]

// With no fault, it says so for the rest of the second in which the order is given.
const faults_or_none: List<Text> = faults + [""]

test "a steady period doesn't end on such a report" {
  cues = each(faults_or_none)
  expect log_of("steady igniter running for 3s, start valve", cues)
    .contains("00:00:04 fuel: starts valve\n")

  log = log_of("steady igniter running for {each(4, 9)}s, start valve", cues)
  expect not log.contains("starts valve")
  expect log.contains(
    "00:00:05 fuel: the steady period starts over, as igniter hasn't confirmed its last order\n"
  )
}
