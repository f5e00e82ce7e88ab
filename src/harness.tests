// How tests play a rehearsal. Each way takes the text of a plant, a procedure and a scenario.
import ./plant_file
import ./procedure_file
import ./rehearsal { Rehearsal }
import ./scenario

// Returns all that the rehearsal prints, with its last newline.
pub fn log_of(plant_text: Str, steps: Str, cues: Str = "") -> Text {
  (station, names) = plant_file.parse(plant_text)
  var run = Rehearsal(station, procedure_file.parse(steps, names), scenario.parse(cues, names))
  var log = ""
  while run.outcome() is none { log += run.play_tick() }
  log
}

// Lets a test write several statements on one line, with commas between them.
pub fn commas_to_lines(statements: Str) -> Text { statements.replace(",", "\n") }
