// How tests play a rehearsal. The texts always come in the order plant, procedure, scenario.
import server/scenarios { CommandResult, run_command, write_file }
import ./main
import ./plant_file
import ./procedure_file
import ./rehearsal { Rehearsal }
import ./scenario

// Returns all that the rehearsal prints, with its last newline.
pub fn log_of(plant_text: Str, steps: Str, cues: Str = "") -> Text {
  (station, names) = plant_file.parse(plant_text)
  var run = Rehearsal(station, procedure_file.parse(steps, names), scenario.parse(cues, names))
  var log = ""
  while run.outcome() is none { log += run.play_tick() }
  log
}

// Plays it through the real main, for a test of the exit code or a message too.
pub fn run_main(plant_text: Str, steps: Str, cues: Str = "") -> CommandResult {
  var ran: CommandResult? = none
  with_main(plant_text, steps, () => {
    write_file("scenario", cues)
    ran = run_command("plant procedure --scenario scenario")
  })

  ran else panic("the command has been run")
}

// Lets the scene give its own commands, on a simulated machine that has the real main and the files
// "plant" and "procedure".
pub fn with_main(plant_text: Str, steps: Str, scene: fn()) {
  scenarios.run(main.main, autostart: false, () => {
    write_file("plant", plant_text)
    write_file("procedure", steps)
    scene()
  })
}

// Lets a test write several statements on one line, with commas between them.
pub fn commas_to_lines(statements: Str) -> Text { statements.replace(",", "\n") }
