// rehearse PLANT PROCEDURE [--scenario FILE]... [--speed N]
import cli
import io
import system
import ./endings { Outcome }
import ./plant_file
import ./player
import ./procedure_file
import ./rehearsal { Rehearsal }
import ./scenario
import ./syntax { Mistake }

// Rehearses a startup procedure against a simulated plant. Exits with 0 at the target, 1 in a safe
// state, 2 for bad input, 3 if the plant is stranded, and 4 if output was lost.
data Options {
  plant: cli.File,           // the equipment and sensors
  procedure: cli.File,       // the steps, the target and the safe states
  scenario: List<cli.File>,  // faults to inject, and when; several are played as if joined
  speed: player.Speed?,      // play at N times real time, and obey typed instructions
}

Options is cli.Cli {
  plant as "PLANT", procedure as "PROCEDURE", scenario as "--scenario FILE"
}

type BadInput { message: Text }

fn load<T: Owned>(file: cli.File, parse: fn(Str) -> T fails Mistake) -> T {
  text = io.read_text(file.path()) catch e { fail BadInput { message: "{e.unquoted()}" } }
  parse(text) catch mistake {
    line = if mistake.line_number is some(number) { ":{number}" } else { "" }
    fail BadInput { message: "{file}{line}: {mistake.message}" }
  }
}

fn rehearse(options: Options) -> Outcome {
  (station, names) = load(options.plant, plant_file.parse)
  plan = load(options.procedure, text => procedure_file.parse(text, names))
  cues = options.scenario.flat_map(file => load(file, text => scenario.parse(text, names)))

  var run = Rehearsal(station, plan, cues)
  if options.speed is some(speed) { player.play_live(edit run, speed, names) }
  player.play_to_end(edit run)
}

table exit_code(outcome: Outcome) -> u8 {
  :at_target => 0
  :safe(_)   => 1
  :stranded  => 3
}

fn main() -> u8 {
  options = cli.read<Options>("rehearse") catch e { return cli.report(e) }
  exit_code(rehearse(options)) catch e {
    match e {
      BadInput(bad) => io.report(2, "rehearse: {system.unquoted_line(bad.message)}")
      io.Error(reason) => io.report(4, "rehearse: the log is incomplete: {reason}")
    }
  }
}
