// What an instructor does to a rehearsal, and when.
import ./plant { Fault }
import ./syntax { Line, Names }
import ./units { duration_text, level_text }

pub type Instruction = fault(Fault) | abort

// Its time is counted from the start, and may be further off than a Moment can hold.
pub data Cue { at: Duration, instruction: Instruction }

pub fn parse(text: Str, names: Names) -> List<Cue> {
  var cues = List<Cue>()
  syntax.each_statement(text, line => {
    line.keyword("at")
    at = line.time()
    cues.push(Cue { at, instruction: read_instruction(edit line, names) })
  })

  cues
}

// Reads an instruction that has no time. Returns none for a blank line.
pub fn parse_typed(text: Str, names: Names) -> Instruction? {
  var line = try Line.of(1, text)
  instruction = read_instruction(edit line, names)
  line.finish()
  instruction
}

fn read_instruction(edit line: Line, names: Names) -> Instruction {
  if line.accept("abort") { return :abort }
  if line.accept("trip") { return :fault(:trip(line.machine(names))) }
  if line.accept("set") {
    sensor = line.sensor(names)
    level = line.level()
    return :fault(:set(sensor, level, optional_length(edit line) else 0s))
  }

  if line.accept("silence") {
    subject = line.subject(names)
    return :fault(:silence(subject, optional_length(edit line) else forever))
  }

  if line.accept("jam") {
    equipment = line.machine(names)
    return :fault(:jam(equipment, optional_length(edit line) else forever))
  }

  fail line.expected("'set', 'silence', 'jam', 'trip' or 'abort'")
}

fn optional_length(edit line: Line) -> Duration? {
  if line.accept("for") { line.length() } else { none }
}

pub fn Cue.text(self) -> Text { "at {duration_text(@at)} {@instruction.text()}" }

pub fn Instruction.text(self) -> Text {
  match self {
    :abort => "abort"
    :fault(:trip(equipment)) => "trip {equipment}"
    :fault(:set(sensor, level, length)) => "set {sensor} {level_text(level)}{length_clause(length)}"
    :fault(:silence(subject, length)) => "silence {subject}{length_clause(length)}"
    :fault(:jam(equipment, length)) => "jam {equipment}{length_clause(length)}"
  }
}

fn length_clause(length: Duration) -> Text {
  if length == 0s or length == forever { "" } else { " for {duration_text(length)}" }
}
