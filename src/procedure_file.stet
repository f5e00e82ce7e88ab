// Reads a procedure file. A step can only come after steps above it, so there are no cycles.
import ./procedure { Action, Procedure, SafeState, Step }
import ./readings { Condition, Requirement }
import ./syntax { Line, Mistake, Names }
import ./warming { Band, Schedule, Warming }

type Draft {
  stale_after: Duration? = none,
  startup_limit: Duration? = none,
  retreat_limit: Duration? = none,
  target: List<Condition> = [],
  cutoffs: List<Text> = [],
  safe_states: List<SafeState> = [],
  steps: List<StepDraft> = [],
  positions: Map<Text, Size> = Map(),
}

type StepDraft { step: Step, line_number: Int, has_nothing_to_undo: Bool = false }

pub fn parse(text: Str, names: Names) -> Procedure {
  var draft = Draft {}
  syntax.each_statement(text, line => draft.add_statement(edit line, names))
  draft.finish()
}

fn Draft.add_statement(edit self, edit line: Line, names: Names) {
  if line.accept("readings stale after") { return set_once(edit @stale_after, edit line) }
  if line.accept("startup limit") { return set_once(edit @startup_limit, edit line) }
  if line.accept("retreat limit") { return set_once(edit @retreat_limit, edit line) }
  if line.accept("target") { return @target.append(read_conditions(edit line, names)) }
  if line.accept("on retreat stop") { return @cutoffs.push_unique(line.duty(names)) }
  if line.accept("safe state") { return @add_safe_state(edit line, names) }
  if line.accept("step") { return @open_step(edit line) }
  if @steps.is_empty() { fail line.expected("a setting or a step") }
  @steps[@steps.size - 1].add_statement(edit line, names, @positions)
}

fn Draft.add_safe_state(edit self, edit line: Line, names: Names) {
  state = read_safe_state(edit line, names)
  if @safe_states.any(other => other.name == state.name) {
    fail line.mistake("there's already a safe state named '{state.name}'")
  }

  @safe_states.push(state)
}

fn Draft.open_step(edit self, edit line: Line) {
  name = line.name()
  if @positions.has(name) { fail line.mistake("there's already a step named '{name}'") }
  @positions[name] = @steps.size
  @steps.push(StepDraft { step: Step { name }, line_number: line.number })
}

fn StepDraft.add_statement(edit self, edit line: Line, names: Names, positions: Map<Text, Size>) {
  if line.accept("after") {
    return @step.after.append(line.list_of(rest => @read_prerequisite(edit rest, positions)))
  }

  if line.accept("begin when") {
    return @step.begin_when.append(read_conditions(edit line, names))
  }

  if line.accept("hold") {
    return @step.holds.append(read_requirements(edit line, names))
  }

  if line.accept("keep") {
    return @step.keeps.append(read_requirements(edit line, names))
  }

  if line.accept("valid for") { return set_once(edit @step.valid_for, edit line) }
  if line.accept("within") { return set_once(edit @step.time_limit, edit line) }

  if line.accept("back out nothing") {
    @has_nothing_to_undo = true
  } else if line.accept("back out") {
    @step.back_out.push(read_action(edit line, names))
  } else {
    @step.actions.push(read_action(edit line, names))
  }
}

// Reads the name of a step that this one comes after, and returns its position.
fn StepDraft.read_prerequisite(self, edit line: Line, positions: Map<Text, Size>) -> Size {
  name = line.name()
  position = positions.get(name) else fail line.mistake("no step above is named '{name}'")
  if name == @step.name { fail line.mistake("a step can't come after itself") }
  position
}

fn set_once(edit setting: Duration?, edit line: Line) {
  if setting is not none { fail line.mistake("this has already been given") }
  setting = line.length()
}

fn read_conditions(edit line: Line, names: Names) -> List<Condition> {
  line.list_of(rest => rest.condition(names))
}

fn read_requirements(edit line: Line, names: Names) -> List<Requirement> {
  conditions = read_conditions(edit line, names)
  grace = if line.accept("grace") { some(line.length()) } else { none }
  conditions.map(condition => Requirement { condition, grace })
}

fn read_action(edit line: Line, names: Names) -> Action {
  if line.accept("start") { return :start(line.duty(names)) }
  if line.accept("stop") { return :stop(line.duty(names)) }
  if line.accept("wait") { return :wait(line.length()) }
  if line.accept("reach") { return :reach(line.condition(names)) }
  if line.accept("warm by") { return :warm(read_warming(edit line, names)) }
  if not line.accept("steady") {
    fail line.expected("a condition or an action, such as 'hold' or 'start'")
  }

  condition = line.condition(names)
  line.keyword("for")
  :steady(condition, line.length())
}

// Reads, for example, "rotor hot 5m from 350 else warm 20m from 150 else cold 1h".
fn read_warming(edit line: Line, names: Names) -> Warming {
  sensor = line.sensor(names)
  var bands = List<Band>()
  loop {
    name = line.name()
    schedule = Schedule { name, length: line.length() }
    if not line.accept("from") { return Warming { sensor, bands, coldest: schedule } }
    from = line.level()
    if bands.last() is some(hotter) and hotter.from <= from {
      fail line.mistake("schedules have to go from the hottest to the coldest")
    }

    bands.push(Band { from, schedule })
    line.keyword("else")
  }
}

fn read_safe_state(edit line: Line, names: Names) -> SafeState {
  name = line.name()
  SafeState {
    name,
    conditions: if line.accept("when") { read_conditions(edit line, names) } else { [] },
  }
}

fn Draft.finish(self) -> Procedure {
  if @steps.is_empty() { fail missing("step") }
  if @target.is_empty() { fail missing("target") }
  if @safe_states.is_empty() { fail missing("safe state") }
  for draft in @steps {
    flaw = draft.back_out_flaw(@cutoffs) else continue
    fail Mistake { line_number: draft.line_number, message: "step '{draft.step.name}' {flaw}" }
  }

  Procedure {
    stale_after: @stale_after else fail missing("readings stale after"),
    startup_limit: @startup_limit else fail missing("startup limit"),
    retreat_limit: @retreat_limit else fail missing("retreat limit"),
    target: @target,
    cutoffs: @cutoffs,
    safe_states: @safe_states,
    steps: @steps.map(draft => draft.step),
  }
}

fn StepDraft.back_out_flaw(self, cutoffs: [Text]) -> Text? {
  if @step.back_out.is_empty() {
    return if @has_nothing_to_undo {
      none
    } else {
      "needs a way to back out, or 'back out nothing'"
    }
  }

  if @has_nothing_to_undo { return "has both 'back out nothing' and a way to back out" }
  restarted = try cutoffs.first_where(equipment => @step.back_out.has(:start(equipment)))
  "backs out by starting {restarted}, which a retreat stops"
}

fn missing(statement: Str) -> Mistake {
  Mistake { line_number: none, message: "the procedure needs a '{statement}' line" }
}
