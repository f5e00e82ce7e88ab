// Small procedures and faults for tests to generate, and the files that they stand for.
import ./plant_file
import ./procedure_file
import ./rehearsal { Rehearsal }
import ./scenario
import ./plant { Plant }

pub type Duty = water | pump | turbine | valve
pub type Gauge = left | right | slow
pub type Short = Int where 1 <= it <= 12
pub type Second = Int where 0 <= it <= 60

// At 4s, the slow gauge goes stale between its reports.
pub type Interval = Int where 2 <= it <= 4

pub const max_age = 2
pub const startup_limit = 90
pub const retreat_limit = 60
pub const hot_seconds = 2
pub const cold_seconds = 7

// In the plant's order. The standbys are apart from their duties, and in another order.
pub table Machine | duty: Duty | support: Duty? | starts_in: Int | stops_in: Int {
  water           | :water     | none           | 1              | 1
  pump            | :pump      | :water         | 2              | 3
  spare_pump      | :pump      | :water         | 1              | 5
  turbine         | :turbine   | :pump          | 3              | 6
  spare_water     | :water     | none           | 2              | 2
  valve           | :valve     | none           | 1              | 2
  battery_pump    | :pump      | none           | 3              | 1
  spare_valve     | :valve     | :pump          | 1              | 1
  spare_turbine   | :turbine   | :pump          | 2              | 2
}

pub fn Machine.is_standby(self) -> Bool { @name != @duty.name }

pub fn Duty.first_machine(self) -> Machine {
  Machine.from_name(@name) else panic("a duty has its first machine's name")
}

pub type Check = high(Gauge) | running(Duty) | stopped(Duty)

pub type Act =
  | start(Duty)
  | stop(Duty)
  | wait(Short)
  | reach(Check)
  | steady(Check, Short)
  | warm(Gauge)

// A step, which comes after those that are the given distances above it. Its name is its position.
pub data Sketch {
  after: List<Short> = [],
  begin_when: Check? = none,
  hold: Check? = none,
  keep: Check? = none,
  acts: List<Act> = [],
  back_out: List<Act> = [],
  valid_for: Short? = none,
  time_limit: Short? = none,
  hold_grace: Short? = none,
  keep_grace: Short? = none,
}

pub type Mishap =
  | dip(Gauge, Short)
  | blind(Gauge, Short)
  | mute(Machine, Short)
  | jam(Machine, Short)
  | trip(Machine)
  | abort

// A whole rehearsal.
pub data Script {
  steps: List<Sketch>,
  target: Check = :high(:left),
  // The condition of a second safe state, named "idle", which is declared above "off".
  idle_when: Check? = none,
  wanted_cutoff: Duty? = none,
  slow_every: Interval = 2,
  mishaps: List<(Second, Mishap)> = [],
  // The plant has only these of the standby machines.
  standbys: List<Machine> = [],
} where steps.size > 0

pub fn Script.machines(self) -> List<Machine> {
  Machine.all.filter(machine => not machine.is_standby() or @standbys.has(machine))
}

pub fn Script.without_graces(self) -> Script {
  Script {
    ..self,
    steps: @steps.map(step => Sketch { ..step, hold_grace: none, keep_grace: none }),
  }
}

// Returns the condition that the action goes by.
pub fn Act.check(self) -> Check? {
  match self {
    :start(duty) => :running(duty)
    :stop(duty) => :stopped(duty)
    :reach(check) | :steady(check, _) => check
    :warm(gauge) => :high(gauge)
    :wait(_) => none
  }
}

pub fn Script.prerequisites(self, at: Int) -> List<Int> {
  @steps[at].after.filter(distance => distance <= at).map(distance => at - distance)
}

// A procedure is refused if it backs out by starting what a retreat cuts off.
pub fn Script.cutoff(self) -> Duty? {
  duty = try @wanted_cutoff
  if @steps.any(step => step.back_out.has(:start(duty))) { none } else { duty }
}

// Plays to the end. After each second, passes on the plant's true state in it, and what was
// printed.
pub fn Script.play(self, watch: fn(Plant, Str, Rehearsal)) { @play_with(@procedure_text(), watch) }

// The same, with another procedure in place of its own.
pub fn Script.play_with(self, procedure_text: Str, watch: fn(Plant, Str, Rehearsal)) {
  (station, names) = plant_file.parse(@plant_text())
  var run = Rehearsal(station, procedure_file.parse(procedure_text, names), [])
  while run.outcome() is none {
    now = run.station.now.seconds()
    expect now <= startup_limit + retreat_limit + 2
    for (second, mishap) in @mishaps {
      if second == now and scenario.parse_typed(@mishap_text(mishap), names) is some(instruction) {
        run.instruct(instruction)
      }
    }

    truth = copy run.station
    news = run.play_tick()
    watch(truth, news, run)
  }
}

fn Script.plant_text(self) -> Text {
  var text = ""
  for machine in @machines() {
    text += if machine.is_standby() { "standby {machine.name} for" } else { "equipment" }
    text += " {machine.duty.name} starts in {machine.starts_in}s stops in {machine.stops_in}s"
    text += if machine.support is some(support) { " relies on {support.name}\n" } else { "\n" }
  }

  text + """
    sensor left reads 1
      toward 1 at 60 per minute
    sensor right reads 1
      toward 1 at 60 per minute
    sensor slow reads 1 every {@slow_every}s
      toward 1 at 60 per minute
    """
}

pub fn Script.procedure_text(self) -> Text {
  var text = "readings stale after {max_age}s\ntarget {@target.text()}\n"
  text += "startup limit {startup_limit}s\nretreat limit {retreat_limit}s\n"
  if @idle_when is some(check) { text += "safe state idle when {check.text()}\n" }
  text += "safe state off\n"
  if @cutoff() is some(duty) { text += "on retreat stop {duty.name}\n" }
  for at, step in @steps {
    text += "step {at}\n{step.text()}"
    for earlier in @prerequisites(at) { text += "after {earlier}\n" }
  }

  text
}

fn Sketch.text(self) -> Text {
  var text = ""
  if @begin_when is some(check) { text += "begin when {check.text()}\n" }
  if @hold is some(check) { text += "hold {check.text()}{grace_text(@hold_grace)}\n" }
  if @keep is some(check) { text += "keep {check.text()}{grace_text(@keep_grace)}\n" }
  if @valid_for is some(seconds) { text += "valid for {seconds}s\n" }
  if @time_limit is some(seconds) { text += "within {seconds}s\n" }
  for act in @acts { text += "{act.text()}\n" }
  for act in @back_out { text += "back out {act.text()}\n" }
  if @back_out.is_empty() { text += "back out nothing\n" }
  text
}

fn grace_text(grace: Short?) -> Text {
  if grace is some(seconds) { " grace {seconds}s" } else { "" }
}

fn Check.text(self) -> Text {
  match self {
    :high(gauge) => "{gauge.name} >= 1"
    :running(duty) => "{duty.name} running"
    :stopped(duty) => "{duty.name} stopped"
  }
}

fn Act.text(self) -> Text {
  match self {
    :start(duty) => "start {duty.name}"
    :stop(duty) => "stop {duty.name}"
    :wait(seconds) => "wait {seconds}s"
    :reach(check) => "reach {check.text()}"
    :steady(check, seconds) => "steady {check.text()} for {seconds}s"
    :warm(gauge) => "warm by {gauge.name} hot {hot_seconds}s from 1 else cold {cold_seconds}s"
  }
}

// What would befall a standby that the plant hasn't got befalls its duty's first machine.
fn Script.victim(self, machine: Machine) -> Str {
  if @standbys.has(machine) { machine.name } else { machine.duty.name }
}

fn Script.mishap_text(self, mishap: Mishap) -> Text {
  match mishap {
    :dip(gauge, seconds) => "set {gauge.name} 0 for {seconds}s"
    :blind(gauge, seconds) => "silence {gauge.name} for {seconds}s"
    :mute(machine, seconds) => "silence {@victim(machine)} for {seconds}s"
    :jam(machine, seconds) => "jam {@victim(machine)} for {seconds}s"
    :trip(machine) => "trip {@victim(machine)}"
    :abort => "abort"
  }
}
