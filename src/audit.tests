// Rehearses generated procedures under generated faults. An auditor, written from the rules in
// NOTES.md, checks each second's log against the true state of the plant.
import ./plant { Plant }
import ./plant_file
import ./procedure_file
import ./rehearsal { Rehearsal }
import ./scenario
import ./units

type Machine = water | pump | turbine
type Gauge = left | right
type Short = Int where 1 <= it <= 12
type Second = Int where 0 <= it <= 60

const chain_plant = """
  equipment water starts in 1s stops in 1s
  equipment pump starts in 2s stops in 3s relies on water
  equipment turbine starts in 3s stops in 6s relies on pump
  sensor left reads 1
    toward 1 at 60 per minute
  sensor right reads 1
    toward 1 at 60 per minute
  """

const settings = """
  readings stale after 2s
  startup limit 90s
  retreat limit 60s
  target left >= 1
  safe state off
  """

type Order = start(Machine) | stop(Machine)

// A step, which comes after those that are the given distances above it. An order is its first
// action.
data Sketch {
  after: List<Short>,
  begin_when: Gauge?,
  hold: Gauge?,
  order: Order?,
  watches: Gauge,
  steady_for: Short,
  valid_for: Short?,
}

type Mishap =
  | dip(Gauge, Short)
  | blind(Gauge, Short)
  | mute(Machine, Short)
  | jam(Machine, Short)
  | trip(Machine)

fn Sketch.prerequisites(self, at: Int) -> List<Int> {
  @after.filter(distance => distance <= at).map(distance => at - distance)
}

fn Sketch.text(self, at: Int) -> Text {
  var text = "\nstep {at}\n"
  for earlier in @prerequisites(at) { text += "after {earlier}\n" }
  if @begin_when is some(gauge) { text += "begin when {gauge.name} >= 1\n" }
  if @hold is some(gauge) { text += "hold {gauge.name} >= 1\n" }
  if @valid_for is some(seconds) { text += "valid for {seconds}s\n" }
  text += match @order {
    some(:start(machine)) => "start {machine.name}\nback out stop {machine.name}\n"
    some(:stop(machine)) => "stop {machine.name}\nback out nothing\n"
    none => "back out nothing\n"
  }

  "{text}steady {@watches.name} >= 1 for {@steady_for}s"
}

fn Mishap.text(self) -> Text {
  match self {
    :dip(gauge, seconds) => "set {gauge.name} 0 for {seconds}s"
    :blind(gauge, seconds) => "silence {gauge.name} for {seconds}s"
    :mute(machine, seconds) => "silence {machine.name} for {seconds}s"
    :jam(machine, seconds) => "jam {machine.name} for {seconds}s"
    :trip(machine) => "trip {machine.name}"
  }
}

// good_for counts the seconds in a row, up to now, that have had a fresh reading in range.
data GaugeRecord { heard_at: Int? = none, was_in_range: Bool = false, good_for: Int = 0 }
data StepRecord { working_since: Int? = none, done_at: Int? = none, seconds_delayed: Int = 0 }

data Auditor {
  sketches: List<Sketch>,
  steps: List<StepRecord>,
  gauges: List<GaugeRecord> = [GaugeRecord {}, GaugeRecord {}],
  is_retreating: Bool = false,
  now: Int = 0,
}

fn Auditor.is_fresh(self, gauge: Gauge) -> Bool {
  @gauges[Int(gauge)].heard_at is some(at) and @now - at <= 2
}

fn Auditor.good_for(self, gauge: Gauge) -> Int { @gauges[Int(gauge)].good_for }

fn Auditor.read_gauges(edit self, truth: Plant) {
  for gauge in Gauge.all {
    if (truth.silent_until.get(gauge.name) else truth.now) <= truth.now {
      @gauges[Int(gauge)].heard_at = @now
      @gauges[Int(gauge)].was_in_range = truth.sensors.get(gauge.name)?.level == 1
    }

    is_good = @is_fresh(gauge) and @gauges[Int(gauge)].was_in_range
    @gauges[Int(gauge)].good_for = if is_good { @good_for(gauge) + 1 } else { 0 }
  }
}

fn Auditor.check_steps(edit self, news: Str) {
  if news.contains(" RETREAT: ") { @is_retreating = true }
  if @is_retreating {
    expect not news.contains(": begins")
    return
  }

  for at, sketch in copy @sketches {
    if news.contains(" {at}: expired") { @steps[at].done_at = none }
    if news.contains(" {at}: begins") {
      @check_ready(at, sketch)
      @steps[at].working_since = @now
    }

    if news.contains(" {at}: starts ") or news.contains(" {at}: stops ") {
      @check_ready(at, sketch)
    }

    if news.contains(" {at}: keeping ") { expect @steps[at].working_since is none }
    if @steps[at].working_since is not none and sketch.hold is some(gauge) {
      expect @good_for(gauge) > 0
    }

    if news.contains(" {at}: done") { @check_ending(at, sketch) }
    if @steps[at].done_at is none { @steps[at].seconds_delayed += 1 }
  }
}

fn Auditor.check_ready(self, at: Int, sketch: Sketch) {
  expect @is_fresh(sketch.watches)
  if sketch.begin_when is some(gauge) { expect @good_for(gauge) > 0 }
  for earlier in sketch.prerequisites(at) {
    expect @steps[earlier].done_at is some(finished)
      and @now - finished < (@sketches[earlier].valid_for else 1000)
  }
}

fn Auditor.check_ending(edit self, at: Int, sketch: Sketch) {
  expect @good_for(sketch.watches) > sketch.steady_for
  expect @steps[at].working_since is some(began) and @now - began >= sketch.steady_for
  @steps[at].working_since = none
  @steps[at].done_at = @now
}

fn is_at_rest(truth: Plant, machine: Machine) -> Bool {
  truth.machines.get(machine.name)?.motion == :stopped
}

// Adds up the times in one step's part of the summary.
fn seconds_explained(log: Str, step: Int) -> Int {
  (_, some(account)) = log.cut_text("\n  {step}\n") else return 0
  var total = 0s
  for line in account.lines() {
    if not line.starts_with("   ") { break }
    total += units.parse_duration(line[..12].trim()) else panic("an entry begins with its time")
  }

  total.seconds()
}

fn audit(sketches: [Sketch], cutoff: Machine?, mishaps: [(Second, Mishap)]) {
  (station, names) = plant_file.parse(chain_plant)
  var text = copy settings
  if cutoff is some(machine) { text += "\non retreat stop {machine.name}" }
  for at, sketch in sketches { text += sketch.text(at) }

  var run = Rehearsal(station, procedure_file.parse(text, names), [])
  var auditor = Auditor { sketches: copy sketches, steps: sketches.map(_ => StepRecord {}) }
  while run.outcome() is none {
    expect auditor.now <= 90 + 60 + 2
    for (second, mishap) in mishaps {
      if second == auditor.now and scenario.parse_typed(mishap.text(), names) is some(fault) {
        run.instruct(fault)
      }
    }

    truth = copy run.station
    news = run.play_tick()
    auditor.read_gauges(truth)
    auditor.check_steps(news)

    switched_on = run.controls.board.switched_on
    if not is_at_rest(truth, :turbine) {
      expect switched_on.has("pump") and switched_on.has("water")
    }

    if not is_at_rest(truth, :pump) { expect switched_on.has("water") }

    if run.outcome() == :at_target {
      expect auditor.good_for(:left) > 0 and auditor.steps.all(step => step.done_at is not none)
    }

    if run.outcome() == :safe("off") {
      expect Machine.all.all(machine => is_at_rest(truth, machine))
    }

    if run.outcome() is not none {
      for at, step in auditor.steps { expect seconds_explained(news, at) == step.seconds_delayed }
    }

    auditor.now += 1
  }
}

test "any procedure keeps the rules, under any faults" (
  first: Sketch,
  rest: List<Sketch>,
  cutoff: Machine?,
  mishaps: List<(Second, Mishap)>,
) {
  audit([first] + rest, cutoff, mishaps)
}

// Few generated procedures get as far as the turbine, so this one starts each machine in a branch
// of its own.
test "only the interlocks are needed to keep the supports on" (
  cutoff: Machine?,
  dip_at: Second,
  mishaps: List<(Second, Mishap)>,
) {
  sketches = Machine.all.map(machine => Sketch {
    after: [],
    begin_when: none,
    hold: :right,
    order: :start(machine),
    watches: :left,
    steady_for: 12,
    valid_for: none,
  })

  audit(sketches, cutoff, mishaps + [(dip_at % 20, :dip(:right, 1))])
}

// Few generated procedures have an interlock outlast a preparation, so this one has a branch that
// works up to the turbine and stops it again, beside a prepared step that gives any order.
test "an order that an interlock delays is given only while its step is ready" (
  order: Order,
  begin_when: Gauge?,
  hold: Gauge?,
  prepared_in: Short,
  valid_for: Short,
  mishaps: List<(Second, Mishap)>,
) {
  link = Sketch {
    after: [1],
    begin_when: none,
    hold: none,
    order: none,
    watches: :left,
    steady_for: 1,
    valid_for: none,
  }

  branch: List<Order> = [:start(:water), :start(:pump), :start(:turbine), :stop(:turbine)]
  sketches = branch.map(each => Sketch { ..link, order: each }) + [
    Sketch { ..link, after: [], steady_for: prepared_in, valid_for },
    Sketch { ..link, begin_when, hold, order },
  ]

  audit(sketches, none, mishaps)
}
