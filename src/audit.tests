// Rehearses generated procedures under generated faults. An auditor, written from the rules in
// README.md and NOTES.md, checks each second's log against the true state of the plant.
import ./endings { Outcome }
import ./plant { Plant }
import ./plausible
import ./rehearsal { Rehearsal }
import ./sketches { Act, Check, Duty, Gauge, Machine, Mishap, Script, Second, Short, Sketch }
import ./units
import ./witness { Witness }

// A list of actions that's being carried out. It has the length of each schedule chosen so far.
data Work { since: Int, warmings: List<Int> = [] }

data StepRecord {
  work: Work? = none,
  done_at: Int? = none,
  seconds_delayed: Int = 0,
  owes_back_out: Bool = false,
  back_out: Work? = none,
}

data Auditor {
  script: Script,
  steps: List<StepRecord>,
  seen: Witness,
  // For each second so far, the conditions that could be relied on as it began.
  history: List<List<Check>> = [],
  is_retreating: Bool = false,
  is_cut_off: Bool = false,
  // When the retreat began, or a step, a back-out or a cutoff was last done.
  last_work_at: Int = 0,
  // When each machine was last truly running, whatever it reported.
  last_ran_at: Map<Machine, Int> = Map(),
  // The machines that a standby has taken over from, each with the verdict's line about that.
  replaced: Map<Machine, Text> = Map(),
  // The machines that the log says have dropped out, each with the verdict's line, if it gets one.
  reported: Map<Machine, Text?> = Map(),
}

fn Auditor.check_second(edit self, truth: Plant, news: Str, run: Rehearsal) {
  @seen.listen(truth, @script.slow_every)
  shown = @seen.reports.filter_map((_, report) => report.shows)
  @history.push(shown.filter(check => @seen.vouches_for(check)))

  for machine in @seen.machines {
    if truth.machines.get(machine.name)?.motion == :running { @last_ran_at[machine] = @seen.now }
  }

  dropped_out = @seen.machines.filter(machine => @seen.has_dropped_out(machine))
  if news.contains(" RETREAT: ") { @is_retreating = true }
  if not @is_retreating { @check_nothing_is_lost() }
  for line in news.lines() {
    if line.is_empty() { break }
    (who, some(what)) = line[9..].cut_text(": ") else panic("a line says who it's about")
    if who.to_int() is some(at) { @check_step_line(at, what) }
    if who.strip_suffix(" back-out")?.to_int() is some(at) { @check_back_out_line(at, what) }
    if who.ends_with(" cutoff") and what == "done" { @check_cutoff() }
    if order_in(what) is some((machine, order)) { @check_order(machine, order) }
    if who == "CHANGEOVER" { @check_changeover(what, truth) }
    if who == "DROP-OUT" or what.contains(", though ") { @check_drop_out(who, what, truth) }
    if who == "DIP" { @check_dip(what) }
    if who == "RETREAT" and what.contains(" lost ") { expect @has_lost(step_in(what)) }
    if who == "RETREAT" or what.starts_with("done") { @last_work_at = @seen.now }
  }

  expect dropped_out.all(machine => @replaced.has(machine) or @reported.has(machine))
  for edit step in @steps {
    if step.done_at is none and not @is_retreating { step.seconds_delayed += 1 }
  }

  @check_switches(truth, run.controls.board.switched_on)
  if run.outcome() is some(outcome) {
    @check_outcome(outcome, truth)
    @check_equipment_is_named(news)
    for at, step in @steps { expect seconds_explained(news, at) == step.seconds_delayed }
  }
}

fn order_in(what: Str) -> (Machine, Act)? {
  (verb, name) = what.cut(' ')
  machine = try Machine.from_name(try name)
  match verb {
    "starts" => (machine, :start(machine.duty))
    "stops" => (machine, :stop(machine.duty))
    else => none
  }
}

fn Auditor.is_valid(self, at: Int) -> Bool {
  @steps[at].done_at is some(finished)
    and @seen.now - finished < (@script.steps[at].valid_for else 1000)
}

fn Auditor.check_nothing_is_lost(self) {
  expect not @script.mishaps.any(((second, mishap)) => mishap is :abort and second <= @seen.now)
  for at, sketch in @script.steps {
    expect not @has_lost(at)
    work = @steps[at].work else continue
    if sketch.time_limit is some(limit) { expect @seen.now - work.since <= limit }
  }
}

// Returns what the step has to hold or keep now, with its grace and the second it has applied
// since.
fn Auditor.requirement(self, at: Int) -> (Check, Short?, Int)? {
  sketch = @script.steps[at]
  if @steps[at].work is some(work) { return (try sketch.hold, sketch.hold_grace, work.since) }
  if @is_valid(at) { (try sketch.keep, sketch.keep_grace, try @steps[at].done_at) } else { none }
}

// The step's condition is lacking now, and was in every second of any grace before now.
fn Auditor.has_lost(self, at: Int) -> Bool {
  (check, grace, since) = @requirement(at) else return false
  from = @seen.now - (grace else 0)
  not @seen.vouches_for(check)
    and (grace is none
      or (from > since and @history[from..@seen.now].all(good => not good.has(check))))
}

fn Auditor.check_dip(self, what: Str) {
  expect not @is_retreating
  (check, grace, _) = @requirement(step_in(what)) else panic("a dip is in a condition that applies")
  expect grace is not none and @seen.vouches_for(check) == what.contains(" has ")
}

// Reads the 3 in "step 3 lost …".
fn step_in(what: Str) -> Int {
  what.words().get(1)?.to_int() else panic("the line names a step")
}

fn Auditor.check_step_line(edit self, at: Int, what: Str) {
  expect not @is_retreating
  sketch = copy @script.steps[at]
  later_acts = sketch.acts[min(1, sketch.acts.size)..]
  if what.starts_with("expired") {
    expect not @is_valid(at)
    @steps[at].done_at = none
  } else if what.starts_with("begins") {
    @check_ready(at)
    @steps[at].work = Work { since: @seen.now }
    @steps[at].owes_back_out = true
  } else if order_in(what) is some((_, order)) {
    expect @steps[at].work is not none and @seen.allows(sketch.hold)
    if not later_acts.has(order) { @check_ready(at) }
  } else if what.starts_with("keeping") {
    expect @steps[at].work is none or later_acts.any(act => act is :start(_) | :stop(_))
  } else if what.starts_with("chooses") {
    edit work = @steps[at].work else panic("a step acted before it began")
    work.check_choice(what, sketch.acts, @seen)
  } else if what.starts_with("done") {
    work = @steps[at].work.take() else panic("a step was done before it began")
    has_just_recovered = work.since < @seen.now and @began_without(sketch.hold, @seen.now - 1)
    @check_carried_out(sketch.acts, work, may_linger: sketch.keep is not none or has_just_recovered)
    expect @seen.allows(sketch.keep) and not @began_without(sketch.hold, @seen.now)
    @steps[at].done_at = @seen.now
  }
}

fn Auditor.began_without(self, check: Check?, second: Int) -> Bool {
  check is some(wanted) and not @history[second].has(wanted)
}

// Each hold and keep that applies is confirmed, whatever its grace.
fn Auditor.check_nothing_is_lacking(self) {
  for at in 0..@steps.size {
    if @requirement(at) is some((check, _, _)) { expect @seen.vouches_for(check) }
  }
}

fn Auditor.check_ready(self, at: Int) {
  @check_nothing_is_lost()
  @check_nothing_is_lacking()
  sketch = @script.steps[at]
  expect @script.prerequisites(at).all(earlier => @is_valid(earlier))
  expect @seen.allows(sketch.begin_when) and @seen.allows(sketch.hold)
  expect @seen.can_see(sketch.keep) and sketch.acts.all(act => @seen.can_see(act.check()))
}

fn Auditor.check_back_out_line(edit self, at: Int, what: Str) {
  expect @is_retreating and @steps[at].owes_back_out
  is_held_up = @is_needed_by_later_step(at)
  expect what.ends_with(" to back out") == is_held_up
  if is_held_up { return }

  acts = copy @script.steps[at].back_out
  var work = @steps[at].back_out.take() else Work { since: @seen.now }
  if what.starts_with("chooses") { work.check_choice(what, acts, @seen) }
  if order_in(what) is some((_, order)) { expect acts.has(order) }
  if what == "done" {
    @check_carried_out(acts, work, may_linger: false)
    @steps[at].owes_back_out = false
  }

  @steps[at].back_out = work
}

// A step that comes after this one, directly or not, has yet to back out.
fn Auditor.is_needed_by_later_step(self, at: Int) -> Bool {
  var chain = Set.of([at])
  for later in at + 1..@steps.size {
    if not @script.prerequisites(later).any(earlier => chain.has(earlier)) { continue }
    if @steps[later].owes_back_out { return true }
    chain.add(later)
  }

  false
}

fn Auditor.check_cutoff(edit self) {
  expect @script.cutoff() is some(duty) and @seen.vouches_for(:stopped(duty))
  @is_cut_off = true
}

fn Work.check_choice(edit self, what: Str, acts: [Act], seen: Witness) {
  is_hot = acts.filter(act => act is :warm(_))[@warmings.size].check()
  expect seen.can_see(is_hot) and what.contains(" hot ") == seen.allows(is_hot)
  @warmings.push(if seen.allows(is_hot) { sketches.hot_seconds } else { sketches.cold_seconds })
}

// Work that ends now has had time for each action in turn. Unless it may linger, the last action's
// condition has only just been met.
fn Auditor.check_carried_out(self, acts: [Act], work: Work, may_linger: Bool) {
  var earliest = work.since, warmings = work.warmings.reversed()
  for act in acts {
    earliest += match act {
      :wait(seconds) | :steady(_, seconds) => seconds
      :warm(_) => warmings.pop() else panic("no schedule was chosen")
      :start(_) | :stop(_) | :reach(_) => 0
    }

    while earliest <= @seen.now and not @could_end(act, earliest) { earliest += 1 }
  }

  expect earliest <= @seen.now
  if acts.last() is some(last) and not may_linger { expect @could_end(last, @seen.now) }
}

fn Auditor.could_end(self, act: Act, second: Int) -> Bool {
  match act {
    :start(duty) => @history[second].has(:running(duty))
    :stop(duty) => @history[second].has(:stopped(duty))
    :reach(check) => @history[second].has(check)
    :steady(check, seconds) => @history[second - seconds..second + 1].all(good => good.has(check))
    :wait(_) | :warm(_) => true
  }
}

fn Auditor.check_order(edit self, machine: Machine, order: Act) {
  expect machine == @seen.in_service(machine.duty)
  if order is :start(_) { expect @seen.is_supported(machine) }
  @seen.see_order(machine, to_on: order is :start(_))
}

fn Auditor.check_changeover(edit self, what: Str, truth: Plant) {
  standby = Machine.from_name(what.words().list()[4]) else panic("a changeover names its standby")
  failed = @seen.in_service(standby.duty)
  expect what == "{failed.name} is {@seen.last_word_from(failed)}, so {standby.name} takes over"
  expect @seen.has_dropped_out(failed)
    and @seen.can_take_over(standby)
    and is_at_rest(truth, standby)
  @seen.see_changeover(standby)
  @replaced[failed] =
    "Changed over: {failed.name} to {standby.name} at {units.clock_text(truth.now)}"
}

fn Auditor.check_drop_out(edit self, who: Str, what: Str, truth: Plant) {
  machine = Machine.from_name(what.cut(' ').0) else panic("a drop-out names its machine")
  expect what == "{machine.name} is {@seen.last_word_from(machine)}, though it's switched on"
  expect @is_retreating and @seen.has_dropped_out(machine) and not @reported.has(machine)
  @reported[machine] = if who == "RETREAT" {
    none
  } else {
    "Dropped out in the retreat: {machine.name} at {units.clock_text(truth.now)}"
  }
}

fn Auditor.check_switches(self, truth: Plant, switched_on: Set<Text>) {
  on = @seen.machines.filter(machine => switched_on.has(machine.name))
  expect Set.of(on) == @seen.switched_on
  for machine in on {
    expect on.count(other => other.duty == machine.duty) == 1 and not @replaced.has(machine)
  }

  for machine in @seen.machines {
    if is_at_rest(truth, machine) and not on.has(machine) { continue }
    if machine.support is some(support) { expect on.any(other => other.duty == support) }
  }
}

fn Auditor.check_outcome(self, outcome: Outcome, truth: Plant) {
  if outcome is :at_target {
    @check_nothing_is_lacking()
    expect @seen.vouches_for(@script.target) and @steps.all(step => step.done_at is not none)
    expect @seen.has_heard_since(@script.target, @last_work_at)
    for machine in @seen.switched_on {
      expect @last_ran_at.get(machine) is some(second) and @seen.now - second <= sketches.max_age
      expect @seen.is_running(machine)
    }
  }

  if outcome is :safe(state) {
    expect @steps.all(step => not step.owes_back_out)
    expect @is_cut_off or @script.cutoff() is none
    condition = if state == "idle" { @script.idle_when } else { none }
    expect @seen.allows(condition) and @seen.has_heard_since(condition, @last_work_at)
    for machine in @seen.machines {
      is_wanted = condition == :running(machine.duty) and @seen.switched_on.has(machine)
      expect is_wanted or is_at_rest(truth, machine)
    }
  }
}

// Each machine is confirmed stopped, or is named on just one of the ending's two lists. Above
// those are the changeovers and the drop-outs.
fn Auditor.check_equipment_is_named(self, ending: Str) {
  var left_on = List<Text>(), in_doubt = List<Text>()
  for machine in @seen.machines {
    if @seen.is_stopped(machine) { continue }
    if @seen.switched_on.has(machine) {
      left_on.push(machine.name)
    } else {
      in_doubt.push("{machine.name} ({@seen.last_word_from(machine)})")
    }
  }

  if left_on.is_empty() { left_on.push("nothing") }
  var expected = @replaced.values() + @reported.filter_map((_, line) => line)
  expected.push("Left on: {left_on.join(", ")}")
  if not in_doubt.is_empty() {
    expected.push("Not confirmed stopped: {in_doubt.join(", ")}")
  }

  (above_last_line, _) = ending.trim_end().cut_last('\n')
  expect above_last_line.ends_with("\n\n{expected.join("\n")}")
}

fn is_at_rest(truth: Plant, machine: Machine) -> Bool {
  truth.machines.get(machine.name)?.motion == :stopped
}

// Adds up the times in one step's part of the summary.
fn seconds_explained(log: Str, step: Int) -> Int {
  (_, some(account)) = log.cut_text("\n  {step}\n") else return 0
  var total = 0s
  for line in account.lines() {
    if not line.starts_with("   ") { break }
    total += units.parse_duration(line[..12].trim()) else panic("an entry begins with its time")
  }

  total.seconds()
}

fn audit(script: Script) {
  var auditor = Auditor {
    script,
    steps: script.steps.map(_ => StepRecord {}),
    seen: Witness { machines: script.machines() },
  }

  script.play((truth, news, run) => auditor.check_second(truth, news, run))
}

test "any procedure keeps the rules, under any faults" (script: Script) {
  audit(script)
  audit(Script { ..script, standbys: [] })
  audit(script.without_graces())
  audit(Script { ..script.without_graces(), standbys: [] })
}

test "a plausible rehearsal keeps the rules" (seed: u64) { audit(plausible.script(seed)) }

test "the rehearsals that reach every event keep the rules" {
  audit(plausible.script(u64(each(0..plausible.fixed_seeds))))
}

test "a plausible rehearsal with standbys keeps the rules" (seed: u64) {
  audit(plausible.script_with_standbys(seed))
}

test "the rehearsals that reach every kind of changeover keep the rules" {
  audit(plausible.script_with_standbys(u64(each(0..plausible.fixed_seeds))))
}

test "a plausible rehearsal with graces keeps the rules" (seed: u64) {
  audit(plausible.script_with_graces(seed))
}

test "the rehearsals that reach every kind of dip keep the rules" {
  audit(plausible.script_with_graces(u64(each(0..plausible.fixed_seeds))))
}

// A step that gives the order, if any, and then watches the left gauge.
fn watching(order: Act?, seconds: Short) -> Sketch {
  var sketch = Sketch {}
  if order is some(act) { sketch.acts.push(act) }
  if order is some(:start(duty)) { sketch.back_out.push(:stop(duty)) }
  sketch.acts.push(:steady(:high(:left), seconds))
  sketch
}

// Few generated procedures get as far as the turbine, so this one starts each machine in a branch
// of its own.
test "only the interlocks are needed to keep the supports on" (
  wanted_cutoff: Duty?,
  dip_at: Second,
  standbys: List<Machine>,
  mishaps: List<(Second, Mishap)>,
) {
  steps = Duty.all.map(duty => Sketch { ..watching(:start(duty), 12), hold: :high(:right) })
  script = Script { steps, wanted_cutoff, mishaps: mishaps + [(dip_at % 20, :dip(:right, 1))] }
  audit(script)
  audit(Script { ..script, standbys })
}

// Few generated procedures have an interlock outlast a preparation, so this one has a branch that
// works up to the turbine and stops it again, beside a prepared step that gives any order.
test "an order that an interlock delays is given only while its step is ready" (
  duty: Duty,
  to_on: Bool,
  begin_when: Gauge?,
  hold: Gauge?,
  prepared_in: Short,
  valid_for: Short,
  mishaps: List<(Second, Mishap)>,
) {
  branch: List<Act> = [:start(:water), :start(:pump), :start(:turbine), :stop(:turbine)]
  steps = branch.map(order => Sketch { ..watching(order, 1), after: [1] }) + [
    Sketch { ..watching(none, prepared_in), valid_for },
    Sketch {
      ..watching(if to_on { :start(duty) } else { :stop(duty) }, 1),
      after: [1],
      begin_when: begin_when.map(gauge => Check.high(gauge)),
      hold: hold.map(gauge => Check.high(gauge)),
    },
  ]

  audit(Script { steps, mishaps })
}

// Few generated faults last until the target, so these come as the last step is about to be done.
test "a late fault is never hidden by the ending" (
  mishaps: List<(Short, Mishap)>,
  standbys: List<Machine>,
) {
  script = Script {
    steps: Duty.all.map(duty => watching(:start(duty), 12)),
    mishaps: mishaps.map(((early_by, mishap)) => (Second(19 - early_by), mishap)),
  }

  audit(script)
  audit(Script { ..script, standbys })
}

// Few generated trips come in a retreat, so these come in or just before one that has every duty
// running. If the water is left on, it lasts until the plant is stranded.
test "no drop-out is hidden by a retreat" (
  trips: List<(Second, Machine)>,
  standbys: List<Machine>,
  leaves_water_on: Bool,
) {
  var steps = Duty.all.map(duty => watching(:start(duty), 12))
  if leaves_water_on { steps[0].back_out.clear() }
  mishaps = trips.map(((second, machine)) => (Second(10 + second % 15), Mishap.trip(machine)))
  audit(Script { steps, standbys, mishaps: mishaps + [(12, :abort)] })
}
