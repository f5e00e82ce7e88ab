// A plain model of the sequencer, written from README.md and NOTES.md. The audit says what must
// never happen. This says exactly when each thing does, so it also notices one that's late or
// missing.
import ./endings { Outcome }
import ./plausible
import ./sketches { Act, Check, Duty, Machine, Script, Sketch }
import ./witness { Witness }

// The actions that are left. If the first is underway, `due` is the earliest that it can end.
data Job {
  who: Text,
  left: List<Act>,
  hold: Check? = none,
  // When the first one's turn came, and its opening words.
  reached: (Int, Text?)? = none,
  due: Int? = none,
}

type Progress = waiting | working(since: Int, Job) | done(at: Int)

type Statement = hold | keep

data Model {
  script: Script,
  steps: List<Progress>,
  seen: Witness,
  // The back-outs that are owed, by step.
  back_outs: Map<Int, Job> = Map(),
  cutoff: Job? = none,
  retreating_since: Int? = none,
  // By step, how many seconds in a row have begun without its hold, or without its keep.
  seconds_without: Map<(Int, Statement), Int> = Map(),
  // The machines that a line has said have dropped out.
  reported: Set<Machine> = Set(),
  // The last second that had an event. An ending needs readings from then on.
  busy_at: Int = 0,
  events: List<Text> = [],
}

// Returns the changeovers that begin the second.
fn Model.change_over(edit self) -> List<Text> {
  var made = List<Text>()
  for duty in Duty.all {
    failed = @seen.in_service(duty)
    if not @seen.has_dropped_out(failed) { continue }
    standby =
      @seen.machines_of(duty).first_where(machine => @seen.can_take_over(machine)) else continue
    made.push("{standby.name} takes over from {failed.name}")
    @seen.see_changeover(standby)
  }

  made
}

// The alarms are apart from the events, since an ending needs no reading after a dip or a drop-out.
fn Model.play_second(edit self, edit alarms: List<Text>) -> Outcome? {
  dropped_out = @seen.machines.filter(machine => @seen.has_dropped_out(machine))
  if @retreating_since is none and (@must_retreat() or not @rides_out(edit alarms)) {
    @retreating_since = @seen.now
    @busy_at = @seen.now
    if not @is_aborted() and dropped_out.first() is some(machine) {
      @reported.add(machine)
      alarms.push("RETREAT for {machine.name}")
    } else {
      alarms.push("RETREAT")
    }

    @cutoff = @script.cutoff().map(each => Job { who: "{each.name} cutoff", left: [:stop(each)] })
  }

  since = @retreating_since else return @go_up()
  for machine in dropped_out {
    if @reported.add(machine) { alarms.push("DROP-OUT for {machine.name}") }
  }

  if @seen.now - since > sketches.retreat_limit { :stranded } else { @go_down() }
}

fn Model.is_valid(self, at: Int) -> Bool {
  @steps[at] is :done(finished) and @seen.now < finished + (@script.steps[at].valid_for else 1000)
}

// Counts this second toward each dip. Unless one has outlasted its grace, gives the second's lines
// about them.
fn Model.rides_out(edit self, edit dips: List<Text>) -> Bool {
  var lines = List<Text>()
  for at, sketch in @script.steps {
    for statement in Statement.all {
      (applies, check, grace) = match statement {
        :hold => (@steps[at] is :working(_, _), sketch.hold, sketch.hold_grace)
        :keep => (@is_valid(at), sketch.keep, sketch.keep_grace)
      }

      edit seconds = @seconds_without.get_or_insert((at, statement), 0)
      if applies and not @seen.allows(check) {
        seconds += 1
        if seconds > (grace else 0) { return false }
        if seconds == 1 { lines.push("{at} dips") }
      } else {
        if applies and seconds > 0 { lines.push("{at} recovers after {seconds}s") }
        seconds = 0
      }
    }
  }

  dips = lines
  true
}

fn Model.lacks_a_condition(self) -> Bool {
  for at, sketch in @script.steps {
    if @is_valid(at) and not @seen.allows(sketch.keep) { return true }
    if @steps[at] is :working(_, _) and not @seen.allows(sketch.hold) { return true }
  }

  false
}

fn Model.must_retreat(self) -> Bool {
  for at, sketch in @script.steps {
    :working(since, _) = @steps[at] else continue
    if sketch.time_limit is some(limit) and @seen.now > since + limit { return true }
  }

  @seen.now > sketches.startup_limit
    or @is_aborted()
    or @seen.machines.any(machine => @seen.has_dropped_out(machine))
}

fn Model.is_aborted(self) -> Bool {
  @script.mishaps.any(((second, mishap)) => mishap is :abort and second == @seen.now)
}

fn Model.go_up(edit self) -> Outcome? {
  for at in 0..@steps.size {
    if @steps[at] is :done(_) and not @is_valid(at) and @is_awaited(at) {
      @events.push("{at} expired")
      @steps[at] = :waiting
    }

    sketch = copy @script.steps[at]
    if @steps[at] is :waiting and @can_begin(at) {
      @events.push("{at} begins")
      @steps[at] = :working(@seen.now, Job { who: "{at}", left: sketch.acts, hold: sketch.hold })
      @back_outs[at] = Job { who: "{at} back-out", left: sketch.back_out }
    }

    if edit @steps[at] is :working(_, job) {
      is_in_dip = @seconds_without.get((at, Statement.hold)) != 0
      if job.finishes(edit @seen, edit @events) and @seen.allows(sketch.keep) and not is_in_dip {
        @events.push("{at} done")
        @steps[at] = :done(@seen.now)
      }
    }
  }

  if not @events.is_empty() { @busy_at = @seen.now }
  if @lacks_a_condition() { return none }
  is_done = @steps.all(step => step is :done(_))
  is_running = @seen.switched_on.all(machine => @seen.is_running(machine))
  if is_done and is_running and @can_end_on(@script.target) { :at_target } else { none }
}

fn Model.can_end_on(self, condition: Check?) -> Bool {
  @seen.allows(condition) and @seen.has_heard_since(condition, @busy_at)
}

fn Model.steps_after(self, at: Int) -> List<Int> {
  List
    .filled_by(@steps.size, later => Int(later))
    .filter(later => @script.prerequisites(later).has(at))
}

fn Model.is_awaited(self, at: Int) -> Bool {
  @steps_after(at).any(later => @steps[later] is :waiting)
}

fn Model.can_begin(self, at: Int) -> Bool {
  sketch = @script.steps[at]
  @script.prerequisites(at).all(earlier => @is_valid(earlier))
    and @seen.allows(sketch.begin_when)
    and @seen.allows(sketch.hold)
    and @seen.can_see(sketch.keep)
    and sketch.acts.all(act => @seen.can_see(act.check()))
    and sketch.acts.first_items(1).all(act => not is_interlocked(act, @seen))
    and not @lacks_a_condition()
}

fn Model.go_down(edit self) -> Outcome? {
  if edit @cutoff is some(job) {
    if job.finishes(edit @seen, edit @events) {
      @events.push("{job.who} done")
      @cutoff = none
    }
  }

  for at in reverse 0..@steps.size {
    if @steps_after(at).any(later => @back_outs.has(later)) { continue }
    edit job = @back_outs.get(at) else continue
    if job.finishes(edit @seen, edit @events) {
      @events.push("{job.who} done")
      _ = @back_outs.swap_remove(at)
    }
  }

  if not @events.is_empty() { @busy_at = @seen.now }
  if @cutoff is not none or not @back_outs.is_empty() { return none }
  if @script.idle_when is some(check) and @is_safe(check) { return :safe("idle") }
  if @is_safe(none) { :safe("off") } else { none }
}

fn Model.is_safe(self, condition: Check?) -> Bool {
  @can_end_on(condition) and @seen.machines.all(machine => {
    (condition == :running(machine.duty) and @seen.is_running(machine)) or @seen.is_stopped(machine)
  })
}

fn is_interlocked(act: Act, seen: Witness) -> Bool {
  match act {
    :start(duty) => not seen.is_on(duty) and not seen.is_supported(seen.in_service(duty))
    :stop(duty) => seen.is_on(duty)
      and seen.machines.any(user => user.support == duty and not seen.is_stopped(user))
    else => false
  }
}

// Does all that it can in this second.
fn Job.finishes(edit self, edit seen: Witness, edit events: List<Text>) -> Bool {
  while not @left.is_empty() {
    act = @left[0]
    if @reached is none { @reached = (seen.now, opening_words(act, seen)) }
    if @due is none { @due = @set_going(act, edit seen, edit events) }
    if act is :steady(check, _) and not seen.vouches_for(check) { @due = none }
    due = @due else return false
    is_over = match act {
      :wait(_) | :warm(_) => seen.now >= due
      :steady(check, _) => seen.subjects(check)
        .all(subject => seen.reports.get(subject) is some(report) and report.at >= due)
      :start(_) | :stop(_) | :reach(_) => seen.allows(act.check())
    }

    if not is_over { return false }
    @left.remove(0)
    @reached = none
    @due = none
  }

  true
}

// Returns when the action is due, or none if it can't be set going yet.
fn Job.set_going(self, act: Act, edit seen: Witness, edit events: List<Text>) -> Int? {
  match act {
    :start(duty) | :stop(duty) => {
      machine = seen.in_service(duty)
      to_on = act is :start(_)
      if seen.switched_on.has(machine) == to_on { return seen.now }
      if is_interlocked(act, seen) or not seen.allows(@hold) { return none }
      events.push("{@who} {if to_on { "starts" } else { "stops" }} {machine.name}")
      seen.see_order(machine, to_on)
      seen.now
    }
    :warm(gauge) => {
      if not seen.is_fresh(gauge.name) { return none }
      is_hot = seen.vouches_for(:high(gauge))
      events.push("{@who} chooses {if is_hot { "hot" } else { "cold" }}")
      seen.now + if is_hot { sketches.hot_seconds } else { sketches.cold_seconds }
    }
    :wait(seconds) | :steady(_, seconds) => seen.now + seconds
    :reach(_) => seen.now
  }
}

fn Model.jobs(self) -> List<Job> {
  var jobs = @back_outs.values()
  for step in @steps {
    if step is :working(_, job) { jobs.push(job) }
  }

  jobs
}

// Returns the first words of the line that a `wait` or a `steady` gets as it begins.
fn opening_words(act: Act, seen: Witness) -> Text? {
  match act {
    :wait(seconds) => "waiting out {seconds}s"
    :steady(check, _) => if seen.vouches_for(check) { "watching" } else { "waiting for" }
    else => none
  }
}

fn Job.new_delay(self, now: Int) -> Text? {
  (second, words) = try @reached
  if second == now { "{@who}: {try words}" } else { none }
}

// Returns the line of the log as the model would write it, or none if it isn't about an event.
fn event_in(line: Str) -> Text? {
  if not line.starts_with("00:") { return none }
  (who, what) = line[9..].cut_text(": ")
  match (try what).words().list() {
    [machine, _, _, "though", ..] => "{who} for {machine}"
    _ if who == "RETREAT" => "RETREAT"
    ["expired", ..] => "{who} expired"
    ["begins", ..] => "{who} begins"
    ["done" | "done,", ..] => "{who} done"
    ["starts", machine] => "{who} starts {machine}"
    ["stops", machine] => "{who} stops {machine}"
    ["chooses", _, schedule, ..] => "{who} chooses {schedule}"
    [failed, _, _, "so", standby, "takes", "over"] => "{standby} takes over from {failed}"
    ["step", step, "lacks", ..] => "{step} dips"
    ["step", step, "has", ..] => "{step} recovers after {line.words().last() else ""}"
    else => none
  }
}

fn compare(script: Script) {
  var model = Model {
    script,
    steps: script.steps.map(_ => Progress.waiting),
    seen: Witness { machines: script.machines() },
  }

  script.play((truth, news, run) => {
    model.seen.listen(truth, script.slow_every)
    model.events.clear()
    changeovers = model.change_over()
    var alarms = List<Text>()
    outcome = model.play_second(edit alarms)
    expect news.lines().filter_map(event_in) == changeovers + alarms + model.events
    expect run.outcome() == outcome

    delays = model.jobs().filter_map(job => job.new_delay(model.seen.now))
    expect delays.filter(delay => not news.contains(" {delay}")) == []
    expect news.count(": waiting out") == delays.count(delay => delay.contains("waiting out"))
  })
}

test "any rehearsal has the model's events, in the same seconds" (script: Script) {
  compare(script)
  compare(Script { ..script, standbys: [] })
  compare(script.without_graces())
  compare(Script { ..script.without_graces(), standbys: [] })
}

test "a plausible rehearsal matches the model" (seed: u64) { compare(plausible.script(seed)) }

test "the rehearsals that reach every event match the model" {
  compare(plausible.script(u64(each(0..plausible.fixed_seeds))))
}

test "a plausible rehearsal with standbys matches the model" (seed: u64) {
  compare(plausible.script_with_standbys(seed))
}

test "the rehearsals that reach every kind of changeover match the model" {
  compare(plausible.script_with_standbys(u64(each(0..plausible.fixed_seeds))))
}

test "a plausible rehearsal with graces matches the model" (seed: u64) {
  compare(plausible.script_with_graces(seed))
}

test "the rehearsals that reach every kind of dip match the model" {
  compare(plausible.script_with_graces(u64(each(0..plausible.fixed_seeds))))
}

// Few generated actions are the same as the one before.
test "a rehearsal that takes each action twice matches the model" (seed: u64) {
  script = plausible.script_with_graces(seed)
  steps = script.steps.map(step => Sketch {
    ..step,
    acts: step.acts.flat_map(act => [act, act]),
    back_out: step.back_out.flat_map(act => [act, act]),
  })

  compare(Script { ..script, steps })
}
