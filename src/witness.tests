// What the control room may rely on, worked out from the plant's true state and NOTES.md. It shares
// no code with the panel or the switchboard, since it's used to check them.
import ./plant { Plant }
import ./sketches { Check, Gauge, Machine, max_age }

// `shows` is the one condition that the report meets, if any.
pub data Report { at: Int, shows: Check?, is_unpowered: Bool = false }

pub data Witness {
  now: Int = 0,
  reports: Map<Text, Report> = Map(),
  switched_on: Set<Machine> = Set(),
  // Machines that have been given an order since they last reported.
  unanswered: Set<Machine> = Set(),
}

pub fn Witness.listen(edit self, truth: Plant, slow_every: Int) {
  @now = truth.now.seconds()
  for gauge in Gauge.all {
    if is_silent(truth, gauge.name) or (gauge is :slow and @now % slow_every != 0) { continue }
    shows: Check? = if truth.sensors.get(gauge.name)?.level == 1 { :high(gauge) } else { none }
    @reports[gauge.name] = Report { at: @now, shows }
  }

  for machine in Machine.all {
    if is_silent(truth, machine.name) { continue }
    motion = truth.machines.get(machine.name)?.motion
    shows: Check? = match motion {
      some(:running) => :running(machine)
      some(:stopped) => :stopped(machine)
      else => none
    }

    is_unpowered = motion is some(:stopping | :stopped)
    @reports[machine.name] = Report { at: @now, shows, is_unpowered }
    @unanswered.swap_remove(machine)
  }
}

fn is_silent(truth: Plant, name: Str) -> Bool {
  truth.silent_until.get(name) is some(end) and truth.now < end
}

pub fn Witness.see_order(edit self, machine: Machine, to_on: Bool) {
  if to_on { @switched_on.add(machine) } else { @switched_on.swap_remove(machine) }
  @unanswered.add(machine)
}

pub fn Witness.is_fresh(self, subject: Str) -> Bool {
  @reports.get(subject) is some(report) and @now - report.at <= max_age
}

pub fn Witness.vouches_for(self, check: Check) -> Bool {
  if not @is_fresh(check.subject()) or @reports.get(check.subject())?.shows != check {
    return false
  }

  match check {
    :high(_) => true
    :running(machine) => @switched_on.has(machine) and not @unanswered.has(machine)
    :stopped(machine) => not @switched_on.has(machine) and not @unanswered.has(machine)
  }
}

pub fn Witness.has_dropped_out(self, machine: Machine) -> Bool {
  @switched_on.has(machine)
    and not @unanswered.has(machine)
    and @is_fresh(machine.name)
    and @reports.get(machine.name)?.is_unpowered == true
}

pub fn Witness.last_word_from(self, machine: Machine) -> Str {
  report = @reports.get(machine.name) else return "stale"
  if @unanswered.has(machine) or not @is_fresh(machine.name) { return "stale" }
  match report.shows {
    some(:running(_)) => "running"
    some(:stopped(_)) => "stopped"
    else => if report.is_unpowered { "stopping" } else { "starting" }
  }
}

// These three are true of a statement that a step leaves out.
pub fn Witness.allows(self, check: Check?) -> Bool { @vouches_for(check else return true) }

pub fn Witness.can_see(self, check: Check?) -> Bool {
  @is_fresh((check else return true).subject())
}

// This asks nothing of a machine, whose report has to follow its own last order instead.
pub fn Witness.has_heard_since(self, check: Check?, second: Int) -> Bool {
  some(:high(gauge)) = check else return true
  @reports.get(gauge.name) is some(report) and report.at >= second
}
