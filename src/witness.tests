// What the control room may rely on, worked out from the plant's true state and README.md. It
// shares no code with the panel or the switchboard, since it's used to check them.
import ./plant { Plant }
import ./sketches { Check, Duty, Gauge, Machine, max_age }

// `shows` is the one condition that the report speaks for, if any.
pub data Report { at: Int, shows: Check?, is_unpowered: Bool = false }

pub data Witness {
  machines: List<Machine>,
  now: Int = 0,
  reports: Map<Text, Report> = Map(),
  switched_on: Set<Machine> = Set(),
  // Machines that have been given an order since they last reported.
  unanswered: Set<Machine> = Set(),
  // The standbys that have taken over, in order.
  called_up: List<Machine> = [],
}

pub fn Witness.listen(edit self, truth: Plant, slow_every: Int) {
  @now = truth.now.seconds()
  for gauge in Gauge.all {
    if is_silent(truth, gauge.name) or (gauge is :slow and @now % slow_every != 0) { continue }
    shows: Check? = if truth.sensors.get(gauge.name)?.level == 1 { :high(gauge) } else { none }
    @reports[gauge.name] = Report { at: @now, shows }
  }

  for machine in @machines {
    if is_silent(truth, machine.name) { continue }
    motion = truth.machines.get(machine.name)?.motion
    shows: Check? = match motion {
      some(:running) => :running(machine.duty)
      some(:stopped) => :stopped(machine.duty)
      else => none
    }

    is_unpowered = motion is some(:stopping | :stopped)
    @reports[machine.name] = Report { at: @now, shows, is_unpowered }
    @unanswered.swap_remove(machine)
  }
}

fn is_silent(truth: Plant, name: Str) -> Bool {
  truth.silent_until.get(name) is some(end) and truth.now < end
}

pub fn Witness.see_order(edit self, machine: Machine, to_on: Bool) {
  if to_on { @switched_on.add(machine) } else { @switched_on.swap_remove(machine) }
  @unanswered.add(machine)
}

pub fn Witness.is_fresh(self, subject: Str) -> Bool {
  @reports.get(subject) is some(report) and @now - report.at <= max_age
}

pub fn Witness.in_service(self, duty: Duty) -> Machine {
  @called_up.last_where(machine => machine.duty == duty) else duty.first_machine()
}

pub fn Witness.is_on(self, duty: Duty) -> Bool { @switched_on.has(@in_service(duty)) }

pub fn Witness.machines_of(self, duty: Duty) -> List<Machine> {
  @machines.filter(machine => machine.duty == duty)
}

pub fn Witness.subjects(self, check: Check) -> List<Text> {
  match check {
    :high(gauge) => [gauge.name]
    :running(duty) => [@in_service(duty).name]
    :stopped(duty) => @machines_of(duty).map(machine => copy machine.name)
  }
}

fn Witness.is_shown(self, subject: Str, check: Check) -> Bool {
  @is_fresh(subject) and @reports.get(subject)?.shows == check
}

pub fn Witness.is_running(self, machine: Machine) -> Bool {
  @is_shown(machine.name, :running(machine.duty))
    and @switched_on.has(machine)
    and not @unanswered.has(machine)
}

pub fn Witness.is_stopped(self, machine: Machine) -> Bool {
  @is_shown(machine.name, :stopped(machine.duty))
    and not @switched_on.has(machine)
    and not @unanswered.has(machine)
}

pub fn Witness.vouches_for(self, check: Check) -> Bool {
  match check {
    :high(gauge) => @is_shown(gauge.name, check)
    :running(duty) => @is_running(@in_service(duty))
    :stopped(duty) => @machines_of(duty).all(machine => @is_stopped(machine))
  }
}

pub fn Witness.is_supported(self, machine: Machine) -> Bool {
  @vouches_for(:running(machine.support else return true))
}

pub fn Witness.can_take_over(self, machine: Machine) -> Bool {
  machine.is_standby()
    and not @called_up.has(machine)
    and @is_stopped(machine)
    and @is_supported(machine)
}

pub fn Witness.see_changeover(edit self, standby: Machine) {
  @see_order(@in_service(standby.duty), to_on: false)
  @see_order(standby, to_on: true)
  @called_up.push(standby)
}

pub fn Witness.has_dropped_out(self, machine: Machine) -> Bool {
  @switched_on.has(machine)
    and not @unanswered.has(machine)
    and @is_fresh(machine.name)
    and @reports.get(machine.name)?.is_unpowered == true
}

pub fn Witness.last_word_from(self, machine: Machine) -> Str {
  report = @reports.get(machine.name) else return "stale"
  if @unanswered.has(machine) or not @is_fresh(machine.name) { return "stale" }
  match report.shows {
    some(:running(_)) => "running"
    some(:stopped(_)) => "stopped"
    else => if report.is_unpowered { "stopping" } else { "starting" }
  }
}

// These three are true of a statement that a step leaves out.
pub fn Witness.allows(self, check: Check?) -> Bool { @vouches_for(check else return true) }

pub fn Witness.can_see(self, check: Check?) -> Bool {
  @subjects(check else return true).all(subject => @is_fresh(subject))
}

// This asks nothing of a machine, whose report has to follow its own last order instead.
pub fn Witness.has_heard_since(self, check: Check?, second: Int) -> Bool {
  some(:high(gauge)) = check else return true
  @reports.get(gauge.name) is some(report) and report.at >= second
}
