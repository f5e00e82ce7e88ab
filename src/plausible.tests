// Draws procedures that an engineer might write. Most that are generated from their types alone
// stall at their first condition, and so never get to a repeat, a long retreat or the target.
import random { Rng }
import ./sketches { Act, Check, Gauge, Machine, Mishap, Script, Second, Short, Sketch }

// The seeds below this are tried in every run, and the test at the end shows what they reach.
pub const fixed_seeds = 3000

// It knows which machines the steps so far leave running.
type Author { rng: Rng, running: List<Machine> = [] }

pub fn script(seed: u64) -> Script {
  var author = Author { rng: random.new(seed) }
  var steps = List<Sketch>(), mishaps = List<(Second, Mishap)>()
  for _ in 0..author.rng.between(2, 6) { steps.push(author.step()) }
  for _ in 0..author.rng.below(6) { mishaps.push((author.rng.below(30), author.mishap())) }

  var drawn = Script {
    steps,
    mishaps,
    target: author.check(),
    slow_every: author.rng.between(2, 4),
  }

  if author.rng.chance(0.4) { drawn.standby = author.check() }
  if author.rng.chance(0.3) { drawn.wanted_cutoff = author.machine() }
  drawn
}

fn Author.step(edit self) -> Sketch {
  var step = Sketch {}
  for _ in 0..@rng.below(3) { step.after.push(@rng.between(1, 3)) }
  if @rng.chance(0.2) { step.begin_when = @check() }
  if @rng.chance(0.3) { step.hold = @check() }
  for _ in 0..@rng.below(4) { step.acts.push(@act()) }
  if @rng.chance(0.25) { step.keep = @check() }
  if @rng.chance(0.4) { step.valid_for = @seconds() }
  if @rng.chance(0.1) { step.time_limit = @rng.between(1, 12) }

  for _, act in reverse step.acts {
    if act is :start(machine) and @rng.chance(0.95) { step.back_out.push(:stop(machine)) }
    if @rng.chance(0.25) { step.back_out.push(@pause()) }
    if @rng.chance(0.03) { step.back_out.append([:start(:valve), :stop(:valve)]) }
  }

  step
}

fn Author.act(edit self) -> Act {
  if @rng.chance(0.5) { return @pause() }
  if @rng.chance(0.4) and @running.pop() is some(last) { return :stop(last) }
  next = Machine.all.first_where(machine => not @running.has(machine))
  machine: Machine = if @rng.chance(0.25) { :valve } else { next else :valve }
  @running.push_unique(machine)
  :start(machine)
}

fn Author.pause(edit self) -> Act {
  match @rng.below(4) {
    0 => :wait(@seconds())
    1 => :reach(@check())
    2 => :steady(@check(), @seconds())
    else => :warm(@gauge())
  }
}

fn Author.check(edit self) -> Check {
  if @rng.chance(0.55) { return :high(@gauge()) }
  machine = @machine()
  if @running.has(machine) { :running(machine) } else { :stopped(machine) }
}

fn Author.mishap(edit self) -> Mishap {
  match @rng.below(12) {
    0..=3 => :dip(@gauge(), @seconds())
    4 | 5 => :blind(@gauge(), @seconds())
    6 | 7 => :mute(@machine(), @seconds())
    8 | 9 => :jam(@machine(), @seconds())
    10 => :trip(@machine())
    else => :abort
  }
}

fn Author.seconds(edit self) -> Short { @rng.between(1, 6) }
fn Author.gauge(edit self) -> Gauge { Gauge.all[@rng.below(Gauge.all.size)] }
fn Author.machine(edit self) -> Machine { Machine.all[@rng.below(Machine.all.size)] }

test "the drawn rehearsals reach every ending, and every event that a rule is about" {
  var logs = ""
  for seed in 0..fixed_seeds { script(u64(seed)).play((_, news, _) => logs.add(news)) }

  events = [
    "Reached the target",
    "the safe state off",
    "the safe state standby",
    "STRANDED",
    "begins again",
    "starts over",
    "chooses the hot",
    "chooses the cold",
    "starts turbine",
    "is running\n",
    "has stopped\n",
    "to back out",
    "back-out: chooses",
    "back-out: starts",
    "cutoff: stops",
    "was aborted",
    " lost ",
    "wasn't done within",
    "wasn't reached within",
    "though it's switched on",
    "hasn't confirmed its last order",
    "to follow its last order",
    "a fresh reading of slow",
    "(stale)",
  ]
  expect events.filter(event => not logs.contains(event)) == []
}
