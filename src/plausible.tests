// Draws procedures that an engineer might write. Most that are generated from their types alone
// stall at their first condition, and so never get to a repeat, a long retreat or the target.
import random { Rng }
import ./sketches { Act, Check, Duty, Gauge, Machine, Mishap, Script, Second, Short, Sketch }

// The seeds below this are tried in every run, and the test at the end shows what they reach.
pub const fixed_seeds = 3000

// It knows which duties the steps so far leave running.
type Author { rng: Rng, running: List<Duty> = [] }

pub fn script(seed: u64) -> Script {
  var author = Author { rng: random.new(seed) }
  var steps = List<Sketch>(), mishaps = List<(Second, Mishap)>()
  for _ in 0..author.rng.between(2, 6) { steps.push(author.step()) }
  for _ in 0..author.rng.below(6) { mishaps.push((author.rng.below(30), author.mishap())) }

  var drawn = Script {
    steps,
    mishaps,
    target: author.check(),
    slow_every: author.rng.between(2, 4),
  }

  if author.rng.chance(0.4) { drawn.idle_when = author.check() }
  if author.rng.chance(0.3) { drawn.wanted_cutoff = author.duty() }
  drawn
}

// The same procedure, on a plant that has most of the standbys, and whose machines often fail.
pub fn script_with_standbys(seed: u64) -> Script {
  var drawn = script(seed), author = Author { rng: random.new(~seed) }
  for machine in Machine.all {
    if machine.is_standby() and author.rng.chance(0.75) { drawn.standbys.push(machine) }
    if author.rng.chance(0.4) { drawn.mishaps.push((author.rng.below(20), :trip(machine))) }
    if author.rng.chance(0.15) {
      drawn.mishaps.push((author.rng.below(20), :jam(machine, author.seconds())))
    }

    if author.rng.chance(0.15) {
      drawn.mishaps.push((author.rng.below(20), :mute(machine, author.seconds())))
    }
  }

  drawn
}

// The same again, with more to hold and keep, most of it with a grace, and with more dips.
pub fn script_with_graces(seed: u64) -> Script {
  var author = Author { rng: random.new(seed +% (1 << 32)) }
  var drawn = if author.rng.chance(0.5) { script(seed) } else { script_with_standbys(seed) }
  for edit step in drawn.steps {
    if step.hold is none and author.rng.chance(0.3) { step.hold = :high(author.gauge()) }
    if step.keep is none and author.rng.chance(0.5) {
      step.keep = step.acts.last()?.check() else Check.high(author.gauge())
    }

    if author.rng.chance(0.85) { step.hold_grace = author.seconds() }
    if author.rng.chance(0.85) { step.keep_grace = author.seconds() }
    drawn.mishaps.push((author.rng.below(20), :dip(author.gauge(), author.rng.between(1, 3))))
  }

  drawn
}

fn Author.step(edit self) -> Sketch {
  var step = Sketch {}
  for _ in 0..@rng.below(3) { step.after.push(@rng.between(1, 3)) }
  if @rng.chance(0.2) { step.begin_when = @check() }
  if @rng.chance(0.3) { step.hold = @check() }
  for _ in 0..@rng.below(4) { step.acts.push(@act()) }
  if @rng.chance(0.25) { step.keep = @check() }
  if @rng.chance(0.4) { step.valid_for = @seconds() }
  if @rng.chance(0.1) { step.time_limit = @rng.between(1, 12) }

  for _, act in reverse step.acts {
    if act is :start(duty) and @rng.chance(0.95) { step.back_out.push(:stop(duty)) }
    if @rng.chance(0.25) { step.back_out.push(@pause()) }
    if @rng.chance(0.03) { step.back_out.append([:start(:valve), :stop(:valve)]) }
  }

  step
}

fn Author.act(edit self) -> Act {
  if @rng.chance(0.5) { return @pause() }
  if @rng.chance(0.4) and @running.pop() is some(last) { return :stop(last) }
  next = Duty.all.first_where(duty => not @running.has(duty))
  duty: Duty = if @rng.chance(0.25) { :valve } else { next else :valve }
  @running.push_unique(duty)
  :start(duty)
}

fn Author.pause(edit self) -> Act {
  match @rng.below(4) {
    0 => :wait(@seconds())
    1 => :reach(@check())
    2 => :steady(@check(), @seconds())
    else => :warm(@gauge())
  }
}

fn Author.check(edit self) -> Check {
  if @rng.chance(0.55) { return :high(@gauge()) }
  duty = @duty()
  if @running.has(duty) { :running(duty) } else { :stopped(duty) }
}

fn Author.mishap(edit self) -> Mishap {
  match @rng.below(12) {
    0..=3 => :dip(@gauge(), @seconds())
    4 | 5 => :blind(@gauge(), @seconds())
    6 | 7 => :mute(@machine(), @seconds())
    8 | 9 => :jam(@machine(), @seconds())
    10 => :trip(@machine())
    else => :abort
  }
}

fn Author.seconds(edit self) -> Short { @rng.between(1, 6) }
fn Author.gauge(edit self) -> Gauge { Gauge.all[@rng.below(Gauge.all.size)] }
fn Author.duty(edit self) -> Duty { Duty.all[@rng.below(Duty.all.size)] }
fn Author.machine(edit self) -> Machine { @duty().first_machine() }

test "the drawn rehearsals reach every ending, and every event that a rule is about" {
  var logs = ""
  for seed in 0..fixed_seeds { script(u64(seed)).play((_, news, _) => logs.add(news)) }

  events = [
    "Reached the target",
    "the safe state off",
    "the safe state idle",
    "STRANDED",
    "begins again",
    "starts over",
    "chooses the hot",
    "chooses the cold",
    "starts turbine",
    "is running\n",
    "has stopped\n",
    "to back out",
    "back-out: chooses",
    "back-out: starts",
    "cutoff: stops",
    "was aborted",
    " lost ",
    "wasn't done within",
    "wasn't reached within",
    "though it's switched on",
    "hasn't confirmed its last order",
    "to follow its last order",
    "a fresh reading of slow",
    "(stale)",
  ]
  expect events.filter(event => not logs.contains(event)) == []
}

test "the drawn rehearsals with standbys reach every kind of changeover" {
  var logs = ""
  for seed in 0..fixed_seeds {
    script_with_standbys(u64(seed)).play((_, news, _) => logs.add(news))
  }

  events = [
    "water to spare_water",
    "valve to spare_valve",
    "turbine to spare_turbine",
    "over: pump to battery_pump",
    "spare_pump to battery_pump",
    "battery_pump to spare_pump",
    "starts spare_",
    "back-out: stops spare_",
    "cutoff: stops spare_",
    "off until spare_water is running",
    "on until spare_pump has stopped",
    "keeping spare_",
    " lost spare_",
    "starts over, as spare_",
    "RETREAT: spare_",
    "DROP-OUT: pump",
    "DROP-OUT: spare_",
  ]
  expect events.filter(event => not logs.contains(event)) == []
}

test "the drawn rehearsals with graces reach every kind of dip" {
  var logs = ""
  for seed in 0..fixed_seeds {
    script_with_graces(u64(seed)).play((_, news, _) => logs.add(news))
  }

  events = [
    "lacks left >= 1, as left is 0",
    "lacks slow >= 1, as the reading of slow is stale",
    "lacks water running, as water hasn't confirmed its last order",
    "lacks valve stopped",
    "lacks spare_water running",
    "has spare_water running again",
    "has valve stopped again",
    "again, after 1s",
    "again, after 6s",
    " lost ",
    "Reached the target",
  ]
  expect events.filter(event => not logs.contains(event)) == []
}
