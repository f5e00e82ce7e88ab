// The simulated plant: equipment that takes time to start and stop, and sensors that follow it.
import ./readings { Motion, Panel }
import ./switchboard { Reliance }
import ./units { Level, tick }

pub data Machine {
  start_time: Duration,
  stop_time: Duration,
  motion: Motion = :stopped,
  // How long it has been starting or stopping.
  moving_for: Duration = 0s,
}

pub type Rate = Level where it > 0

// A level moves toward the goal while all of the drivers are running.
pub data Trend { goal: Level, per_minute: Rate, drivers: List<Text> }

// Of a sensor's trends, the first that applies is followed.
pub data Sensor { level: Level, interval: Duration, trends: List<Trend> = [] }
  where interval >= tick

pub data Plant {
  machines: Map<Text, Machine> = Map(),
  sensors: Map<Text, Sensor> = Map(),
  reliances: List<Reliance> = [],
  // The duty of each machine that's a standby, in the plant's order.
  standby_for: Map<Text, Text> = Map(),
  now: Moment = Moment.epoch(),
  tripped: Set<Text> = Set(),
  stuck_until: Map<Text, Moment> = Map(),
  silent_until: Map<Text, Moment> = Map(),
}

pub type Fault =
  | set(sensor: Text, level: Level, held_for: Duration)
  | silence(subject: Text, length: Duration)
  | jam(equipment: Text, length: Duration)
  | trip(equipment: Text)

pub fn Plant.inject(edit self, fault: Fault) {
  match fault {
    :set(name, level, held_for) => {
      edit sensor = @sensors.get(name) else panic("a fault's names are checked when it's read")
      sensor.level = level
      @stuck_until[name] = @now + held_for
    }
    :silence(subject, length) => @silent_until[subject] = @now + length
    :jam(equipment, length) => @stuck_until[equipment] = @now + length
    :trip(equipment) => @tripped.add(equipment)
  }
}

fn is_affected(until: Map<Text, Moment>, name: Str, now: Moment) -> Bool {
  until.get(name) is some(end) and now < end
}

// Moves on by one tick, following the orders.
pub fn Plant.advance(edit self, switched_on: Set<Text>) {
  require (@now + tick) - @now == tick  // A Moment runs out after 18,000 years.
  claim @now - old @now == tick

  // A jam stops a machine moving in the second that's ending.
  for name, edit machine in @machines {
    if is_affected(@stuck_until, name, @now) { continue }
    machine.advance(switched_on.has(name) and not @tripped.has(name))
  }

  // A held level is still shown in the second that's beginning.
  @now += tick
  for name, edit sensor in @sensors {
    if not is_affected(@stuck_until, name, @now) { sensor.advance(@machines, @now) }
  }
}

// Sends the panel the readings that are due in this second.
pub fn Plant.report(self, edit panel: Panel) {
  panel.advance_to(@now)
  for name, machine in @machines {
    if not is_affected(@silent_until, name, @now) { panel.record(name, :motion(machine.motion)) }
  }

  for name, sensor in @sensors {
    if is_affected(@silent_until, name, @now) { continue }
    if @now.seconds() % sensor.interval.seconds() == 0 { panel.record(name, :level(sensor.level)) }
  }
}

fn Machine.advance(edit self, is_powered: Bool) {
  (moving, settled, needed) = if is_powered {
    (Motion.starting, Motion.running, @start_time)
  } else {
    (Motion.stopping, Motion.stopped, @stop_time)
  }

  if @motion == settled { return }
  @moving_for = if @motion == moving { @moving_for + tick } else { tick }
  @motion = if @moving_for >= needed { settled } else { moving }
}

fn Sensor.advance(edit self, machines: Map<Text, Machine>, now: Moment) {
  trend = @trends.first_where(each => each.applies(machines)) else return
  @level = trend.next_level(@level, now)
}

fn Trend.applies(self, machines: Map<Text, Machine>) -> Bool {
  @drivers.all(name => machines.get(name)?.motion == :running)
}

fn Trend.next_level(self, level: Level, now: Moment) -> Level {
  // The seconds' shares differ slightly, so that they add up to the rate and a slow one isn't
  // rounded away.
  second = i128(now.seconds() % 60)
  rate = i128(@per_minute.units)
  share = rate * (second + 1) / 60 - rate * second / 60
  distance = i128(@goal.units) - level.units
  moved = if distance >= 0 { min(distance, share) } else { max(distance, -share) }
  Level.units(Int(level.units + moved))
}
