// The simulated plant: equipment that takes time to start and stop, and sensors that follow it.
import ./readings { Motion, Panel }
import ./switchboard { Reliance }
import ./units { Level, tick }

pub data Machine {
  start_time: Duration,
  stop_time: Duration,
  motion: Motion = :stopped,
  // How long it has been starting or stopping.
  moving_for: Duration = 0s,
}

pub type Rate = Level where it > 0

// A level moves toward the goal while all of the drivers are running.
pub data Trend { goal: Level, per_minute: Rate, drivers: List<Text> }

// Of a sensor's trends, the first that applies is followed.
pub data Sensor { level: Level, interval: Duration, trends: List<Trend> = [] }
  where interval >= tick

pub data Plant {
  machines: Map<Text, Machine> = Map(),
  sensors: Map<Text, Sensor> = Map(),
  reliances: List<Reliance> = [],
  now: Moment = Moment.epoch(),
}

// Moves on by one tick, following the orders.
pub fn Plant.advance(edit self, switched_on: Set<Text>) {
  @now += tick
  for name, edit machine in @machines { machine.advance(switched_on.has(name)) }
  for _, edit sensor in @sensors { sensor.advance(@machines, @now) }
}

// Sends the panel the readings that are due in this second.
pub fn Plant.report(self, edit panel: Panel) {
  panel.advance_to(@now)
  for name, machine in @machines { panel.record(name, :motion(machine.motion)) }
  for name, sensor in @sensors {
    if @now.seconds() % sensor.interval.seconds() == 0 { panel.record(name, :level(sensor.level)) }
  }
}

fn Machine.advance(edit self, is_powered: Bool) {
  (moving, settled, needed) = if is_powered {
    (Motion.starting, Motion.running, @start_time)
  } else {
    (Motion.stopping, Motion.stopped, @stop_time)
  }

  if @motion == settled { return }
  @moving_for = if @motion == moving { @moving_for + tick } else { tick }
  @motion = if @moving_for >= needed { settled } else { moving }
}

fn Sensor.advance(edit self, machines: Map<Text, Machine>, now: Moment) {
  trend = @trends.first_where(each => each.applies(machines)) else return
  @level = trend.next_level(@level, now)
}

fn Trend.applies(self, machines: Map<Text, Machine>) -> Bool {
  @drivers.all(name => machines.get(name)?.motion == :running)
}

fn Trend.next_level(self, level: Level, now: Moment) -> Level {
  // The seconds' shares differ slightly, so that they add up to the rate and a slow one isn't
  // rounded away.
  second = i128(now.seconds() % 60)
  rate = i128(@per_minute.units)
  share = rate * (second + 1) / 60 - rate * second / 60
  distance = i128(@goal.units) - level.units
  moved = if distance >= 0 { min(distance, share) } else { max(distance, -share) }
  Level.units(Int(level.units + moved))
}
