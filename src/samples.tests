// The plants, procedures and scenarios that several test files use, and those in examples/.

pub const station_file: Str = embed "../examples/station.plant"
pub const standby_station: Str = embed "../examples/standby-station.plant"
pub const startup_file: Str = embed "../examples/startup.procedure"
pub const hot_restart: Str = embed "../examples/hot-restart.scenario"
pub const flame_out: Str = embed "../examples/flame-out.scenario"
pub const lube_trip: Str = embed "../examples/lube-trip.scenario"

pub const small_plant = """
  equipment pump starts in 2s stops in 2s
  equipment turbine starts in 5s stops in 20s relies on pump
  equipment valve starts in 1s stops in 1s
  sensor oil reads 3
  sensor output reads 0
    toward 100 at 60 per minute while turbine and valve
    toward 0 at 600 per minute
  """

pub const small_procedure = """
  readings stale after 3s
  startup limit 5m
  retreat limit 2m
  target output >= 100
  safe state shut_down when output <= 0
  step lubricate
    start pump
    keep oil >= 2
    back out stop pump
  step fuel
    start valve
    back out stop valve
  step roll
    after lubricate and fuel
    hold oil <= 5
    start turbine
    reach output >= 50
    back out stop turbine
  """

pub const burner = """
  equipment valve starts in 1s stops in 1s
  sensor flame reads 100
  sensor output reads 5
  """

// The top of a procedure, for any plant whose sensor "output" reads 5.
pub const output_settings = """
  readings stale after 3s
  startup limit 2m
  retreat limit 1m
  target output >= 5
  safe state off
  """

pub const igniting = """
  {output_settings}
  step ignite
    start valve
    keep flame >= 50 grace 5s
    back out stop valve
  step load
    after ignite
    wait 9s
    back out nothing
  """

pub const fuel_plant = """
  equipment pump starts in 2s stops in 3s
  equipment valve starts in 2s stops in 1s relies on pump
  equipment heater starts in 1s stops in 20s
  sensor gas reads 30
  """

pub const fueling = """
  readings stale after 2s
  startup limit 30s
  retreat limit 10s
  target valve running
  safe state off
  step oil
    start pump
    back out stop pump
  step fuel
    after oil
    start valve
    wait 6s
    back out stop valve
  """

// Between them, these bring `fueling` to every ending.
pub table Upset | text: Str {
  dip           | "set gas 1.5 for 1m30s"
  mute          | "silence pump"
  jam           | "jam valve for 20s"
  trip          | "trip pump"
  abort         | "abort"
}
