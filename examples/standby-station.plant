# The same as station.plant, with a standby lube pump.
equipment cooling_water  starts in 20s stops in 10s
equipment lube_pump      starts in 10s stops in 5s   relies on cooling_water
standby lube_spare for lube_pump starts in 2s stops in 5s relies on cooling_water
equipment vacuum_pump    starts in 15s stops in 10s  relies on cooling_water
equipment gas_heater     starts in 5s  stops in 5s
equipment purge_fan      starts in 20s stops in 30s
equipment gas_turbine    starts in 2m  stops in 8m   relies on lube_pump
equipment fuel_valve     starts in 2s  stops in 1s   relies on gas_turbine
equipment warming_steam  starts in 10s stops in 10s  relies on vacuum_pump
equipment steam_turbine  starts in 4m  stops in 12m  relies on lube_pump and vacuum_pump
equipment breaker        starts in 1s  stops in 1s   relies on gas_turbine

sensor oil_pressure reads 0                  # bar
  toward 2.5 at 6 per minute while lube_pump
  toward 2.5 at 6 per minute while lube_spare
  toward 0 at 12 per minute

sensor condenser reads 1013 every 2s         # mbar
  toward 50 at 150 per minute while vacuum_pump and cooling_water
  toward 1013 at 100 per minute

sensor gas_temp reads 15 every 2s            # °C
  toward 120 at 5 per minute while gas_heater
  toward 15 at 2 per minute

sensor purge_flow reads 0                    # percent
  toward 100 at 300 per minute while purge_fan
  toward 0 at 300 per minute

sensor flame reads 0                         # percent
  toward 100 at 1200 per minute while fuel_valve and gas_turbine
  toward 0 at 6000 per minute

sensor speed reads 0                         # rpm
  toward 3000 at 400 per minute while gas_turbine and fuel_valve
  toward 700 at 350 per minute while gas_turbine
  toward 0 at 400 per minute

sensor rotor_temp reads 40 every 5s          # °C
  toward 480 at 6 per minute while warming_steam and fuel_valve
  toward 20 at 0.1 per minute

sensor output reads 0                        # MW
  toward 400 at 25 per minute while breaker and fuel_valve and steam_turbine
  toward 0 at 6000 per minute
