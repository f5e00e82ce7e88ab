readings stale after 10s
startup limit 3h
retreat limit 1h
target output in 390..410
safe state shut_down when speed <= 0 and flame <= 0

on retreat stop fuel_valve
on retreat stop breaker

step cooling
  start cooling_water
  back out stop cooling_water

step lubrication
  after cooling
  start lube_pump
  steady oil_pressure in 2..3 for 30s
  keep oil_pressure >= 1.8
  within 5m
  back out stop lube_pump

step vacuum
  after cooling
  start vacuum_pump
  reach condenser <= 100
  keep condenser <= 200
  back out stop vacuum_pump

step heat_gas
  start gas_heater
  reach gas_temp >= 100
  keep gas_temp >= 80
  back out stop gas_heater

step crank
  after lubrication
  start gas_turbine
  reach speed >= 650
  back out stop gas_turbine

# On a cold day, this expires before the gas is hot.
step purge
  hold fuel_valve stopped
  start purge_fan
  steady purge_flow >= 80 for 5m
  stop purge_fan
  valid for 8m
  back out stop purge_fan

step ignite
  after heat_gas and crank and purge
  begin when speed in 600..800
  start fuel_valve
  steady flame >= 60 for 10s
  keep flame >= 50
  within 1m
  back out stop fuel_valve
  back out start purge_fan
  back out steady purge_flow >= 80 for 5m

step accelerate
  after ignite
  steady speed in 2990..3010 for 2m
  within 20m
  back out nothing

step warm_rotor
  after accelerate and vacuum
  start warming_steam
  warm by rotor_temp hot 5m from 350 else warm 35m from 150 else cold 1h
  reach rotor_temp >= 350
  back out stop warming_steam

step roll_steam
  after warm_rotor
  start steam_turbine
  back out stop steam_turbine

step load
  after roll_steam
  hold speed in 2950..3050
  start breaker
  steady output in 390..410 for 5m
  back out stop breaker
