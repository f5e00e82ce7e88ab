readings stale after 5s
startup limit 10m
retreat limit 5m
target flame >= 90
safe state shut_down

step purge
  start fan
  wait 30s
  valid for 1m
  back out stop fan

step ignite
  after purge
  start valve
  steady flame >= 90 for 20s
  within 1m
  back out stop valve
