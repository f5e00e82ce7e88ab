#!/bin/sh
# Rehearses 1,000 steps in 10 branches for two simulated hours, and then backs all of them out.
set -eu

echo 'sensor oil reads 3' > plant
cat > procedure <<END
readings stale after 5s
startup limit 2h
retreat limit 1h
target oil >= 4
safe state off
END

for n in $(seq 1000); do
  support='' after=''
  if [ "$n" -gt 10 ]; then
    support="relies on pump$((n - 10))" after="after step$((n - 10))"
  fi
  echo "equipment pump$n starts in 5s stops in 5s $support" >> plant
  echo "standby spare$n for pump$n starts in 5s stops in 5s $support" >> standbys
  echo "at 1h49m$(((n - 1) / 10 * 6))s trip pump$n" >> trips
  cat >> procedure <<END
step step$n
  $after
  start pump$n
  steady oil in 2..4 for 1m
  keep pump$n running
  back out stop pump$n
END
done

code=0
"$PROGRAM" plant procedure > log || code=$?
test "$code" = 1
test "$(grep -c 'back-out: done' log)" = 1000
test "$(tail -n 1 log)" = 'Retreated to the safe state off at 02:08:21.'

# Gives each pump a standby, and trips them all, a few seconds apart, once the steps are done.
cat plant standbys > standby_plant
sed '/keep pump/d' procedure > standby_procedure

code=0
"$PROGRAM" standby_plant standby_procedure --scenario trips > log || code=$?
test "$code" = 1
test "$(grep -c '^Changed over' log)" = 1000
test "$(grep -c 'back-out: stops spare' log)" = 1000
test "$(tail -n 1 log)" = 'Retreated to the safe state off at 02:08:21.'

# Gives each pump's running a grace, and has the standbys take over within it. The oil dips again and
# again under every step, and in the end for good.
sed 's/keep pump.*/& and oil >= 2 grace 5s/' procedure > grace_procedure
for n in $(seq 0 59); do
  echo "at 1h49m$((n * 10))s set oil 1"
  echo "at 1h49m$((n * 10 + 5))s set oil 3"
done > dips
echo 'at 1h59m30s set oil 1' >> dips

code=0
"$PROGRAM" standby_plant grace_procedure --scenario trips --scenario dips > log || code=$?
test "$code" = 1
test "$(grep -c 'has spare.* running again, after 5s' log)" = 1000
test "$(grep -c 'has oil >= 2 again, after 5s' log)" = 60000
test "$(grep RETREAT log)" = '01:59:35 RETREAT: step step1 lost oil >= 2, as oil is 1'
test "$(tail -n 1 log)" = 'Retreated to the safe state off at 02:07:55.'

# Trips all 1,000 pumps in one second, with no standbys.
sed 's/^at [^ ]*/at 1h50m/' trips > blackout

code=0
"$PROGRAM" plant procedure --scenario blackout > log || code=$?
test "$code" = 1
test "$(grep RETREAT log)" = "01:50:01 RETREAT: pump1 is stopping, though it's switched on"
test "$(grep -c DROP-OUT log)" = 999
test "$(grep '^Dropped out' log)" = "$(seq -f 'Dropped out in the retreat: pump%g at 01:50:01' 2 1000)"
