# Power Station Start Rehearsal

This command is for engineers at a gas-fired power station who want to try a written startup procedure before they rely on it. It carries the procedure out on a simulated plant, with any faults that you choose, and explains every delay. If the startup can't go on, it undoes the steps to bring the plant to a safe state, which is called a *retreat*.

## Rehearse a procedure
Run `stet build` in this folder, which writes the command to tmp/main. A rehearsal then needs two files. The *plant* lists the equipment and sensors. This one has a fuel valve that needs a fan, which is its *support*, and a flame that lights while the valve is open.

    $ cat examples/burner.plant
    equipment fan   starts in 5s stops in 10s
    equipment valve starts in 2s stops in 1s relies on fan

    sensor flame reads 0
      toward 100 at 6000 per minute while valve
      toward 0 at 6000 per minute

The *procedure* gives the *target* to reach, a *safe state* to retreat to, and the steps. Each step has actions, and a way to *back out* of them in a retreat. Steps run in parallel unless `after` puts them in order.

    $ cat examples/burner.procedure
    readings stale after 5s
    startup limit 10m
    retreat limit 5m
    target flame >= 90
    safe state shut_down

    step purge
      start fan
      wait 30s
      valid for 1m
      back out stop fan

    step ignite
      after purge
      start valve
      steady flame >= 90 for 20s
      within 1m
      back out stop valve

The purge is a *preparation*, which is a step that stays valid only for a while. If it expired before `ignite` could begin, it would be repeated. The flame needs a *steady period* of 20 seconds, which starts over whenever the reading leaves its range.

The command prints a log, an account of each step's time, and a *verdict* on how the rehearsal ended. Time is simulated, so it finishes at once, and the same files always give the same log.

    $ tmp/main examples/burner.plant examples/burner.procedure
    00:00:00 purge: begins
    00:00:00 purge: starts fan
    00:00:00 purge: waiting for fan running (fan is stopped)
    00:00:00 ignite: waiting for step purge
    00:00:05 purge: waiting out 30s
    00:00:35 purge: done, and valid until 00:01:35
    00:00:35 ignite: begins
    00:00:35 ignite: starts valve
    00:00:35 ignite: waiting for valve running (valve is stopped)
    00:00:37 ignite: watching flame >= 90 for a steady 20s
    00:00:57 ignite: done

    Where the time went:
      purge
              5s  waiting for fan running
             30s  waiting out 30s
      ignite
             35s  waiting for step purge
              2s  waiting for valve running
             20s  watching flame >= 90 for a steady 20s

    Left on: fan, valve
    Reached the target at 00:00:57.

### Add a fault
A *scenario* is a third file, of faults for an instructor to cause. Each of its lines is a *cue*, which has a time and an instruction. This one puts the flame out, so `ignite` runs out of time and the plant retreats. The first ten lines of the log are as before, so `tail` skips them.

    $ cat examples/burner.scenario
    at 45s set flame 0 for 5m
    $ tmp/main examples/burner.plant examples/burner.procedure --scenario examples/burner.scenario | tail -n +11
    00:00:45 INSTRUCTOR: set flame 0 for 5m
    00:00:45 ignite: the steady period starts over, as flame is 0
    00:00:45 ignite: waiting for flame >= 90 (flame is 0)
    00:01:36 RETREAT: step ignite wasn't done within 1m
    00:01:36 ignite back-out: stops valve
    00:01:36 ignite back-out: waiting for valve stopped (valve is running)
    00:01:36 purge back-out: waiting for step ignite to back out
    00:01:37 ignite back-out: done
    00:01:37 purge back-out: stops fan
    00:01:37 purge back-out: waiting for fan stopped (fan is running)
    00:01:47 purge back-out: done

    Where the time went:
      purge
              5s  waiting for fan running
             30s  waiting out 30s
      ignite
             35s  waiting for step purge
              2s  waiting for valve running
              8s  watching flame >= 90 for a steady 20s
             51s  waiting for flame >= 90
      ignite back-out
              1s  waiting for valve stopped
      purge back-out
              1s  waiting for step ignite to back out
             10s  waiting for fan stopped

    Left on: nothing
    Retreated to the safe state shut_down at 00:01:47.

You can give `--scenario` more than once, and the files play as if they were joined in that order. A mistake in any file is refused before anything is played.

With `--speed N` the rehearsal is live, at N times real time. You can type instructions such as `trip fan` as it runs, or press Ctrl-C to abort and play the retreat out at once.

### Try a whole station
The other files in examples/ describe a whole station, with scenarios for a hot restart, a flame-out and a trip of the lube pump. In its cold start, the purge expires while the gas is still being heated, and the rotor's temperature decides how long it's warmed.

    $ tmp/main examples/station.plant examples/startup.procedure | grep -E 'expired before|again|chooses|Reached'
    00:14:05 purge: expired before ignite could begin
    00:14:05 purge: begins again
    00:28:05 warm_rotor: chooses the cold schedule, as rotor_temp is 37.293
    Reached the target at 01:52:41.

## The three kinds of file
Each file has one statement on a line, and `#` begins a comment. A line ends with LF or CR LF, and a carriage return that has text after it on its line is refused, even in a comment. Declare a name before you use it. Times look like `90s` or `1h30m`, and numbers have up to three decimal places. Where a statement takes several things, join them with `and`.

A *condition* is `SENSOR >= N`, `SENSOR <= N`, `SENSOR in N..N`, `EQUIPMENT running` or `EQUIPMENT stopped`. A reading is *fresh* if it's no older than `readings stale after`, and a condition counts only when it's *confirmed*, which means that a fresh reading meets it. A report from equipment also has to have come after its last *order* to start or stop, and agree with that order.

| Plant | |
|-|-|
| `equipment NAME starts in TIME stops in TIME [relies on SUPPORTS]` | It begins stopped, and reports every second. |
| `standby NAME for DUTY starts in TIME stops in TIME [relies on SUPPORTS]` | It takes over if the equipment named DUTY fails. Its supports have to be declared above DUTY. |
| `sensor NAME reads N [every TIME]` | It begins at that level, and reports that often, or else every second. |
| `toward N at N per minute [while EQUIPMENT…]` | The sensor above follows the first of these whose equipment is all running. |

| Procedure | |
|-|-|
| `readings stale after TIME`, `startup limit TIME`, `retreat limit TIME` | All three are required. |
| `target CONDITIONS` | These have to be true once every step is done. |
| `safe state NAME [when CONDITIONS]` | Give one or more, each with its own name. All equipment has to be stopped, except what it wants running. |
| `on retreat stop EQUIPMENT` | Stop it as soon as a retreat begins, and all that relies on it has stopped. |
| `step NAME` | This begins a step, which has the statements below. |

| Step | |
|-|-|
| `after STEPS` | Those have to be done, and unexpired. Other steps run in parallel. |
| `begin when CONDITIONS` | These have to be true to begin. |
| `hold CONDITIONS [grace TIME]` | These have to be true to begin, and until the step is done, or else retreat. A grace allows a lapse of that long. |
| `keep CONDITIONS [grace TIME]` | These have to be true to finish, and then until the step expires or the startup ends, or else retreat. It too may have a grace. |
| `valid for TIME` | The step is a preparation, which expires this long after it's done. |
| `within TIME` | Retreat if it takes longer, from when it begins. |
| `start EQUIPMENT`, `stop EQUIPMENT` | These are actions, which run in order. Each waits for the equipment to confirm. |
| `wait TIME`, `reach CONDITION`, `steady CONDITION for TIME` | These actions wait for a time, a condition or a steady period. |
| `warm by SENSOR hot 5m from 350 else cold 1h` | This action waits for a time chosen from the reading, among any number of schedules. |
| `back out ACTION`, `back out nothing` | One of these is required. A step backs out once the steps after it have. |

| Scenario: `at TIME`, and then | |
|-|-|
| `set SENSOR N [for TIME]` | This changes a level, and holds it for that long. |
| `silence NAME [for TIME]` | A sensor or equipment stops reporting, for good if there's no time. |
| `jam EQUIPMENT [for TIME]` | It stays as it is, whatever its orders, for good if there's no time. |
| `trip EQUIPMENT` | It runs down, and can't be started again. |
| `abort` | Retreat now. |

### Interlocks
An *interlock* refuses a `start` until the equipment's supports are running, and a `stop` until all that relies on it has stopped. A step doesn't begin while its first action would be refused, and its preparations are repeated if they expire meanwhile. Equipment that's already switched that way needs no order, so no interlock holds the step up.

### Standbys and drop-outs
A piece of `equipment` is a *duty*, and may have several standbys. It and they are that duty's *machines*, and one of them is *in service*, at first the equipment itself. Each has its own times, its own supports and its own place in the plant's order.

Instructions and `toward … while` name single machines. The procedure, `relies on` and `standby … for` name only duties. A duty then means its machine in service, except that `stopped`, and the wait after a stop, mean all of its machines.

A machine *drops out* when it's switched on but reports stopping or stopped since its last order, as it does if it trips or fails to start. Silence isn't a drop-out. In that second, even in a retreat, the first standby takes over that has never been in service, is confirmed stopped and has its supports confirmed running. That's a *changeover*, and it switches the failed machine off for good.

    $ tmp/main examples/standby-station.plant examples/startup.procedure --scenario examples/lube-trip.scenario | grep -iE 'change|Reached'
    01:40:01 CHANGEOVER: lube_pump is stopping, so lube_spare takes over
    Changed over: lube_pump to lube_spare at 01:40:01
    Reached the target at 01:52:41.

If no standby can take over, the machine stays on and causes a retreat, whether or not a condition names it. If a retreat is already underway, the log gets a DROP-OUT line instead. A standby may still take over later.

### Graces and dips
A `hold` or `keep` that isn't confirmed while it applies is *lost*, and causes a retreat. To put that off, end its line with a *grace* of at least a second. Each condition on the line gets that grace, and is timed by itself.

A *dip* begins in the second in which the condition would otherwise cause a retreat, even for a stale reading, and ends in the first second in which it wouldn't. The condition is lost only if a dip outlasts its grace. So `keep oil_pressure >= 1.8 grace 5s` rides out a dip of exactly 5s, and each dip gets the whole grace. Every other cause of a retreat acts at once.

A grace puts off only the retreat. During any dip, no step begins and the target isn't announced. A step gives no order, and isn't done, while its own `hold` is in one. Steps that are underway otherwise go on, and waits, warming, expiry and time limits run on.

## How a rehearsal ends
Once every step is done, the target waits for four things in turn. Its conditions have to be confirmed, all that's switched on has to be running, its sensors have to have reported since the last step was done, and no `keep` may be in a dip. If a retreat doesn't reach a safe state within its limit, the plant is *stranded*.

The exit code is 0 at the target, 1 in a safe state, 2 for bad input, 3 if the plant is stranded, and 4 if output was lost. The verdict's last line names the ending. These lines can come before it, in this order, and don't change the exit code:
- "Changed over" gives each changeover, in order.
- "Dropped out in the retreat" gives each of the log's DROP-OUT lines, in order.
- "Never played" gives each cue that was due after the ending's second, in the order of play.
- "Left on" names the equipment that's switched on, and is always there.
- "Not confirmed stopped" names any that's switched off but may still be moving. In brackets is its last report, or `stale` if it has no fresh one since its last order.

## Limits to allow for
- **A preparation is checked only when a step begins, so a later action can come after the expiry,** and the log won't say so. A step that does `start igniter` and then `start fuel_valve` opens the valve however old its purge is by then. Make `start fuel_valve` the first action of a step of its own, and name the purge in that step's `after`, since it isn't inherited from an earlier step.
- **Only the order comes before the expiry.** Equipment that's slow or jammed may follow it later, so allow for that in `valid for`, and limit it with `within`.
- **Only time spoils a preparation.** A purge still counts after another step has admitted fuel and shut it off again.
- **A preparation can be repeated after a step that follows it has begun.** That happens if it expires while another step that names it in `after` has yet to begin. So a purge can run again with the flame lit, unless it has a `hold` against that, as in examples/startup.procedure.
- **A warming schedule is chosen once,** when its action is reached, and stands whether the metal then warms or cools. To be sure of the temperature, follow `warm by` with a `reach`.
- **A changeover waits for no step, preparation or `hold`.** A standby fuel valve would open as soon as the first dropped out, however old the purge was, and even with the flame out. Give a standby only to equipment that's safe to start whenever its supports are running.
- **A changeover excuses nothing.** The duty isn't running until the standby confirms, so a `hold` or `keep` on that is lost unless its grace covers the gap, a steady period on it starts over, and what relies on it can't start. The station above rides through because it keeps `oil_pressure >= 1.8`, and not `lube_pump running`.
- **Every decision rests on what the plant has reported, and not on its true state.** The last report from a slow or silent sensor, or a silent machine, is believed until the next one comes, or until it's stale. A step can begin, a schedule be chosen or an ending be announced on that report, and a change that's over by the next one is never noticed, even in a steady period.
- **Silence by itself causes a retreat only if a `hold` or `keep` names what's silent.** If other equipment that's switched on goes stale, the target waits until it reports, or the startup limit passes.

## What's proved
`stet prove` shows that these rules hold for every plant, procedure and scenario, going by what the plant has reported. The proofs begin after the files are read, and stop before the log, the verdict and the exit code are written.

- **Beginning.** A step doesn't begin unless the steps in its `after` are done and unexpired, its `begin when` and `hold` conditions are confirmed, and the readings for its `keep` and its actions are fresh. Every other step's `hold` and `keep` that applies has to be confirmed too, even if it has a grace, and even after an order earlier in the same second. The step's first action is taken in the second that it begins, and never waits for an interlock. Its later actions can come after a preparation has expired.
- **Finishing.** A step is done in the first second in which its actions have finished, its `keep` is confirmed and none of its own `hold`s is in a dip. Expiry is counted from that second, and only doing the step again renews it.
- **Actions.** No step or back-out goes past an action that hasn't been carried out, and an action that's underway is checked every second. A `start`, `stop` or `reach` ends just when it's confirmed, and a `wait` just when its time is up.
- **Steady periods.** One ends only if its condition was confirmed in every one of its seconds, and starts over in any second that it isn't.
- **Warming.** The schedule is chosen from a fresh reading. It's the hottest one that the reading has reached, or else the coldest, and the action ends just when that time is up.
- **Interlocks.** A machine may start just when its supports are confirmed running. A support may stop just when each machine that relies on it, even a failed one, is confirmed stopped. While a machine is switched on, so is one machine of each duty that it relies on, though that one can still trip.
- **Changeovers.** A standby takes over only from a machine of its duty that has dropped out, and only if it has never been in service, is confirmed stopped and has its supports confirmed running. If one can take over, that happens before any step or retreat acts in that second. Just those two machines are switched, and the duty isn't confirmed running in that second. A duty never has two machines switched on, and a machine that has been replaced is never switched on again.
- **Drop-outs.** One that no standby covers ends a startup in that second. In a startup or a retreat, its machine is then on record, as the retreat's cause or as having dropped out in the retreat. Keeping that record until the verdict, and printing it, are only tested.
- **Lost conditions.** The startup goes no further once a second begins with an abort, a lost condition or the startup limit passed. A step gives no order while its own `hold` is unconfirmed, even within its grace, and even if that's from an order earlier in the same second. Another step's dip doesn't hold its orders back.
- **Graces.** A condition with a grace causes a retreat just when a single dip outlasts it. Each dip is timed from its own first second. It's over as soon as a second begins with the condition confirmed or no longer applying.
- **Retreat.** One begins only for an abort, a drop-out, a lost condition, or a `within` or the startup limit that has passed. Just the steps that ever began are backed out, and each waits until the steps after it have finished backing out. A retreat never turns back into a startup, and never outlasts its limit. The plant is called stranded only once that limit has passed.
- **The target.** It counts only when every step is done, all equipment that's switched on is confirmed running, and its own conditions are confirmed. Each sensor that they name has reported since the last step was done. Every `keep` that applies is confirmed too, whatever its grace, so it never counts during a dip.
- **Safe states.** One counts only when every step that began has backed out in full, each `on retreat stop` is done, its conditions are confirmed, and every machine that it doesn't want running is confirmed stopped. Each sensor that it names has reported since the retreat's work was done.
- **Equipment at an ending.** Each machine is confirmed stopped, or is on just one of the lists "Left on" and "Not confirmed stopped".

## What's only tested
`stet test --scripts` tries the rest on chosen cases, and on thousands of generated rehearsals. An auditor (src/audit.tests) checks their logs against the rules and the plant's true state, and a plain model (src/model.tests) has to have the same events in the same seconds.

- **Input.** The tests cover reading the files, the simulator and live play, and that each cue is played once on time or else listed as never played.
- **Progress.** They check that a ready step or back-out begins, each action follows the last at once, a step moves on as soon as its steady period is over, an expired preparation is repeated, and `on retreat stop` acts without delay. They also check that an ending is announced as soon as it's shown, and that the command exits.
- **Time limits.** They check that a retreat does begin when a `within` passes.
- **Choices among several.** They check that duties, standbys and drop-outs are taken in the plant's order, which condition a wait or a retreat's line names, and which safe state is named.
- **Output.** All that's printed is only tested, including the log, its totals and the verdict. test/readme.sh runs the commands on this page.

A few things that the files' readers see to are also checked at run time, and would panic if they were false. They are that a step comes only after steps above it, `start` names equipment, `start`, `stop`, `for` and `relies on` name no standby, `warm by` and `set` name a sensor, and a sensor's interval is at least a second.

To change the program, begin at `Rehearsal.play_tick` in src/rehearsal.stet, which plays one second. A new test goes in the .tests file that's named for its feature, and plays its rehearsal through src/harness.tests.
