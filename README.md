# Power Station Start Rehearsal

Rehearses a written startup procedure against a simulated plant. It runs branches in parallel, picks warming times from temperature, repeats preparations that expire, and retreats when a condition is lost. It logs each delay as it begins, and ends with an account of where every step's time went, and a verdict.

    stet build
    tmp/main examples/station.plant examples/startup.procedure
    tmp/main examples/station.plant examples/startup.procedure --scenario examples/hot-restart.scenario
    tmp/main examples/station.plant examples/startup.procedure --scenario examples/flame-out.scenario
    tmp/main examples/station.plant examples/startup.procedure --speed 120

The first of those logs lines such as these:

    00:06:05 purge: done, and valid until 00:14:05
    00:14:05 purge: expired before ignite could begin
    00:14:05 purge: begins again
    00:17:04 ignite: waiting for step purge, which expired, to be repeated
    00:28:05 warm_rotor: chooses the cold schedule, as rotor_temp is 37.293

A verdict looks like this:

    Never played: at 1h40m set flame 0 for 10s
    Left on: cooling_water, lube_pump, gas_heater, gas_turbine
    Not confirmed stopped: fuel_valve (running)
    STRANDED at 01:31:01: the retreat didn't end in a safe state within 1h.

- "Changed over" comes first, once for each time that a standby took over, in order. It doesn't change the exit code.
- "Dropped out in the retreat" comes next, once for each of the log's DROP-OUT lines, in order. It doesn't change the exit code.
- "Never played" lists each cue that was due after the ending's second, in the order in which they would have been played. It doesn't change the exit code.
- "Left on" names the equipment that's switched on.
- "Not confirmed stopped" follows, at any ending, if some is switched off but isn't confirmed stopped. In brackets is its last report, or `stale` if it has none, or that report is too old or predates its last order. Both lists are in the plant's order.

Give `--scenario` more than once to play several, as if the files were joined in that order. A mistake in any of them is refused before anything is played.

Time is simulated a second at a time, so a rehearsal ends at once, and the same files always give the same log. With `--speed N` it's live, at N times real time: type instructions such as `trip lube_pump` as it runs, or press Ctrl-C to abort and play the retreat out at once.

The exit code is 0 at the target, 1 in a safe state, 2 for bad input, 3 if the plant is *stranded* because the retreat couldn't reach a safe state in time, and 4 if output was lost.

## The files
Each has one statement on a line, and `#` begins a comment. A line ends with LF or CR LF, and a carriage return that has text after it on its line is refused, even in a comment. Declare a name before you use it. Times look like `90s` or `1h30m`, and numbers have up to three decimal places. A condition is `SENSOR >= N`, `SENSOR <= N`, `SENSOR in N..N`, `EQUIPMENT running` or `EQUIPMENT stopped`. Equipment counts as running or stopped only once it has confirmed its last order, so a `hold` or `keep` is lost when its equipment is ordered the other way. Where a statement takes several things, join them with `and`.

| Plant | |
|-|-|
| `equipment NAME starts in TIME stops in TIME [relies on SUPPORTS]` | It begins stopped, and reports every second. |
| `standby NAME for DUTY starts in TIME stops in TIME [relies on SUPPORTS]` | Equipment that takes over if DUTY fails. Its supports have to be declared above DUTY. |
| `sensor NAME reads N [every TIME]` | Its first level, and how often it reports. |
| `toward N at N per minute [while EQUIPMENT…]` | The sensor above follows the first of these whose equipment is all running. |

| Procedure | |
|-|-|
| `readings stale after TIME`, `startup limit TIME`, `retreat limit TIME` | All three are required. |
| `target CONDITIONS` | What has to be true once every step is done. After these, it waits for all equipment that's switched on to be running, in the plant's order, and then for each `keep` that's in a dip, in the procedure's order. |
| `safe state NAME [when CONDITIONS]` | One or more, each with its own name. Every machine has to be stopped, except those that it wants running. |
| `on retreat stop EQUIPMENT` | Stop it as soon as a retreat begins, and all that relies on it has stopped. |
| `step NAME` | Begins a step, which has the statements below. |

| Step | |
|-|-|
| `after STEPS` | Those have to be done, and unexpired. Other steps run in parallel. |
| `begin when CONDITIONS` | True to begin. |
| `hold CONDITIONS [grace TIME]` | True to begin, and until the step is done, or else retreat. A grace rides out a short dip. |
| `keep CONDITIONS [grace TIME]` | True to finish, and then until the step expires or the startup ends, or else retreat. It too may have a grace. |
| `valid for TIME` | The step is a preparation, which expires this long after it's done. |
| `within TIME` | Retreat if it takes longer, from when it begins. |
| `start EQUIPMENT`, `stop EQUIPMENT` | Actions, which run in order. These wait for the equipment to confirm. |
| `wait TIME`, `reach CONDITION`, `steady CONDITION for TIME` | Actions that wait. |
| `warm by SENSOR hot 5m from 350 else cold 1h` | An action that waits for a time chosen from the reading, among any number of schedules. |
| `back out ACTION`, `back out nothing` | Required. A step backs out once the steps after it have. |

| Scenario: `at TIME`, and then | |
|-|-|
| `set SENSOR N [for TIME]` | Changes a level, and holds it for that long. |
| `silence NAME [for TIME]` | A sensor or equipment stops reporting, for good if there's no time. |
| `jam EQUIPMENT [for TIME]` | It stays as it is, whatever its orders, for good if there's no time. |
| `trip EQUIPMENT` | It runs down, and can't be started again. |
| `abort` | Retreat now. |

## Interlocks and preparations
An interlock refuses a `start` until the equipment's supports are running, and a `stop` until all that relies on it has stopped. A step whose first action is a `start` or `stop` doesn't begin while that order would be refused, and its preparations are repeated if they expire meanwhile. Equipment that's already switched that way needs no order, so no interlock holds the step up.

**A preparation is checked only when the step begins, so a later action can come after the expiry,** and the log won't say so. A step that does `start igniter` and then `start fuel_valve` opens the valve whenever the igniter and the interlock allow, however old its purge is by then. To avoid that, make the order that needs the preparation the first action of a step of its own. Name the preparation in that step's own `after`, since it isn't inherited from an earlier step:

    step spark
      start igniter
      back out stop igniter

    step admit_fuel
      after spark and purge
      start fuel_valve
      back out stop fuel_valve

It's the order that comes before the expiry. Equipment that's slow or jammed may follow it later, so allow for that in `valid for`, and limit it with `within`.

There are three more limits to allow for:
- **Only time spoils a preparation.** A purge still counts after another step has admitted fuel and shut it off again.
- **A preparation can be repeated after a step that follows it has begun.** That happens if it expires while another step that names it in `after` has yet to begin. So a purge can run again with the flame lit, unless it has a `hold` against that, as the example's does.
- **A warming schedule stands even if the metal then cools.** It's chosen once. To be sure of the temperature, follow `warm by` with a `reach`, as the example does.

## Standbys
A piece of `equipment` is a *duty*, and may have several standbys. It and they are that duty's *machines*, and one of them is *in service*, at first the equipment itself. A standby has its own times, its own supports and its own place in the plant's order.

Scenarios, typed instructions and `toward … while` name single machines. The procedure, `relies on` and `for` name only duties:
- `start`, `stop`, `on retreat stop`, `running` and a support mean the machine that's in service at that moment.
- `stopped`, and the wait after a stop, mean all of the duty's machines.
- The log names the machine concerned. Only the heading `DUTY cutoff` keeps the duty's name.

A machine *drops out* when it's switched on but reports stopping or stopped since its last order, as it does if it trips or fails to start. Silence isn't a drop-out. In that second, even in a retreat, the first of the duty's standbys takes over that has never been in service, is confirmed stopped and has its supports confirmed running. The failed machine is switched off for good. If no standby can take over, the machine stays on and causes a retreat, though one may still take over later.

With the first station, a trip of the lube pump causes a retreat. The second has a standby that starts in 2s, and the same procedure rides through:

    tmp/main examples/standby-station.plant examples/startup.procedure --scenario examples/lube-trip.scenario

    01:40:00 INSTRUCTOR: trip lube_pump
    01:40:01 CHANGEOVER: lube_pump is stopping, so lube_spare takes over
    …
    Changed over: lube_pump to lube_spare at 01:40:01
    Left on: cooling_water, lube_spare, vacuum_pump, gas_heater, gas_turbine, fuel_valve, warming_steam, steam_turbine, breaker
    Reached the target at 01:52:41.

**A changeover waits for no step, preparation or `hold`.** A standby fuel valve would open as soon as the first dropped out, however old the purge was, and even with the flame out. Give a standby only to equipment that's safe to start whenever its supports are running.

It excuses nothing either. The duty isn't running until the standby confirms, so a `hold` or `keep` on its running is lost unless its grace covers that, a steady period on that starts over, and what relies on it can't start. The example rides through because it keeps `oil_pressure >= 1.8`, which depends on that reading alone, and not `lube_pump running`.

## Drop-outs in a retreat
A machine that drops out in a retreat is reported in the first second in which no standby takes over, even the retreat's first or last. In the example, `at 1h40m abort` and `at 1h41m trip lube_pump` give these lines:

    01:41:01 DROP-OUT: lube_pump is stopping, though it's switched on
    …
    Dropped out in the retreat: lube_pump at 01:41:01

Each machine is reported once at most, and never if the RETREAT line gives its drop-out as the cause. Several that drop out together are taken in the plant's order, for the RETREAT line too. The log's lines come straight after the second's changeovers and any RETREAT line. They change no order, time or exit code.

## Graces
A `hold` or `keep` line may end with `grace TIME`, of at least a second. Each condition on the line gets that grace, and is timed by itself. No other statement takes one.

A *dip* begins in the second in which the condition would otherwise cause a retreat, for any reason, even a stale reading. It ends in the first second in which the condition wouldn't. If it hasn't ended when TIME has passed, the retreat begins in that second, for the reason that's true then. So a 5s grace rides out a dip of exactly 5s, and each dip gets the whole grace. Every other cause of a retreat acts at once, including a drop-out that no standby covers.

If the standby lube pump above took 4s to start, the oil pressure would be low for a second, and the station would shut down. With `keep oil_pressure >= 1.8 grace 5s` it rides through:

    01:40:01 CHANGEOVER: lube_pump is stopping, so lube_spare takes over
    01:40:04 DIP: step lubrication lacks oil_pressure >= 1.8, as oil_pressure is 1.7
    01:40:05 DIP: step lubrication has oil_pressure >= 1.8 again, after 1s

These lines come after the second's changeovers and before the steps' lines, in the procedure's order. There are none in or after the second in which a retreat begins.

A grace puts off only the retreat. During any dip, no step begins and the target isn't announced. A step gives no order, and isn't done, while its own `hold` is in one, whatever caused that. After its actions and its `keep`, it waits for the first such `hold`, and its `valid for` counts from when it's done. Steps that are underway otherwise go on, and waits, warming, expiry and time limits run on.

A dip is forgotten without a line when a `keep`'s step expires, or a retreat begins.

## What's proved
A reading is *fresh* if it's no older than `readings stale after`, and a condition is *confirmed* if a fresh reading meets it. A report from equipment also has to have come after that equipment's last order, and agree with it. A duty is confirmed running if its machine in service is, and stopped if all of its machines are. A `hold` or `keep` is *lost* if it isn't confirmed while it applies, and has no grace or has outlasted it.

- **Beginning.** A step doesn't begin unless the steps in its `after` are done and unexpired, its `begin when` and `hold` conditions are confirmed, and the readings for its `keep` and its actions are fresh. Every other step's `hold` and `keep` that applies has to be confirmed too, even if it has a grace, and even after an order earlier in the same second. The step's first action is taken in the second that it begins, and never waits for an interlock. Its later actions can come after a preparation has expired.
- **Finishing.** A step is done in the first second in which its actions have finished, its `keep` is confirmed and none of its own `hold`s is in a dip. Expiry is counted from that second, and only doing the step again renews it.
- **Actions.** No step or back-out goes past an action that hasn't been carried out, and an action that's underway is checked every second. A `start`, `stop` or `reach` ends just when it's confirmed, and a `wait` just when its time is up.
- **Steady periods.** One ends only if its condition was confirmed in every one of its seconds, and starts over in any second that it isn't.
- **Warming.** The schedule is chosen from a fresh reading. It's the hottest one that the reading has reached, or else the coldest, and the action ends just when that time is up.
- **Interlocks.** A machine may start just when its supports are confirmed running. A support may stop just when each machine that relies on it, even a failed one, is confirmed stopped. While a machine is switched on, so is one machine of each duty that it relies on, though that one can still trip.
- **Changeovers.** A standby takes over only from a machine of its duty that has dropped out, and only if it has never been in service, is confirmed stopped and has its supports confirmed running. If one can take over, that happens before any step or retreat acts in that second. Just those two machines are switched, and the duty isn't confirmed running in that second. A duty never has two machines switched on, and a machine that has been replaced is never switched on again.
- **Drop-outs.** One that no standby covers ends a startup in that second. In a startup or a retreat, its machine is then on record, as the retreat's cause or as having dropped out in the retreat. Keeping that record until the verdict, and printing it, are only tested.
- **Lost conditions.** The startup goes no further once a second begins with an abort, a lost condition or the startup limit passed. A step gives no order while its own `hold` is unconfirmed, even within its grace, and even if that's from an order earlier in the same second. Another step's dip doesn't hold its orders back.
- **Graces.** A condition with a grace causes a retreat just when a single dip outlasts it. Each dip is timed from its own first second. It's over as soon as a second begins with the condition confirmed or no longer applying.
- **Retreat.** One begins only for an abort, a drop-out, a lost condition, or a `within` or the startup limit that has passed. Just the steps that ever began are backed out, and each waits until the steps after it have finished backing out. A retreat never turns back into a startup, and never outlasts its limit. The plant is called stranded only once that limit has passed.
- **The target.** It counts only when every step is done, all equipment that's switched on is confirmed running, and its own conditions are confirmed. Each sensor that they name has reported since the last step was done. Every `keep` that applies is confirmed too, whatever its grace, so it never counts during a dip.
- **Safe states.** One counts only when every step that began has backed out in full, each `on retreat stop` is done, its conditions are confirmed, and every machine that it doesn't want running is confirmed stopped. Each sensor that it names has reported since the retreat's work was done.
- **Equipment at an ending.** Each machine is confirmed stopped, or is on just one of the lists "Left on" and "Not confirmed stopped".

The proofs begin after the files are read, and stop before the log, the verdict and the exit code are written.

**They're about what the plant has reported, and not its true state.** The last report from a slow or silent sensor, or a silent machine, is believed until the next one comes, or until it's stale. A step can begin, a schedule be chosen or an ending be announced on that report, and a change that's over by the next one is never noticed, even in a steady period. Silence by itself causes a retreat only if a `hold` or `keep` names what's silent. If other equipment that's switched on goes stale, the target waits until it reports, or the startup limit passes.

## What's only tested
- **Input:** reading the files, the simulator and live play, and that each line of a scenario is played once on time or else listed as never played.
- **That things go ahead when they can:** a ready step or back-out begins, each action follows the last at once, a step moves on as soon as its steady period is over, an expired preparation is repeated, and `on retreat stop` acts without delay. Also that an ending is announced as soon as it's shown, and that the command exits.
- **One cause of a retreat:** that one does begin when a `within` passes.
- **Choices among several:** that duties, standbys and drop-outs are taken in the plant's order, which condition a wait or a retreat's line names, and which safe state is named.
- **All that's printed:** the log with its "DIP" and "DROP-OUT" lines, the machines that it names and its totals, and the verdict with its "Changed over" and "Dropped out" lines, the order of its lists and the words in brackets.

The main tests are these:
- src/audit.tests plays generated procedures and faults, with every kind of step statement and instruction, with and without graces, on plants with and without standbys. It checks each line of the log, and the verdict's changeovers, drop-outs and lists of equipment, against the rules, from the plant's true state.
- src/model.tests plays them on a plain model too, and expects the same events in the same seconds, and a line as each `wait` and `steady` begins.
- src/reports.tests tries each statement that takes a condition on a report that an order contradicts.
- src/standby.tests tries what a duty's name means in a procedure, and src/changeover.tests has whole logs of changeovers. src/drop_outs.tests tries drop-outs in a retreat.
- src/dips.tests tries a dip beside each of the other rules, and src/grace.tests has whole logs of dips.
- src/verdict.tests plays generated scenarios, and accounts for each of their cues. src/main.tests compares several files with the same ones joined.

A few things that the files' readers see to are also checked at run time, and would panic: that a step comes only after steps above it, that `start` names equipment, that `start`, `stop`, `for` and `relies on` name no standby, that `warm by` and `set` name a sensor, and that a sensor's interval is at least a second.
