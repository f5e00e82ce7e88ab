# Power Station Start Rehearsal

Rehearses a written startup procedure against a simulated plant. It runs branches in parallel, picks warming times from temperature, repeats preparations that expire, and retreats when a condition is lost. It logs each delay as it begins, and ends with an account of where every step's time went.

    stet build
    tmp/main examples/station.plant examples/startup.procedure
    tmp/main examples/station.plant examples/startup.procedure --scenario examples/hot-restart.scenario
    tmp/main examples/station.plant examples/startup.procedure --scenario examples/flame-out.scenario
    tmp/main examples/station.plant examples/startup.procedure --speed 120

The first of those logs lines such as these:

    00:06:05 purge: done, and valid until 00:14:05
    00:14:05 purge: expired before ignite could begin
    00:14:05 purge: begins again
    00:17:04 ignite: waiting for step purge, which expired, to be repeated
    00:28:05 warm_rotor: chooses the cold schedule, as rotor_temp is 37.293

Time is simulated a second at a time, so a rehearsal ends at once, and the same files always give the same log. With `--speed N` it's live, at N times real time: type instructions such as `trip lube_pump` as it runs, or press Ctrl-C to abort and play the retreat out at once.

The exit code is 0 at the target, 1 in a safe state, 2 for bad input, 3 if the plant is *stranded* because the retreat couldn't reach a safe state in time, and 4 if output was lost.

## The files
Each has one statement on a line, and `#` begins a comment. Declare a name before you use it. Times look like `90s` or `1h30m`, and numbers have up to three decimal places. A condition is `SENSOR >= N`, `SENSOR <= N`, `SENSOR in N..N`, `EQUIPMENT running` or `EQUIPMENT stopped`. Where a statement takes several things, join them with `and`.

| Plant | |
|-|-|
| `equipment NAME starts in TIME stops in TIME [relies on SUPPORTS]` | It begins stopped, and reports every second. |
| `sensor NAME reads N [every TIME]` | Its first level, and how often it reports. |
| `toward N at N per minute [while EQUIPMENT…]` | The sensor above follows the first of these whose equipment is all running. |

| Procedure | |
|-|-|
| `readings stale after TIME`, `startup limit TIME`, `retreat limit TIME` | All three are required. |
| `target CONDITIONS` | What has to be true once every step is done. |
| `safe state NAME [when CONDITIONS]` | One or more. Equipment that it doesn't mention has to be stopped. |
| `on retreat stop EQUIPMENT` | Stop it as soon as a retreat begins, and all that relies on it has stopped. |
| `step NAME` | Begins a step, which has the statements below. |

| Step | |
|-|-|
| `after STEPS` | Those have to be done, and unexpired. Other steps run in parallel. |
| `begin when CONDITIONS` | True to begin. |
| `hold CONDITIONS` | True to begin, and until the step is done, or else retreat. |
| `keep CONDITIONS` | True to finish, and then until the step expires or the startup ends, or else retreat. |
| `valid for TIME` | The step is a preparation, which expires this long after it's done. |
| `within TIME` | Retreat if it takes longer, from when it begins. |
| `start EQUIPMENT`, `stop EQUIPMENT` | Actions, which run in order. These wait for the equipment to confirm. |
| `wait TIME`, `reach CONDITION`, `steady CONDITION for TIME` | Actions that wait. |
| `warm by SENSOR hot 5m from 350 else cold 1h` | An action that waits for a time chosen from the reading, among any number of schedules. |
| `back out ACTION`, `back out nothing` | Required. A step backs out once the steps after it have. |

| Scenario: `at TIME`, and then | |
|-|-|
| `set SENSOR N [for TIME]` | Changes a level, and holds it for that long. |
| `silence NAME [for TIME]` | A sensor or equipment stops reporting, for good if there's no time. |
| `jam EQUIPMENT [for TIME]` | It ignores its orders, for good if there's no time. |
| `trip EQUIPMENT` | It runs down, and can't be started again. |
| `abort` | Retreat now. |

## Interlocks and preparations
An interlock refuses a `start` until the equipment's supports are running, and a `stop` until all that relies on it has stopped. A step whose first action is a `start` or `stop` doesn't begin while that order would be refused, and its preparations are repeated if they expire meanwhile. Equipment that's already switched that way needs no order, so no interlock holds the step up.

**A preparation is checked only when the step begins, so a later action can come after the expiry,** and the log won't say so. A step that does `start igniter` and then `start fuel_valve` opens the valve whenever the igniter and the interlock allow, however old its purge is by then. To avoid that, make the order that needs the preparation the first action of a step of its own. Name the preparation in that step's own `after`, since it isn't inherited from an earlier step:

    step spark
      start igniter
      back out stop igniter

    step admit_fuel
      after spark and purge
      start fuel_valve
      back out stop fuel_valve

It's the order that comes before the expiry. Equipment that's slow or jammed may follow it later, so allow for that in `valid for`, and limit it with `within`.

## What's proved
- A step doesn't begin unless the steps that it comes after are done and unexpired, and fresh readings meet its `begin when` and `hold` conditions. Its first action is taken in the second that it begins, and is never left waiting for an interlock.
- A steady period starts over whenever it sees a reading that's stale or out of range, and is never accepted with one inside it. That it looks every second is only tested.
- A support is switched off only when everything that relies on it is switched off, and has freshly reported since then that it has stopped. Nothing is ever switched on while its support is switched off.
- For a given temperature, the schedule is the hottest one that it has reached, or else the coldest. Passing it a fresh reading, and waiting out the time, are only tested.
- A startup doesn't continue past a second that begins with a `hold` or `keep` lost or stale, and a retreat never turns back into a startup.
- A rehearsal ends at the target or in a safe state only when fresh readings meet all of its conditions.

The rest is only tested: reading the files, the simulator, that ready steps do begin and expired ones are repeated, that the readings a step's actions use are fresh when it begins, the order of a retreat, that a rehearsal ends, the log and its totals, and live play. src/audit.tests checks generated procedures and faults against the plant's true state, second by second.
