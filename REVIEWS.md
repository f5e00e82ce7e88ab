# Reviews

## 2027-01-08, after graces (663c10b)
**No bug found.**

### What was tried
- 30,000 random rehearsals with graces, standbys, slow sensors and faults. A separate script replayed each log's orders on its own plant. It predicted every CHANGEOVER, DIP and RETREAT line, the verdict's lists and each step's total time, and checked each beginning and each interlock. All agreed. The 32 given cases match too.
- `grace` on other statements, twice, alone and as a name. Odd and huge numbers and times, keywords as names, CR LF and a byte-order mark.
- The example plant and procedure cut short at every byte, which never panicked. Files given as links, pipes and folders, a scenario given twice, the program piped into itself, and a full or closed output.
- Live play with a line typed in pieces, 300 lines in quick succession, bad bytes, a closed input and Ctrl-C.
- 10,000 steps that each keep a pump (7s), a 1,000-hour startup (6s) and 100,000 cues (0.1s). The slowest were 1,000 steps held by an interlock for two hours (10s), and 500 held for an hour by a dip, among 500 keeps (12s).

### For the owner to decide
Each of these was seen, and could mislead or hurt a user. None breaks a written rule, and README.md or NOTES.md gives most of them. "The example" is examples/station.plant with examples/startup.procedure. The worst come first.

1. **Should the target wait for a dip to end?** In the example, write `keep flame >= 50 grace 5s`, and play `at 1h52m37s set flame 0 for 1h`. It reaches the target at 01:52:41 and exits with 0, with the flame out and the fuel valve open. The log has a DIP line, but the verdict says nothing. This is the open question in NOTES.md.
2. **Should a step be done while its `hold` is in a dip?** One step has `hold flame >= 50 grace 5s` and `wait 10s`, and the next has `start valve`. With `at 7s set flame 0`, the first is done at 10s and the valve opens in that second. The flame never comes back, and there's no retreat.
3. **Should a step that's underway give orders during another step's dip?** One step has `keep flame >= 50 grace 5s`, and the next has `wait 10s`, `start valve` and `wait 1m`. With `at 7s set flame 0`, the valve opens at 10s with no flame, and the retreat begins at 12s.
4. **Should a step be able to begin in order to cure a dip?** One step has `keep oil >= 2 grace 30s`, and another has `begin when oil <= 1.9` and `start aux`, which would restore the oil. With `at 7s set oil 1`, the second never begins, as no step does in a dip, and the retreat begins at 37s. The ticket doesn't ask for that wait.
5. **Should a changeover wait for anything?** Give the example's fuel valve a standby and its flame a 5s grace, and play `at 1h set flame 0 for 1m` and `at 1h trip fuel_valve`. The standby valve opens with no flame, 40 minutes after the purge, until the retreat at 01:00:05. A duty under `on retreat stop` also changes over during a retreat, while an interlock holds up its stop.
6. **Should a later action check the step's preparations?** After a purge that's `valid for 10s`, a step with `wait 1m` and `start valve` opens the valve 50s after the expiry. The log doesn't say so.
7. **Should a fresh reading count once its sensor has gone silent?** In the example:
   - `at 1h50m silence output for 9s`, with the output set to 0 then and back to 400 after 8s, doesn't start the steady period over.
   - `at 28m set rotor_temp 420`, and a second later `silence rotor_temp for 9s` and `set rotor_temp 40`, gives cold metal the hot schedule.
   - Silencing lube_pump and oil_pressure at 1h52m35s, and tripping the pump then, still reaches the target.
8. **Should dips that follow one another add up?** With `keep oil_pressure >= 1.8 grace 5s`, the example reaches the target though the oil is at 0 for five seconds in every six, for over 80 minutes. The ticket gives each dip the whole grace.
9. **Should `set … for TIME` put the level back?** It only holds it. On a sensor with no `toward`, `set oil 1 for 3s` looks like a 3s dip, but the oil stays at 1 and outlasts a 5s grace.
10. **Should a lone CR be refused in a comment?** If examples/flame-out.scenario is saved with CR alone between its lines, all of it is read as one comment. The example then reaches the target, with no "Never played" line. Such files are rare, and one with no comment is refused.
11. **Should a jam hide a trip?** `at 1h jam lube_pump` and `at 1h trip lube_pump` leave the pump running, and the example reaches the target.
12. **Should an idle standby that goes silent strand the plant?** With examples/standby-station.plant, `at 1m silence lube_spare` and `at 30m abort` end STRANDED, though the standby never ran.
13. **Should a step that can never go on be reported sooner?** Two short-lived preparations that keep missing each other, or a `start` that another branch's `stop` has overridden, wait until the startup limit.

## 2027-01-08, a second look (3172716)
**One small bug, in the log.** No wrong order or verdict was found.

### The bug: a wait isn't logged when it follows one of the same length
**Input.** In examples/startup.procedure, add these lines after `start steam_turbine`, and rehearse it on examples/station.plant:

    wait 10m
    reach rotor_temp >= 350
    wait 10m

**The right answer.** The second wait begins at 01:42:05, so the log should have `01:42:05 roll_steam: waiting out 10m`. README.md says that it "logs each delay as it begins", and with `wait 11m` as the second wait there is a line then.

**What it did.** It logged nothing for the second wait, so a 10-minute wait seems to take 20:

    01:32:05 roll_steam: waiting out 10m
    01:52:05 roll_steam: done

The same happens with no `reach` between the waits, and with two equal `steady` actions in a row. The timing and the totals under "Where the time went" are right.

### What was tried
- 40,000 random rehearsals against a separate script, for what the last review's didn't predict: the second of each beginning, order, warming choice, restarted steady period, expiry, repeat and back-out. It also checked each stop of a support against the plant's true state. All agreed. They had slow sensors and every kind of instruction, but no standbys, cutoffs, `begin when`, `hold`, `keep` or `within`.
- The example aborted in each of its 6,762 seconds, and 7,503 single trips, 40s jams and 40s silences spread over the standby station's startup. None was stranded or panicked.
- 200 live rehearsals with typed instructions, ended by SIGINT or SIGTERM. Each gave the same log when replayed as a scenario. Also a real terminal with Ctrl-D, Ctrl-S and a second Ctrl-C, speeds too high to keep up with, and mistaken options.
- Preparations that are chained or shared, back-outs in the wrong order, steps named like the log's headings, and files in Latin-1 or UTF-16.
- A jammed retreat through a chain of 1,000 supports (4s), 1,000 preparations repeated for three hours (1s), a step with 10,000 actions (under 1s), and an hour's wait for 101 safe states on 1,000 machines (16s).

### For the owner to decide
Each was seen, and none breaks a written rule. They're numbered on from the last review's, with the worst first.

14. **Should a trip during a retreat be reported?** In the example, play `at 1h40m abort` and `at 1h41m trip lube_pump`. The gas turbine turns for over 24 minutes with no oil, and the verdict is an ordinary safe state. The log echoes the instruction, but never says that the pump dropped out.
15. **Should anything but time spoil a preparation?** In the example, put a step between purge and ignite that opens the fuel valve for 30s and closes it. Ignite then begins on the old purge. `keep fuel_valve stopped` on the purge is no cure, since ignition itself then causes a retreat.
16. **Should a preparation be repeated once a step after it has begun?** In the example, give roll_steam `after warm_rotor and purge`, and remove the purge's `hold`. The purge runs five more times with the flame lit, and the target is reached. With `stop fuel_valve` in place of the `hold`, the first repeat puts the flame out.
17. **Should a warming schedule be chosen again if the metal cools?** Add `at 17m set rotor_temp 40` to examples/hot-restart.scenario. The 5m hot schedule ends with the rotor at 59.5, and only the example's `reach` keeps the steam turbine from starting. NOTES.md says that a schedule is chosen once, but also that cold metal never gets a hotter one.
18. **Should a line that can never take effect be refused?** Each of these is accepted, and shows only as a wait that runs out:
    - `safe state … when gas_turbine running`, without its supports named too. It wants them stopped, so the plant is stranded.
    - A `toward … while` below a plain `toward`.
    - A `steady` on a sensor that reports every 30s, with readings stale after 10s, even for a period of 3s.
19. **Should `#` begin a comment in the middle of a word?** `at 1h trip lube_pump#2` trips lube_pump, where any other unknown name is refused.
20. **Should suspending a live rehearsal pause it?** Once resumed, it plays all the missed time at once, even to the ending, so the instructor can't act in it.

## 2027-01-08, the owner's answers
None of the above is open. The ticket "Five things that a rehearsal lets pass" answers yes to questions 1, 2, 10 and 14, and has the unlogged wait mended. The other questions are settled as the program behaves, and README.md or NOTES.md gives each of those rules.
