# Reviews

## 2027-01-08, after graces (663c10b)
**No bug found.**

### What was tried
- 30,000 random rehearsals with graces, standbys, slow sensors and faults. A separate script replayed each log's orders on its own plant. It predicted every CHANGEOVER, DIP and RETREAT line, the verdict's lists and each step's total time, and checked each beginning and each interlock. All agreed. The 32 given cases match too.
- `grace` on other statements, twice, alone and as a name. Odd and huge numbers and times, keywords as names, CR LF and a byte-order mark.
- The example plant and procedure cut short at every byte, which never panicked. Files given as links, pipes and folders, a scenario given twice, the program piped into itself, and a full or closed output.
- Live play with a line typed in pieces, 300 lines in quick succession, bad bytes, a closed input and Ctrl-C.
- 10,000 steps that each keep a pump (7s), a 1,000-hour startup (6s) and 100,000 cues (0.1s). The slowest were 1,000 steps held by an interlock for two hours (10s), and 500 held for an hour by a dip, among 500 keeps (12s).

### For the owner to decide
Each of these was seen, and could mislead or hurt a user. None breaks a written rule, and README.md or NOTES.md gives most of them. "The example" is examples/station.plant with examples/startup.procedure. The worst come first.

1. **Should the target wait for a dip to end?** In the example, write `keep flame >= 50 grace 5s`, and play `at 1h52m37s set flame 0 for 1h`. It reaches the target at 01:52:41 and exits with 0, with the flame out and the fuel valve open. The log has a DIP line, but the verdict says nothing. This is the open question in NOTES.md.
2. **Should a step be done while its `hold` is in a dip?** One step has `hold flame >= 50 grace 5s` and `wait 10s`, and the next has `start valve`. With `at 7s set flame 0`, the first is done at 10s and the valve opens in that second. The flame never comes back, and there's no retreat.
3. **Should a step that's underway give orders during another step's dip?** One step has `keep flame >= 50 grace 5s`, and the next has `wait 10s`, `start valve` and `wait 1m`. With `at 7s set flame 0`, the valve opens at 10s with no flame, and the retreat begins at 12s.
4. **Should a step be able to begin in order to cure a dip?** One step has `keep oil >= 2 grace 30s`, and another has `begin when oil <= 1.9` and `start aux`, which would restore the oil. With `at 7s set oil 1`, the second never begins, as no step does in a dip, and the retreat begins at 37s. The ticket doesn't ask for that wait.
5. **Should a changeover wait for anything?** Give the example's fuel valve a standby and its flame a 5s grace, and play `at 1h set flame 0 for 1m` and `at 1h trip fuel_valve`. The standby valve opens with no flame, 40 minutes after the purge, until the retreat at 01:00:05. A duty under `on retreat stop` also changes over during a retreat, while an interlock holds up its stop.
6. **Should a later action check the step's preparations?** After a purge that's `valid for 10s`, a step with `wait 1m` and `start valve` opens the valve 50s after the expiry. The log doesn't say so.
7. **Should a fresh reading count once its sensor has gone silent?** In the example:
   - `at 1h50m silence output for 9s`, with the output set to 0 then and back to 400 after 8s, doesn't start the steady period over.
   - `at 28m set rotor_temp 420`, and a second later `silence rotor_temp for 9s` and `set rotor_temp 40`, gives cold metal the hot schedule.
   - Silencing lube_pump and oil_pressure at 1h52m35s, and tripping the pump then, still reaches the target.
8. **Should dips that follow one another add up?** With `keep oil_pressure >= 1.8 grace 5s`, the example reaches the target though the oil is at 0 for five seconds in every six, for over 80 minutes. The ticket gives each dip the whole grace.
9. **Should `set … for TIME` put the level back?** It only holds it. On a sensor with no `toward`, `set oil 1 for 3s` looks like a 3s dip, but the oil stays at 1 and outlasts a 5s grace.
10. **Should a lone CR be refused in a comment?** If examples/flame-out.scenario is saved with CR alone between its lines, all of it is read as one comment. The example then reaches the target, with no "Never played" line. Such files are rare, and one with no comment is refused.
11. **Should a jam hide a trip?** `at 1h jam lube_pump` and `at 1h trip lube_pump` leave the pump running, and the example reaches the target.
12. **Should an idle standby that goes silent strand the plant?** With examples/standby-station.plant, `at 1m silence lube_spare` and `at 30m abort` end STRANDED, though the standby never ran.
13. **Should a step that can never go on be reported sooner?** Two short-lived preparations that keep missing each other, or a `start` that another branch's `stop` has overridden, wait until the startup limit.
