# Notes

## Rules that must always hold
1. A step never starts on an expired preparation or a stale reading. Its first action is never taken on an expired preparation, or while a condition to begin is false or stale.
2. A steady period starts over whenever its reading leaves the allowed range.
3. Until every machine that relies on a duty has stopped, even a failed one, one of that duty's machines stays switched on.
4. Metal never gets a warming schedule that's meant for hotter metal than it reads when the schedule is chosen.
5. When a condition with no grace is lost, no step starts after it, and the retreat begins in that second, or in the next if it was lost to an order. One with a grace begins a dip then instead, and causes a retreat just when a single dip outlasts its grace.
6. During a dip, no step starts and the target is never announced. No step is done during a dip of its own `hold`.
7. A rehearsal always ends, and reports the target or a safe state only if the plant has reported that it's in it. No sensor's reading from before the last step or back-out was done counts toward that.
8. The target is never announced unless everything that's switched on is confirmed running.
9. At every ending, each piece of equipment is confirmed stopped, or is named on exactly one of "Left on" and "Not confirmed stopped".
10. Every cue of every scenario is either played once or listed once as never played.
11. A duty never has two machines switched on, and none is switched on again once a standby has taken over from it.
12. Every machine that drops out is named in a CHANGEOVER, RETREAT or DROP-OUT line.
13. Every second that a step spends waiting has a stated reason.

## Other rules

### Steps
- Within a second, steps take their turns from the top of the file, and from the bottom in a retreat. If two give opposite orders, in one second or not, the later order stands, and a step whose order hadn't been confirmed waits without giving it again.
- Ranges include their ends, and work may take exactly its time limit, but a preparation has expired at exactly its `valid for`.
- An expired preparation that's still needed is repeated at once. Expiry stops no equipment, and the step isn't backed out first. Repeats aren't timed to line up, so two short-lived preparations can keep missing each other until the startup limit.
- The readings that have to be fresh for a step to begin leave out its back-out's. A `stop` uses those of all the duty's machines, and a `start` just that of the one in service.
- A step that an interlock keeps from beginning, or from beginning again, is like any other that has yet to begin. Its `within` isn't running, its `hold` causes no retreat, and it's backed out only if it began earlier.

### Conditions
- An order against a condition leaves it unconfirmed at once, for every statement, even if the equipment is jammed or silent and its report still meets the condition. But the retreat or dip comes only in the next second, and only if the `hold` or `keep` still applies then. So in the second of the order, a step that holds the condition can still be done, and one that's underway and doesn't hold it can still give an order.
- A grace confirms nothing. A step still needs its `hold` to begin and its `keep` to be done, and not even a step that would cure a dip begins during it.

### Standbys and drop-outs
- Changeovers come before all else in a second, even an abort, a cutoff or the retreat limit. A standby that's passed over can still take over at a later drop-out.
- An idle standby that has gone silent holds its own supports on until it's confirmed stopped.
- A dip on a duty is one dip, whichever machines it passes through.
- The log names the machine concerned in that second, and only the heading `DUTY cutoff` keeps the duty's name. For `DUTY stopped`, that's the first machine that isn't confirmed stopped, or else the one in service.
- A machine gets a DROP-OUT line in the first second of a retreat in which no standby covers its drop-out, even the retreat's first or last. It gets one at most, and none if the RETREAT line gives it as the cause. The line changes no order or time, and stays in the verdict even if the machine recovers or a standby takes over later.
- Machines that drop out together are taken in the plant's order. The RETREAT line gives the first, unless there's an abort in that second.
- A steady period on `DUTY stopped` ends only once each of its machines has reported at the period's end.

### Retreats and endings
- A step backs out in full if it ever began, and no action is ever skipped. One that's stuck holds up the steps before it, but not other branches or `on retreat stop`. If that strands the plant, its support equipment stays on, and the log says what it was waiting for.
- Equipment is cut off once, however often `on retreat stop` names it.
- A safe state waits first for its own conditions, and then for each machine that it doesn't want running to stop, in the plant's order. If several hold, the first is named. An undeclared state is never called safe.

### The log
- Each `wait` and `steady` is logged as it begins, in a back-out too, even if the line before had the same words. Equal ones share a total.
- When several things hold a step up, the second is charged to the first: `after`, then `begin when`, then `hold`, then other stale readings, then an interlock on its first action, then another step's `hold` or `keep` that's in a dip or has just been ordered the other way.
- A step that has begun waits for its actions, then its `keep`, and then its first `hold` that's in a dip. The target and the verdict take equipment in the plant's order, and the target takes dips in the procedure's.
- After a second's instructions and changeovers come its DIP lines, in the procedure's order, or else its RETREAT and DROP-OUT lines, and then the steps' lines.
- A dip that outlasts its grace is given the reason that's true then. A dip ends without a line if a `keep`'s step expires or a retreat begins, and none is logged from that retreat's first second on.

### Files and instructions
- A step or a safe state may have the same name as a standby, as it may any other equipment's.
- A line that can never take effect, such as a `toward … while` below a plain `toward`, is accepted. At most it shows as a wait that runs out.
- `#` begins a comment even in the middle of a word.
- A carriage return counts as a space if only white space follows it on its line, or if it's in a typed instruction.
- A new `set`, `silence` or `jam` replaces an earlier one of its kind on the same name.
- `set … for TIME` only holds the level, and doesn't put the old one back. A sensor with no `toward` stays where it was set.
- A jam holds equipment even when it trips. It runs down only once the jam ends.
- Suspending a live rehearsal doesn't pause it. Once resumed, it plays the missed time at once.
- A mistyped live instruction is reported and ignored. The end of standard input doesn't end a live rehearsal.
