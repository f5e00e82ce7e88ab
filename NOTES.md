# Notes

## Rules that must always hold
1. A step never starts on an expired preparation or a stale reading. Its first action is never taken on an expired preparation, or while a condition to begin is false or stale.
2. A steady period starts over whenever its reading leaves the allowed range.
3. Until every machine that relies on a duty has stopped, even a failed one, one of that duty's machines stays switched on.
4. Metal never gets a warming schedule that's meant for hotter metal than it reads when the schedule is chosen.
5. When a condition with no grace is lost, no step starts after it, and the retreat begins in that second, or in the next if it was lost to an order. One with a grace begins a dip then instead, and no step starts while that lasts.
6. A rehearsal always ends, and reports the target or a safe state only if the plant has reported that it's in it. No sensor's reading from before the last step or back-out was done counts toward that.
7. Every second that a step spends waiting has a stated reason.
8. The target is never announced unless everything that's switched on is confirmed running.
9. At every ending, each piece of equipment is confirmed stopped, or is named on exactly one of "Left on" and "Not confirmed stopped".
10. Every cue of every scenario is either played once or listed once as never played.
11. A duty never has two machines switched on, and none is switched on again once a standby has taken over from it.
12. The rules on standbys change nothing for a plant that has none.
13. A condition with a grace causes a retreat just when a single dip outlasts it.
14. The rules on graces and dips change nothing for a procedure that has no grace.
15. The target is never announced during a dip, and no step is done during a dip of its own `hold`.
16. Every machine that drops out is named in a CHANGEOVER, RETREAT or DROP-OUT line.

## Other rules
- *Stranded* is a third ending, beside the two in SPEC.md. If no safe state can be reached, the rehearsal ends at the retreat limit, with support equipment still on, and says what it was waiting for. It never skips a back-out action, and never calls an undeclared state safe.
- An ending is judged from reports, and never from the simulator's true state. So the plant can change unnoticed between a report and the ending, for up to the age limit.
- A condition is lost when its reading goes stale, or when its equipment is ordered the other way, even if that's jammed or silent.
- A step that's underway may give an order in the second that another step's `keep` is ordered away, or during another step's dip, unless its own `hold` names the condition.
- A grace puts off only the retreat. A `hold` still has to be confirmed for its step to begin or give an order, and a `keep` for its step to be done.
- A step can be done in the second that a step above orders its `hold` the other way, even with a grace, since the dip would begin only in the next second.
- No step begins during a dip, even one that would cure it. Dips that follow one another don't add up.
- A dip on a duty is one dip, whichever machines it passes through. Each of its lines names the machine concerned in that second.
- An expired preparation is repeated at once, if a step that comes after it has yet to begin. Repeats aren't timed to line up, so two short-lived preparations can keep missing each other until the startup limit.
- A jam holds equipment even when it trips. It runs down only once the jam ends.
- Ranges include their ends. A reading is fresh at exactly its age limit, work may take exactly its time limit, and a dip may last exactly its grace, but a preparation has expired at exactly its `valid for`.
- A step doesn't begin while any reading that its conditions or forward actions use is stale. A `stop` or `stopped` uses those of all the duty's machines, and a `start` or `running` just that of the one in service.
- A step that an interlock keeps from beginning, or from beginning again, is like any other that has yet to begin. Its expired preparations are repeated, its `within` isn't running, a lost `hold` causes no retreat, and it's backed out only if it began earlier.
- Nothing begins, is switched or ends the rehearsal on an equipment report that predates that equipment's last order, or disagrees with it. Such a report starts a steady period over, and a step gives no order while its `hold` rests on one.
- A machine that's switched on but reports stopping or stopped causes a retreat, whether or not a condition names it, unless a standby takes over in that second.
- If an abort and a drop-out come in one second, the RETREAT line gives the abort, and the machine gets a DROP-OUT line. A machine that has had one stays in the verdict, even if it recovers or a standby takes over later.
- Changeovers come before all else in a second, even an abort, a cutoff or the retreat limit. A standby that's passed over can still take over at a later drop-out.
- Each machine has only its own supports. A failed one holds them on until it's confirmed stopped, and so does an idle standby that has gone silent.
- A line about `DUTY stopped` names the first of its machines that isn't confirmed stopped. If they all are, as while a steady period is counting, it names the one in service.
- A steady period on `DUTY stopped` ends only once each of its machines has reported at the period's end.
- If the target is waiting both for a dip and for one of its own sensors to report once more, the second is charged to the sensor.
- A safe state waits first for its own conditions, and then for each machine that it doesn't want running to stop, in the plant's order.
- A step or a safe state may have the same name as a standby, as it may any other equipment's.
- A warming schedule is chosen once, when its action is reached, and stands whether the metal then warms or cools.
- Expiry stops no equipment, and a repeat runs the step's actions again without backing it out first.
- Within a second, steps take their turns from the top of the file, and from the bottom in a retreat. If two give opposite orders, in one second or not, the later order stands, and a step whose order hadn't been confirmed waits without giving it again.
- A step backs out in full if it ever began. A back-out action that's stuck holds up the steps before it, but not other branches or `on retreat stop`.
- A safe state counts only once every back-out is done. If several hold, the first is named.
- Each `wait` and `steady` is logged as it begins, in a back-out too, even if the line before had the same words. Equal ones share a total.
- When several things hold a step up, the second is charged to the first: `after`, then `begin when`, then `hold`, then other stale readings, then an interlock on its first action, then another step's `hold` or `keep` that's in a dip or has just been ordered the other way.
- A `hold` or `keep` that ends anyway, within a second of being ordered the other way, causes no retreat. It can still keep a step from beginning in the second of the order.
- Equipment is cut off once, however often `on retreat stop` names it.
- A new `set`, `silence` or `jam` replaces an earlier one of its kind on the same name. A trip lasts for the rest of the rehearsal.
- `set … for TIME` only holds the level, and doesn't put the old one back. A sensor with no `toward` stays where it was set.
- A line that can never take effect, such as a `toward … while` below a plain `toward`, is accepted. At most it shows as a wait that runs out.
- `#` begins a comment even in the middle of a word.
- A carriage return counts as a space if only white space follows it on its line, or if it's in a typed instruction.
- Suspending a live rehearsal doesn't pause it. Once resumed, it plays the missed time at once.
- A mistyped live instruction is reported and ignored. The end of standard input doesn't end a live rehearsal.
