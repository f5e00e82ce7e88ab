# Notes

## Open questions
- **What if no safe state can be reached?** SPEC.md names two endings, but a jammed valve or a dead sensor can rule out both. The rehearsal then ends as *stranded* at the procedure's retreat limit, with support equipment still on, and says what it was waiting for. It never skips a back-out action, and never calls an undeclared state safe.
- **When is an expired preparation repeated?** At once, if a step that comes after it has yet to begin. Repeats aren't timed to line up with each other, so two short-lived preparations can keep missing each other until the startup limit. That's taken as a finding about the procedure.
- **Is a condition lost when its reading goes stale?** Yes, since nobody can tell that it still holds.
- **Is a `hold` or `keep` on equipment lost when that's ordered the other way, but is jammed or silent?** Yes, in the second after the order, just as if it had obeyed. Its report says that the condition holds, but it could move at any time.

## Rules that must always hold
1. A step never starts on an expired preparation or a stale reading. Its first action is never taken on an expired preparation, or while a condition to begin is false or stale.
2. A steady period starts over whenever its reading leaves the allowed range.
3. Support equipment stays on until everything relying on it has stopped.
4. Cold metal never gets a warming schedule that's meant for hotter metal.
5. When a condition is lost, the retreat begins in that second, and no step starts after it.
6. A rehearsal always ends, and reports the target or a safe state only if the plant is in it.
7. Every second that a step spends waiting has a stated reason.

## Other rules
- Ranges include their ends. A reading is fresh at exactly its age limit, and work may take exactly its time limit, but a preparation has expired at exactly its `valid for`.
- A step doesn't begin while any reading that its conditions or forward actions use is stale.
- A step that an interlock keeps from beginning, or from beginning again, is like any other that has yet to begin. Its expired preparations are repeated, its `within` isn't running, a lost `hold` causes no retreat, and it's backed out only if it began earlier.
- Nothing begins, is switched or ends the rehearsal on an equipment report that predates that equipment's last order, or disagrees with it. Such a report starts a steady period over, and a step gives no order while its `hold` rests on one.
- Equipment that's switched on but reports stopping or stopped causes a retreat, whether or not a condition names it.
- A warming schedule is chosen once, when its action is reached, and isn't shortened as the metal warms.
- Expiry stops no equipment, and a repeat runs the step's actions again without backing it out first.
- Within a second, steps take their turns from the top of the file, and from the bottom in a retreat. If two give opposite orders, the later order stands and the other step waits.
- A step backs out in full if it ever began. A back-out action that's stuck holds up the steps before it, but not other branches or `on retreat stop`.
- A safe state counts only once every back-out is done. If several hold, the first is named.
- When several things hold a step up, the second is charged to the first: `after`, then `begin when`, then `hold`, then other stale readings, then an interlock on its first action, then another step's `hold` or `keep` that has just been ordered the other way.
- A new `set`, `silence` or `jam` replaces an earlier one of its kind on the same name. A trip lasts for the rest of the rehearsal.
- A mistyped live instruction is reported and ignored. The end of standard input doesn't end a live rehearsal.
