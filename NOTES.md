# Notes

## Open questions
- **What if no safe state can be reached?** SPEC.md names two endings, but a jammed valve or a dead sensor can rule out both. The rehearsal then ends as *stranded* at the procedure's retreat limit, with support equipment still on, and says what it was waiting for. It never skips a back-out action, and never calls an undeclared state safe.
- **When is an expired preparation repeated?** At once, if a step that comes after it has yet to begin. Repeats aren't timed to line up with each other, so two short-lived preparations can keep missing each other until the startup limit. That's taken as a finding about the procedure.
- **Is a condition lost when its reading goes stale?** Yes, since nobody can tell that it still holds.

## Rules that must always hold
1. A step never starts on an expired preparation or a stale reading.
2. A steady period starts over whenever its reading leaves the allowed range.
3. Support equipment stays on until everything relying on it has stopped.
4. Cold metal never gets a warming schedule that's meant for hotter metal.
5. When a condition is lost, the retreat begins in that second, and no step starts after it.
6. A rehearsal always ends, and reports the target or a safe state only if the plant is in it.
7. Every second that a step spends waiting has a stated reason.
