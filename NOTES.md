# Notes

## Open questions
Does a renewal that's accepted, but was overtaken by other reports on its way, count as timely in rules 3 and 10? Today it can restart a holding period or stop a step, since the daemon keeps no history to rule out a gap. README.md lists that as a limit.

## Rules that must always hold
1. I'm released only when my whole condition is true at one moment. Facts that were true at different times don't add up, even inside one burst of reports.
2. An expired fact is unknown. It never helps to release me, even under `not`. No report counts past its lifetime from when it was sent, whatever client sent it.
3. Any lapse, however short, restarts my holding period from zero, even inside one burst. So does any time that the daemon was down. A renewal that arrives in time costs me none of it.
4. Once my condition has held for long enough, I'm released, without anyone having to report again.
5. While I wait, I'm told which facts are in my way.
6. A report that was accepted outlasts a crash, and a restart never brings back one that has expired, or that another accepted report replaced.
7. A report that I send on time is accepted within 2 s, even while a burst of 2,000 that twenty scripts all wait on is arriving, over however many connections, or one that a hundred wait on is expiring, or while 120 clients list 99,000 facts.
8. A listing is whole, and shows the facts of one moment. One that's left unread doesn't keep me from mine.
9. `holds run` ends with 0 only if my guard was true without a break from the release until my step ended.
10. Any lapse stops my step and all that it started, inner runs and their steps included, within README.md's limits, such as a helper that's killed. Timely renewals never do.
11. A withdrawal takes all the facts under my prefix at one moment, and no others.
12. A step that's being stopped gets one SIGTERM, however many runs are around it, within README.md's limits, such as a keeper that's killed. It has until the first of the graces that have begun around it ends, and no longer.
13. A pause that's only a delay never makes a lapse, and never hides one.

## Other rules
These add to README.md and PROTOCOL.md.

### Conditions and waiters
- A holding period can't be negated, so `not (a held for 5m)` is refused. `not a held for 5m` means that `a` has been false for that long.
- `at least N` needs an N from 1 to the size of its list, and refuses a list that has the same condition twice.
- A release is decided when it's sent. A condition that comes true and stops again before the daemon gets to that waiter releases nobody.
- A waiter that reconnects starts its holding periods from zero. One that reads nothing for a minute while its socket is full is disconnected.
- A listing's times are as of when the daemon began it. `holds facts` gives up after 15 s with no new line.

### Reports and withdrawals
- A fact is unknown from the instant that its lifetime ends, so a renewal at that instant is too late to keep a holding period going.
- Of two reports with the same SENT, the last to arrive wins.
- A report that was overtaken shows a lapse if it has the other value, or ran out before the newer one was sent. So does a withdrawal, for each fact that it spares, and so do crossed reports of different facts that may hide a gap. The holding period starts again when that news is read.
- A rounded SENT can hide whether a report came before the report or withdrawal on hand. So can a restart, for a report that was sent before it. Then only what both say is kept: the earlier expiry if they agree, and otherwise the fact is unknown and the reporter is told why.
- `withdrew N` doesn't count a report that's read after the withdrawal. A fact whose name is just the prefix is withdrawn too, and a withdrawal needs no room among the 100,000 facts.
- A report or a withdrawal takes effect before it's saved, and releases go on meanwhile. Its client is told that it failed if it's over 5 s old, or isn't saved within 5 s, though the daemon keeps trying. A withdrawal is saved whole or not at all, even if N is 0.

### Unread news and downtime
- Before a release, the daemon applies all that had been written to its socket when the facts that it rests on came true, and likewise at a step's end. A client that holds that up for 6 s is disconnected.
- When a connection breaks or is cut off, an unread report makes its fact unknown, and an unread withdrawal takes effect. The lines behind a `wait` count as sent only once the wait is over.
- The daemon tries its own socket twice a second, even while a release is held up. If it's missing, another program has it, or there's no room for a client, that's logged as downtime, and nobody is released. An outage between two tries isn't seen.
- After a pause, and whenever a fact that's waited on expires, the daemon applies what's in its sockets in the order of the SENTs, each as of its SENT. A stuck client delays that, and word of the expiry, by 100 ms. A pause of under 100 ms with no such expiry isn't noticed, so its reports may cross.

### Steps
- `holds run` needs the `--`. A COMMAND that's there but can't be run, such as a file that isn't executable or has no `#!` line, gives 5 after the wait.
- If word of a lapse comes before the start, `holds run` reconnects to wait again. It prints `released` only when it starts the step.
- It counts the daemon as down if a ping goes unanswered for 2.25 s.
- A step has ended when its own process has. A lapse while its leftovers are being stopped doesn't change the exit code.
- Each process gets a SIGCONT after its SIGTERM, so that one that's frozen can clean up.
- An outer run's stop is a SIGTERM to each run inside it, even a frozen one, and begins any of their graces that haven't begun. A run that a cleanup starts is part of that cleanup, so it gets no SIGTERM, and is killed with the rest.
- No further SIGTERM or SIGINT shortens a grace, and either still gives 4 once a lapse has been heard of. Otherwise a SIGINT at any stage ends the run by that signal, even after a SIGTERM or the step's end.
- A standard error that's closed or unread never delays stopping a step, or changes the exit code. Lines that there's still no room for 2 s after the step is gone are dropped.
