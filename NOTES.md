# Notes

## Open questions
None.

## Rules that must always hold
1. I'm released only when my whole condition is true at one moment. Facts that were true at different times don't add up, even inside one burst of reports.
2. An expired fact is unknown. It never helps to release me, even under `not`. No report counts past its lifetime from when it was sent, whatever client sent it.
3. Any lapse, however short, restarts my holding period from zero, even inside one burst. So does any time that the daemon was down. A renewal that arrives in time costs me none of it.
4. Once my condition has held for long enough, I'm released, without anyone having to report again.
5. While I wait, I'm told which facts are in my way.
6. A report that was accepted outlasts a crash, and a restart never brings back one that has expired, or that another accepted report replaced.
7. A report that I send on time is accepted within 2 s, even while a burst of 2,000 that twenty scripts all wait on is arriving, over however many connections, or one that a hundred wait on is expiring, or while 120 clients list 99,000 facts.
8. A listing is whole, and shows the facts of one moment. One that's left unread doesn't keep me from mine.
9. `holds run` ends with 0 only if my guard was true without a break from the release until my step ended.
10. Any lapse stops my step and all that it started, inner runs and their steps included, within README.md's limits, such as a helper that's killed. Timely renewals never do.
11. A withdrawal takes all the facts under my prefix at one moment, and no others.
12. A step that's being stopped gets one SIGTERM, however many runs are around it, within README.md's limits, such as a keeper that's killed. It has until the first of the graces that have begun around it ends, and no longer.
13. A pause that's only a delay never makes a lapse, and never hides one.

## Other rules
- A name has 1 to 200 ASCII letters, digits or `_-./:`. It can't begin with `-`, or be `all`, `any`, `at` or `not`.
- Anyone who can open the socket may report or withdraw any fact.
- A holding period starts no earlier than its waiter's arrival.
- A holding period can't be negated, so `not (a held for 5m)` is refused. `not a held for 5m` means that `a` has been false for that long.
- Reports outlast a restart, until their own expiry, unless a renewal is still unread when an orderly shutdown cuts off its connection. That makes its fact unknown. And if the date at a restart is before a report was saved, its age can't be known, so the fact is unknown. After a reboot, its age is judged mostly by the date.
- A report's lifetime counts from its SENT, and the fact is unknown from the instant that it ends. A renewal at that instant is too late to keep a holding period going.
- The latest report is the one with the latest SENT, and of two with the same, the last to arrive. An older one that arrives afterward gets `ok` and replaces nothing. But if it has the other value, or ran out before the newer one was sent, it shows a lapse, which counts as happening when it arrives.
- A report that's over 5 s old makes its fact unknown, even after a newer one got `ok`.
- A report from before a restart has lost its place in the order. So if another arrives that was sent before the daemon started, only what both say is kept: the earlier expiry if their values agree, and otherwise the fact is unknown and the reporter is told that its order couldn't be told.
- A SENT in whole hundredths of a second may have been rounded down. So if such a report arrives after one that's stamped later in the same hundredth, again only what both say is kept. One with an exact SENT that arrives after it wins, though it may be the older.
- Reports of different facts can cross too. If `a false` has an earlier SENT than `b true`, but is read after it, `any(a, b) held for 5m` starts again when it's read. The daemon keeps no history, so it does that whenever it can't rule out a gap, by having the facts that took over lapse for an instant, for that waiter. So crossed reports may restart a period needlessly, though a timely renewal never does.
- `at least N` needs an N from 1 to the size of its list, and refuses a list that has the same condition twice. Two that only mean the same, like `a` and `all(a)`, each count.
- A condition that names a fact twice may list one that can't make the difference, as `any(a, all(a, b))` lists b.
- A release is decided when it's sent. A condition that comes true and stops again before the daemon gets to that waiter releases nobody.
- Before a release, the daemon applies every report that had been written to its socket when the facts that it rests on came true. If one is behind a report that's being saved, releases wait for it, for up to 5 s. A client that holds that up for 6 s, as by leaving its replies unread, is disconnected.
- A report that's still unread when its connection breaks or is cut off makes its fact unknown. But the lines behind a refused request are dropped, and those behind a `wait` count as sent only once the wait is over.
- The daemon tries its own socket before each release, and otherwise twice a second, even while a release is held up. If it's missing, another program has it, or there's no room for a client, that's downtime: it's logged, nobody is released, guards lapse, and holding periods start again afterward. An outage that falls between two tries isn't seen.
- A waiter that reconnects, for any reason, starts its holding periods from zero. One that reads nothing for a minute while its socket is full is disconnected.
- A report takes effect before it's saved. If it isn't saved within 5 s, the reporter is told so and the daemon keeps trying. Releases go on meanwhile, and a restart before it's saved brings back the earlier report.
- A listing's times are as of when the daemon began it, however long it takes to read. `holds facts` gives up after 15 s with no new line. A request behind a listing on the same connection waits for it, so send reports on another.
- A pause of the daemon that's under three quarters of a second is only a delay, and doesn't count as downtime.
- After a pause, and whenever a fact that's waited on expires, the daemon catches up: it reads its sockets, and applies what was waiting in the order of the SENTs, each as of its SENT. So a holding period that begins during a pause counts from that SENT. A pause of under 100 ms in which no such fact expires isn't noticed, and its reports may cross as any can.
- Catching up waits 100 ms for a client whose requests can't be read, and word of an expiry is that much later. If there's so much to apply that the daemon is 1.5 s behind, counting the pause, facts expire though their renewals are still waiting.
- Waiters can take three quarters of the connections that the daemon's limits on files and memory allow, so that reports still get in. A running guard keeps its place among them. Any more are turned away, and `holds wait` and `holds run` keep trying.
- There can be 100,000 facts, and an expired one takes up its place for up to 10 s more. A request can have 64 KB, and a condition 2,000 terms, nested 64 deep.
- A guard lapses at whatever would restart a holding period around the whole of it, however short. So crossed reports may stop a step needlessly too, as `lapsed late report`.
- A step gets SIGTERM within half a second of a lapse, or 2 s under the loads of rule 7, or 3 s for downtime. What's left after the grace is killed. A step is started at most once, and not if word of a lapse has already arrived.
- Each process gets a SIGCONT after its SIGTERM, so that one that's frozen can clean up. An outer run therefore stops the step of a frozen inner run.
- An outer run's stop begins the grace of each run inside it that hasn't begun one. A run that a cleanup starts is part of that cleanup, so it isn't sent a SIGTERM, and is killed with the rest.
- If word of a lapse comes before the start, `holds run` reconnects to wait again, so CONDITION's holding periods start from zero too. It prints `released` only when it starts the step.
- `holds run` counts the daemon as down if it leaves a ping unanswered for 2.25 s.
- `holds run` needs the `--`. A COMMAND that's there but can't be run, such as a file that isn't executable or has no `#!` line, gives 5 after the wait. The step also gets the caller's other open descriptors, as it would from a shell.
- A signal that comes after `holds run` has heard of a lapse still gives 4, and no further SIGTERM or SIGINT shortens the grace. Otherwise a SIGINT at any stage ends it by that signal, even after a SIGTERM or the step's end.
- `holds run` takes SIGRTMIN and SIGRTMIN+1 as word from its step's keeper, so nothing else should send it those.
- At a step's end, the daemon reads its sockets as it does before a release, which can take as long.
- A step has ended when its own process has. What it leaves behind gets SIGTERM and the grace, and a lapse meanwhile doesn't change the exit code. A lapse that may have come before the end gives 4.
- A standard error that's closed or unread never delays stopping a step, or changes the exit code. Lines that there's still no room for 2 s after the step is gone are dropped.
- A withdrawal has a SENT, and the rules above for a report of `0s` apply to it, for each fact under its prefix. So it spares a fact whose report was sent later, though it shows a lapse of it. One that's over 5 s old spares nothing, and its client is told that it failed. One that's unread when its connection breaks still takes effect.
- A report that was sent before a withdrawal of its prefix, and is read after it, gets `ok` and makes nothing known, even if the daemon had never heard of that fact. It isn't counted in `withdrew N`. If the report's rounded SENT or a restart hides which came first, the fact stays unknown and the reporter is told that its order couldn't be told. If it's the withdrawal's SENT that's rounded, a report from the same hundredth of a second stands when it's read second, though it may be the older.
- A withdrawal is saved whole or not at all, and is answered once it's saved, even if N is 0. It needs no room among the 100,000 facts. A fact whose name is just the prefix is withdrawn too.
