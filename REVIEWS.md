# Reviews

## 2027-01-08, at 41cee2d
I tried the built program with odd names, durations, SENTs and step arguments; nested, stopped and killed steps; a paused daemon and a second one; kills during a withdrawal of 20,000 facts; saved data that was cut short, damaged, replaced or reached through a link; and bursts of withdrawals and expiries. About 14,000 random guards got crossed reports and withdrawals, with exact SENTs. None missed a lapse, and the facts always ended as the order of SENTs says. I didn't try a reboot or setting the date.

### Bugs
**1. When a burst of reports expires, timely reports are late or lost, and unrelated steps are stopped.**
- Input: report `other true 1h`, and start `holds run other -- sleep 100`. Have 60 clients send `wait all(sat0/battery held for 5m, …, sat1997/battery held for 5m)`, and keep reading. In one write, report those 1,998 facts true for `4s`, each with its own SENT, 2 µs apart. 4.05 s later, as they've just expired, run `holds report other true 1h`.
- Right: the report is accepted within 2 s (NOTES.md, rule 7), and the step runs on. Expiry is ordinary, the input is within every limit, and nothing was wrong with `other`.
- Seen, in 3 runs of 3: the report took about 7 s, and ended with 3 and `the report arrived too late, so the fact is now unknown`. `other` was gone from `holds facts`. The step was stopped with `lapsed daemon down` and 4.
- With just the twenty waiters of rule 7, the report took 2.2 s in five runs. In a like run, with SENTs 5 µs apart, it took 2.8 s and the step was stopped. With 100 waiters on `all(…) held for 5m` and SENTs spread over 0.13 s, the report was lost and the step stopped, as above. With `1h` in place of `4s`, the report takes under 10 ms.

**2. A report that was sent before a withdrawal undoes it, if the withdrawal's SENT is from /proc/uptime.** The window is under 10 ms.
- Input: a reporter reads CLOCK_BOOTTIME as 356.401001. 2 ms later another client reads /proc/uptime, sends `withdraw sat1/ 356.40s`, and gets `withdrew 0`. Then `report sat1/b true 10m 356401001us` arrives.
- Right: NOTES.md says of withdrawals, "If a rounded SENT or a restart hides which came first, the fact stays unknown and the reporter is told that it failed."
- Seen: the report got `ok`, and `holds wait sat1/b` printed `released`. A report with the same rounded SENT as the withdrawal stands too. README.md admits such a limit between two reports, so the owner may prefer to change this rule.

### Known gaps, for the owner to decide
README.md or NOTES.md allows each of these. I saw each, and each could hurt.
- **Late renewals stop a healthy step**, though rule 10 says that timely ones never do. `m` was renewed for 2s every half second, and one more renewal arrived 2.5 s after its SENT: `lapsed late report`. So too under `any(p, q)`, when a renewal of `p` was overtaken within 0.1 s by `q true` and then `p false`. Neither guard had a gap. In the random runs, 293 of the 8,257 guards that had no gap lapsed.
- **A stuck withdrawal wipes later checks.** Behind an unread listing, `withdraw sat1/` left a guarded step running for 60 s, a delay that the owner has accepted. But it then also took a fact that had been reported and accepted 20 s after it was sent. That reporter isn't told.
- **Thousands of withdrawals stop unrelated steps.** With 99,000 facts, 5,000 left behind a listing on a closed connection delayed a report by 3.9 s, and gave `lapsed daemon down`. 2,000 delayed it by 1.7 s, and stopped nothing.
- **A withdrawal that couldn't be saved is undone by a restart.** It ended with 3, and afterward its fact released a waiter.
- **A withdrawal behind a refused line is dropped**, with no reply of its own, and its facts stand.
- **A step runs on past a lapse** if `holds run` is frozen, though it then ends with 4, or if both it and its helper are killed.
- **One team can count twice.** `at least 2 of (all(a, q), all(q, a), zz)` is released on `a` and `q` alone.

## 2027-01-08, at 59aebca
I looked where the review above didn't: long graces, signals during a grace, steps on a terminal, what a step inherits, renewals just before an expiry, odd socket paths, a disk that fails and recovers, and restarts while busy. I didn't try a reboot or setting the date either.

These held up: 2,500 random waits with nested holding periods and expiries, against a model; an 11-minute holding period and guard; 10,000 waiters or guards; 4 million reports of 99,000 facts beside a running step; and kills while eight clients reported. Each of 66 kinds of burst under twenty waiters, many with crossed SENTs, took under 1 s.

### Bugs
Bugs 1 and 4 use this `./charge`, which needs time to make things safe. `a` is true for 1h.
```sh
#!/bin/sh
trap 'trap - TERM; sleep 65; echo safe; exit' TERM; sleep 500 & wait
```

**1. A grace of over a minute is cut short at 60 s, for work that a script started.**
- Input: start `holds run --grace 2m a -- sh -c './charge; echo done'`. A second later, report `a false 1h`.
- Right: `safe` comes 65 s after the lapse. README.md gives "the step and all that it started" a SIGTERM and then the grace.
- Seen, in 3 runs of 3: `charge` died in its cleanup at 60.0 s, with no `safe`, and `holds run` ended with 4 and no word of it. SIGTERM to `holds run` does the same. A program that logs its signals got a second SIGTERM at 60.0 s. With `-- ./charge` alone, or `sleep 55`, `safe` is printed.

**2. A short pause of the daemon makes a timely renewal a lapse.**
- Input: run `holds report a true 2s`, and start `holds run a -- sleep 3` and `holds wait 'a held for 3s'`. At 1.6 s, send the daemon SIGSTOP and start `holds report a true 1h`. At 2.1 s, send SIGCONT.
- Right: the step ends with 0, and the waiter is released at 3 s. The renewal was sent to the socket about 0.4 s before the expiry, so `a` had no gap. NOTES.md says that such a pause "is only a delay", and that a timely renewal neither costs a holding period nor stops a step (rules 3 and 10).
- Seen, in 3 runs of 3: the report ended with 0, but the step was stopped with `lapsed a=unknown` and 4. The waiter printed `waiting a=unknown`, and was released at 5.1 s. Both are right without the pause, or with the pause and no expiry in it.

**3. If only the helper is killed, `holds run` returns and leaves the step's work running unguarded.**
- Input: `a` is true. Start `holds run --grace 1s a -- sh -c 'sleep 30 & echo $PPID $!; wait'`, and `kill -9` the first number that it prints. Then report `a false 1h`.
- Right: the `sleep`, which is still in the step's process group, is stopped. README.md says that `holds run` "returns once they're all gone". Its limit is for a helper that's "killed too", and here `holds run` was alive and well. If that limit was meant to cover this, it should say so.
- Seen, in 3 runs of 3: `step failed 137` and 5, which says that the guard held, with no warning of anything left. The `sleep` was still running 3 s after the lapse.

**4. Killing `holds run` during the grace ends the step's cleanup at once.**
- Input: put `sleep 3` in place of `sleep 65`, and start `holds run --grace 10s a -- ./charge`. Report `a false 1h`. A second later, send `holds run` SIGKILL.
- Right: `safe` comes 3 s after the lapse. NOTES.md says, "The step has its grace even if `holds run` is killed."
- Seen, in 3 runs of 3: the step died at 1.0 s, with no `safe`. SIGHUP, as from a closed terminal, does the same. A program that logs its signals got a second SIGTERM then, and lived until 11 s, not 10. With only the lapse, or only the kill, `safe` is printed.

### Known gaps, for the owner to decide
README.md and NOTES.md allow each of these, or don't rule it out. I saw each, and each could hurt.
- **An orderly restart can wipe a fact that's being renewed.** Eight clients each renewed a fact as `true 1h` ten times a second, on a connection that they kept. After SIGTERM and a restart, 5 of 120 such facts were unknown, and with no pause between renewals, 70 of 248. This fits the rule on a report that's unread when its connection is cut off. In the faster runs, those clients saw only a closed connection. SIGKILL lost none, and nor did SIGTERM with facts that were reported once.
- **`holds wait` believes a release for 5 s.** It was frozen while `a` was reported true for 1s and then false. Resumed 4 s later, it printed `released` and ended with 0.
- **Ctrl-C doesn't stop a bash script that's in `holds run`.** In `for i in 1 2; do holds run a -- sleep 1; echo next; done`, it stopped the first step, and the second then ran. Ctrl-C in `holds wait` ends the script.
- **A step that only sets its terminal's modes hangs, with no message.** README.md warns only of reading. `holds run a -- sh -c 'stty -echo; echo hi'` printed nothing after `released`, and nor did `holds run a -- echo hi` under `stty tostop`.
- **`holds wait --timeout 2s` outlasts its timeout if its output is unread.** With 1,998 facts in the way and a full pipe, it was still there after 6 s.
