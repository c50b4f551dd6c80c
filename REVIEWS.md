# Reviews

## 2027-01-08, at 41cee2d
I tried the built program with odd names, durations, SENTs and step arguments; nested, stopped and killed steps; a paused daemon and a second one; kills during a withdrawal of 20,000 facts; saved data that was cut short, damaged, replaced or reached through a link; and bursts of withdrawals and expiries. About 14,000 random guards got crossed reports and withdrawals, with exact SENTs. None missed a lapse, and the facts always ended as the order of SENTs says. I didn't try a reboot or setting the date.

### Bugs
**1. When a burst of reports expires, timely reports are late or lost, and unrelated steps are stopped.**
- Input: report `other true 1h`, and start `holds run other -- sleep 100`. Have 60 clients send `wait all(sat0/battery held for 5m, …, sat1997/battery held for 5m)`, and keep reading. In one write, report those 1,998 facts true for `4s`, each with its own SENT, 2 µs apart. 4.05 s later, as they've just expired, run `holds report other true 1h`.
- Right: the report is accepted within 2 s (NOTES.md, rule 7), and the step runs on. Expiry is ordinary, the input is within every limit, and nothing was wrong with `other`.
- Seen, in 3 runs of 3: the report took about 7 s, and ended with 3 and `the report arrived too late, so the fact is now unknown`. `other` was gone from `holds facts`. The step was stopped with `lapsed daemon down` and 4.
- With just the twenty waiters of rule 7, the report took 2.2 s in five runs. In a like run, with SENTs 5 µs apart, it took 2.8 s and the step was stopped. With 100 waiters on `all(…) held for 5m` and SENTs spread over 0.13 s, the report was lost and the step stopped, as above. With `1h` in place of `4s`, the report takes under 10 ms.

**2. A report that was sent before a withdrawal undoes it, if the withdrawal's SENT is from /proc/uptime.** The window is under 10 ms.
- Input: a reporter reads CLOCK_BOOTTIME as 356.401001. 2 ms later another client reads /proc/uptime, sends `withdraw sat1/ 356.40s`, and gets `withdrew 0`. Then `report sat1/b true 10m 356401001us` arrives.
- Right: NOTES.md says of withdrawals, "If a rounded SENT or a restart hides which came first, the fact stays unknown and the reporter is told that it failed."
- Seen: the report got `ok`, and `holds wait sat1/b` printed `released`. A report with the same rounded SENT as the withdrawal stands too. README.md admits such a limit between two reports, so the owner may prefer to change this rule.

### Known gaps, for the owner to decide
README.md or NOTES.md allows each of these. I saw each, and each could hurt.
- **Late renewals stop a healthy step**, though rule 10 says that timely ones never do. `m` was renewed for 2s every half second, and one more renewal arrived 2.5 s after its SENT: `lapsed late report`. So too under `any(p, q)`, when a renewal of `p` was overtaken within 0.1 s by `q true` and then `p false`. Neither guard had a gap. In the random runs, 293 of the 8,257 guards that had no gap lapsed.
- **A stuck withdrawal wipes later checks.** Behind an unread listing, `withdraw sat1/` left a guarded step running for 60 s, a delay that the owner has accepted. But it then also took a fact that had been reported and accepted 20 s after it was sent. That reporter isn't told.
- **Thousands of withdrawals stop unrelated steps.** With 99,000 facts, 5,000 left behind a listing on a closed connection delayed a report by 3.9 s, and gave `lapsed daemon down`. 2,000 delayed it by 1.7 s, and stopped nothing.
- **A withdrawal that couldn't be saved is undone by a restart.** It ended with 3, and afterward its fact released a waiter.
- **A withdrawal behind a refused line is dropped**, with no reply of its own, and its facts stand.
- **A step runs on past a lapse** if `holds run` is frozen, though it then ends with 4, or if both it and its helper are killed.
- **One team can count twice.** `at least 2 of (all(a, q), all(q, a), zz)` is released on `a` and `q` alone.
