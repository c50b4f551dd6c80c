# holds

A Linux daemon that lets scripts wait on combinations of expiring readiness reports. Check commands report facts to a Unix socket, each with a lifetime. A waiting script is told which facts are in its way, and is released only when its whole condition has held for long enough.

Build it with `stet build`, and put tmp/main on your PATH as `holds`.

```sh
export HOLDS_SOCKET=holds.sock           # or pass --socket PATH
holds serve --data holds-data &          # prints "ready" once it's listening
sleep 1

holds wait --timeout 1m 'all(sat1/battery, not range/lightning) held for 3s' &
sleep 1; holds report sat1/battery true 10m
sleep 1; holds report range/lightning false 30s
wait $!
```
```text
waiting sat1/battery=unknown range/lightning=unknown
waiting range/lightning=unknown
waiting sat1/battery=holding:3s range/lightning=holding:3s
released
```

| Command | What it does |
|-|-|
| `serve --data FOLDER` | Runs the daemon until SIGTERM or SIGINT, and saves reports in the folder |
| `report NAME true\|false LIFETIME` | Replaces what's known of a fact, and returns once that's on disk. A lifetime of `0s` withdraws it |
| `wait [--timeout DURATION] CONDITION` | Prints the facts in the way whenever they change, and then `released`. If the daemon is down, it keeps trying |
| `facts` | Lists each fact that's known, with its value and the time that it has left |

The exit code is 0 for success, 1 if a wait timed out, 2 if the command was refused, and 3 if the daemon couldn't be reached or couldn't do its part. Repeat a report that ends with 3, since the earlier one may still stand.

Anyone who may write to the socket may report any fact. Its mode follows the daemon's umask, so to share it among teams, start the daemon with `umask 007` in a setgid folder of their group.

## Conditions
| Condition | It's true when |
|-|-|
| `sat1/battery` | the fact's latest report says true, and hasn't expired |
| `not C` | C is known to be false. An expired or unreported fact is neither true nor false |
| `all(C, …)`, `any(C, …)` | all of them are true, or at least one is |
| `at least 2 of (C, …)` | that many are true |
| `C held for 5m` | C has been true without a break for that long, while you waited and the daemon was up |

They nest, with parentheses where needed. `any(a, b) held for 5m` lets b take over from a, and `any(a held for 5m, b held for 5m)` doesn't. A duration is written like `500ms`, `90s` or `1h30m`.

The daemon counts as down if it exited or was killed, and also if it didn't run for a second, as when it's stopped or the machine sleeps. Time is the kernel's time since boot, so setting the date has no effect on a running daemon.

A fact in the way shows as `unknown`, as `true` or `false` if it has the wrong value, or as `holding:TIME` if it only has to last that much longer.

## The protocol
A client of your own sends lines, and keeps the connection open until it has its answer.

| Request | Replies |
|-|-|
| `report NAME VALUE LIFETIME [SENT]` | `ok` |
| `wait CONDITION` | any number of `waiting NAME=STATE …`, and then `released SENT` |
| `facts` | `fact NAME VALUE TIME` for each, and then `ok` |

Any request may get `failed REASON`, or `refused REASON`, which also closes the connection. SENT is the machine's uptime when the line was sent, such as `5021.37s`. It guards against a message that sat in the socket while its reader was stopped: a report that's over 5 s old makes its fact unknown, and `holds wait` asks again if its release is that old.

## What's proved, and what's tested
src/meaning.stet says what a condition means. These are proved of the code that follows one waiter's parsed condition, for whatever reports and times it's given:
- It counts as met exactly when the condition is true by that meaning, and the daemon decides on a release exactly then.
- A true condition is satisfied by the facts of one moment.
- Losing a fact, as by expiry, never makes a condition true. A negation is true only when what it negates is known to be false.
- No expiry goes unseen, and a holding period needs an unbroken run. Once the code is told of downtime, nothing from before it counts.
- Until the time that it gives for the next change, only a new report can change its answer.

It's also proved that a report read from disk counts as expired once its saved time has run out, by either the date or the uptime. Saving the right time is only tested.

The rest is only tested: parsing, passing each report to the right waiters, noticing downtime, waking a waiter on time and sending its release, the list of facts in the way, stale messages, and that an accepted report outlasts a crash. The tests compare conditions with a slow model, run the daemon on a simulated machine with kills, power failures and a failing disk, and run the built program with real signals and at its limits.
