# holds

A Linux daemon that lets scripts wait on combinations of expiring readiness reports. Check commands report facts to a Unix socket, each with a lifetime. A waiting script is told which facts are in its way, and is released only when its whole condition has held for long enough.

Build it with `stet build`, and put tmp/main on your PATH as `holds`.

```sh
export HOLDS_SOCKET=holds.sock           # or pass --socket PATH
holds serve --data holds-data &          # prints "ready" once it's listening
sleep 1

holds wait --timeout 1m 'all(sat1/battery, not range/lightning) held for 3s' &
sleep 1; holds report sat1/battery true 10m
sleep 1; holds report range/lightning false 30s
wait $!
```
```text
waiting sat1/battery=unknown range/lightning=unknown
waiting range/lightning=unknown
waiting sat1/battery=holding:3s range/lightning=holding:3s
released
```

| Command | What it does |
|-|-|
| `serve --data FOLDER` | Runs the daemon until SIGTERM or SIGINT, and saves reports in the folder |
| `report NAME true\|false LIFETIME` | Replaces any report of the fact that was sent earlier, and returns once that's on disk. A lifetime of `0s` withdraws it |
| `withdraw PREFIX` | Withdraws every fact whose name begins with PREFIX, all at one moment. Once that's on disk, it prints `withdrew N`, where N is how many known facts became unknown. PREFIX is a valid name that ends in `/`, such as `sat1/` |
| `wait [--timeout DURATION] CONDITION` | Prints the facts in the way whenever they change, and then `released`. If the daemon is down, it keeps trying |
| `run [--timeout DURATION] [--while GUARD] [--grace DURATION] CONDITION -- COMMAND [ARGUMENT…]` | Waits as `wait` does, and then runs the command for only as long as its guard holds |
| `facts` | Lists each fact that's known, with its value and the time that it has left, all as of one moment |

The exit code is 0 for success, 1 if a wait timed out, 2 if the command was refused, and 3 if the daemon couldn't be reached or couldn't do its part. If a report ends with 3, the earlier one may still stand, so run the check again and report that. If a withdrawal does, its facts may still stand, so withdraw again. A command that can't write its output ends with 141 for a closed pipe, and otherwise 101. `run` has its own codes, below.

Anyone who may write to the socket may report or withdraw any fact. Its mode follows the daemon's umask, so to share it among teams, start the daemon with `umask 007` in a setgid folder of their group.

## Conditions
| Condition | It's true when |
|-|-|
| `sat1/battery` | the fact's latest report says true, and hasn't expired |
| `not C` | C is known to be false. An expired or unreported fact is neither true nor false |
| `all(C, …)`, `any(C, …)` | all of them are true, or at least one is |
| `at least 2 of (C, …)` | that many are true |
| `C held for 5m` | C has been true without a break for that long, while you waited and the daemon was up |

They nest, with parentheses where needed. `any(a, b) held for 5m` lets b take over from a, and `any(a held for 5m, b held for 5m)` doesn't. A duration is written like `500ms`, `90s` or `1h30m`.

The daemon counts as down if it exited or was killed, and also if it didn't run for a second, as when it's stopped or the machine sleeps. So it does while it finds that a new reporter couldn't reach it. Time is the kernel's time since boot, so setting the date has no effect on a running daemon.

A fact in the way shows as `unknown`, as `true` or `false` if it has the wrong value, or as `holding:TIME` if it's right but its holding period has that long to run. Where periods nest, that's the inner one, and the outer begins when it ends.

## Running a step
```sh
holds run 'not range/lightning held for 1s' -- ./charge-battery sat1
```
Once it's released, `holds run` starts the command, its *step*, once, with your environment, folder and standard streams. The step can't read from a terminal. The lines that `holds run` prints itself go to standard error, and `--timeout` covers only the wait.

The *guard* is the condition, unless `--while` gives another. Then the wait is for both at once, and only the guard matters after the start. Its holding periods carry on from the wait. A *lapse* is whatever would restart a holding period around the whole guard, however short. It prints one of these:

| Line | Why |
|-|-|
| `lapsed range/lightning=true` | These facts were in the way at that moment, though they may have recovered |
| `lapsed late report` | Reports that arrived out of order show a gap, or can't rule one out |
| `lapsed daemon down` | The daemon was down |

The step's process group then gets SIGTERM, within half a second, or 2 s under heavy load, or 3 s for downtime. The step and all that it started are killed if they're still there after the grace, which is 5s unless you give one. The same happens if `holds run` gets SIGTERM or SIGINT or is killed, and to whatever a finished step leaves behind. It returns once they're all gone.

| Exit code | Meaning |
|-|-|
| 0 | The step ended with 0, and the guard held until then |
| 1 | The wait timed out |
| 2 | The command line or a condition was refused, or the command can't be found |
| 4 | The guard lapsed, or may have before the step ended |
| 5 | The guard held, but the step failed. It prints `step failed`, and the code as a shell gives it or why it couldn't start |
| 130, 143 | `holds run` got SIGINT or SIGTERM |

**Limits.** A frozen `holds run`, as after Ctrl-Z, can't stop anything until it runs again, and its step runs on meanwhile. It can't stop a process that has become another user, as under sudo, or work that the step handed to another service. A helper process, the step's parent, tracks what the step starts, so if that's killed too, those may run on. And bad news can't stop a step until the daemon has read it, so send it on a connection with no replies outstanding, as `holds report` does. Behind an earlier request, it's read only once that's answered: up to 5 s later if the disk is failing, or a minute if its client leaves its replies unread. The half second counts from then, though such news still rules out an exit code of 0.

## The protocol
A client of your own sends lines, and keeps the connection open until it has its answer.

| Request | Replies |
|-|-|
| `report NAME VALUE LIFETIME SENT` | `ok` |
| `withdraw PREFIX SENT` | `withdrew N` |
| `wait CONDITION` | any number of `waiting NAME=STATE …`, and then `released SENT` |
| `facts` | `fact NAME VALUE TIME` for each, and then `ok` |
| `guard GUARD` | those of `wait`, and then `lapsed …` or `held` |

Any request may get `failed REASON`, or `refused REASON`, which also closes the connection. SENT is the machine's uptime when the line was sent, such as `5021.372816s`. Read it from CLOCK_BOOTTIME, or else from /proc/uptime. A report's lifetime counts from its SENT, and one without it is refused. SENT guards against a message that sat in the socket while its reader was stopped: a report that's over 5 s old makes its fact unknown, and `holds wait` asks again if its release is that old. It also puts a fact's reports in order, so one that was overtaken on its way gets `ok` and replaces nothing.

A withdrawal needs its SENT too, as in `withdraw sat1/ 5021.372816s`, and takes its place in that order as a report of `0s` would. So it takes a report that was sent before it, and spares one that was sent after it, whichever arrives first.

The daemon does nothing else during a withdrawal. With 100,000 facts on hand, each takes about 3 ms, and one that takes them all can take half a second. On a machine so slow that it takes over a second, that counts as downtime.

/proc/uptime rounds down to a hundredth of a second, so it can't always show that order. A report with an exact SENT wins if it arrives after one that was rounded down to the same hundredth, though it may be the older. If two clients may report one fact that close together, have both use CLOCK_BOOTTIME, as `holds report` does.

Before it releases anyone, the daemon reads the reports and withdrawals that are already in its sockets. To do that it connects to its own socket, so leave that file where it is. NOTES.md has the details of both.

### Guarding a step of your own
Send `guard GUARD`. To wait for another condition at the same time, send `after CONDITION` on the line before it. Start your step at `released`, unless more has arrived already. From then on you can send only these:

| Line | Reply |
|-|-|
| `ping` | `pong`, unless there's a lapse to tell of |
| `done`, once your step has ended | `held`, if the guard held until then, counting every report already written to the socket. That can take several seconds, in which `ping` still works |

At a lapse, the daemon sends `lapsed NAME=STATE …`, `lapsed late report` or `lapsed daemon down` without being asked. That or `held` ends the guard, and any `ping` or `done` that it hadn't read is refused. A daemon that's dead or frozen can't tell you so. So send `ping` a few times a second, and count a closed connection, or over 2 s with no reply, as a lapse.

## What's proved, and what's tested
**One waiter's condition.** src/meaning.stet says what a condition means. These are proved of the code that follows a parsed condition, for whatever reports and times it's given:
- It counts as met exactly when the condition is true by that meaning.
- A true condition is satisfied by the facts of one moment.
- Losing a fact, as by expiry, never makes a condition true. A negation is true only when what it negates is known to be false.
- No expiry goes unseen, and a holding period needs an unbroken run. Once the code is told of downtime, nothing from before it counts.
- Until the time that it gives for the next change, only a new report can change its answer.

Parsing is only tested, and so is waking a waiter on time.

**Reports and releases.** These are proved of the reports that the daemon has read (src/ordering.stet and src/board.stet):
- Of two reports of a fact that arrive in time, and whose SENTs show which is later, the later one wins, in either order of arrival. Older news never makes known what newer news didn't say, and a lapse that it shows reaches the waiters. A report whose SENT is over 5 s old leaves its fact unknown.
- Every waiter has the daemon's report of each fact in its condition, after any join, report, withdrawal or sweep. A sweep drops only reports that have expired.
- The daemon decides on a release exactly when the same facts have kept the condition true since a moment up to which it has read all the news, and a wait makes a release line only on that decision. The daemon's own reports then satisfy the condition, and no time counts from before its last silence of over a second.

Refusing a report with no SENT, counting a lifetime from SENT, and keeping a burst in order on its way to the waiters (src/intake.stet) are only tested. That the daemon really has read all the news by then is only tested too (src/inbox.stet), and NOTES.md says what becomes of a client that holds it up. Finding a gap when two facts' reports cross is also only tested, as are reading the clock often enough, noticing that reporters can't get in, and `holds wait` distrusting an old release.

**Withdrawals.** These are proved of a withdrawal that the daemon has read (src/withdrawal.stet):
- In one step, it leaves every fact under its prefix unknown, and every other fact as it was. It spares only a report that was surely sent after it, and only if it arrived within 5 s itself.
- While the daemon remembers it, a report that was sent before it can't make one of those facts known again.
- Each fact that it takes goes on the list to be saved in that step.

The count in `withdrew N` is only tested, as are refusing a bad prefix, the lines that waiters and guards then print, and the lapse of a fact that it spares. So are remembering it for long enough, and saving it whole through a crash.

**The facts in the way.** It's proved that the list which the daemon works out has exactly the facts that src/in_the_way.stet defines: those that are unknown, wrong or being held, outside any part of the condition that's already true. Each is in the condition, and has the state that's shown. If putting any facts right would satisfy the condition, holding periods aside, so would putting right the listed ones.

That each listed fact could make the difference is only tested, on conditions that name no fact twice. In `any(a, all(a, b))`, b is listed though it can't. Writing the list out, and sending it at each change, are only tested.

**Guards.** These steps are proved (src/guard.stet, src/board.stet and src/guarded_run.stet):
- A guard begins with the history of its wait. Each time after that at which its condition is untrue counts as a lapse, as does downtime that it's told of, and its first lapse is never forgotten or replaced.
- Taking in a report that renews a fact before it expires causes no lapse. Weighing it against reports that it crossed is only tested.
- The daemon decides that a guard has held only if it counts all the news up to the step's end as read, and its condition was true from the release until then. It makes a `held` line only on that decision.
- A step is started at most once, and only after the wait has returned a release. The code that runs it gives success only if the step's exit code was 0, and the daemon said `held` when it was asked after the step's end.

That a lapse reaches `holds run` and stops the step in time is only tested, as are the lines that it prints, signals, seeing the step's end and finding all that it started (test/steps.py and test/step_errors.py). So the whole rule, that 0 means an unbroken guard, rests on tests too.

**Saving.** Each of these steps is proved, taking the store's word for its tables and that a change which returns is on disk:
- A report gets a new version number, and its fact stays on the list to be saved until that version counts as saved.
- A save is given the current report of every fact on that list, and writes each with the time that it has left. A version counts as saved only after that save has succeeded.
- The reply is `ok` exactly when the report was accepted and its version is no later than the one given as saved.
- A report that's read back is unchanged if neither clock was disturbed, and after a reboot has lost the time that the date says has passed. Whatever the clocks did, it isn't known once its lifetime is over by either the date or the uptime.

Passing those version numbers between tasks, giving each client of a burst its own replies, and loading the saved reports at startup, are only tested. So the whole rule, that an accepted report outlasts a crash, rests on tests too.

**Listings and load.** That a listing is whole and shows one moment is only tested. So are the daemon's speed and memory under bursts of reports (test/bursts.py), many listings (test/listings.py) and the largest withdrawal (test/withdrawals.py).

**Checked as it runs:** that the uptime never goes backward.

The tests compare conditions with a slow model, run the daemon on a simulated machine with pauses, kills, power failures and a failing disk, and run the built program with real signals, with bad news queued in its sockets, and at its limits.
