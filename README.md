# holds

A Linux daemon that lets scripts wait on combinations of expiring readiness reports. Check commands report facts to a Unix socket, each with a lifetime. A waiting script is told which facts are in its way, and is released only when its whole condition has held for long enough.

Build it with `stet build`, and put tmp/main on your PATH as `holds`.

```sh
export HOLDS_SOCKET=holds.sock           # or pass --socket PATH
holds serve --data holds-data &          # prints "ready" once it's listening
sleep 1

holds wait --timeout 1m 'all(sat1/battery, not range/lightning) held for 3s' &
sleep 1; holds report sat1/battery true 10m
sleep 1; holds report range/lightning false 30s
wait $!
```
```text
waiting sat1/battery=unknown range/lightning=unknown
waiting range/lightning=unknown
waiting sat1/battery=holding:3s range/lightning=holding:3s
released
```

| Command | What it does |
|-|-|
| `serve --data FOLDER` | Runs the daemon until SIGTERM or SIGINT, and saves reports in the folder |
| `report NAME true\|false LIFETIME` | Replaces any report of the fact that was sent earlier, and returns once that's on disk. A lifetime of `0s` withdraws it |
| `withdraw PREFIX` | Withdraws every fact whose name begins with PREFIX, all at one moment. Once that's on disk, it prints `withdrew N`, where N is how many known facts became unknown. PREFIX is a valid name that ends in `/`, such as `sat1/` |
| `wait [--timeout DURATION] CONDITION` | Prints the facts in the way whenever they change, and then `released`. If the daemon is down, it keeps trying |
| `run [--timeout DURATION] [--while GUARD] [--grace DURATION] CONDITION -- COMMAND [ARGUMENT…]` | Waits as `wait` does, and then runs the command for only as long as its guard holds |
| `facts` | Lists each fact that's known, with its value and the time that it has left, all as of one moment |

The exit code is 0 for success, 1 if a wait timed out, 2 if the command was refused, and 3 if the daemon couldn't be reached or couldn't do its part. If a report ends with 3, the earlier one may still stand, so run the check again and report that. If a withdrawal does, its facts may still stand, so withdraw again. A command that can't write its output ends with 141 for a closed pipe, and otherwise 101. `run` has its own codes, below.

Anyone who may write to the socket may report or withdraw any fact. Its mode follows the daemon's umask, so to share it among teams, start the daemon with `umask 007` in a setgid folder of their group.

## Conditions
| Condition | It's true when |
|-|-|
| `sat1/battery` | the fact's latest report says true, and hasn't expired |
| `not C` | C is known to be false. An expired or unreported fact is neither true nor false |
| `all(C, …)`, `any(C, …)` | all of them are true, or at least one is |
| `at least 2 of (C, …)` | that many are true |
| `C held for 5m` | C has been true without a break for that long, while you waited and the daemon was up |

They nest, with parentheses where needed. `any(a, b) held for 5m` lets b take over from a, and `any(a held for 5m, b held for 5m)` doesn't. A duration is written like `500ms`, `90s` or `1h30m`.

The daemon counts as down if it exited or was killed, and also if it didn't run for a second, as when it's stopped or the machine sleeps. So it does while it finds that a new reporter couldn't reach it. Time is the kernel's time since boot, so setting the date has no effect on a running daemon.

A shorter pause is only a delay. Before the daemon lets a fact that someone waits on expire, it reads what's in its sockets, so a renewal that was waiting there with a SENT before the expiry leaves no gap. A renewal that's stuck behind an earlier request on its connection is waited for only 100 ms. And an orderly restart can leave a fact unknown, if its renewal was on its way.

A fact in the way shows as `unknown`, as `true` or `false` if it has the wrong value, or as `holding:TIME` if it's right but its holding period has that long to run. Where periods nest, that's the inner one, and the outer begins when it ends.

## Running a step
```sh
holds run 'not range/lightning held for 1s' -- ./charge-battery sat1
```
Once it's released, `holds run` starts the command, its *step*, once, with your environment, folder and standard streams. The step can't read from a terminal, and one that sets its terminal's modes, as `stty` does, hangs. The lines that `holds run` prints itself go to standard error, and `--timeout` covers only the wait.

The *guard* is the condition, unless `--while` gives another. Then the wait is for both at once, and only the guard matters after the start. Its holding periods carry on from the wait. A *lapse* is whatever would restart a holding period around the whole guard, however short. It prints one of these:

| Line | Why |
|-|-|
| `lapsed range/lightning=true` | These facts were in the way at that moment, though they may have recovered |
| `lapsed late report` | Reports that arrived out of order show a gap, or can't rule one out |
| `lapsed daemon down` | The daemon was down |

The step and all that it started then get one SIGTERM, within half a second, or 2 s under heavy load, or 3 s for downtime. They're killed if they're still there after the grace, which is 5s unless you give one. The same happens if `holds run` gets SIGTERM or SIGINT or is killed, and to whatever a finished step leaves behind. It returns once they're all gone. Once a grace has begun, it runs its course even if `holds run` is killed or frozen, or its terminal is closed.

| Exit code | Meaning |
|-|-|
| 0 | The step ended with 0, and the guard held until then |
| 1 | The wait timed out |
| 2 | The command line or a condition was refused, or the command can't be found |
| 4 | The guard lapsed, or may have before the step ended |
| 5 | The guard held, but the step failed. It prints `step failed`, and the code as a shell gives it or why it couldn't start |
| 130 | `holds run` got SIGINT, and ended by that signal. So Ctrl-C ends your script too, unless a lapse had already been heard of, which gives 4 |
| 143 | `holds run` got SIGTERM |

**Runs inside runs.** A step may use `holds run` itself, to any depth:
```sh
holds run --grace 30s 'not range/lightning' -- sh -c 'holds run --grace 20s sat1/battery -- ./charge-battery sat1'
```
- Each of a step's processes gets one SIGTERM, when the first run around it has cause to stop it. Another run's stop doesn't disturb a cleanup that has begun.
- What's left is killed when the first of the graces that have begun around it ends. So a shorter outer grace wins, even the default 5s: give the outer run as long as its inner steps need.
- The outer run returns once everything is gone. Each run has its own lines and exit code, and an inner run that's stopped by an outer one has had a SIGTERM.

**Limits.** A SIGTERM that something else sends isn't counted. So a process that gets one from your script's own `kill`, or from a wrapper that passes signals on, still gets one from the runs. A process that's starting or leaving its group just as the SIGTERM is sent can miss it, and is then only killed after the grace. Runs find each other through /proc. Where that hides a step's helper (below) or lists no children, as under `hidepid` or on a kernel without CONFIG_PROC_CHILDREN, an inner step gets a SIGTERM from each run.

A frozen `holds run`, as after Ctrl-Z, can't begin to stop anything until it runs again, and its step runs on meanwhile. It can't stop a process that has become another user, as under sudo, or work that the step handed to another service. A helper process, the step's parent, tracks what the step starts. If it's killed, even alone, the step's work may run on, and `holds run` just says that the step failed. The helper's own parent, `/proc/self/exe --keep-step`, times the grace. If that's killed, the step gets a SIGTERM and a grace, even if it has had them already, and `holds run` doesn't wait for it. The steps of any runs inside it get that SIGTERM as well as their own. As process 1 of a container, `holds run` sees a step's end only once its leftovers are gone too, and gives `step failed 127` for one that can't start. And bad news can't stop a step until the daemon has read it, so send it on a connection with no replies outstanding, as `holds report` does. Behind an earlier request, it's read only once that's answered: up to 5 s later if the disk is failing, or a minute if its client leaves its replies unread. The half second counts from then, though such news still rules out an exit code of 0.

## The protocol
[PROTOCOL.md](PROTOCOL.md) describes the socket's lines, for a client of your own.

## What's proved, and what's tested
The proofs cover the decisions below, one at a time. The code that joins them up is only tested: reading and parsing requests, reading the clock, waking clients on time, wording the replies, and the commands' reading of them. So what a command prints, and its exit code, always rest on tests too.

**One waiter's condition** (src/meaning.stet and src/watch.stet). Proved, for whatever reports and times the waiter is given:
- Its condition counts as met exactly when it's true, as the table of conditions defines that.
- A true condition is satisfied by the facts of one moment.
- Losing a fact, as by expiry, never makes a condition true. `not C` is true only when C is known to be false.
- No expiry of its facts goes unseen, and a holding period needs an unbroken run. Once downtime is noticed, no time from before it counts.
- The daemon works out when to look at the condition next. Until then, only news or downtime can change the answer.

When reports of different facts cross, the daemon may restart a holding period to be safe. It's only tested that it does so whenever there was a gap, and that it leaves the period alone when nothing crossed.

**Reports and releases** (src/ordering.stet and src/board.stet). Proved of the reports that the daemon has read:
- If two reports of a fact arrive in time, and their SENTs show which is later, the later one wins, whichever arrives first. The older can't add to what the newer says, but a lapse that it shows reaches the waiters.
- A report whose SENT is over 5 s old leaves its fact unknown.
- Every waiter goes by the same reports as the daemon. Clearing out old reports drops only those that have expired.
- A waiter is released only while the daemon's reports satisfy its condition by the clock, even while it's catching up after a pause. No time counts from before the daemon's last pause of over a second.
- The daemon decides on a release only when the same facts have kept the condition true since a moment up to which it counts all the news as read. Unless it's catching up, it always does then.
- While it catches up, the time that it goes by is at most 1.5 s behind the clock. A report's age, in all of these, is judged by that time.

Only tested: that a short pause neither makes a lapse nor hides one (test/pauses.py), that it really has read all that news, refusing a report with no SENT, counting a lifetime from SENT, keeping a burst in order, noticing that reporters can't get in, and `holds wait` distrusting an old release.

**Withdrawals** (src/withdrawal.stet). Proved of a withdrawal that the daemon has read:
- At one moment, it makes the facts under its prefix unknown, and leaves every other fact as it was. If the withdrawal arrives within 5 s, it spares the reports that were surely sent after it. Otherwise it spares none.
- While the daemon remembers the withdrawal, a report with an earlier SENT can't make one of those facts known again. That goes by the SENTs as written. If the withdrawal's is from /proc/uptime, a report sent before it in the same hundredth of a second can still get in.
- Each fact that it takes is queued to be saved.

Only tested: the count in `withdrew N`, refusing a bad prefix, the lapse of a fact that it spares, remembering it for long enough, and saving it whole through a crash.

**The facts in the way** (src/in_the_way.stet). Proved:
- The list has exactly the facts that are unknown, wrong or being held, outside any part of the condition that's already true. Each is in the condition, and has the state that's given for it.
- If putting some facts right would satisfy the condition, holding periods aside, so would putting right the listed ones.

That each listed fact could make the difference is only tested, on conditions that name no fact twice. In `any(a, all(a, b))`, b is listed though it can't.

**Guards** (src/guard.stet, src/board.stet, src/guarded_run.stet and src/step_keeper.stet). Proved:
- A guard's holding periods carry on from its wait. From then on, any moment at which it isn't true is a lapse, as is any downtime that's noticed. Its first lapse is never forgotten or replaced.
- The daemon says `held` only if the guard was true from the release until the step's end, and it counts all the news up to then as read.
- `holds run` starts a step's keeper at most once, and only after a release. It counts as a success only if the keeper ended with 0, and the daemon then said `held`.
- A keeper starts its step at most once. However often it's asked to, it stops it at most once, by SIGTERM with the whole grace that it was given. Which processes that stop signals is only tested, and so is all that nested runs do together (test/nested.py and test/nested_graces.py).
- Renewing a fact before it expires isn't in itself a lapse. But a renewal is then checked against the reports that it may have crossed, and one that was overtaken can stop a step. So that timely renewals never stop a step is only tested.

Also only tested: guarding the right condition under `--while`, stopping the step in time, signals, what `holds run` and the keeper tell each other, seeing the step's end, finding all that it started, and that nothing else cuts its grace short (test/steps.py, test/step_errors.py, test/graces.py, test/ctrl_c.py and slow/long_grace.py). So the whole rule, that 0 means an unbroken guard, rests on tests too.

**Saving** (src/storage.stet and src/board.stet). Proved, trusting the store to keep what it says it has written:
- A changed fact stays queued until a save that includes the change has succeeded.
- A save writes the current report of every queued fact, with the time that it has left.
- A report gets `ok` exactly when it was accepted and the daemon counts it as saved.
- A report that's read back is unchanged if neither clock was disturbed. After a reboot, it has lost the time that the date says has passed. It's unknown if either the date or the uptime shows that its lifetime is over. But if the date is behind after a reboot, neither may show that, and an expired report can come back.

Only tested: matching each reply to its own report and save, and loading the saved reports at startup. So the whole rule, that an accepted report outlasts a crash, rests on tests too.

**Listings and load.** That a listing is whole and shows one moment is only tested. So are the daemon's speed and memory under bursts of reports as they arrive and expire (test/bursts.py and test/keeping_up.py), many listings (test/listings.py) and the largest withdrawal (test/withdrawals.py).

**Checked as it runs:** that the uptime never goes backward.

The tests compare conditions with a slow model, run the daemon on a simulated machine with pauses, kills, power failures and a failing disk, and run the built program with real signals, with bad news queued in its sockets, and at its limits. The simulated machine has no /proc, so only the scripts cover a keeper's search of it. slow/long_grace.py takes over three minutes, so run it by hand, in an empty folder, with the built program's path in PROGRAM.
