# holds

`holds` is a Linux daemon for scripts that must wait until several teams are ready at once. Each team's checks report *facts*, such as a battery test passing, and each report expires. A waiting script is told which facts are in its way, and is released only when its whole condition has held for long enough. `holds` can also run a command, and stop it as soon as the condition fails.

## Getting started
Build the program, and start its daemon in a folder of its own. The daemon prints `ready` once it's listening, and logs a few notices about its new data folder and backups.
```sh
stet build
mkdir -p tmp/bin && cp tmp/main tmp/bin/holds
export PATH="$PWD/tmp/bin:$PATH"

cd "$(mktemp -d)"
export HOLDS_SOCKET=holds.sock    # or pass --socket PATH
holds serve --data holds-data &
sleep 1
```
In the same shell, wait for a condition while two checks report.
```sh
holds wait --timeout 1m 'all(sat1/battery, not range/lightning) held for 3s' &
sleep 1; holds report sat1/battery true 10m
sleep 1; holds report range/lightning false 30s
wait $!
```
```text
waiting sat1/battery=unknown range/lightning=unknown
waiting range/lightning=unknown
waiting sat1/battery=holding:3s range/lightning=holding:3s
released
```
A fact in the way shows as `unknown`, as `true` or `false` if it has the wrong value, or as `holding:TIME` if it only has to last that much longer.

## Commands
| Command | What it does |
|-|-|
| `serve --data FOLDER` | Runs the daemon until SIGTERM or SIGINT, and saves reports in the folder |
| `report NAME true\|false LIFETIME` | Replaces the fact's earlier report, and returns once that's on disk. A lifetime of `0s` makes the fact unknown |
| `withdraw PREFIX` | Makes every fact under a prefix such as `sat1/` unknown, at one moment. Once that's on disk, it prints `withdrew N`, counting those that were known |
| `wait [--timeout DURATION] CONDITION` | Prints the facts in the way whenever they change, and then `released`. If the daemon is down, it keeps trying |
| `run [--timeout DURATION] [--while GUARD] [--grace DURATION] CONDITION -- COMMAND [ARGUMENT…]` | Waits, and then runs the command for only as long as the condition holds |
| `facts` | Lists each known fact, with its value and the time that it has left, all as of one moment |

A duration is written like `500ms`, `90s` or `1h30m`. To write a client of your own, see [PROTOCOL.md](PROTOCOL.md).

| Exit code | Meaning |
|-|-|
| 0 | The command succeeded |
| 1 | The wait timed out |
| 2 | The command was refused |
| 3 | The daemon couldn't be reached, or couldn't do its part. Earlier reports may still stand, so check and report again, or withdraw again |
| 101, 141 | The output couldn't be written. 141 is for a closed pipe |

## Conditions
| Condition | It's true when |
|-|-|
| `sat1/battery` | the fact's latest report says true, and hasn't expired |
| `not C` | C is known to be false. An expired or unreported fact is neither true nor false |
| `all(C, …)`, `any(C, …)` | all of them are true, or at least one is |
| `at least 2 of (C, …)` | that many are true |
| `C held for 5m` | C has been true without a break for that *holding period*, while you waited and the daemon was up |

Conditions nest, with parentheses where needed. `any(a, b) held for 5m` lets b take over from a, and `any(a held for 5m, b held for 5m)` doesn't. Where holding periods nest, you're shown the inner one, and the outer begins when it ends.

The daemon counts as down if it has exited, if a new reporter couldn't reach it, or if it didn't run for a second, as when the machine sleeps. A pause of under three quarters of a second is only a delay. Setting the date has no effect on a running daemon.

## Running a step
Once it's released, `holds run` starts your command, which is called its *step*. Here lightning stops a step after two seconds.
```sh
holds report range/lightning false 10m
(sleep 3; holds report range/lightning true 10m) &
holds run 'not range/lightning held for 1s' -- \
  sh -c 'trap "echo charger off; exit" TERM; echo charging; sleep 60 & wait'
```
```text
waiting range/lightning=holding:1s
released
charging
lapsed range/lightning=true
charger off
```
The step runs once, with your environment, folder and open descriptors. `holds run` prints its own lines to standard error, and `--timeout` covers only the wait.

The step's *guard* is the condition, and its holding periods carry on from the wait. If `--while` gives another guard, the wait is for both at once, and only the guard matters afterward. A *lapse* is whatever would restart a holding period around the whole guard, however short.

| At a lapse it prints | Because |
|-|-|
| `lapsed range/lightning=true` | These facts were in the way at that moment, though they may have recovered |
| `lapsed late report` | Reports that arrived out of order show a gap, or can't rule one out |
| `lapsed daemon down` | The daemon was down |

The step and all that it started then get one SIGTERM. That comes within half a second, or 2 s under heavy load, or 3 s for downtime. Whatever is left after the *grace*, which is 5s by default, is killed, and `holds run` returns once they're all gone.

They're stopped in the same way if `holds run` gets SIGTERM or SIGINT or is killed, and so is anything that a finished step leaves behind. A grace that has begun runs its course, even if `holds run` is killed or frozen, or its terminal is closed.

| Exit code | Meaning |
|-|-|
| 0 | The step ended with 0, and the guard held until then |
| 1 | The wait timed out |
| 2 | The command line or a condition was refused, or the command can't be found |
| 4 | The guard lapsed, or may have before the step ended |
| 5 | The guard held, but the step failed. It prints `step failed`, with the code as a shell gives it or why the step couldn't start |
| 130 | `holds run` got SIGINT, and ended by that signal, so Ctrl-C ends your script too. If it had already heard of a lapse, it gives 4 |
| 143 | `holds run` got SIGTERM |

### Runs inside runs
A step may use `holds run` itself, to any depth, and each run has its own lines and exit code.
```sh
holds report range/lightning false 10m
holds report sat1/battery true 10m
holds run --grace 30s 'not range/lightning' -- holds run --grace 20s sat1/battery -- echo charging
```
Each process gets one SIGTERM, when the first run around it has cause to stop it, so another run doesn't disturb its cleanup. It's killed when the first of the graces that have begun around it ends. A shorter outer grace therefore wins, even the default, so give the outer run as long as its inner steps need.

## Limits
### Access and sizes
- Anyone who may write to the socket may report or withdraw any fact. To share it among teams, start the daemon with `umask 007` in a setgid folder of their group.
- The daemon connects to its own socket before each release, so leave that file where it is.
- A name has 1 to 200 ASCII letters, digits or `_-./:`. It can't begin with `-`, or be `all`, `any`, `at` or `not`. A prefix is a name that ends in `/`.
- There can be 100,000 facts, and an expired one keeps its place for up to 10 s.
- A request can have 64 KB, and a condition can have 2,000 terms, nested 64 deep.
- Waiters and running guards can take three quarters of the connections that the daemon's limits on files and memory allow. Any more are turned away, and the commands keep trying.

### Waiting
- `holds wait` outlasts its timeout if its output is unread.
- `holds wait` believes a release for 5 s. If it's frozen meanwhile, it can succeed after its condition has lapsed.
- In `at least`, conditions that only mean the same, like `a` and `all(a)`, each count. So one team can count twice.
- A condition that names a fact twice may list one that can't make the difference, as `any(a, all(a, b))` lists b.
- Reports that *cross*, or arrive out of order, can restart a holding period or stop a step though there was no gap. Even a renewal can.
- If a pause and its backlog put the daemon 1.5 s behind, facts expire though their renewals are waiting.

### Reports and withdrawals
- A report that takes over 5 s to be read makes its fact unknown, even after a newer one was accepted. A withdrawal that late takes newer facts too. Their reporters aren't told.
- The daemon does nothing else during a withdrawal. With 100,000 facts on hand, each takes about 3 ms, and one that takes them all can take half a second. If it takes over a second, that's downtime.
- Thousands of withdrawals together, with many facts on hand, can therefore delay reports and stop unrelated steps. With 99,000 facts, 5,000 of them delayed a report by 4 s.
- A restart undoes a report or a withdrawal that couldn't be saved.
- An orderly restart can leave a fact unknown, if its renewal was on its way.
- After a reboot, a report's age is judged mostly by the date. If the date is behind, an expired report can come back. If it's before the report was saved, at any restart, the fact is unknown.

### Steps
- A step can't read from a terminal. It hangs if it sets its terminal's modes, as `stty` does, or prints to its terminal under `stty tostop`.
- While `holds run` is frozen, as after Ctrl-Z, it can't begin to stop anything, so its step runs on past a lapse.
- It can't stop a process that has become another user, as under sudo, or work that the step handed to another service.
- A SIGTERM from your script or from a wrapper isn't counted, so the process still gets one from the run.
- A process that's starting or leaving its group just as the SIGTERM is sent can miss it, and is then only killed after the grace.
- As process 1 of a container, `holds run` sees a step's end only once its leftovers are gone too, and gives `step failed 127` for one that can't start.

Two processes stand between `holds run` and its step. The *keeper*, which shows as `/proc/self/exe --keep-step`, sends the signals and times the grace. Its child, the *helper*, is the step's parent, and tracks what the step starts.
- If the helper is killed, even alone, the step's work may run on unguarded, and `holds run` just says that the step failed.
- If the keeper is killed, the step gets a SIGTERM and a grace, even if it has had them already, and `holds run` doesn't wait for it. The steps of any inner runs get that SIGTERM as well as their own.
- Where /proc hides the helper or lists no children, as under `hidepid` or without CONFIG_PROC_CHILDREN, an inner step gets a SIGTERM from each run.
- `holds run` takes SIGRTMIN and SIGRTMIN+1 as word from its keeper, so nothing else should send it those.

### Several requests on one connection
A client of your own should send bad news on a connection with no replies outstanding, as the commands do.
- A report or a withdrawal behind an earlier request may be read only once that's answered. That takes up to 5 s if the disk is failing, or a minute if the client leaves its replies unread.
- Until then it can't stop a step, though it still rules out an exit code of 0. A renewal that's stuck like that is waited for only 100 ms.
- The lines behind a refused request are dropped with no reply, even a withdrawal.

## What's proved, and what's only tested
The proofs cover the decisions below, one at a time. The code that joins them up is only tested: reading requests and the clock, waking clients on time, and writing and reading replies. So what a command prints, and its exit code, always rest on tests too.

### Conditions
These are proved, for whatever reports and times a waiter is given:
- Its condition counts as met exactly when the table of conditions says so, and the facts of one moment then satisfy it.
- Losing a fact, as by expiry, never makes a condition true, even under `not`.
- No expiry goes unseen, and a holding period needs an unbroken run. Once downtime is noticed, no time from before it counts.
- Until the time that the daemon works out for its next look, only news or downtime can change the answer.
- The facts in the way are exactly those that are unknown, wrong or being held, outside any part that's already true. Each is given its real state, and none that's needed is left out.

It's only tested that crossed reports of different facts restart a holding period whenever there was a gap, and that each listed fact could make the difference.

### Reports, withdrawals and releases
These are proved of what the daemon has read:
- If two reports of a fact arrive in time, and their times of sending show which is later, that one wins. The older adds nothing, but a lapse that it shows reaches the waiters.
- A report that's over 5 s old leaves its fact unknown. That goes by the daemon's time, which is at most 1.5 s behind the clock.
- A withdrawal makes the facts under its prefix unknown at one moment, and touches no others. If it arrives within 5 s, it spares the reports that were surely sent after it.
- While the daemon remembers a withdrawal, a report that's stamped earlier can't undo it.
- Every waiter goes by the daemon's own reports, and only expired ones are cleared out.
- A waiter is released only while those reports satisfy its condition by the clock. No time counts from before a pause of over a second.
- A release needs the same facts to have kept the condition true since a moment whose news all counts as read. Unless the daemon's time is behind the clock, that's enough.

It's only tested that the daemon really has read all that news, and that a short pause neither makes a lapse nor hides one. So are counting a lifetime from its sending, keeping a burst in order, noticing that reporters can't get in, counting withdrawn facts, the lapse of a spared fact, and remembering a withdrawal for long enough.

### Guards and steps
These are proved:
- A guard's holding periods carry on from its wait. From then on, any moment at which it isn't true is a lapse, as is any downtime that's noticed. Its first lapse is never forgotten.
- The daemon says that a guard held only if it was true from the release until the step's end, and all the news up to then counts as read.
- `holds run` starts a keeper at most once, and only after a release. It succeeds only if the keeper ended with 0, and the daemon said that the guard held.
- A keeper starts its step at most once. It stops it at most once, by SIGTERM with the whole grace.
- Renewing a fact before it expires isn't in itself a lapse. But a renewal is then checked against reports that it may have crossed, so it's only tested that timely renewals never stop a step.

Guarding the right condition under `--while`, stopping a step in time, seeing its end, finding all that it started, signals and nested runs are only tested. So the whole rule, that 0 means an unbroken guard, rests on tests too.

### Saving
These are proved, trusting the store to keep what it says it has written:
- A changed or withdrawn fact stays queued until a save that includes the change has succeeded. A save writes each queued fact's current report.
- A report gets `ok` exactly when it was accepted and the daemon counts it as saved.
- A report that's read back is unchanged if neither clock was disturbed. After a reboot, it has lost the time that the date says has passed. It's unknown if either the date or the uptime shows that it has expired.

Matching each reply to its own save, saving a withdrawal whole, and loading at startup are only tested. So the whole rule, that an accepted report outlasts a crash, rests on tests too.

### The tests
Speed, memory, and that a listing is whole and shows one moment are only tested. That the uptime never goes backward is checked as the daemon runs.

The tests in src/ compare conditions with a slow model, and run the program on a simulated machine with pauses, kills, power failures and a failing disk. Reboots and changes of date are tried only there. The scripts in test/ run the built program with real signals and a real /proc, and at its limits.

To check it all, run `stet prove --thorough` and `stet test --thorough --scripts`. slow/long_grace.py takes over three minutes, so run it by hand, in an empty folder, with the built program's path in PROGRAM.
