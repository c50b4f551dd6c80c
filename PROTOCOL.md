# The protocol
A client of your own connects to the daemon's socket, sends lines, and keeps the connection open until it has its answer. [README.md](README.md) explains facts, conditions and guards, and lists the limits.

| Request | Replies |
|-|-|
| `report NAME VALUE LIFETIME SENT` | `ok` |
| `withdraw PREFIX SENT` | `withdrew N` |
| `wait CONDITION` | any number of `waiting NAME=STATE …`, and then `released SENT` |
| `facts` | `fact NAME VALUE TIME` for each, and then `ok` |
| `guard GUARD` | those of `wait`, and then `lapsed …` or `held` |

Any request may get `failed REASON`, or `refused REASON`, which also closes the connection.

## SENT
SENT is the machine's uptime when the line was sent, such as `5021.372816s`. Read it from CLOCK_BOOTTIME, as `holds` does, or else from /proc/uptime. A report or a withdrawal without it is refused.

- A report's lifetime counts from its SENT.
- SENT puts a fact's reports in order. One that was overtaken on its way gets `ok`, and replaces nothing.
- A withdrawal takes its place in that order, as a report of `0s` would. It takes a report that was sent before it, and spares one that was sent after it, whichever arrives first.
- SENT shows up a message that sat in the socket while its reader was stopped. A report that's over 5 s old makes its fact unknown, and `holds wait` asks again if its release is that old.

/proc/uptime rounds down to a hundredth of a second, so it can't show the order of two lines from the same hundredth. If two clients may report or withdraw one fact that close together, have both use CLOCK_BOOTTIME. Otherwise these can happen:
- A report that arrives after a report or a withdrawal with a rounded SENT wins, though it may be the older.
- A report with a rounded SENT that arrives second may get `failed the report's order couldn't be told`, and leave its fact unknown.

## Guarding a step of your own
Send `guard GUARD`. To wait for another condition at the same time, send `after CONDITION` on the line before it. Start your step at `released`, unless more has arrived already. From then on you can send only these:

| Line | Reply |
|-|-|
| `ping` | `pong`, unless there's a lapse to tell of |
| `done`, once your step has ended | `held`, if the guard held until then, counting every report already written to the socket. That can take several seconds, in which `ping` still works |

At a lapse, the daemon sends `lapsed NAME=STATE …`, `lapsed late report` or `lapsed daemon down` without being asked. That or `held` ends the guard, and any `ping` or `done` that it hadn't read is refused.

A daemon that's dead or frozen can't tell you so. Send `ping` a few times a second, and count a closed connection, or over 2 s with no reply, as a lapse.
