// The command line.
import cli
import error
import io
import settings
import sockets { Signals }
import system
import ./client
import ./daemon
import ./exits { Exit }
import ./guarded_run { Plan }
import ./protocol { Refusal }
import ./step

// Lets scripts wait until a whole set of expiring readiness reports holds.
data Holds {
  socket: cli.File?,  // the daemon's socket, if not $HOLDS_SOCKET
  command: Command,
}

Holds is cli.Cli { socket as "--socket PATH", command as "COMMAND" }

type Command =
  | serve(ServeOptions)  // run the daemon
  // say that a fact is true or false, and for how long
  | report(name: Text, value: Text, lifetime: Duration)
  // make all the facts under a prefix unknown, such as sat1/
  | withdraw(prefix: Text)
  // wait for a condition, such as 'all(a, not b) held for 5m'
  | wait(condition: Text, WaitOptions)
  // given CONDITION -- COMMAND [ARGUMENT...], wait, and then run the command while that holds
  | run(RunOptions)
  | facts  // list the facts that are known

data ServeOptions {
  data: cli.File,  // the folder to save reports in
}

ServeOptions is cli.Cli { data as "--data FOLDER" }

data WaitOptions {
  timeout: Timeout?,  // give up after this long, and exit with 1
}

WaitOptions is cli.Cli { timeout as "--timeout DURATION" }
type Timeout = Duration where it > 0s, "has to be more than 0s"

data RunOptions {
  timeout: Timeout?,  // give up waiting after this long, and exit with 1
  guard: Text?,       // wait for this too, and guard the command by it alone
  grace: Grace = 5s,  // how long the command has between SIGTERM and SIGKILL
  words: List<Word>,
}

RunOptions is cli.Cli {
  timeout as "--timeout DURATION",
  guard as "--while GUARD",
  grace as "--grace DURATION",
  words as "WORD"
}

type Grace = Duration where it >= 0s, "has to be 0s or more"
type Word = word(Text) | dashes
Word is cli.Cli { word as "WORD", dashes as "--" }

// Without the dashes, the rest of a condition that wasn't quoted would be run as the command.
fn RunOptions.plan(self) -> Plan {
  [:word(condition), :dashes, :word(program), ..] = @words
    else fail Refusal { reason: "expected CONDITION -- COMMAND [ARGUMENT...]" }
  arguments = @words[3..].filter_map(word => if word is :word(text) { copy text } else { none })
  Plan {
    condition,
    guard: @guard,
    timeout: @timeout else forever,
    program,
    arguments,
    grace: @grace,
  }
}

fn main() -> u8 {
  if step.read_orders() is some(orders) { return step.keep(orders) }
  holds = cli.read<Holds>("holds") catch e { return cli.report(e) }
  socket = holds.socket?.path()
    else settings.path("HOLDS_SOCKET")
    else return cli.report(cli.invalid("holds", "give --socket PATH, or set HOLDS_SOCKET"))

  exit = run(socket, holds.command) catch e {
    return match e {
      Refusal(refusal) =>
        io.report(Exit.refused.code, "holds: {system.unquoted_line(refusal.reason)}")
      error.Error(failure) => io.report(Exit.failed.code, "holds: {failure}")
    }
  }

  // A shell ends its script at Ctrl-C only if the command ended by that signal.
  if exit is :interrupted { Signals.exit_with_signal(:int) }
  exit.code
}

fn run(socket: Path, command: Command) -> Exit {
  match command {
    :serve(options) => daemon.serve(socket, options.data.path())
    :report(name, value, lifetime) =>
      client.report(socket, name, protocol.parse_value(value), lifetime)
    :withdraw(prefix) => Console.print("withdrew {client.withdraw(socket, prefix)}")
    :wait(condition, options) => {
      if not client.wait(socket, condition, options.timeout else forever) {
        Log.line("holds: timed out")
        return :timed_out
      }

      Console.line("released")
    }
    :run(options) => return guarded_run.run(socket, options.plan())
    :facts => for line in client.list_facts(socket) { Console.print(line) }
  }

  :done
}
