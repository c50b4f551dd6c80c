// The command line, and the exit codes.
import cli
import error
import io
import settings
import system
import ./client
import ./daemon
import ./protocol { Refusal }

// Lets scripts wait until a whole set of expiring readiness reports holds.
data Holds {
  socket: cli.File?,  // the daemon's socket, if not $HOLDS_SOCKET
  command: Command,
}

Holds is cli.Cli { socket as "--socket PATH", command as "COMMAND" }

type Command =
  | serve(ServeOptions)  // run the daemon
  // say that a fact is true or false, and for how long
  | report(name: Text, value: Text, lifetime: Duration)
  // wait for a condition, such as 'all(a, not b) held for 5m'
  | wait(condition: Text, WaitOptions)
  | facts  // list the facts that are known

data ServeOptions {
  data: cli.File,  // the folder to save reports in
}

ServeOptions is cli.Cli { data as "--data FOLDER" }

data WaitOptions {
  timeout: Timeout?,  // give up after this long, and exit with 1
}

WaitOptions is cli.Cli { timeout as "--timeout DURATION" }
type Timeout = Duration where it > 0s, "has to be more than 0s"

table Exit  | code: u8 {
  done      | 0
  timed_out | 1
  refused   | 2
  failed    | 3
}

fn main() -> u8 {
  holds = cli.read<Holds>("holds") catch e { return cli.report(e) }
  socket = holds.socket?.path()
    else settings.path("HOLDS_SOCKET")
    else return cli.report(cli.invalid("holds", "give --socket PATH, or set HOLDS_SOCKET"))

  exit = run(socket, holds.command) catch e {
    return match e {
      Refusal(refusal) =>
        io.report(Exit.refused.code, "holds: {system.unquoted_line(refusal.reason)}")
      error.Error(failure) => io.report(Exit.failed.code, "holds: {failure}")
    }
  }

  exit.code
}

fn run(socket: Path, command: Command) -> Exit {
  match command {
    :serve(options) => daemon.serve(socket, options.data.path())
    :report(name, value, lifetime) =>
      client.report(socket, name, protocol.parse_value(value), lifetime)
    :wait(condition, options) => {
      if not client.wait(socket, condition, options.timeout else forever) {
        Log.line("holds: timed out")
        return :timed_out
      }

      Console.line("released")
    }
    :facts => for line in client.list_facts(socket) { Console.print(line) }
  }

  :done
}
